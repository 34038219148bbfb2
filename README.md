# worldcode
This Stet package lets players share a small game world on paper. It turns a save's bytes into text
that's easy to copy by hand, and reads that text back. If a player makes a slip, it says where.

A save has two forms. A *sheet* has a check on each line, so use it for anything that's copied by
hand. A plain *code* is shorter, and has no checks.

## Writing a sheet and reading it back
Add the package to your program with `stet add PATH/TO/THIS/FOLDER games/worldcode`.

```stet
import games/worldcode

fn main() {
  sheet = worldcode.encode_numbered_sheet("my world")
  Console.print(sheet)

  for typed in [sheet, "ENWK #XVC FAP= @  9SWP"] {
    save = worldcode.decode_sheet(typed) catch problem {
      Console.print("{problem}")
      continue
    }

    Console.print(save.utf8_lossy())
  }
}
```

That prints the sheet, the save that it reads back, and what's wrong with a copy that has a C for a G:

    1: ENWK #XVG FAP= @  9SWP
    my world
    line 1, from character 1, isn't right: character 9 is likely meant to be 'G'

`encode_sheet` writes the same sheet without line numbers. `decode_sheet` reads either, or fails with
the first `SheetProblem` that applies:

| Problem | Meaning |
|-|-|
| `:stray_character(position, character)` | This is the first character that doesn't belong, which is called a *stray*. |
| `:wrong_line(line, position, suggestion)` | This is the first line that isn't right, and where it starts after any number. If changing one character would make it right, `suggestion` has that `position` and the `character` to put there. |
| `:missing_line(line)` | The lines before this one are right, and the sheet goes on. |

`encode` writes a plain code, and `encode_spaced` writes it in groups of four. `decode` reads either,
or fails with the first `Problem` that applies:

| Problem | Meaning |
|-|-|
| `:stray_character(position, character)` | This is the first character that doesn't belong. |
| `:wrong_length(symbols)` | No save has a code of that length, so something is missing or extra. |
| `:wrong_ending(position)` | No code of that length ends with that character. The slip may be anywhere before it. |

A position counts from 0 in the text as it was typed, with its spacing and numbers, and is the same
in characters and in bytes. A problem's message counts from 1, and lines always do.

## Warnings
**Load a world, or show a suggestion, only once the player says that the line or the sheet is done.** A
partly typed line can be a right last line by chance, about once in a million keys, and then a wrong
world loads. `1: ENWK #XVG FAP= @9SW P#  M=3#` is the sheet of "my world" and three more bytes, but up to
its second P it's also the whole sheet of "my world". No reader can tell those apart. A partly typed
line can also get a suggestion, though every key so far is right.

**A suggestion is a guess where a line has other slips.** About one garbled line in 500 gets one, and
taking it can load a wrong world. So have the player compare it with the paper. Reading never makes
the change itself.

**Never try `decode` on text that `decode_sheet` refused.** The plain reader can't tell a sheet from a
code. It takes the checks for part of the save, and often loads a wrong world with no error.

**A code has no checksum.** One character of the alphabet typed for another, two that are swapped, or
a skipped line of eight groups nearly always reads as a different save. So can a character that's
doubled or left out, or a code that's cut short. If that matters, use a sheet.

**A check is no defense against someone who forges a sheet on purpose.**

## Limits
Spacing means nothing, so a line that ends in digits runs into the next number, as in `AMP93:`, and the
reader parts them by counting. A slip usually gets the problem that it would without the numbers, but
not always. These are the reader's limits:

- An extra digit after a full line is skipped, and a colon after a digit ends a number.
- A line that lacks its last character takes the next line's first, or the first digit of a number
  such as 30, so the suggestion, or the line that's named, can be in the wrong place.
- A mistyped or padded number can be blamed as a stray, and a short line of digits can pass for a
  number.
- A wrong number after the last line can get a right sheet refused.
- A stray digit at the end of a short last line is missed if empty rows follow it, and the text before
  it is a whole sheet by chance.
- A pasted no-break space, form feed or U+2028 is a stray.

## The format
### The code
These thirty-two characters, which the package gives as `alphabet`, stand for 0 to 31:

    # % 3 4 7 9 = ? @ A B C D E F G H J K L M N P Q R S T V W X Y Z

- The alphabet leaves out 0 and O, 1 and I, and 2, 5, 6, 8 and U, which look like Z, S, G, B and V.
- Each character is the save's next five bits, highest first. The last is filled up with zero bits,
  and there are no padding characters, so 100 bytes take 160.
- Both readers skip spaces, tabs and line breaks anywhere. They refuse lower case, since a g or a q may
  be a badly written 9. To allow it, read `typed.upper_ascii()`, which keeps the positions.

### The sheet
This is the numbered sheet of the 21 bytes from 0 to 20:

    1: ###H 7#R7 #M4# F3#A %@9H R4@F %W@% 37HL  YT=R
    2: 3H  =#NP

- The save's code is cut into parts of 32 characters, of which the last may be shorter. A line is a
  part in groups of four with one space between, then two spaces, then a check of four characters.
- One line feed goes between lines, and none at the end. The empty save's sheet is just a check,
  which is `34H=`.
- In a numbered sheet, each line begins with its number, a colon and one space. These *true* numbers
  count from 1, in decimal, with no padding. They don't change the checks.
- `decode_sheet` skips line numbers anywhere, so a line is the next 36 other characters, or what's
  left. Whatever follows a full last line is a wrong line.
- A player may type all of the numbers, some or none. A number is one or more digits and then a colon.
  It needn't be the true one, since the checks catch a line that's out of place.
- Any number of empty rows may follow the sheet, as in a form, if their numbers go on from the last
  line's true one, in order.
- A colon that ends no number is a stray, and so is a 0, 1, 2, 5, 6 or 8 that's no part of one. NOTES.md
  has the exact rules. Plain codes have no numbers, and `decode` refuses them.

### The check
It's a CRC of 20 bits, which starts from the check before it. This Python gives it exactly:

```python
ALPHABET = "#%3479=?@ABCDEFGHJKLMNPQRSTVWXYZ"

def checks(code):  # Takes a save's code, with no spaces, and yields each line's check.
    parts = [code[at:at + 32] for at in range(0, len(code), 32)] or [""]
    check = 0
    for number, part in enumerate(parts, start=1):
        salt = (64 * number + len(part)) * 0x9E3779B97F4A7C15 % 2**64
        salt = (salt ^ (salt >> 30)) * 0xBF58476D1CE4E5B9 % 2**64
        salt = (salt ^ (salt >> 27)) * 0x94D049BB133111EB % 2**64
        check = (check + (salt >> 44)) % 2**20

        for character in part + "####":
            for _ in range(5):
                check *= 2
                if check >= 2**20:
                    check ^= 0x1A80CB
            check ^= ALPHABET.index(character)

        if number == len(parts):
            check ^= 0xFFFFF
        yield "".join(ALPHABET[(check >> shift) % 32] for shift in (15, 10, 5, 0))
```

## What's proved
These hold of the package's own calls, vector code and all, for every input:

- No call panics, nor does writing a problem's message, and both readers always end.
- The writers give the format that's defined in reference/. `encode` and `decode` give the answers of
  a plain version that works symbol by symbol, and a code has only the alphabet's characters.
- Reading a save's code or sheet gives back the save, whatever its length. A sheet may have all, some
  or none of its numbers, each of any value up to 36 digits, and true empty rows after it.
- Spacing never changes whether a text is accepted, or which save it gives. Apart from spacing and a
  sheet's numbers, only a save's own code or sheet is read as that save. Only digits and colons are
  ever taken for a number.
- The first stray is named with its position in any code, and in any sheet with no colon. So is one
  stray, other than a colon, that's typed into a numbered sheet in place of a line's character or
  before one. The first of several is named too, if the lines before it are full and the numbers around
  its line are intact, with the few exceptions that proved.stet gives.
- Any other text that's refused gets the problem that the tables above describe.
- If one of the alphabet's characters is typed for another in a sheet, the problem names that line and
  suggests the true character, even if later lines are wrong or not typed yet. A stray anywhere is
  reported instead.
- If a sheet's only slip is that two different neighbors are swapped, the problem names the first one's
  line. A sheet that's cut off at a line's end is missing the next line.

**A sheet's problem is proved right only for the text that's left once the numbers are skipped.** The
reader is proved to skip exactly the numbers if there's no stray, and no line before a number is short
or long. A last line of four or more characters may also have empty rows after it, or a full one may have
one wrong number that can't be taken for a true one. Otherwise a stray digit or colon can go unreported,
and a problem can point at something that was typed correctly, as in the limits above.

The exact claims are in worldcode.stet, proved.stet and problem.stet. The proofs trust the compiler and
Stet's standard library, and assume that memory doesn't run out.

## What's only tested
- Other slips in a sheet get through about once in a million, even in a world of zeros. The tests make a
  million each of eleven kinds, such as skipped, doubled or exchanged lines, and allow five of each.
- The built code does the same on real vector instructions, with and without AVX-512, for a million
  made-up worlds and one of 20 MB. That has only been run on x86-64.
- Sheets are as this page describes them, against a slow model and some known sheets. A code's bits are
  grouped as in base32, against the examples of RFC 4648.
- Numbers don't change the problem when a character or a group is left out or a letter is added, which
  is tried in five lines of one sheet. A stray digit is named in an unnumbered sheet with empty rows.
- No two characters look alike, by a short list of mix-ups that lets some pairs through, such as D and
  Q. Nobody's handwriting has been tried.
- The messages and the demo say what they should.

Speed and memory are only measured, by hand. The package converts forty bytes at a time with SIMD, and
takes a million worlds to numbered sheets and back in about two seconds. bench/README.md has more.

## The demo
The demo draws an island and prints its numbered sheet. Given a sheet, it draws that world. If it can't,
it points at the stray or the suggested character, or else shows the wrong line.

    $ stet build demo/main.stet -o tmp/demo
    $ tmp/demo
    ~~~~~....~~~~~~~
    ~~...TTTT...~~~~
    ~..TT^^^TTT..~.~
    ~~..TTT^T...~~~~
    ~~~~......~~~~~~
    1: ##BM ###9 EBBH #9NZ N93# CBWN ###9 BM##  VAZY
    $ tmp/demo '1: ##BM ###9 EBB# #9NZ N93# CBWN ###9 BM##  VAZY'
    ##BM ###9 EBB# #9NZ N93# CBWN ###9 BM##  VAZY
                 ^
    line 1, from character 4, isn't right: character 17 is likely meant to be 'H'

## Where things are
| Path | What it holds |
|-|-|
| worldcode.stet, problem.stet | The calls and the problems that a game uses |
| code/, sheet/ | The code that writes and reads each form |
| proved.stet | The laws, in the order of NOTES.md's rules |
| reference/ | The formats and the plain version that the code is judged against |
| proofs/ | The lemmas that lead from the code to the laws |
| test/sheets/, test/helpers/ | The tests of sheets, and what tests share. Other tests are beside their code |
| test/*.sh, test_programs/ | The scripts that test an optimized build, and the programs that they run |
| bench/ | Timings, and no tests |

To check a change, run `stet prove --thorough`, and then `stet test --thorough --scripts`.
