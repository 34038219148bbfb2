# worldcode
A Stet package that turns a saved game into a code that's easy to copy by hand, and reads it back.
It converts forty bytes to sixty-four characters at a time, with SIMD.

Add it to your program with `stet add PATH/TO/THIS/FOLDER games/worldcode`.

```stet
import games/worldcode

fn main() {
  sheet = worldcode.encode_numbered_sheet("my world")
  Console.print(sheet)  // 1: ENWK #XVG FAP= @  9SWP

  for typed in [sheet, "ENWK #XVC FAP= @  9SWP"] {
    save = worldcode.decode_sheet(typed) catch problem {
      // line 1, from character 1, isn't right: character 9 is likely meant to be 'G'
      Console.print("{problem}")
      continue
    }

    Console.print(save.utf8_lossy())  // my world
  }
}
```

A save has two forms. A *sheet* has a check on each line, so use it for anything that's copied by
hand. A plain *code* is shorter, and has no checks.

| Call | What it gives |
|-|-|
| `encode_sheet(save)` | The sheet for any bytes, of any length |
| `encode_numbered_sheet(save)` | The same sheet with its lines numbered, to show a player |
| `decode_sheet(typed)` | The bytes, with or without the numbers, or it fails with a `SheetProblem` |
| `encode(save)` | The code for any bytes, of any length |
| `encode_spaced(save)` | The same code in groups of four, to show a player |
| `decode(code)` | The bytes, or it fails with a `Problem` |
| `alphabet` | The thirty-two characters, as for an on-screen keyboard |

| `SheetProblem` | When, taking the first that applies |
|-|-|
| `:stray_character(position, character)` | A character doesn't belong. This is the first in the whole text |
| `:wrong_line(line, position, suggestion)` | This is the first line that isn't right, and the position of its first character after any number. If changing one character would make it right, `suggestion` has that `position` and the `character` to put there |
| `:missing_line(line)` | The lines before this one are right, and the sheet goes on. A game can tick them off as the player finishes each |

| `Problem` | When |
|-|-|
| `:stray_character(position, character)` | A character doesn't belong. The first is reported, before any other problem |
| `:wrong_length(symbols)` | No save has a code of that length, so something is missing or extra |
| `:wrong_ending(position)` | No code of that length ends with that character |

A position counts from 0 in the text as it was typed, spacing included, and is the same in characters
and in bytes. A problem's message counts from 1, for the player. Lines always count from 1.

**Load a world, or show a suggestion, only once the player says that the line or the sheet is done.** A
partly typed line can be a right last line by chance, about once in a million keys, and then a wrong
world loads. `1: ENWK #XVG FAP= @9SW P#  M=3#` is the sheet of "my world" and three more bytes, but up to
its second P it's also the whole sheet of "my world". No reader can tell those apart. A partly typed
line can also get a suggestion, though every key so far is right.

**Never try `decode` on text that `decode_sheet` refused.** The plain reader can't tell a sheet from a
code. It takes the checks for part of the save, and often loads a wrong world with no error.

**A code has no checksum.** One character of the alphabet typed for another, two that are swapped, or
a skipped line of eight groups nearly always reads as a different save. So can a character that's
doubled or left out, or a code that's cut short. If that matters, use a sheet.

A wrong ending doesn't mean that the last character is the mistake. A character or a group that was
left out anywhere before it can cause one too, so have the player check the whole code.

## The code

    # % 3 4 7 9 = ? @ A B C D E F G H J K L M N P Q R S T V W X Y Z

- These stand for 0 to 31. Left out are 0 and O, 1 and I, and 2, 5, 6, 8 and U, which look like Z, S,
  G, B and V.
- Each character is the save's next five bits, highest first. The last is filled up with zero bits,
  and there are no padding characters, so 100 bytes take 160.
- `decode` skips spaces, tabs and line breaks anywhere. It refuses lower case, since a g or a q may
  be a badly written 9. To allow it, decode `typed.upper_ascii()`, which keeps the positions.

## The sheet
This is the sheet of the 21 bytes from 0 to 20:

    ###H 7#R7 #M4# F3#A %@9H R4@F %W@% 37HL  YT=R
    3H  =#NP

- The save's code is cut into parts of 32 characters, of which the last may be shorter. A line is a
  part in groups of four with one space between, then two spaces, then a check of four characters.
- One line feed goes between lines, and none at the end. The empty save's sheet is just a check,
  which is `34H=`.
- `decode_sheet` skips spaces, tabs, line breaks and line numbers anywhere, so a line is the next 36
  other characters, or what's left. Only a save's own sheet loads. Whatever follows a full last line
  is a wrong line. So is a line that's only partly typed, except by chance, as the warning above says.

### Line numbers
`encode_numbered_sheet` begins each line with its number, a colon and one space. Numbers count from 1,
in decimal, with no padding, and the checks are the same.

    1: ###H 7#R7 #M4# F3#A %@9H R4@F %W@% 37HL  YT=R
    2: 3H  =#NP

- A player may type all of the numbers, some or none. A number is one or more digits and then a colon.
  It needn't be the right one, since the checks catch a line that's out of place.
- Any number of empty rows may follow the sheet, as in a form, if they have their *true* numbers in
  order. Those are the numbers that the sheet would give them if it went on.
- A colon that ends no number is a stray, and so is a 0, 1, 2, 5, 6 or 8 that's no part of one.
- A slip gets the problem that it would without the numbers, but positions count them too.
- Plain codes have no numbers, and `decode` refuses them.

Blanks mean nothing, so a line that ends in digits runs into the next number, as in `AMP93:`. The
reader parts them by counting the line's characters. A few slips that touch a number therefore read as
another number. An extra digit after a full line is skipped, and a colon that's typed after a digit
ends a number. NOTES.md has the exact rules.

**A wrong number after the last line can't always be told from that line's own digits,** so it can get a
right sheet refused. Where the two clash, the true number wins. If the last line is 29 and ends in a 3,
then `0:` reads as row 30, and after five full lines `33337:` reads as a line 3333 and row 7. A short
last line also takes the 3 of a `30:` that isn't its next row.

A whole sheet and then `02:` looks just like a short last line that ends in a stray 0, and then row 2.
The checks tell them apart. So such a stray is missed if the text before it is a whole sheet by chance.

### What it catches
- If the first wrong line has one wrong character, even in its check, the problem always names that
  line and suggests the true character, even if the later lines aren't typed yet. But a character
  that isn't in the alphabet is a stray, which is reported first, with no suggestion.
- For two swapped neighbors, it always names the first one's line.
- A sheet that's cut off at a line's end always has a missing line.
- Any other slip gets through only by chance, about once in a million, even in a world that's all
  zeros. That includes skipped or doubled characters, groups and lines, lines out of order, and lines
  mixed from two sheets. A check is no defense against someone who forges a sheet on purpose.

**A suggestion is a guess where a line has other slips.** About one garbled line in 500 gets one, and
taking it can load a wrong world. So have the player compare it with the paper. Reading never makes
the change itself.

### The check
It's a CRC of 20 bits, which starts from the check before it. This Python gives it exactly:

```python
ALPHABET = "#%3479=?@ABCDEFGHJKLMNPQRSTVWXYZ"

def checks(code):  # Takes a save's code, with no spaces, and yields each line's check.
    parts = [code[at:at + 32] for at in range(0, len(code), 32)] or [""]
    check = 0
    for number, part in enumerate(parts, start=1):
        salt = (64 * number + len(part)) * 0x9E3779B97F4A7C15 % 2**64
        salt = (salt ^ (salt >> 30)) * 0xBF58476D1CE4E5B9 % 2**64
        salt = (salt ^ (salt >> 27)) * 0x94D049BB133111EB % 2**64
        check = (check + (salt >> 44)) % 2**20

        for character in part + "####":
            for _ in range(5):
                check *= 2
                if check >= 2**20:
                    check ^= 0x1A80CB
            check ^= ALPHABET.index(character)

        if number == len(parts):
            check ^= 0xFFFFF
        yield "".join(ALPHABET[(check >> shift) % 32] for shift in (15, 10, 5, 0))
```

## The demo
It draws an island and prints its numbered sheet. Given a sheet, it draws that world. If it can't, it
points at the stray or the suggested character, or else shows the wrong line.

    $ stet build demo/main.stet -o tmp/demo
    $ tmp/demo
    ~~~~~....~~~~~~~
    ~~...TTTT...~~~~
    ~..TT^^^TTT..~.~
    ~~..TTT^T...~~~~
    ~~~~......~~~~~~
    1: ##BM ###9 EBBH #9NZ N93# CBWN ###9 BM##  VAZY
    $ tmp/demo '1: ##BM ###9 EBB# #9NZ N93# CBWN ###9 BM##  VAZY'
    ##BM ###9 EBB# #9NZ N93# CBWN ###9 BM##  VAZY
                 ^
    line 1, from character 4, isn't right: character 17 is likely meant to be 'H'

## Speed
`stet build bench/load.stet -o tmp/load && tmp/load` makes up a million worlds of 80 to 120 bytes, and
goes through them twenty times. Each is written as a bare and a spaced code and read back from both,
with some line breaks and typos. On one core of a 2 GHz Xeon that takes 2.5 s with AVX-512 and 3.9 s
with AVX2. Its 138 MB of memory is nearly all the archive.

bench/shapes.stet times single calls, at other sizes too. For a world of 80 to 120 bytes:

| A call | AVX-512 | AVX2 |
|-|-:|-:|
| `encode` | 18 ns | 31 ns |
| `encode_spaced` | 21 ns | 39 ns |
| `decode`, with no spacing | 21 ns | 36 ns |
| `decode`, with one space or line break between groups | 28 ns | 52 ns |
| `decode`, with other spacing, such as lines that end in CR LF | 63 ns | 108 ns |

Each of those allocates only its result, except that a code with other spacing or a problem is also
copied. A result has room for at least a block, so to keep a great many codes of tiny saves, call
`shrink_to_fit` on each.

bench/sheets.stet takes the same archive to sheets in 0.9 s, and back in 0.6 s, with either set of
instructions. A sheet's code goes through the same vector code. Most of the time is in its checks,
which are worked out a symbol at a time. Both calls make working copies of the code, so a round trip
of a 1 GB save took 14 s and 9 GB of memory in all.

Numbered sheets take 1.4 s to write and about 2 s to read, since the reader first blanks out the
numbers in a copy, a character at a time. The 1 GB round trip then took 35 s and 13 GB.

## What's proved, and what's tested
Proved of `encode`, `encode_spaced` and `decode` themselves, vector code and all, for every input:
- Decoding a save's code, bare or spaced, gives back the save, whatever its length.
- `encode` and `decode` give the answers of plain.stet, which works symbol by symbol and shares no
  logic with them.
- A code has only the alphabet's characters. `encode_spaced` writes the same code with one space
  between each group of four and the next.
- `alphabet` is just the thirty-two characters that codes use, in the order of their values.
- Spaces, tabs and line breaks never change whether a code is accepted, or which save it gives. Apart
  from them, the only text that's read as a save is that save's code.
- A code with a stray character is refused, and the problem names the first one and its position.
- Any other refusal is true too. A wrong length gives the number of symbols, and no save's code has
  that many. A wrong ending gives the last symbol's position, and no code of that length ends with it.
- None of the three panics, and nor does writing a problem's message. `decode` always ends.

Proved in the same way of `encode_sheet`, `encode_numbered_sheet` and `decode_sheet`:
- `encode_sheet` writes the layout and the checks that sheet_format.stet and check_format.stet define.
  `encode_numbered_sheet` writes the same lines, each after its number, a colon and a space.
- Reading a save's sheet, numbered or not, gives back the save, whatever its length and its spacing.
  All, some or none of the numbers may be typed, and each may be any number of up to 36 digits.
- So it does with any number of empty rows after it, with their true numbers. One wrong number may
  follow a full last line instead, unless it clashes with a true one.
- In a text with no colon, the first stray is named with its position. So is any stray but a colon
  that's typed into a numbered sheet, in place of a line's character or before one.
- So is the first of several, with empty rows or without, if the lines before it are full, and its own
  has its number, has no colon, and is followed by the next true number or by nothing. That line may
  only be short if it's the last, and needs four characters before empty rows. The exception is the
  digits between a whole sheet and its empty rows, as in `02:`.
- Spacing never changes whether a text is accepted, or which save it gives.
- Only digits and colons are ever taken for a line number, and a text with no colon has no numbers.
- Apart from spacing and line numbers, no text but its sheet is read as a save.
- Any other text gets the first problem that applies, with its line and position. A wrong line has a
  suggestion just when changing one character would make it right. One that follows the last line
  has none.
- If one of the alphabet's characters is typed for another, the problem names that line and suggests
  the true character at its position. Later lines may be wrong or not typed yet, but a stray anywhere
  is reported instead.
- If the only slip in a whole sheet is that two different neighbors are swapped, the problem names the
  first one's line.
- A sheet that's cut off at a line's end is missing the next line.
- None of the three panics, and nor does writing a problem's message. `decode_sheet` always ends.

**A problem is proved right only for the text that's left once the numbers are skipped.** The reader is
proved to skip exactly the numbers if there's no stray, and no line before a number is short or long. A
last line of four or more characters may also have empty rows after it. Otherwise the reader may take a
line's last digits for part of the next number, or the other way around. Then a stray digit or colon that
the list above leaves out can go unreported, and the problem can point at a line or a character that was
typed correctly. REVIEWS.md has examples.

Those claims are in worldcode.stet, proved.stet and problem.stet, and the four files whose names end
in format.stet define their terms. The other claims, with layout.stet and the files of lemmas, are
steps toward them.

The proofs are about the source. They take on trust the compiler, and the claims of Stet's standard
library, which has the vector operations. They also assume that memory doesn't run out.

Only tested:
- That the built code does the same on the processor's real vector instructions. test/codes.sh runs
  it with and without AVX-512, on round trips and typos for a million worlds, and a round trip of
  20 MB. For codes of 1 to 200 symbols, in four layouts, it also tries each last symbol, and each
  ASCII stray and five others at each place. test/sheets.sh does the round trips and a typo each
  for sheets, numbered and not. Both have only been run on x86-64.
- That other slips in a sheet get through about once in a million. test/slips.sh makes a million each
  of eleven kinds, in worlds of zeros, of a few bits and of noise, and allows five of each kind
  through. Today just one gets through in all.
- That sheets are the ones that this page describes, against a slow model and some known sheets.
- That numbers don't change the problem when a character or a group is left out, a letter is added, or
  a stray digit is typed in place of a character. That's tried at each place in five lines of a sheet.
  It doesn't always hold, as the gap above says.
- That a stray digit is named in a sheet that has no numbers of its own, but has empty rows after it.
- That no two characters look alike, against a short list of mix-ups that was written along with the
  alphabet. It lets some pairs through, such as D and Q, which only a sheet catches. Nobody's
  handwriting has been tried.
- That the bits are grouped as in base32, against the examples of RFC 4648.
- What the messages say, including that they count from 1, and the demo.

Speed and memory are only measured, by hand. No rule is left to a check at run time.
