# worldcode
A Stet package that turns a saved game into a code that's easy to copy by hand, and reads it back.
It converts forty bytes to sixty-four characters at a time, with SIMD.

Add it to your program with `stet add PATH/TO/THIS/FOLDER games/worldcode`.

```stet
import games/worldcode

fn main() {
  code = worldcode.encode_spaced("my world")
  Console.print(code)  // ENWK #XVG FAP= @

  for typed in [code, "ENWK #XV6 FAP= @"] {
    save = worldcode.decode(typed) catch problem {
      Console.print("{problem}")  // character 9, '6', doesn't belong in a code
      continue
    }

    Console.print(save.utf8_lossy())  // my world
  }
}
```

| Call | What it gives |
|-|-|
| `encode(save)` | The code for any bytes, of any length |
| `encode_spaced(save)` | The same code in groups of four, to show a player |
| `decode(code)` | The bytes, or it fails with a `Problem` |
| `alphabet` | The thirty-two characters, as for an on-screen keyboard |

| `Problem` | When |
|-|-|
| `:stray_character(position, character)` | A character doesn't belong. The first is reported, before any other problem |
| `:wrong_length(symbols)` | No save has a code of that length, so something is missing or extra |
| `:wrong_ending(position)` | No code of that length ends with that character |

A position counts from 0 in the text as it was typed, spacing included, and is the same in characters
and in bytes. A problem's message counts from 1, for the player.

**A code has no checksum.** One character of the alphabet typed for another, two that are swapped, or
a skipped line of eight groups nearly always reads as a different save. So can a character that's
doubled or left out, or a code that's cut short. If that matters, put a checksum in your save.

A wrong ending doesn't mean that the last character is the mistake. A character or a group that was
left out anywhere before it can cause one too, so have the player check the whole code.

## The code

    # % 3 4 7 9 = ? @ A B C D E F G H J K L M N P Q R S T V W X Y Z

- These stand for 0 to 31. Left out are 0 and O, 1 and I, and 2, 5, 6, 8 and U, which look like Z, S,
  G, B and V.
- Each character is the save's next five bits, highest first. The last is filled up with zero bits,
  and there are no padding characters, so 100 bytes take 160.
- `decode` skips spaces, tabs and line breaks anywhere. It refuses lower case, since a g or a q may
  be a badly written 9. To allow it, decode `typed.upper_ascii()`, which keeps the positions.

## The demo
It draws an island and prints its code. Given a code, it draws that world, or points at the typo in
the stretch of forty characters that has it.

    $ stet build demo/main.stet -o tmp/demo
    $ tmp/demo
    ~~~~~....~~~~~~~
    ~~...TTTT...~~~~
    ~..TT^^^TTT..~.~
    ~~..TTT^T...~~~~
    ~~~~......~~~~~~
    ##BM ###9 EBBH #9NZ N93# CBWN ###9 BM##
    $ tmp/demo '##BM ###9 E8BH #9NZ N93# CBWN ###9 BM##'
    ##BM ###9 E8BH #9NZ N93# CBWN ###9 BM##
               ^
    character 12, '8', doesn't belong in a code

## Speed
`stet build bench/load.stet -o tmp/load && tmp/load` makes up a million worlds of 80 to 120 bytes, and
goes through them twenty times. Each is written as a bare and a spaced code and read back from both,
with some line breaks and typos. On one core of a 2 GHz Xeon that takes 2.5 s with AVX-512 and 3.9 s
with AVX2. Its 138 MB of memory is nearly all the archive.

bench/shapes.stet times single calls, at other sizes too. For a world of 80 to 120 bytes:

| A call | AVX-512 | AVX2 |
|-|-:|-:|
| `encode` | 18 ns | 31 ns |
| `encode_spaced` | 21 ns | 39 ns |
| `decode`, with no spacing | 21 ns | 36 ns |
| `decode`, with one space or line break between groups | 28 ns | 52 ns |
| `decode`, with other spacing, such as lines that end in CR LF | 63 ns | 108 ns |

A call allocates only its result, except that a code with other spacing or a problem is also copied.
A result has room for at least a block, so to keep a great many codes of tiny saves, call
`shrink_to_fit` on each.

## What's proved, and what's tested
Proved of `encode`, `encode_spaced` and `decode` themselves, vector code and all, for every input:
- Decoding a save's code, bare or spaced, gives back the save, whatever its length.
- `encode` and `decode` give the answers of plain.stet, which works symbol by symbol and shares no
  logic with them.
- A code has only the alphabet's characters. `encode_spaced` writes the same code with one space
  between each group of four and the next.
- `alphabet` is just the thirty-two characters that codes use, in the order of their values.
- Spaces, tabs and line breaks never change whether a code is accepted, or which save it gives. Apart
  from them, the only text that's read as a save is that save's code.
- A code with a stray character is refused, and the problem names the first one and its position.
- Any other refusal is true too. A wrong length gives the number of symbols, and no save's code has
  that many. A wrong ending gives the last symbol's position, and no code of that length ends with it.
- None of the three panics, and nor does writing a problem's message. `decode` always ends.

Those claims are in worldcode.stet, proved.stet and problem.stet, and format.stet defines their
terms. The other claims, with layout.stet and lemmas.stet, are steps toward them.

The proofs are about the source. They take on trust the compiler, and the claims of Stet's standard
library, which has the vector operations. They also assume that memory doesn't run out.

Only tested:
- That the built code does the same on the processor's real vector instructions. test/archive.sh runs
  it with and without AVX-512, on round trips and typos for a million worlds, and a round trip of
  20 MB. For codes of 1 to 200 symbols, in four layouts, it also tries each last symbol, and each
  ASCII stray and five others at each place. That has only been run on x86-64.
- That no two characters look alike, against a short list of mix-ups that was written along with the
  alphabet. It lets some pairs through (see NOTES.md), and nobody's handwriting has been tried.
- That the bits are grouped as in base32, against the examples of RFC 4648.
- What the messages say, including that they count from 1, and the demo.

Speed and memory are only measured, by hand. No rule is left to a check at run time.
