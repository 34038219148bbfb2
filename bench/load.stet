// The load that the package is tuned for. Each of a million worlds is written as a bare code and as
// a spaced one, and both are read back, twenty times over.

import random
import worldcode
import ../test_programs/archive

const passes = 20

// Eight groups of four characters, with the spaces between them.
const line_size = 39

// A player ends each line with a line break in place of the space.
fn break_into_lines(edit code: Text) {
  for at in line_size..code.size by line_size + 1 { code.replace_range(at, at + 1, "\n") }
}

fn read_back(code: Str, save: [u8]) {
  if worldcode.decode(code) != save { panic("a world didn't come back") }
}

fn read_with_typo(take code: Text, at: Size) {
  code.replace_range(at, at + 1, "O")
  _ = worldcode.decode(code) catch problem {
    if problem == :stray_character(at, 'O') { return }
    panic("a typo was misreported: {problem}")
  }

  panic("a typo went unnoticed")
}

fn main() {
  saves = archive.make()
  var rng = random.new(1)

  start = Clock.monotonic()
  var characters = 0
  for _ in 0..passes {
    for world, save in saves {
      bare = worldcode.encode(save)
      var spaced = worldcode.encode_spaced(save)
      characters += bare.size + spaced.size
      if world % 10 == 0 { break_into_lines(edit spaced) }

      if world % 100 == 33 {
        read_with_typo(bare, rng.below(bare.size))
      } else {
        read_back(bare, save)
      }

      if world % 100 == 67 {
        read_with_typo(spaced, rng.below(spaced.size))
      } else {
        read_back(spaced, save)
      }
    }
  }

  Log.line("{passes} passes took {(Clock.monotonic() - start).ms()} ms")
  Console.print("{characters.with_commas()} characters were written and read back")
}
