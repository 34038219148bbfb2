// Takes the million-world archive to sheets and back through the built package, makes slips in
// them, and prints how long each pass takes.

import random
import worldcode { SheetProblem, Suggestion, alphabet, decode_sheet, encode_sheet }

const world_count = 1_000_000

// A line as it's written, with its line feed.
const line_size = 46

fn check_refused(typed: Str, expected: SheetProblem) {
  _ = decode_sheet(typed) catch problem {
    if problem == expected { return }
    panic("a sheet should get \"{expected}\", but got \"{problem}\"")
  }

  panic("a sheet should get \"{expected}\", but was accepted")
}

// Types another of the alphabet's characters for the first one at or after `from`.
fn check_typo(sheet: Str, from: Size, edit rng: random.Rng) {
  at = sheet.bytes.skip(from, ascii_set(" \n"))
  truth = alphabet.find(sheet[at]) else panic("a sheet has only symbols and blanks")
  typed = "{sheet[..at]}{Char(alphabet[(truth + 1 + rng.below(31)) % 32])}{sheet[at + 1..]}"

  line = at / line_size
  suggestion = Suggestion { position: at, character: Char(sheet[at]) }
  check_refused(typed, :wrong_line(line + 1, line_size * line, suggestion))
}

fn time(name: Str, pass: fn() fails SheetProblem) {
  start = Clock.monotonic()
  pass()
  Console.print("{name} in {(Clock.monotonic() - start).ms()} ms")
}

fn main() {
  var rng = random.new(2027), sheets = List<Text>()
  saves = List.filled_by(world_count, _ => rng.bytes(80 + rng.below(41)))

  time("{world_count.with_commas()} sheets were written", () => {
    for save in saves { sheets.push(encode_sheet(save)) }
  })

  time("all came back", () => {
    for world, sheet in sheets {
      if decode_sheet(sheet) != saves[world] { panic("world {world} didn't come back") }
    }
  })

  time("a typo in each was found", () => {
    for sheet in sheets { check_typo(sheet, rng.below(sheet.size), edit rng) }
  })

  // Short saves take other paths through the vector code, and none is too long.
  time("worlds of 0 to 79 bytes, and one of 20 MB, came back", () => {
    for size in List.filled_by(80, size => size) + [20_000_003] {
      save = rng.bytes(size)
      sheet = encode_sheet(save)
      if decode_sheet(sheet) != save { panic("the world of {size} bytes didn't come back") }
      check_typo(sheet, sheet.size - 1, edit rng)
    }
  })
}
