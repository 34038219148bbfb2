// Takes the million-world archive to sheets and back through the built package, with and without
// line numbers, and makes slips in them.

import random
import worldcode {
  SheetProblem, Suggestion, alphabet, decode_sheet, encode_numbered_sheet, encode_sheet,
}
import ./archive

type Form = unnumbered | numbered

fn Form.write(self, save: [u8]) -> Text {
  if self is :numbered { encode_numbered_sheet(save) } else { encode_sheet(save) }
}

fn check_refused(typed: Str, expected: SheetProblem) {
  _ = decode_sheet(typed) catch problem {
    if problem == expected { return }
    panic("a sheet should get \"{expected}\", but got \"{problem}\"")
  }

  panic("a sheet should get \"{expected}\", but was accepted")
}

// Types another of the alphabet's characters for the first of a line's own at or after `from`.
fn check_typo(sheet: Str, from: Size, edit rng: random.Rng) {
  next = sheet.bytes.skip(from, ascii_set(" \n"))
  line = sheet.bytes[..next].count(byte => byte == '\n') + 1
  row = if sheet[..next].find_last('\n') is some(line_feed) { line_feed + 1 } else { 0 }
  start = if sheet[row..].find(':') is some(colon) { row + colon + 2 } else { row }

  at = max(next, start)
  truth = alphabet.find(sheet[at]) else panic("a sheet has only symbols and blanks")
  typed = "{sheet[..at]}{Char(alphabet[(truth + 1 + rng.below(31)) % 32])}{sheet[at + 1..]}"

  suggestion = Suggestion { position: at, character: Char(sheet[at]) }
  check_refused(typed, :wrong_line(line, start, suggestion))
}

fn check_sheets(form: Form, saves: [List<u8>], edit rng: random.Rng) {
  for world, save in saves {
    sheet = form.write(save)
    if decode_sheet(sheet) != save { panic("world {world} didn't come back") }
    check_typo(sheet, rng.below(sheet.size), edit rng)
  }

  count = saves.size.with_commas()
  Console.print("{form.name}: {count} sheets came back, and a typo in each was found")

  // Short saves take other paths through the vector code, and none is too long.
  for size in List.filled_by(80, size => size) + [20_000_003] {
    save = rng.bytes(size)
    sheet = form.write(save)
    if decode_sheet(sheet) != save { panic("the world of {size} bytes didn't come back") }
    check_typo(sheet, sheet.size - 1, edit rng)
  }

  Console.print("{form.name}: worlds of 0 to 79 bytes, and one of 20 MB, came back")
}

// A reader that looked ahead for a colon from each of these would take hours.
fn check_long_run_of_digits() {
  digits = "3".repeat(20_000_000)
  for end in [":", "#1:"] { check_refused("1: {digits}{end}", :wrong_line(1, 3, none)) }
  Console.print("a run of 20 million digits was refused")
}

// So would one that looked through all of these rows from each row, or from each digit before them.
fn check_many_empty_rows() {
  rows = List.filled_by(2_000_000, row => "\n{row + 2}: ").join("")
  sheet = encode_numbered_sheet("my world")
  if decode_sheet(sheet + rows) != "my world".bytes { panic("the world didn't come back") }
  check_refused("{sheet}{"1".repeat(2_000_000)}0:{rows}#1:", :wrong_line(1, 3, none))
  Console.print("two million empty rows were skipped")
}

fn main() {
  saves = archive.make()
  var rng = random.new(1)
  for form in Form.all { check_sheets(form, saves, edit rng) }
  check_long_run_of_digits()
  check_many_empty_rows()
}
