// Reading sheets that have no line numbers.

import random
import worldcode { Suggestion, alphabet, decode_sheet, encode_sheet }
import ../helpers/sheet_model
import ../helpers/sheets { answer, layouts, unnumbered_counting_sheet, without_blanks }
import ../helpers/slips { Slip, after_each }

fn zero_sheet() -> Text { encode_sheet(List.filled(100, u8(0))) }

// The lines of a sheet that have these numbers, in this order.
fn lines_of(sheet: Str, numbers: [Int]) -> Text {
  numbers.map(number => sheet.lines()[number - 1]).join("\n")
}

fn retyped(sheet: Str, at: Size, characters: Str) -> Text {
  "{sheet[..at]}{characters}{sheet[at + characters.size..]}"
}

test "a sheet reads back however it's spaced" {
  for typed in layouts(encode_sheet("my world")) { expect decode_sheet(typed) == "my world".bytes }
}

test "a sheet gives back a save of each length up to six lines" (seed: u32) {
  var rng = random.new(seed)
  for size in 0..=120 {
    for save in [rng.bytes(size), List.filled(size, u8(0)), List.filled(size, u8(0xff))] {
      expect decode_sheet(encode_sheet(save)) == save
    }
  }
}

test "a plain code isn't a sheet" {
  expect decode_sheet("ENWK #XVG FAP= @") fails :wrong_line(1, 0, none)
}

test "text with no symbols is missing its first line" {
  expect decode_sheet(each("", " \t\r\n")) fails :missing_line(1)
}

test "one wrong character gets a suggestion, even before the later lines are typed" {
  expect unnumbered_counting_sheet()[92..106] == "9#MK MBSD 9MQ3"
  typed = retyped(unnumbered_counting_sheet(), 100, "Q")
  expect decode_sheet(each(typed, lines_of(typed, [1, 2, 3]))) fails :wrong_line(3, 92, Suggestion {
    position: 100,
    character: 'D',
  })

  expect decode_sheet(without_blanks(typed)) fails :wrong_line(3, 72, Suggestion {
    position: 79,
    character: 'D',
  })
}

test "a stray is reported before a wrong line that comes earlier" {
  typed = retyped(retyped(unnumbered_counting_sheet(), 100, "Q"), 200, "O")
  expect decode_sheet(typed) fails :stray_character(200, 'O')
}

test "swapped neighbors make a wrong line" {
  expect unnumbered_counting_sheet()[46..50] == "3HBJ"
  expect decode_sheet(retyped(unnumbered_counting_sheet(), 46, "H3BJ")) fails :wrong_line(
    2,
    46,
    none,
  )
}

test "a sheet that stops early has a missing line, or a wrong one if it stops inside it" {
  sheet = unnumbered_counting_sheet()
  expect decode_sheet(lines_of(sheet, [1, 2, 3]) + each("", "\n")) fails :missing_line(4)
  expect decode_sheet(sheet[..141]) fails :wrong_line(4, 138, none)
}

test "whatever follows a full last line is a wrong line" {
  sheet = unnumbered_counting_sheet()
  right_elsewhere = "ZZZZ ZZZZ  " + sheet_model.check_of("ZZZZZZZZ", 6, sheet[225..], true)
  expect decode_sheet("{sheet}\n{each("#", right_elsewhere, sheet)}") fails :wrong_line(
    6,
    230,
    none,
  )
}

test "lines of zeros can't be skipped, exchanged, doubled or shortened" {
  sheet = zero_sheet()
  expect decode_sheet(lines_of(sheet, [1, 3, 4, 5])) fails :wrong_line(2, 46, none)
  expect decode_sheet(lines_of(sheet, [1, 3, 2, 4, 5])) fails :wrong_line(2, 46, none)
  expect decode_sheet(lines_of(sheet, [1, 2, 2, 3, 4, 5])) fails :wrong_line(3, 92, none)
  expect decode_sheet(sheet[1..]) fails :wrong_line(1, 0, none)
}

test "lines from two sheets can't be mixed" {
  mixed = "{lines_of(unnumbered_counting_sheet(), [1, 2])}\n{lines_of(zero_sheet(), [3, 4, 5])}"
  expect decode_sheet(mixed) fails :wrong_line(3, 92, none)
}

// Another program could write these, and no slip is likely to.
test "a line whose check adds up is still wrong if no sheet has it" {
  (before, number, previous) = each(("", 1, ""), (zero_sheet()[..46], 2, zero_sheet()[41..45]))
  (part, is_last) = each(("#", true), ("#%", true), ("######", true), ("", false), ("##", false))
  line = part + sheet_model.check_of(part, number, previous, is_last)
  expect decode_sheet(before + line) fails :wrong_line(number, before.size, none)
}

test "a change that mends only a line's check isn't suggested" {
  (part, is_last) = each(("#", true), ("#%", true), ("##", false))
  line = part + sheet_model.check_of(part, 1, "", is_last)
  expect decode_sheet(retyped(line, 0, "Z")) fails :wrong_line(1, 0, none)
}

test "only the empty save's sheet has a line that's just a check" {
  first = zero_sheet()[..46]
  line = sheet_model.check_of("", 2, first[41..45], true)
  expect decode_sheet(first + line) fails :wrong_line(2, 46, none)
}

type Slips = List<Slip> where it.size <= 4

test "a mistyped sheet gets the model's answer" (seed: u32, size: u8, slips: Slips, stop: u8) {
  sheet = encode_sheet(random.new(seed).bytes(size % 70))
  texts = after_each(slips, sheet)
  for typed in texts { expect answer(typed) == sheet_model.read(typed) }

  // The player may also have stopped part of the way through.
  for typed in [sheet] + texts {
    so_far = typed.first_bytes(stop)
    expect answer(so_far) == sheet_model.read(so_far)
  }
}

// Sheets with a last line that's only a check, that's short and has spare bits, and that's full.
fn each_sheet() -> Text {
  size = each(0, 1, 19, 20, 22, 40)
  encode_sheet(each(random.new(size).bytes(size), List.filled(size, u8(0))))
}

test "each wrong character is found, and the true one suggested" {
  sheet = each_sheet()
  for at, truth in sheet.char_list() {
    if truth.is_space() { continue }

    line = at / 46
    suggestion = Suggestion { position: at, character: truth }
    for wrong in alphabet.char_list().filter(character => character != truth) {
      typed = retyped(sheet, at, "{wrong}")
      for so_far in [typed[..], typed.first_bytes(46 * (line + 1))] {
        expect decode_sheet(so_far) fails :wrong_line(line + 1, 46 * line, suggestion)
      }
    }
  }
}

test "each swap of neighbors gets the first one's line, even across a line's end" {
  bare = without_blanks(each_sheet())
  for at in 0..bare.size - 1 {
    if bare[at] == bare[at + 1] { continue }

    typed = retyped(bare, at, "{Char(bare[at + 1])}{Char(bare[at])}")
    expect answer(typed) is :problem(:wrong_line(line, position, _))
      and (line, position) == (at / 36 + 1, at / 36 * 36)
  }
}

test "a sheet that's cut off at any line's end has a missing line" (save: List<u8>) {
  lines = encode_sheet(save).lines()
  for count in 0..lines.size {
    expect decode_sheet(lines[..count].join("\n")) fails :missing_line(count + 1)
  }
}
