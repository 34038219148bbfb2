// Reading sheets that have line numbers or empty rows.

import random
import worldcode { Suggestion, decode, decode_sheet, encode_numbered_sheet, encode_sheet }
import ../helpers/sheet_model { Answer }
import ../helpers/sheets { answer, counting_save, counting_sheet, layouts }

fn first_lines(sheet: Str, count: Size) -> Text { sheet.lines()[..count].join("\n") }

fn empty_rows(first: Size, last: Size) -> Text {
  List.filled_by(last + 1 - first, row => "\n{first + row}: ").join("")
}

// Searches for a part that's all digits, and whose check as a first line is too.
fn part_of_digits() -> Text {
  var rng = random.new(1)
  loop {
    part = List.filled_by(32, _ => "3479"[rng.below(4)]).utf8_lossy()
    if sheet_model.check_of(part, 1, "", false).to_u64() is not none { return part }
  }
}

// Most of this save's code is digits, so that its lines run into their numbers.
fn save_of_digits(size: Size, edit rng: random.Rng) -> List<u8> {
  code = List.filled_by(8 * size, _ => "347934793479Z"[rng.below(13)]).utf8_lossy()
  copy decode(code)[..size]
}

// Makes a slip in the line with this index, and types the sheet with its numbers, and with spaces
// in their place.
fn with_and_without_numbers(sheet: Str, index: Size, slipped: Str) -> (Text, Text) {
  var numbered = "", unnumbered = ""
  for at, line in sheet.lines() {
    (number, typed) = ("{at + 1}: ", if at == index { slipped } else { line })
    numbered.add("{number}{typed}\n")
    unnumbered.add("{" ".repeat(number.size)}{typed}\n")
  }

  (numbered, unnumbered)
}

// Types these digits in place of each of the lines' characters, and before each.
fn expect_strays_named(sheet: Str, strays: Str) {
  stray = Char(strays[0])
  var start = 0
  for line in sheet.lines() {
    first = if line.find(':') is some(colon) { colon + 1 } else { 0 }
    for at in start + first..start + line.size {
      if sheet[at] == ' ' { continue }

      for rest in [sheet[at..], sheet[at + 1..]] {
        typed = "{sheet[..at]}{strays}{rest}"
        expect decode_sheet(typed) fails :stray_character(at, stray)
      }
    }

    start += line.size + 1
  }
}

// Makes three slips with these keys, and compares the reader with the model after each. `place_in`
// draws a slip's place in a text of that size.
fn expect_model_answers(
  sheet: Str,
  keys: Str,
  edit rng: random.Rng,
  place_in: fn(Int, edit random.Rng) -> Int,
) {
  var typed = copy sheet.bytes
  for _ in 0..3 {
    at = place_in(typed.size, edit rng)
    key = keys[rng.below(keys.size)]
    match rng.below(3) {
      0 => typed.insert(at, key)
      1 => typed[at] = key
      else => _ = typed.remove(at)
    }

    expect answer(typed.utf8_lossy()) == sheet_model.read(typed.utf8_lossy())
  }
}

// Right sheets

test "a numbered sheet reads back, but not as a plain code" {
  save = each("my world", "")
  sheet = encode_numbered_sheet(save)
  expect decode_sheet(sheet) == save.bytes
  expect decode(sheet) fails :stray_character(0, '1')
}

test "numbers may be left out, be padded, or all be the same" {
  sheet = counting_sheet()
  typed = each(
    sheet,
    sheet.replace("2: ", "").replace("4: ", ""),
    sheet.lines().map(line => "1{line[1..]}").join("\n"),
    sheet.lines().map(line => "0{line}").join("\n"),
  )

  for layout in layouts(typed) { expect decode_sheet(layout) == counting_save() }
}

test "a sheet with numbers of several digits reads back however it's spaced" {
  save = each(List.filled(201, u8(0)), random.new(1).bytes(20_001))
  for layout in layouts(encode_numbered_sheet(save)) { expect decode_sheet(layout) == save }
}

test "each line may have any number, or none" (seed: u32, size: u8) {
  var rng = random.new(seed)
  save = rng.bytes(size)
  numbers: List<Text> = [
    "",
    "0:",
    "3: ",
    "007: ",
    "34: ",
    "9".repeat(36) + ":",
    "13".repeat(50) + ":",
  ]

  var typed = ""
  for line in encode_sheet(save).lines() { typed.add("{numbers[rng.below(numbers.size)]}{line}\n") }
  for layout in layouts(typed + each("", "7: ", "10: ")) { expect decode_sheet(layout) == save }
}

test "a line that's all digits isn't taken for the next one's number" {
  save = decode(part_of_digits()) + [1, 2, 3]
  [first, second] = encode_sheet(save).lines() else panic("23 bytes take two lines")
  expect first.bytes.all(character => character.is_digit() or character == ' ')
  for typed in ["1: {first}\n2: {second}", "{first}\n2: {second}", "1: {first}\n{second}"] {
    for layout in layouts(typed) { expect decode_sheet(layout) == save }
  }
}

// README.md warns of this.
test "a half-typed sheet can be the whole sheet of another save" {
  sheet = encode_numbered_sheet(concat(["my world"]) + [23, 60, 176])
  expect sheet == "1: ENWK #XVG FAP= @9SW P#  M=3#"
  expect decode_sheet(sheet.trim_suffix("#  M=3#")) == "my world".bytes
}

// Wrong and missing lines

test "positions count the numbers, and a wrong line starts after its own" {
  typed = counting_sheet().replace("MBSD", "MBSQ")
  suggestion = Suggestion { position: 109, character: 'D' }
  expect decode_sheet(each(typed, first_lines(typed, 3))) fails :wrong_line(3, 101, suggestion)
}

test "numbers are still skipped after a character or a line is left out" {
  sheet = counting_sheet()
  expect decode_sheet(sheet.replace("MBSD", "MBS")) fails :wrong_line(3, 101, none)
  expect decode_sheet("{sheet[..49]}{sheet[98..]}") fails :wrong_line(2, 52, none)
}

test "a line is missing even if its number was typed" {
  expect decode_sheet(first_lines(counting_sheet(), 3) + each("", "\n4: ")) fails :missing_line(4)
  expect decode_sheet("1:") fails :missing_line(1)
}

test "a slip gets the problem that it would without the numbers" {
  // Line 2 ends with a digit, and the numbers after line 9 start with one that's not a symbol.
  sheet = encode_sheet(List.filled_by(230, byte => u8(byte)))
  index = each(0, 1, 8, 9, 11)
  line = sheet.lines()[index]
  for at in 0..line.size {
    if line[at] == ' ' { continue }

    for (removed, added) in [(1, "Z"), (1, "3"), (1, "1"), (1, "5"), (0, "Z"), (1, ""), (5, "")] {
      slipped = "{line[..at]}{added}{line[min(at + removed, line.size)..]}"
      (numbered, unnumbered) = with_and_without_numbers(sheet, index, slipped)
      expect answer(numbered) == answer(unnumbered)
    }
  }
}

test "a mistyped numbered sheet gets the model's answer" (seed: u32, size: u8) {
  var rng = random.new(seed)
  sheet = encode_numbered_sheet(rng.bytes(size % 70))
  expect_model_answers(sheet, "0123456789:: Q", edit rng, (typed_size, edit drawn) => {
    // Half of the slips are near the start of a line.
    near_number = 49 * drawn.below(4) + drawn.below(7) - 4
    (if drawn.below(2) == 0 { near_number } else { drawn.below(200) }).floor_mod(typed_size)
  })
}

// Strays

test "a colon or a digit that's no part of a number is a stray" {
  expect decode_sheet(counting_sheet().replace("MBSD", "MBS:")) fails :stray_character(109, ':')
  expect decode_sheet(counting_sheet().replace("MBSD", "MB5D")) fails :stray_character(108, '5')
  expect decode_sheet("1 ENWK #XVG FAP= @  9SWP") fails :stray_character(0, '1')
  expect decode_sheet(": 34H=") fails :stray_character(0, ':')
  expect decode_sheet("1:: 34H=") fails :stray_character(2, ':')
  expect decode_sheet("1: 34é=\n2:") fails :stray_character(5, 'é')
}

test "a stray digit at a line's end isn't taken for the start of the next number" {
  stray = each('0', '1', '2', '5', '6', '8')
  typed = counting_sheet().replace("AMP9", "AMP{stray}")
  expect layouts(typed).map(layout => answer(layout))
    == [96, 75, 288].map(position => Answer.problem(:stray_character(position, stray)))
}

test "a stray digit that's added before a line's last digit is named" {
  expect decode_sheet(counting_sheet().replace("AMP9", "AMP89")) fails :stray_character(96, '8')

  fives = encode_numbered_sheet(List.filled(21, u8(5)))
  expect decode_sheet(fives.replace("??#3", "??#83")) fails :stray_character(47, '8')
}

test "the first stray digit is named wherever it's typed in a line" (seed: u32, size: u8) {
  var rng = random.new(seed)
  save = save_of_digits(size, edit rng)
  strays = List.filled_by(1 + rng.below(3), _ => "012568"[rng.below(6)]).utf8_lossy()
  for sheet in [encode_numbered_sheet(save), encode_sheet(save)] {
    next = sheet.lines().size + 1
    for rows in ["", empty_rows(next, next + rng.below(40))] {
      expect_strays_named(sheet + rows, strays)
    }
  }
}

test "a stray digit is named in a line that's all digits" {
  sheet = encode_numbered_sheet(decode(part_of_digits()) + [1, 2, 3])
  for strays in ["0", "2", "58"] { expect_strays_named(sheet, strays) }
}

test "lower case is a stray, and reads once it's put into upper case" {
  typed = "1: enwk #xvg fap= @  9swp"
  expect decode_sheet(typed) fails :stray_character(3, 'e')
  expect decode_sheet(typed.upper_ascii()) == "my world".bytes
}

test "a pasted no-break space, form feed or line separator is a stray" {
  sheet = counting_sheet()
  expect decode_sheet(sheet.replace("  YT=R", " \u{a0}YT=R")) fails :stray_character(43, '\u{a0}')
  for stray in ['\u{c}', '\u{2028}'] {
    expect decode_sheet(sheet.replace("\n2:", "{stray}2:")) fails :stray_character(48, stray)
  }
}

// Slips that touch a number

// Each of these differs only in its blanks from a sheet that has to load. See README.md's limits.
test "a slip that only changes a number's value loads the right world" {
  expect decode_sheet(counting_sheet().replace("AMP9", each("AMP99", "AMP95", "AMP98")))
    == counting_save()
  expect decode_sheet(counting_sheet().replace("AMP9\n3:", "AMP\n93:")) == counting_save()
}

test "a colon that's typed after a digit ends a number" {
  expect decode_sheet(counting_sheet().replace("D9RR", "D9:R")) fails :wrong_line(2, 52, none)
}

test "where a line has room for one more, a number's value decides whether it hides a stray" {
  short = counting_sheet().replace("AMP9\n3:", "AMP\n54:")
  expect decode_sheet(short) fails :wrong_line(3, 102, none)  // Line 3 happens to start with a 9.
  expect decode_sheet(short.replace("54:", "53:")) fails :stray_character(97, '5')

  save = List.filled(19, u8(0))
  expect decode_sheet("{encode_numbered_sheet(save)}\n13:") == save
  expect decode_sheet("{encode_numbered_sheet(save)}\n12:") fails :stray_character(48, '1')
}

test "a number may have thirty-six digits that could be a line, but no more" {
  line = ": ENWK #XVG FAP= @  9SWP"
  expect decode_sheet("3".repeat(36) + line) == "my world".bytes
  expect decode_sheet("3".repeat(37) + line) fails :wrong_line(1, 0, none)
}

test "a mistyped or padded number can be blamed as a stray" {
  sheet = counting_sheet()
  expect decode_sheet(sheet.replace("2:", "2;")) fails :stray_character(49, '2')
  expect decode_sheet(sheet.replace("AMP9\n3:", "AMP\n593:")) fails :stray_character(97, '5')

  padded = sheet.lines().map(line => "0{line}").join("\n")
  expect decode_sheet(padded.replace("MBSD", "MBS")) fails :stray_character(149, '0')
}

test "a line that lacks its last character takes the 3 of the next number, 30" {
  typed = encode_numbered_sheet(List.filled(601, u8(0))).replace("Y7WJ\n30:", "Y7W\n30:")
  expect typed[1440..].starts_with("30:")

  suggestion = Suggestion { position: 1440, character: 'J' }
  expect decode_sheet(typed) fails :wrong_line(29, 1395, suggestion)
}

// Empty rows

test "a right sheet loads from a form of forty rows" {
  typed = each("1: ", "") + "ENWK #XVG FAP= @  9SWP" + empty_rows(2, 40)
  for layout in layouts(typed) { expect decode_sheet(layout) == "my world".bytes }
}

test "a short last line doesn't take the 3 of an empty row 30" {
  save = List.filled(each(561, 569, 579), u8(0))
  expect decode_sheet(encode_numbered_sheet(save) + empty_rows(30, each(30, 40))) == save
}

test "a last line that's all digits isn't taken for an empty row's number" {
  save = List.filled(18, u8(0)) + [8, 207, 17]
  sheet = each(encode_numbered_sheet(save), encode_sheet(save))
  expect sheet.ends_with("37  7379")
  typed = sheet + empty_rows(3, each(3, 40))
  expect decode_sheet(typed) == save
  for strays in ["0", "58"] { expect_strays_named(typed, strays) }
}

test "a line is still missing when empty rows follow" {
  expect decode_sheet(first_lines(counting_sheet(), 3) + empty_rows(4, 40)) fails :missing_line(4)
  expect decode_sheet(empty_rows(1, 40)) fails :missing_line(1)
}

test "three digits before an empty row pass for a number, but four are a line" {
  lines = first_lines(counting_sheet(), 2)
  expect decode_sheet("{lines}\n3: 999{empty_rows(4, 4)}") fails :missing_line(3)
  expect decode_sheet("{lines}\n3: 9999{empty_rows(4, 4)}") fails :wrong_line(3, 101, none)
}

test "empty rows change no answer, for a sheet that's right or has a wrong character" (seed: u32) {
  var rng = random.new(seed)
  save = save_of_digits(rng.below(each(60, 1000)), edit rng)
  sheet = encode_sheet(save)
  lines = sheet.lines()
  rows = empty_rows(lines.size + 1, lines.size + 1 + rng.below(each(1, 400)))

  at = rng.below(2)
  last = lines[lines.size - 1]
  for line in [last, "{last[..at]}Q{last[at + 1..]}"] {
    (numbered, unnumbered) = with_and_without_numbers(sheet, lines.size - 1, line)
    for typed in [numbered, unnumbered] { expect answer(typed + rows) == answer(unnumbered) }
  }

  // A line's last digit and a wrong number after it may spell a true number, as in "3" and "0:".
  misnumbered = lines.map(line => "{rng.below(10)}: {line}\n").join("")
  for layout in layouts(misnumbered) + layouts(misnumbered + rows) {
    expect decode_sheet(layout) == save
  }
}

test "a sheet that's mistyped near its empty rows gets the model's answer" (seed: u32, size: u8) {
  var rng = random.new(seed)
  sheet = encode_numbered_sheet(save_of_digits(size % 45, edit rng))
  next = sheet.lines().size + 1
  form = sheet + empty_rows(next, each(next, 40))
  expect_model_answers(form, "0123456789: Q", edit rng, (typed_size, edit drawn) => {
    min(sheet.size + drawn.below(8) - 5, typed_size - 1)
  })
}

// Wrong numbers after the last line

test "a wrong number after the last line is skipped if it can be told from the line" {
  sheet = encode_numbered_sheet("my world")
  for number in ["02:", "50:", "12:", "02: 03:", "02: 3:"] {
    expect decode_sheet("{sheet}\n{number}") == "my world".bytes
  }

  save = List.filled(19, u8(0))
  expect decode_sheet("{encode_numbered_sheet(save)}\n243:{empty_rows(4, 40)}") == save

  for number in ["06:", "37:", "3337:", "123457:"] {
    expect decode_sheet("{counting_sheet()}\n{number}") == counting_save()
  }
}

test "rows that skip a number are wrong numbers, and a short last line takes the 3 of 31" {
  sheet = "1: ENWK #XVG FAP= @  9SWP"
  expect decode_sheet(sheet + empty_rows(2, 3) + empty_rows(5, 5)) == "my world".bytes
  expect decode_sheet(sheet + empty_rows(2, 29) + empty_rows(31, 31)) fails :wrong_line(1, 3, none)
}

test "where a wrong number after the last line clashes with a true one, the true one wins" {
  // This is also line 6 as 3333, and then row 7.
  expect decode_sheet("{counting_sheet()}\n33337:") fails :wrong_line(6, 245, none)

  // This is also the sheet without its last character, a 3, and then row 30.
  sheet = encode_numbered_sheet(List.filled(569, u8(0)))
  expect decode_sheet("{sheet}\n0:") fails :wrong_line(29, _, _)
}
