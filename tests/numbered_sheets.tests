import random
import worldcode { Suggestion, decode, decode_sheet, encode_numbered_sheet, encode_sheet }
import ./sheet_model { Answer }

fn counting_save() -> List<u8> { List.filled_by(100, byte => u8(byte)) }
fn counting_sheet() -> Text { encode_numbered_sheet(counting_save()) }
fn first_lines(sheet: Str, count: Size) -> Text { sheet.lines()[..count].join("\n") }

fn answer(typed: Str) -> Answer {
  :save(decode_sheet(typed) catch problem { return :problem(problem) })
}

// A sheet as it's written, with no blanks, and with a line break after every character.
fn layouts(sheet: Str) -> List<Text> {
  [
    sheet,
    sheet.words().list().join(""),
    sheet.char_list().map(character => "{character}\r\n").join(""),
  ]
}

test "a numbered sheet reads back, but not as a plain code" {
  save = each("my world", "")
  sheet = encode_numbered_sheet(save)
  expect decode_sheet(sheet) == save.bytes
  expect decode(sheet) fails :stray_character(0, '1')
}

test "numbers may be left out, or all be the same" {
  sheet = counting_sheet()
  typed = each(
    sheet,
    sheet.replace("2: ", "").replace("4: ", ""),
    sheet.lines().map(line => "1{line[1..]}").join("\n"),
  )

  for layout in layouts(typed) { expect decode_sheet(layout) == counting_save() }
}

test "a sheet with numbers of several digits reads back however it's spaced" {
  save = each(List.filled(201, u8(0)), random.new(1).bytes(20_001))
  for layout in layouts(encode_numbered_sheet(save)) { expect decode_sheet(layout) == save }
}

test "each line may have any number, or none" (seed: u32, size: u8) {
  var rng = random.new(seed)
  save = rng.bytes(size)
  numbers: List<Text> = [
    "",
    "0:",
    "3: ",
    "007: ",
    "34: ",
    "9".repeat(36) + ":",
    "13".repeat(50) + ":",
  ]

  var typed = ""
  for line in encode_sheet(save).lines() { typed.add("{numbers[rng.below(numbers.size)]}{line}\n") }
  for layout in layouts(typed + each("", "7: ", "12: ")) { expect decode_sheet(layout) == save }
}

// Searches for a part that's all digits, and whose check as a first line is too.
fn part_of_digits() -> Text {
  var rng = random.new(1)
  loop {
    part = List.filled_by(32, _ => "3479"[rng.below(4)]).utf8_lossy()
    if sheet_model.check_of(part, 1, "", false).to_u64() is not none { return part }
  }
}

test "a line that's all digits isn't taken for the next one's number" {
  save = decode(part_of_digits()) + [1, 2, 3]
  [first, second] = encode_sheet(save).lines() else panic("23 bytes take two lines")
  expect first.bytes.all(character => character.is_digit() or character == ' ')
  for typed in ["1: {first}\n2: {second}", "{first}\n2: {second}", "1: {first}\n{second}"] {
    for layout in layouts(typed) { expect decode_sheet(layout) == save }
  }
}

test "positions count the numbers, and a wrong line starts after its own" {
  typed = counting_sheet().replace("MBSD", "MBSQ")
  suggestion = Suggestion { position: 109, character: 'D' }
  expect decode_sheet(each(typed, first_lines(typed, 3))) fails :wrong_line(3, 101, suggestion)
}

test "numbers are still skipped after a character or a line is left out" {
  sheet = counting_sheet()
  expect decode_sheet(sheet.replace("MBSD", "MBS")) fails :wrong_line(3, 101, none)
  expect decode_sheet("{sheet[..49]}{sheet[98..]}") fails :wrong_line(2, 52, none)
}

test "a colon or a digit that's no part of a number is a stray" {
  expect decode_sheet(counting_sheet().replace("MBSD", "MBS:")) fails :stray_character(109, ':')
  expect decode_sheet(counting_sheet().replace("MBSD", "MB5D")) fails :stray_character(108, '5')
  expect decode_sheet("1 ENWK #XVG FAP= @  9SWP") fails :stray_character(0, '1')
  expect decode_sheet(": 34H=") fails :stray_character(0, ':')
  expect decode_sheet("1:: 34H=") fails :stray_character(2, ':')
  expect decode_sheet("1: 34é=\n2:") fails :stray_character(5, 'é')
}

test "a line is missing even if its number was typed" {
  expect decode_sheet(first_lines(counting_sheet(), 3) + each("", "\n4: ")) fails :missing_line(4)
  expect decode_sheet("1:") fails :missing_line(1)
}

test "a mistyped numbered sheet gets the model's answer" (seed: u32, size: u8) {
  var rng = random.new(seed)
  var typed = encode_numbered_sheet(rng.bytes(size % 70)).into_bytes()
  for _ in 0..3 {
    // Half of the slips are near the start of a line.
    near_number = 49 * rng.below(4) + rng.below(7) - 4
    at = (if rng.below(2) == 0 { near_number } else { rng.below(200) }).floor_mod(typed.size)
    character = "0123456789:: Q"[rng.below(14)]
    match rng.below(3) {
      0 => typed.insert(at, character)
      1 => typed[at] = character
      else => _ = typed.remove(at)
    }

    expect answer(typed.utf8_lossy()) == sheet_model.read(typed.utf8_lossy())
  }
}
