import random
import system { FakeStdout }
import ../test/helpers/sheets { counting_save, counting_sheet, unnumbered_counting_sheet }

fn loaded(typed: Str) -> (u8, Text) {
  var stdout = FakeStdout.new()
  status = with Console = edit stdout { load(typed) }
  (status, stdout.out.utf8_lossy())
}

// The rows that a terminal of eighty columns makes of some output.
fn on_screen(output: Str) -> List<List<Char>> {
  var rows = List<List<Char>>()
  for line in output.lines() {
    var row = List.filled(80, Char(' ')), column = 0
    for character in line.chars {
      match character {
        '\r' => column = 0
        '\t' => column = min(column / 8 * 8 + 8, 79)
        else => {
          width = if character == '世' { 2 } else { 1 }
          if column + width > 80 {
            rows.push(replace(edit row, List.filled(80, Char(' '))))
            column = 0
          }

          row[column] = character
          column += width
        }
      }
    }

    rows.push(row)
  }

  rows
}

// The character that a player sees above the pointer.
fn pointed_at(typed: Str) -> Char? {
  rows = on_screen(loaded(typed).1)
  pointer_row = try rows.find_where(row => row.has('^'))
  rows[pointer_row - 1][try rows[pointer_row].find('^')]
}

fn blank(gap: u8) -> Str { ["", " ", "\t", "\n", "\r\n", "\r"][gap % 6] }
fn good_symbols(gaps: [u8]) -> Text { gaps.map(gap => "ABCDEFGH" + blank(gap)).join("") }

// The island

test "the island's sheet draws the island" {
  sheet = worldcode.encode_sheet(save_map(island))
  expect sheet == "##BM ###9 EBBH #9NZ N93# CBWN ###9 BM##  VAZY"
  expect loaded(sheet) == (0, island.map(row => "{row}\n").join(""))
}

test "the island's sheet is printed with its number" {
  var stdout = FakeStdout.new()
  Env.args.answer_next([])
  expect (with Console = edit stdout { main() }) == 0

  sheet = "1: ##BM ###9 EBBH #9NZ N93# CBWN ###9 BM##  VAZY"
  drawing = island.map(row => "{row}\n").join("")
  expect stdout.out.utf8_lossy() == "{drawing}{sheet}\n"
  expect loaded(sheet) == (0, drawing)
}

// Wrong and missing lines

test "a wrong line with no suggestion is shown, wherever its breaks were typed" {
  typed = unnumbered_counting_sheet().replace("3HBJ", "H3BJ").replace(" ", each(" ", "\n", "\t"))
  (status, output) = loaded(typed)
  expect status == 1
  expect output.lines()
    == ["H3BJ D9RR 47E% P?#X 4RGK #@A3 7DK3 BAJ?  AMP9", "line 2, from character 47, isn't right"]
}

test "a line that's too short is shown, and a missing one is only named" {
  expect loaded(unnumbered_counting_sheet()[..49])
    == (1, "3HB\nline 2, from character 47, isn't right\n")
  expect loaded(unnumbered_counting_sheet()[..46]) == (1, "line 2 is missing\n")
}

// Suggestions

test "a suggested character is pointed at in its line" {
  (status, output) = loaded(unnumbered_counting_sheet().replace("MBSD", "MBSQ"))
  expect status == 1
  expect output.lines() == [
    "9#MK MBSQ 9MQ3 YD%J =@SL @EAP =WW4 KFJV  #AX%",
    "        ^",
    "line 3, from character 93, isn't right: character 101 is likely meant to be 'D'",
  ]
}

test "a suggested character is pointed at in a numbered line" {
  (status, output) = loaded("1: ##BM ###9 EBB# #9NZ N93# CBWN ###9 BM##  VAZY")
  expect status == 1
  expect output.lines() == [
    "##BM ###9 EBB# #9NZ N93# CBWN ###9 BM##  VAZY",
    "             ^",
    "line 1, from character 4, isn't right: character 17 is likely meant to be 'H'",
  ]
}

test "a short line is shown from its start to its suggestion" {
  expect loaded(counting_sheet().replace("YT=R", "YT=")).1.lines() == [
    "###H 7#R7 #M4# F3#A %@9H R4@F %W@% 37HL  YT= 2: 3",
    "                                                ^",
    "line 1, from character 4, isn't right: character 52 is likely meant to be 'R'",
  ]
}

test "a short line is shown up to its suggestion, past the next one's number" {
  number = each("2:", "4:", "4 :", "134:")
  typed = unnumbered_counting_sheet().replace("YT=R\n3", "YT=\n{number} Z")
  expect pointed_at("1: {typed}") == 'Z'
}

test "a wrong line is shown from its start if its suggestion fits on the screen" (gaps: List<u8>) {
  // The first line has no Z of its own.
  line = unnumbered_counting_sheet().lines()[0].replace(" ", "")
  var typed = "", shown = ""
  for place, symbol in line.char_list() {
    if shown.size < 80 {
      [row, pointer, _] =
        loaded("1: {typed}Z{line[place + 1..]}").1.lines() else panic("no pointer")
      expect row.starts_with("{shown}Z") and pointer.size == shown.size + 1
    }

    gap = if gaps.is_empty() { "" } else { blank(gaps[place % gaps.size]).repeat(place % 3) }
    typed.add("{symbol}{gap}")
    shown.add("{symbol}{" ".repeat(gap.size)}")
  }
}

test "the pointer is under a wrong character, however a sheet is laid out" (
  at: u8,
  gaps: List<u8>,
) {
  // This sheet has no Z of its own.
  var symbols =
    unnumbered_counting_sheet().char_list().filter(character => not character.is_space())
  expect not symbols.has('Z')
  symbols[at % symbols.size] = 'Z'

  var typed = " ".repeat(each(0, 45, 46, 199))
  for place, symbol in symbols {
    typed.add("{symbol}{if gaps.is_empty() { "" } else { blank(gaps[place % gaps.size]) }}")
  }

  expect pointed_at(typed) == 'Z'
}

// Strays

test "a typo is pointed at" {
  expect loaded("##BM E8BH")
    == (1, "##BM E8BH\n      ^\ncharacter 7, '8', doesn't belong in a code\n")
}

test "a typo is pointed at in a sheet of several lines" {
  (_, output) = loaded("##BM ###9\nE8BH #9NZ\nN93# CBWN")
  [.., shown, pointer, _] = output.lines() else panic("too few lines")
  expect shown.get(pointer.size - 1) == '8'
}

test "a stray is pointed at in the whole of its numbered line" {
  expect loaded(counting_sheet().replace("MBSD", "MB5D")).1.lines() == [
    "3: 9#MK MB5D 9MQ3 YD%J =@SL @EAP =WW4 KFJV  #AX%",
    "          ^",
    "character 109, '5', doesn't belong in a code",
  ]
}

test "a stray at the end of line 11 is shown in that line" {
  sheet = worldcode.encode_numbered_sheet(counting_save(600))
  expect loaded(sheet.replace("9R4Y\n", "9R4O\n")).1.lines() == [
    "11: S47W NKYD SQ?D ZM=J TCAX ANFP TZDE LPPV  9R4O",
    "                                                ^",
    "character 540, 'O', doesn't belong in a code",
  ]
}

test "a stray anywhere in a sheet as it's written is shown in just its own line" (seed: u32) {
  var rng = random.new(seed)
  save = rng.bytes(rng.below(2500))
  lines = each(worldcode.encode_numbered_sheet(save), worldcode.encode_sheet(save)).lines()
  index = rng.below(lines.size)
  at = each(rng.below(lines[index].size - 3) + 4, lines[index].size)
  slipped = "{lines[index][..at]}O{lines[index][at..]}"

  var typed = copy lines
  typed[index] = slipped
  expect loaded(typed.join(each("\n", "\r\n"))).1.lines()[..2] == [slipped, "^".pad_start(at + 1)]
}

test "the pointer is under a stray, however a sheet is laid out" (
  gaps_before: List<u8>,
  gaps_after: List<u8>,
) {
  (before, after) = (good_symbols(gaps_before), good_symbols(gaps_after))
  indent = " ".repeat(each(0, 39, 40, 45, 46, 199))
  stray = each('8', 'é')
  expect pointed_at("{indent}{before}{stray}{after}") == stray
}

test "a row whose stray would be off the screen starts forty columns before it" {
  (status, output) = loaded(counting_sheet().replace("\n", " ").replace("MBSD", "MB5D"))
  expect status == 1
  expect output.lines() == [
    "?#X 4RGK #@A3 7DK3 BAJ?  AMP9 3: 9#MK MB5D 9MQ3 YD%J =@SL @EAP =WW4 KFJV  #AX% 4",
    "                                        ^",
    "character 109, '5', doesn't belong in a code",
  ]
}

test "the pointer is under a stray in a row that's too wide for the screen" {
  after = each("A", "世").repeat(100)
  for before in 0..200 { expect pointed_at("{"A".repeat(before)}8{after}") == '8' }
}

test "no control character of a pasted sheet reaches the terminal" {
  control = each('\u{1b}', '\u{7}', '\u{8}', '\u{b}', '\u{7f}', '\u{9b}', '\u{202e}')
  (_, output) = loaded("{each("##BM", "##8M")}{control}[2J")
  expect output.chars.all(character => character == '\n' or not character.is_unsafe_to_print())
}
