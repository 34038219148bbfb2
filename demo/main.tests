import system { FakeStdout }

fn loaded(typed: Str) -> (u8, Text) {
  var stdout = FakeStdout.new()
  status = with Console = edit stdout { load(typed) }
  (status, stdout.out.utf8_lossy())
}

test "the island's code draws the island" {
  code = worldcode.encode_spaced(save_map(island))
  expect code == "##BM ###9 EBBH #9NZ N93# CBWN ###9 BM##"
  expect loaded(code) == (0, island.map(row => "{row}\n").join(""))
}

test "a typo is pointed at" {
  expect loaded("##BM E8BH")
    == (1, "##BM E8BH\n      ^\ncharacter 7, '8', doesn't belong in a code\n")
}

test "a typo is pointed at in a code of several lines" {
  (_, output) = loaded("##BM ###9\nE8BH #9NZ\nN93# CBWN")
  [.., shown, pointer, _] = output.lines() else panic("too few lines")
  expect shown.get(pointer.size - 1) == '8'
}

// The rows that a terminal of eighty columns makes of some output.
fn on_screen(output: Str) -> List<List<Char>> {
  var rows = List<List<Char>>()
  for line in output.lines() {
    var row = List.filled(80, Char(' ')), column = 0
    for character in line.chars {
      match character {
        '\r' => column = 0
        '\t' => column = min(column / 8 * 8 + 8, 79)
        else => {
          if column == 80 {
            rows.push(replace(edit row, List.filled(80, Char(' '))))
            column = 0
          }

          row[column] = character
          column += 1
        }
      }
    }

    rows.push(row)
  }

  rows
}

// The character that a player sees above the pointer.
fn pointed_at(typed: Str) -> Char? {
  rows = on_screen(loaded(typed).1)
  pointer_row = try rows.find_where(row => row.has('^'))
  rows[pointer_row - 1][try rows[pointer_row].find('^')]
}

// Eight symbols for each gap, so that these change neither a code's ending nor whether its length
// is possible.
fn good_symbols(gaps: [u8]) -> Text {
  gaps.map(gap => "ABCDEFGH" + ["", " ", "\t", "\n", "\r\n", "\r"][gap % 6]).join("")
}

test "the pointer is under the mistake, however a code is laid out" (
  gaps_before: List<u8>,
  gaps_after: List<u8>,
) {
  (before, after) = (good_symbols(gaps_before), good_symbols(gaps_after))
  indent = " ".repeat(each(0, 39, 40, 199))
  stray = each('8', 'é')
  expect pointed_at("{indent}{before}{stray}{after}") == stray
  expect pointed_at("{indent}{before}AZ{each("", "\r\n")}") == 'Z'
}

test "no control character of a pasted code reaches the terminal" {
  control = each('\u{1b}', '\u{7}', '\u{8}', '\u{b}', '\u{7f}', '\u{9b}', '\u{202e}')
  (_, output) = loaded("{each("##BM", "##8M")}{control}[2J")
  expect output.chars.all(character => character == '\n' or not character.is_unsafe_to_print())
}
