// A tiny game that shares its map on paper. With no arguments it prints an island and its sheet.
// Given a sheet, it draws that world, or points at what's wrong.

import printf
import unicode
import worldcode { SheetProblem }

const tiles = "~.T^"  // Sea, sand, forest and mountain, at two bits each.
const map_width = 16

const island = [
  "~~~~~....~~~~~~~",
  "~~...TTTT...~~~~",
  "~..TT^^^TTT..~.~",
  "~~..TTT^T...~~~~",
  "~~~~......~~~~~~",
]

fn save_map(rows: [Str]) -> List<u8> {
  var save = List<u8>()
  for row in rows {
    for four in row.bytes.chunks(4) {
      var byte: u8 = 0
      for tile in four {
        byte = byte * 4 + u8(tiles.find(tile) else panic("not a tile"))
      }

      save.push(byte)
    }
  }

  save
}

fn draw(save: [u8]) {
  for bytes in save.chunks(map_width / 4) {
    var row = ""
    for byte in bytes {
      for place in reverse 0..4 { row.push(tiles[(byte >> (2 * place)) % 4]) }
    }

    Console.print(row)
  }
}

// A sheet's line has this many characters, apart from its blanks and its number.
const line_symbols = 36

const screen_width = 80

// What was typed, as one row with one column for each blank.
fn as_row(typed: Str) -> Text {
  characters = typed.char_list().map(character => {
    if character is '\t' | '\r' | '\n' { ' ' } else { character }
  })

  printf.replace_control_chars(Text.from_chars(characters)).trim_end()
}

fn fit_to_screen(row: Str) -> Text { unicode.truncate(row, screen_width, "").trim_end() }

// Shows a line from its start, or from nearer to this position if that would be off the screen.
// Only ASCII comes before a problem, so its position is also its column.
fn point_at(position: Size, line: Str) {
  row = as_row(line)
  is_on_screen = position < min(fit_to_screen(row).size, screen_width)
  column = if is_on_screen { position } else { screen_width / 2 }
  Console.print(fit_to_screen(row[position - column..]))
  Console.print("^".pad_start(column + 1))
}

// A stray comes with no line, so this shows what was typed between the line feeds around it.
fn point_at_stray(position: Size, typed: Str) {
  start = if typed[..position].find_last('\n') is some(line_feed) { line_feed + 1 } else { 0 }
  point_at(position - start, typed[start..].cut('\n').0)
}

// The line that starts at this position, however it was spaced. A line that's short runs on into
// the next, whose number doesn't count.
fn line_at(start: Size, typed: Str) -> Str {
  var symbols = 0, is_in_number = false
  for end in start..typed.size {
    if typed[end].is_space() { continue }
    if not worldcode.alphabet.has(typed[end]) or typed[end + 1..].trim_start().starts_with(":") {
      is_in_number = true
    }

    if not is_in_number { symbols += 1 }
    if typed[end] == ':' { is_in_number = false }
    if symbols == line_symbols { return typed[start..end + 1] }
  }

  typed[start..]
}

fn report(problem: SheetProblem, typed: Str) {
  match problem {
    :stray_character(position, _) => point_at_stray(position, typed)
    :wrong_line(_, start, some(likely)) => point_at(likely.position - start, line_at(start, typed))
    :wrong_line(_, start, none) => Console.print(as_row(line_at(start, typed)))
    :missing_line(_) => {}
  }

  Console.print("{problem}")
}

fn load(typed: Str) -> u8 {
  save = worldcode.decode_sheet(typed) catch problem {
    report(problem, typed)
    return 1
  }

  draw(save)
  0
}

fn main() -> u8 {
  words = Env.args().map(word => word.utf8_lossy())
  if not words.is_empty() { return load(words.join(" ")) }

  save = save_map(island)
  draw(save)
  Console.print(worldcode.encode_numbered_sheet(save))
  0
}
