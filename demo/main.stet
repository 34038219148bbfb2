// A tiny game that shares its map on paper. With no arguments it prints an island and its sheet.
// Given a sheet, it draws that world, or points at what's wrong.

import printf
import worldcode { SheetProblem }

const tiles = "~.T^"  // Sea, sand, forest and mountain, at two bits each.
const map_width = 16

const island = [
  "~~~~~....~~~~~~~",
  "~~...TTTT...~~~~",
  "~..TT^^^TTT..~.~",
  "~~..TTT^T...~~~~",
  "~~~~......~~~~~~",
]

fn save_map(rows: [Str]) -> List<u8> {
  var save = List<u8>()
  for row in rows {
    for four in row.bytes.chunks(4) {
      var byte: u8 = 0
      for tile in four {
        byte = byte * 4 + u8(tiles.find(tile) else panic("not a tile"))
      }

      save.push(byte)
    }
  }

  save
}

fn draw(save: [u8]) {
  for bytes in save.chunks(map_width / 4) {
    var row = ""
    for byte in bytes {
      for place in reverse 0..4 { row.push(tiles[(byte >> (2 * place)) % 4]) }
    }

    Console.print(row)
  }
}

// A sheet's line has this many characters, apart from its blanks and its number.
const line_symbols = 36

// A line as it's written, with its line feed, which no terminal should have to wrap.
fn excerpt_size(typed: Str) -> Size {
  if typed.starts_with("1: ") { 49 } else { 46 }
}

// Prints what was typed on one row, with one column for each blank.
fn show(characters: [Char]) {
  row = characters.map(character => {
    if character is '\t' | '\r' | '\n' { ' ' } else { character }
  })

  Console.print(printf.replace_control_chars(Text.from_chars(row)).trim_end())
}

// Shows the part of the text that has this position.
fn point_at(position: Size, typed: Str) {
  column = position % excerpt_size(typed)
  show(typed[position - column..].char_list().first_items(excerpt_size(typed)))
  Console.print("^".pad_start(column + 1))
}

// The line that starts at this position, however it was spaced. A line that's short runs on into
// the next, whose number doesn't count.
fn line_at(start: Size, typed: Str) -> Str {
  var symbols = 0, is_in_number = false
  for end in start..typed.size {
    if typed[end].is_space() { continue }
    if not worldcode.alphabet.has(typed[end]) or typed[end + 1..].trim_start().starts_with(":") {
      is_in_number = true
    }

    if not is_in_number { symbols += 1 }
    if typed[end] == ':' { is_in_number = false }
    if symbols == line_symbols { return typed[start..end + 1] }
  }

  typed[start..]
}

fn report(problem: SheetProblem, typed: Str) {
  match problem {
    :stray_character(position, _) => point_at(position, typed)
    :wrong_line(_, start, some(likely)) => point_at(likely.position - start, line_at(start, typed))
    :wrong_line(_, start, none) => show(line_at(start, typed).char_list())
    :missing_line(_) => {}
  }

  Console.print("{problem}")
}

fn load(typed: Str) -> u8 {
  save = worldcode.decode_sheet(typed) catch problem {
    report(problem, typed)
    return 1
  }

  draw(save)
  0
}

fn main() -> u8 {
  words = Env.args().map(word => word.utf8_lossy())
  if not words.is_empty() { return load(words.join(" ")) }

  save = save_map(island)
  draw(save)
  Console.print(worldcode.encode_numbered_sheet(save))
  0
}
