// A tiny game that shares its map on paper. With no arguments it prints an island and its code.
// Given a code, it draws that world, or points at what's wrong.

import printf
import worldcode { Problem }

const tiles = "~.T^"  // Sea, sand, forest and mountain, at two bits each.
const map_width = 16

const island = [
  "~~~~~....~~~~~~~",
  "~~...TTTT...~~~~",
  "~..TT^^^TTT..~.~",
  "~~..TTT^T...~~~~",
  "~~~~......~~~~~~",
]

fn save_map(rows: [Str]) -> List<u8> {
  var save = List<u8>()
  for row in rows {
    for four in row.bytes.chunks(4) {
      var byte: u8 = 0
      for tile in four {
        byte = byte * 4 + u8(tiles.find(tile) else panic("not a tile"))
      }

      save.push(byte)
    }
  }

  save
}

fn draw(save: [u8]) {
  for bytes in save.chunks(map_width / 4) {
    var row = ""
    for byte in bytes {
      for place in reverse 0..4 { row.push(tiles[(byte >> (2 * place)) % 4]) }
    }

    Console.print(row)
  }
}

// Eight groups with their spaces, which no terminal should have to wrap.
const excerpt_size = 40

// Shows the part of a code that has this position, with one column for each blank.
fn point_at(position: Size, typed: Str) {
  column = position % excerpt_size
  excerpt = typed[position - column..].char_list().first_items(excerpt_size).map(character => {
    if character is '\t' | '\r' | '\n' { ' ' } else { character }
  })

  Console.print(printf.replace_control_chars(Text.from_chars(excerpt)))
  Console.print("^".pad_start(column + 1))
}

fn report(problem: Problem, typed: Str) {
  match problem {
    :stray_character(position, _) | :wrong_ending(position) => point_at(position, typed)
    :wrong_length(_) => {}
  }

  Console.print("{problem}")
}

fn load(typed: Str) -> u8 {
  save = worldcode.decode(typed) catch problem {
    report(problem, typed)
    return 1
  }

  draw(save)
  0
}

fn main() -> u8 {
  words = Env.args().map(word => word.utf8_lossy())
  if not words.is_empty() { return load(words.join(" ")) }

  save = save_map(island)
  draw(save)
  Console.print(worldcode.encode_spaced(save))
  0
}
