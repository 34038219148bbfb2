// The spacing that makes a code easier to copy, and means nothing.

import ./partial_block

const group_size = 4

// Puts a space between each group of four characters and the next.
pub fn add(code: [Ascii]) -> Text {
  if code.is_empty() { return "" }

  spaces = (code.size - 1) / group_size
  var spaced = List<Ascii>.filled(code.size + spaces, ' ')
  for group in 0..spaces {
    (from, to) = (group * group_size, group * (group_size + 1))
    spaced[to..to + group_size].copy_from(code[from..from + group_size])
  }

  spaced[spaces * (group_size + 1)..].copy_from(code[spaces * group_size..])
  Text.of(spaced)
}

pub inline fn has(character: u8) -> Bool {
  (character == ' ') | (character == '\t') | (character == '\r') | (character == '\n')
}

// For each way that eight characters can be blank or not, the places of those that aren't.
const places_kept = tabulate_places()

fn tabulate_places() -> [[u8; 16]; 256] {
  var places = [[u8(0); 16]; 256]
  for keep in 0..256 {
    var count = 0
    for place in 0..8 {
      if (keep >> place) % 2 == 1 {
        places[keep][count] = u8(place)
        count += 1
      }
    }
  }

  places
}

// Stores the block's other characters at `to`, and returns where they end. It's squeezed eight
// characters at a time, each by one shuffle, and up to eight bytes past the block get junk.
inline fn squeeze(block: [u8; 32], edit kept: [u8], to: Size) -> Size {
  require to + 40 <= kept.size

  var keep: u32 = 0
  for k in 0..32 {
    keep |= if has(block[k]) { 0 } else { u32(1) << k }
  }

  var end = to
  for quarter in 0..4 {
    keep_here = u8.wrap(keep >> (8 * quarter))
    var characters = [u8(0); 16], places = [u8(0); 16], squeezed = [u8(0); 16]
    for k in 0..16 { characters[k] = block[8 * quarter + k % 8] }
    for k in 0..16 { places[k] = places_kept[keep_here][k] }
    for k in 0..16 { squeezed[k] = characters[places[k] & 15] }
    for k in 0..16 { kept[end + k] = squeezed[k] }
    end += keep_here.count_ones()
  }

  end
}

pub simd fn remove(code: [u8]) -> List<u8> {
  var kept = List.filled(code.size + 40, u8(0)), size: Size = 0
  for block in 0..code.size / 32 {
    var characters = [u8(0); 32]
    for k in 0..32 { characters[k] = code[32 * block + k] }
    size = squeeze(characters, edit kept, size)
  }

  size = squeeze(partial_block.load(code, code.size % 32, ' '), edit kept, size)
  kept.truncate(size)
  kept
}
