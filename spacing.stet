// The spacing that makes a code easier to copy, and means nothing.

import arrays
import cpu/simd
import ./partial_block

// The size of a code that has a space between each group of four symbols and the next.
pub inline fn spaced_size(symbols: Size) -> Int { symbols + max(symbols - 1, 0) / 4 }

// Puts a space after each group of four characters.
pub inline fn add(characters: [Ascii; 64]) -> [Ascii; 80] {
  var front = [Ascii(0); 64], back = [Ascii(0); 16]
  for k in 0..64 {
    front[k] = if k % 5 == 4 { ' ' } else { characters[k - k / 5] }
  }

  for k in 0..16 {
    back[k] = if k % 5 == 0 { ' ' } else { characters[51 + k - k / 5] }
  }

  var spaced = [Ascii(0); 80]
  for k in 0..64 { spaced[k] = front[k] }
  for k in 0..16 { spaced[64 + k] = back[k] }
  spaced
}

pub inline fn has(character: u8) -> Bool {
  (character == ' ') | (character == '\t') | (character == '\r') | (character == '\n')
}

// No two blanks have the same low four bits, so a shuffle finds the one that a character could be.
const blanks: [u8; 64] =
  arrays.filled_by(k => " \t\r\n".bytes.first_where(blank => blank % 16 == k % 16) else 0)

// Undoes `add` for the eighty characters of `front` and `back`. Sets bits in `faults` unless every
// fifth is a blank.
pub inline fn split(front: [u8; 64], back: [u8; 16], edit faults: [u8; 64]) -> [u8; 64] {
  var wide = [u8(0); 64], gaps = [u8(0); 64], characters = [u8(0); 64]
  for k in 0..16 { wide[k] = back[k] }
  for k in 0..64 {
    gaps[k] = if k % 5 == 4 { front[k] } else if k % 5 == 0 and k < 16 { wide[k] } else { ' ' }
  }

  expected = simd.shuffle_u8x64(blanks, gaps)
  for k in 0..64 { faults[k] |= gaps[k] ^ expected[k] }

  for k in 0..64 {
    characters[k] = if k < 52 { front[(k + k / 4) % 64] } else { wide[(k + k / 4) % 64] }
  }

  characters
}

// For each way that eight characters can be blank or not, the places of those that aren't.
const places_kept = tabulate_places()

fn tabulate_places() -> [[u8; 16]; 256] {
  var places = [[u8(0); 16]; 256]
  for keep in 0..256 {
    var count = 0
    for place in 0..8 {
      if (keep >> place) % 2 == 1 {
        places[keep][count] = u8(place)
        count += 1
      }
    }
  }

  places
}

// Stores the block's other characters at `to`, and returns where they end. It's squeezed eight
// characters at a time, each by one shuffle, and up to eight bytes past the block get junk.
inline fn squeeze(block: [u8; 32], edit kept: [u8], to: Size) -> Size {
  require to + 40 <= kept.size

  var keep: u32 = 0
  for k in 0..32 {
    keep |= if has(block[k]) { 0 } else { u32(1) << k }
  }

  var end = to
  for quarter in 0..4 {
    keep_here = u8.wrap(keep >> (8 * quarter))
    var characters = [u8(0); 16], places = [u8(0); 16], squeezed = [u8(0); 16]
    for k in 0..16 { characters[k] = block[8 * quarter + k % 8] }
    for k in 0..16 { places[k] = places_kept[keep_here][k] }
    for k in 0..16 { squeezed[k] = characters[places[k] & 15] }
    for k in 0..16 { kept[end + k] = squeezed[k] }
    end += keep_here.count_ones()
  }

  end
}

pub simd fn remove(code: [u8]) -> List<u8> {
  var kept = List.filled(code.size + 40, u8(0)), size: Size = 0
  for block in 0..code.size / 32 {
    var characters = [u8(0); 32]
    for k in 0..32 { characters[k] = code[32 * block + k] }
    size = squeeze(characters, edit kept, size)
  }

  size = squeeze(partial_block.load(code, code.size % 32, ' '), edit kept, size)
  kept.truncate(size)
  kept
}
