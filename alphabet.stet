// The alphabet, and the step between one five-bit symbol and its character. That step has no
// branches, so a loop that takes it for each lane of a block becomes vector instructions.

// Left out are 0 O, 1 I, 2 (like Z), 5 (like S), 6 (like G), 8 (like B) and U (like V).
pub const characters = "#%3479=?@ABCDEFGHJKLMNPQRSTVWXYZ"

pub type Symbol = u8 where it < 32

// The alphabet is ten ranges of ASCII. A gap is the characters that are skipped between two of
// them.
data Gap { after_symbol: i8, after_character: i8, size: u8 }

const gaps = [
  Gap { after_symbol: 0, after_character: '#', size: 1 },
  Gap { after_symbol: 1, after_character: '%', size: 13 },
  Gap { after_symbol: 3, after_character: '4', size: 2 },
  Gap { after_symbol: 4, after_character: '7', size: 1 },
  Gap { after_symbol: 5, after_character: '9', size: 3 },
  Gap { after_symbol: 6, after_character: '=', size: 1 },
  Gap { after_symbol: 16, after_character: 'H', size: 1 },
  Gap { after_symbol: 21, after_character: 'N', size: 1 },
  Gap { after_symbol: 26, after_character: 'T', size: 1 },
]

// What a vector comparison gives. It's also -1, so a gap of one is added with no `&` at all.
inline fn mask(is_set: Bool) -> u8 {
  if is_set { 0xff } else { 0 }
}

// Adds each gap that the symbol lies beyond. AVX2's only ordering of bytes is a signed `>`, so any
// other comparison here would take more instructions.
pub inline fn character_of(symbol: Symbol) -> Ascii {
  claim result == characters[symbol]

  var character = symbol +% '#'
  for gap in gaps {
    character -%= mask(i8.wrap(symbol) > gap.after_symbol) & (0 -% gap.size)
  }

  character & 0x7f  // This changes nothing, but a guard in its place would stop vectorization.
}

// Undoes `character_of`. The result means nothing unless the character is in the alphabet.
pub inline fn symbol_of(character: u8) -> u8 {
  claim if has(character) { result < 32 and characters[result] == character }

  var symbol = character -% '#'
  for gap in gaps {
    symbol +%= mask(i8.wrap(character) > gap.after_character) & (0 -% gap.size)
  }

  symbol
}

// Think of ASCII as eight rows of sixteen columns. Each column has a bit for each row, which is set
// if that character is in the alphabet. A table of sixteen bytes is read by one shuffle.
const rows_by_column = tabulate_rows()
const row_bits: [u8; 16] = [1, 2, 4, 8, 16, 32, 64, 128, 0, 0, 0, 0, 0, 0, 0, 0]

fn tabulate_rows() -> [u8; 16] {
  var rows = [u8(0); 16]
  for character in characters.bytes { rows[character & 15] |= row_bits[character >> 4] }
  rows
}

pub inline fn has(character: u8) -> Bool {
  claim result == characters.bytes.has(character)

  (rows_by_column[character & 15] & row_bits[character >> 4]) != 0
}
