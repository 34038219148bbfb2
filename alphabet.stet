// The alphabet, and the step between one five-bit symbol and its character. That step has no
// branches, so a loop that takes it for each lane of a block becomes vector instructions.

// Left out are 0 O, 1 I, 2 (like Z), 5 (like S), 6 (like G), 8 (like B) and U (like V).
pub const characters = "#%3479=?@ABCDEFGHJKLMNPQRSTVWXYZ"

pub type Symbol = u8 where it < 32

// What a vector comparison gives. Adding or subtracting it is a step of one with no `&` at all.
inline fn minus_one_if(is_true: Bool) -> i8 {
  if is_true { -1 } else { 0 }
}

// The alphabet's first eight characters are about two apart in ASCII. The rest are one apart, but
// for the gaps where I, O and U would be. The comparisons are a signed `>` because that's AVX2's
// only ordering of bytes, and any other would take more instructions.
pub inline fn character_of(symbol: Symbol) -> Ascii {
  tested claim result == characters[symbol]

  signed = i8(symbol)
  var character = signed + min(signed, 7) + '#'
  character += if signed > 1 { 12 } else { 0 }
  character += minus_one_if(signed == 3)
  character += if signed > 5 { 2 } else { 0 }
  for last_before_gap in [i8(16), 21, 26] { character -= minus_one_if(signed > last_before_gap) }
  Ascii(character)
}

// Undoes `character_of`. The result means nothing unless the character is in the alphabet.
pub inline fn symbol_of(character: u8) -> u8 {
  tested claim if has(character) { result < 32 and characters[result] == character }

  // From '?' to the first gap, a character is 56 more than its symbol. An average closes up the
  // earlier characters, and lines them up just below '?'.
  signed = i8.wrap(character)
  var early = u8((u16(character) + 65 + 1) >> 1)
  early +%= if signed > '%' { 0 } else { 6 }

  var symbol = i8.wrap(max(character, min(early, '?' - 1))) -% 56
  for last_before_gap in [i8('H'), 'N', 'T'] { symbol +%= minus_one_if(signed > last_before_gap) }
  u8.wrap(symbol)
}

// Think of ASCII as eight rows of sixteen columns. Each column has a bit for each row, which is set
// if that character is in the alphabet. A table of sixteen bytes is read by one shuffle.
const rows_by_column = tabulate_rows()
const row_bits: [u8; 16] = [1, 2, 4, 8, 16, 32, 64, 128, 0, 0, 0, 0, 0, 0, 0, 0]

fn tabulate_rows() -> [u8; 16] {
  var rows = [u8(0); 16]
  for character in characters.bytes { rows[character & 15] |= row_bits[character >> 4] }
  rows
}

pub inline fn has(character: u8) -> Bool {
  claim result == characters.bytes.has(character)

  (rows_by_column[character & 15] & row_bits[character >> 4]) != 0
}
