// The alphabet, and the step between one five-bit symbol and its character. That step has no
// branches, so a loop that takes it for each lane of a block becomes vector instructions.

import masks
import cpu/simd
import cpu/simd512
import ../reference/format
import ../reference/sheet_format
import ./row

// Left out are 0 O, 1 I, 2 (like Z), 5 (like S), 6 (like G), 8 (like B) and U (like V).
pub const characters = "#%3479=?@ABCDEFGHJKLMNPQRSTVWXYZ"

pub type Symbol = u8 where it < 32

// What a vector comparison gives. Adding or subtracting it is a step of one with no `&` at all.
inline fn minus_one_if(is_true: Bool) -> i8 {
  if is_true { -1 } else { 0 }
}

// The alphabet's first eight characters are about two apart in ASCII. The rest are one apart, but
// for the gaps where I, O and U would be. The comparisons are a signed `>` because that's AVX2's
// only ordering of bytes, and any other would take more instructions.
pub inline fn character_of(symbol: Symbol) -> Ascii {
  claim result == characters[symbol]

  signed = i8(symbol)

  // The two sums don't wait for each other.
  var early_gaps = min(signed, 7)
  early_gaps += if signed > 1 { 12 } else { 0 }
  early_gaps += minus_one_if(signed == 3)
  early_gaps += if signed > 5 { 2 } else { 0 }

  var character = signed + '#'
  for last_before_gap in [i8(16), 21, 26] { character -= minus_one_if(signed > last_before_gap) }
  Ascii(character + early_gaps)
}

// Undoes `character_of`. The result means nothing unless the character is in the alphabet.
pub inline fn symbol_of(character: u8) -> u8 {
  claim if has(character) { result < 32 and characters[result] == character }

  // From '?' to the first gap, a character is 56 more than its symbol. An average closes up the
  // earlier characters, and lines them up just below '?'.
  signed = i8.wrap(character)
  var early = i8.wrap((u16(character) + 65 + 1) >> 1)
  early +%= if signed > '%' { 0 } else { 6 }

  var late = signed
  for last_before_gap in [i8('H'), 'N', 'T'] { late +%= minus_one_if(signed > last_before_gap) }
  u8.wrap(max(late, min(early, '?' - 1)) -% 56)
}

// The same for any number of characters, a block at a time.
pub simd fn symbols_of(code: [u8]) -> List<Symbol> {
  proved require format.are_symbols(code)
  claim result == sheet_format.values_of(code)

  simd512.enable()
  code.map(character => Symbol(symbol_of(character)))
}

// Think of ASCII as eight rows of sixteen columns. Each column has a bit for each row, which is set
// if that character is in the alphabet. A shuffle reads a table of sixteen bytes, which is repeated
// for each quarter of a block.
const row_bits: [u8; 64] = row.tabulate(k => u8(1) << (k % 8))
const rows_by_column = tabulate_rows()

fn tabulate_rows() -> [u8; 64] {
  var rows = [u8(0); 16]
  for character in characters.bytes { rows[character & 15] |= row_bits[character >> 4] }
  row.tabulate(k => rows[k % 16])
}

// Returns a bit for each character that isn't in the alphabet.
pub inline fn strays_in(block: [u8; 64]) -> u64 {
  claim every k in 0..64 { (((result >> k) & 1) == 0) == characters.bytes.has(block[k]) }

  var rows = [u8(0); 64]
  for k in 0..64 { rows[k] = block[k] >> 4 }
  bits = simd.shuffle_u8x64(row_bits, rows)

  // A byte that isn't ASCII gets no rows at all from this shuffle.
  allowed = simd.shuffle_u8x64(rows_by_column, block)
  masks.bitmask_x64(k => (bits[k] & allowed[k]) == 0)
}

pub fn has(character: u8) -> Bool { characters.bytes.has(character) }
