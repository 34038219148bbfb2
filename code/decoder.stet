// Reads a code a block at a time: sixty-four characters in, and forty bytes out. Each loop over a
// local array here is meant to be one or two instructions of AVX-512, or twice as many of AVX2.

import cpu/simd512
import ../problem { Problem }
import ../proofs/code/code_layout
import ../proofs/code/code_lemmas
import ../reference/format
import ./alphabet
import ./partial_block
import ./row
import ./spacing

// The character for five zero bits.
const zero: u8 = alphabet.characters[0]

// Neighboring symbols are joined into 10 bits, and those into 20, by multiplying and adding. The
// first 20 bits of each unit are moved up by four, to lie in their bytes as they do in the save.
const symbol_weights: [i8; 2] = [32, 1]
const pair_weights: [i16; 4] = [1 << 14, 1 << 4, 1 << 10, 1]

// Where a unit's five bytes end up in its 64-bit lane.
const byte_places = [2, 1, 0, 5, 4]

inline fn regroup(symbols: [u8; 64]) -> [u8; 40] {
  proved require every k in 0..64 { symbols[k] < 32 }
  claim every k in 0..40 {
    at = 8 * k / 5
    result[k]
      == format.eight_bits(symbols[at], symbols[at + 1], symbols.get(at + 2) else 0, 8 * k % 5)
  }

  var weights = [i8(0); 64]
  for k in 0..64 { weights[k] = symbol_weights[k % 2] }
  pairs = simd512.mul_add_pairs_u8x64(symbols, weights)

  var fours = [i32(0); 16]
  for k in 0..16 {
    fours[k] = i32(pairs[2 * k]) * i32(pair_weights[2 * k % 4])
      + i32(pairs[2 * k + 1]) * i32(pair_weights[2 * k % 4 + 1])
  }

  // A unit's middle byte has four bits from each half, and those are brought together.
  var spread = [u8(0); 64], units = [u64(0); 8]
  for k in 0..16 { spread.store_le32(4 * k, u32.wrap(fours[k])) }
  for k in 0..8 { units[k] = spread.load_le64(8 * k) }
  for k in 0..8 { units[k] |= units[k] >> 48 }
  for k in 0..8 { spread.store_le64(8 * k, units[k]) }

  var gathered = [u8(0); 64], bytes = [u8(0); 40]
  for k in 0..64 { gathered[k] = spread[k / 5 % 8 * 8 + byte_places[k % 5]] }
  for k in 0..40 { bytes[k] = gathered[k] }
  bytes
}

// Returns none if any character isn't in the alphabet, or `bad_gaps` has a bit set. Those share one
// test, since each branch that waits for a vector slows the whole loop.
inline fn decode_block(characters: [u8; 64], bad_gaps: u64) -> [u8; 40]? {
  claim (result is not none)
    == (bad_gaps == 0 and every k in 0..64 { format.is_symbol(characters[k]) })
  claim if result is some(bytes) {
    every k in 0..40 { bytes[k] == format.byte_at(characters, k) }
  }

  if (alphabet.strays_in(characters) | bad_gaps) != 0 { return none }

  var symbols = [u8(0); 64]
  for k in 0..64 { symbols[k] = alphabet.symbol_of(characters[k]) }
  prove every k in 0..64 { symbols[k] == format.value_of(characters[k]) }
  regroup(symbols)
}

inline fn decode_bare(characters: [u8; 64]) -> [u8; 40]? { decode_block(characters, 0) }

inline fn decode_spaced(front: [u8; 64], back: [u8; 16]) -> [u8; 40]? {
  decode_block(spacing.drop_gaps(front, back), spacing.bad_gaps(front, back))
}

// The last block may end up to seven characters past the code, and those count as zeros.
inline fn read_bare_block(code: [u8], at: Size, is_last: Bool) -> [u8; 40]? {
  require if is_last { at + 56 < code.size <= at + 64 } else { at + 64 <= code.size }
  proved require at % 8 == 0
  claim code_layout.is_block_of(result, code, at / 8, false)

  var characters = [u8(0); 64]
  if is_last {
    back = partial_block.load_end_filled(code, at + 48, [zero; 16])
    for k in 0..32 { characters[k] = code[at + k] }
    for k in 0..16 { characters[32 + k] = code[at + 32 + k] }
    for k in 0..16 { characters[48 + k] = back[k] }
  } else {
    for k in 0..64 { characters[k] = code[at + k] }
  }

  proof code_layout.block_has_its_bytes(characters, code, at / 8, false)
  decode_bare(characters)
}

// The front and back of a spaced block of zeros.
const front_fill: [u8; 64] = row.tabulate(k => if k % 5 == 4 { ' ' } else { zero })
const back_fill: [u8; 16] = row.tabulate(k => if k % 5 == 0 { ' ' } else { zero })

// The same for a spaced code, whose last block may end up to nine characters past it.
inline fn read_spaced_block(code: [u8], at: Size, is_last: Bool) -> [u8; 40]? {
  require if is_last { at + 70 < code.size <= at + 80 } else { at + 80 <= code.size }
  proved require at % 10 == 0
  claim code_layout.is_block_of(result, code, at / 10, true)

  var front = [u8(0); 64], back = [u8(0); 16]
  for k in 0..64 { front[k] = code[at + k] }
  if is_last {
    back = partial_block.load_end_filled(code, at + 64, back_fill)
  } else {
    for k in 0..16 { back[k] = code[at + 64 + k] }
  }

  proof code_layout.spaced_block_is_covered(front, back, code, at / 10)
  proof code_layout.block_has_its_bytes(spacing.drop_gaps(front, back), code, at / 10, true)
  decode_spaced(front, back)
}

inline fn read_block(code: [u8], unit: Size, is_spaced: Bool, is_last: Bool) -> [u8; 40]? {
  if is_spaced {
    read_spaced_block(code, 10 * unit, is_last)
  } else {
    read_bare_block(code, 8 * unit, is_last)
  }
}

// A code that's shorter than a block is filled up with zeros.
inline fn read_short_block(code: [u8], is_spaced: Bool) -> [u8; 40]? {
  require code.size < (if is_spaced { 80 } else { 64 })
  claim code_layout.is_block_of(result, code, 0, is_spaced)

  var front = if is_spaced { front_fill } else { [zero; 64] }
  front[..min(code.size, 64)].copy_from(code.first_items(64))
  if not is_spaced {
    proof code_layout.block_has_its_bytes(front, code, 0, false)
    return decode_bare(front)
  }

  back = if code.size > 64 { partial_block.load_end_filled(code, 64, back_fill) } else { back_fill }
  proof code_layout.spaced_block_is_covered(front, back, code, 0)
  proof code_layout.block_has_its_bytes(spacing.drop_gaps(front, back), code, 0, true)
  decode_spaced(front, back)
}

// An encoder adds fewer than five bits to fill up its last symbol.
pub inline fn is_possible_length(symbols: Size) -> Bool { 5 * symbols % 8 < 5 }

// Returns the save, or none if the code isn't laid out as `is_spaced` says, or is no save's code.
// Each caller gets a copy in which `is_spaced` is a constant.
inline fn read_as(code: [u8], is_spaced: Bool) -> List<u8>? {
  spec bare = code_layout.without_gaps(code, is_spaced)
  claim (result is not none)
    == (code_layout.is_laid_out(code, 0, code.size, is_spaced)
      and format.has_possible_length(bare)
      and format.has_possible_ending(bare))
  claim if result is some(save) { format.is_save_of(save, bare) }

  simd512.enable()
  symbols: Size = if is_spaced { code.size - code.size / 5 } else { code.size }
  if not is_possible_length(symbols) { return none }

  // A unit is eight symbols, which is the least that makes whole bytes. A block is eight units.
  last_unit = max(symbols.ceil_div(8) - 8, 0)
  var save = List<u8>()
  save.reserve_exact(5 * (last_unit + 8) + 1)

  if symbols < 64 {
    save.extend(try read_short_block(code, is_spaced))
  } else {
    for unit in 0..last_unit by 8 {
      invariant code_layout.is_read_up_to(save, code, unit, is_spaced)

      save.extend(try read_block(code, unit, is_spaced, false))
    }

    // The last block ends with the code's last unit, so it usually overlaps the one before.
    save.truncate(5 * last_unit)
    save.extend(try read_block(code, last_unit, is_spaced, true))
  }

  // The blocks cover all of the code, and the zeros that fill up the last one.
  prove code_layout.is_read_up_to(save, code, last_unit + 8, is_spaced)

  // The byte after the save has the bits that filled up the last symbol, which have to be zeros.
  // There may be no such bits, but pushing a byte costs less than a branch on the code's length.
  size = 5 * symbols / 8
  save.push(0)
  if save[size] != 0 { return none }
  save.truncate(size)
  save
}

pub simd fn read_bare(code: [u8]) -> List<u8>? { read_as(code, false) }
simd fn read_spaced(code: [u8]) -> List<u8>? { read_as(code, true) }

// The characters that aren't strays.
pub const allowed = ascii_set_where(character => alphabet.has(character) or spacing.has(character))

// Returns the position of the first character that's neither a symbol nor a blank, and which it is.
pub inline fn first_stray(code: Str) -> (Size, Char)? {
  claim (result is none) == format.has_no_stray(code)
  claim if result is some((at, stray)) { format.is_problem_of(:stray_character(at, stray), code) }

  position = code.bytes.skip(0, allowed)
  if position == code.size { return none }

  proof code_lemmas.first_stray_is_whole(code, position)
  (character, _) = code.bytes.decode_char(position) else panic("only ASCII came before it")
  (position, character)
}

// Says what's wrong with a code that couldn't be read, which has this many characters that aren't
// spacing.
fn diagnose(code: Str, symbols: Size) -> Problem {
  proved require symbols == format.without_blanks(code).size
  proved require not format.is_code(format.without_blanks(code))
  claim never panics
  claim format.is_problem_of(result, code)

  if first_stray(code) is some((position, character)) {
    return :stray_character(position, character)
  }

  if not is_possible_length(symbols) { return :wrong_length(symbols) }
  :wrong_ending(code.bytes.find_last_where(alphabet.has) else panic("a symbol set a spare bit"))
}

pub fn decode(code: Str) -> List<u8> fails Problem {
  claim succeeds == format.is_code(format.without_blanks(code))
  claim if succeeds { format.is_save_of(result, format.without_blanks(code)) }
  claim if fails problem { format.is_problem_of(problem, code) }

  // A code with no spacing, or with one blank after each group, is read where it lies.
  is_spaced = code.size > 4 and spacing.has(code[4])
  in_place = if is_spaced { read_spaced(code) } else { read_bare(code) }
  if take in_place is some(save) {
    proof code_layout.gaps_are_the_blanks(code, is_spaced)
    return save
  }

  symbols = spacing.remove(code)
  read_bare(symbols) else fail diagnose(code, symbols.size)
}
