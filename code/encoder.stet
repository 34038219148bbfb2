// Writes a code a block at a time: forty bytes in, and sixty-four characters out. Each loop over a
// local array here is meant to be one or two instructions of AVX-512, or twice as many of AVX2.

import cpu/simd512
import ../reference/format
import ./alphabet { Symbol }
import ./partial_block
import ./spacing

// A pair of symbols is ten bits, so the four pairs in five bytes start 0, 2, 4 and 6 bits into a
// byte. AVX2 can't shift 16-bit lanes by different amounts, but it can multiply them.
const pair_shifts: [u16; 4] = [1, 4, 16, 64]

// A symbol in each byte. The type says so because a mask or a guard would cost an instruction.
type TwoSymbols = u16 where it % 256 < 32 and it / 256 < 32

// A byte of the block that `front` and `back` were loaded from.
spec fn block_byte(front: [u8; 32], back: [u8; 16], at: Int) -> Int {
  if 0 <= at < 30 { front[at] } else if 30 <= at < 40 { back[at - 24] } else { 0 }
}

// Regroups a block into symbols. It comes as its first thirty-two bytes and its last sixteen, which
// overlap so that neither load reads past it.
inline fn regroup(front: [u8; 32], back: [u8; 16]) -> [Symbol; 64] {
  claim every k in 0..64 {
    result[k] == format.five_bits(
      block_byte(front, back, 5 * k / 8),
      block_byte(front, back, 5 * k / 8 + 1),
      5 * k % 8,
    )
  }

  var bytes = [u8(0); 64]
  for k in 0..32 { bytes[k] = front[k] }
  for k in 0..16 { bytes[32 + k] = back[k] }

  // Each 16-bit lane gets the two bytes that its pair of symbols lies in, with the first on top.
  var shuffled = [u8(0); 64]
  for k in 0..64 {
    shuffled[k] = bytes[k / 48 * 8 + k / 8 * 5 + k % 8 / 2 + 1 - k % 2]
  }

  var pairs = [u16(0); 32]
  for k in 0..32 {
    pairs[k] = u16(shuffled[2 * k]) | (u16(shuffled[2 * k + 1]) << 8)
  }

  // The pair moves to the top of its lane, and from there each symbol moves to a byte of its own.
  var parted = [TwoSymbols(0); 32]
  for k in 0..32 {
    pair = pairs[k] *% pair_shifts[k % 4]
    parted[k] = (pair >> 11) | ((pair <<% 2) & 0x1f00)
  }

  var symbols = [Symbol(0); 64]
  for k in 0..32 {
    symbols[2 * k] = u8.wrap(parted[k])
    symbols[2 * k + 1] = u8.wrap(parted[k] >> 8)
  }

  symbols
}

// The last block may end up to four bytes past the save, and those count as zeros.
inline fn encode_block(save: [u8], at: Size, is_last: Bool) -> [Ascii; 64] {
  require if is_last { at + 36 <= save.size <= at + 40 } else { at + 40 <= save.size }
  proved require at % 5 == 0
  claim every k in 0..64 { result[k] == format.character_at(save, 8 * (at / 5) + k) }

  var front = [u8(0); 32], back = [u8(0); 16]
  for k in 0..32 { front[k] = save[at + k] }
  if is_last {
    back = partial_block.load_end(save, at + 24)
  } else {
    for k in 0..16 { back[k] = save[at + 24 + k] }
  }

  symbols = regroup(front, back)
  var characters = [Ascii(0); 64]
  for k in 0..64 { characters[k] = alphabet.character_of(symbols[k]) }
  characters
}

// Whether this is how the save's code starts, if the save is followed by zeros.
spec fn is_written(code: [Ascii], save: [u8], is_spaced: Bool) -> Bool {
  every i in 0..code.size {
    code[i]
      == if is_spaced { format.spaced_character_at(save, i) } else { format.character_at(save, i) }
  }
}

inline fn append(edit code: List<Ascii>, characters: [Ascii; 64], is_spaced: Bool) {
  claim code.size == old code.size + if is_spaced { 80 } else { 64 }
  claim every i in 0..old code.size { code[i] == (old code)[i] }
  claim every i in old code.size..code.size {
    k = i - old code.size
    code[i]
      == if not is_spaced {
        characters[k]
      } else if k % 5 == 4 {
        ' '
      } else {
        characters[k - k / 5]
      }
  }

  if is_spaced { code.extend(spacing.add(characters)) } else { code.extend(characters) }
}

// Each caller gets a copy in which `is_spaced` is a constant. The code is built by `extend`, since
// zeroing a list to store into would take about as long as encoding.
inline fn write(save: [u8], is_spaced: Bool) -> List<Ascii> {
  claim is_written(result, save, is_spaced)
  claim result.size
    == if is_spaced {
      spacing.spaced_size(format.code_size(save.size))
    } else {
      format.code_size(save.size)
    }

  simd512.enable()

  // A unit is five bytes, which is the least that makes whole symbols. A block is eight units.
  last_unit = max(save.size.ceil_div(5) - 8, 0)
  unit_size = if is_spaced { 10 } else { 8 }
  var code = List<Ascii>()
  code.reserve_exact(unit_size * (last_unit + 8))

  if save.size < 40 {
    var padded = [u8(0); 64]
    padded[..save.size].copy_from(save)
    append(edit code, encode_block(padded, 0, false), is_spaced)
  } else {
    for unit in 0..last_unit by 8 {
      invariant code.size == unit_size * unit and is_written(code, save, is_spaced)

      append(edit code, encode_block(save, 5 * unit, false), is_spaced)
    }

    // The last block ends with the save's last unit, so it usually overlaps the one before.
    code.truncate(unit_size * last_unit)
    append(edit code, encode_block(save, 5 * last_unit, true), is_spaced)
  }

  symbols = (8 * save.size).ceil_div(5)
  code.truncate(if is_spaced { spacing.spaced_size(symbols) } else { symbols })
  code
}

pub simd fn encode(save: [u8]) -> List<Ascii> { write(save, false) }
pub simd fn encode_spaced(save: [u8]) -> List<Ascii> { write(save, true) }
