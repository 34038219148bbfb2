// Writes a code a block at a time: twenty bytes in, and one vector of thirty-two characters out.
// Each loop over a local array here is meant to be one or a few vector instructions.

import ./alphabet
import ./partial_block

// A pair of symbols is ten bits, so the four pairs in five bytes start 0, 2, 4 and 6 bits into a
// byte. AVX2 can't shift 16-bit lanes by different amounts, but it can multiply them.
const pair_shifts: [u16; 16] = [1, 4, 16, 64, 1, 4, 16, 64, 1, 4, 16, 64, 1, 4, 16, 64]

// Regroups the twenty bytes at `at` into thirty-two symbols.
inline fn regroup(save: [u8], at: Size) -> [u8; 32] {
  require at + 20 <= save.size

  // Two loads that overlap give each half of the vector its ten bytes, and read none past the
  // block.
  var bytes = [u8(0); 32]
  for k in 0..16 { bytes[k] = save[at + k] }
  for k in 0..16 { bytes[16 + k] = save[at + 4 + k] }

  // Each 16-bit lane gets the two bytes that its pair of symbols lies in, with the first on top.
  var shuffled = [u8(0); 32]
  for k in 0..32 {
    shuffled[k] = bytes[k / 16 * 12 + k / 8 * 5 + k % 8 / 2 + 1 - k % 2]
  }

  var pairs = [u16(0); 16]
  for k in 0..16 {
    pairs[k] = u16(shuffled[2 * k]) | (u16(shuffled[2 * k + 1]) << 8)
  }

  // The pair moves to the top of its lane, and from there each symbol moves to a byte of its own.
  for k in 0..16 {
    pair = pairs[k] *% pair_shifts[k]
    pairs[k] = (pair >> 11) | ((pair <<% 2) & 0x1f00)
  }

  var symbols = [u8(0); 32]
  for k in 0..16 {
    symbols[2 * k] = u8.wrap(pairs[k])
    symbols[2 * k + 1] = u8.wrap(pairs[k] >> 8)
  }

  symbols
}

inline fn encode_block(save: [u8], at: Size, edit code: [Ascii], to: Size) {
  require at + 20 <= save.size, to + 32 <= code.size

  symbols = regroup(save, at)
  var characters = [Ascii(0); 32]
  for k in 0..32 { characters[k] = alphabet.character_of(symbols[k] & 31) }
  for k in 0..32 { code[to + k] = characters[k] }
}

pub simd fn encode(save: [u8]) -> List<Ascii> {
  blocks = save.size / 20
  var code = List<Ascii>.filled(32 * save.size.ceil_div(20), 0)
  for block in 0..blocks { encode_block(save, 20 * block, edit code, 32 * block) }

  // A final partial block is filled up with zeros, and the symbols that hold only those are
  // dropped.
  if save.size % 20 != 0 {
    encode_block(partial_block.load(save, save.size % 20, 0), 0, edit code, 32 * blocks)
    code.truncate((8 * save.size).ceil_div(5))
  }

  code
}
