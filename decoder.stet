// Reads a code a block at a time: one vector of thirty-two characters in, and twenty bytes out.
// Each loop over a local array here is meant to be one or a few vector instructions.

import ./alphabet
import ./partial_block
import ./problem { Problem }
import ./spacing

// Regroups thirty-two symbols into twenty bytes. The last twelve lanes of the result are zeros.
inline fn regroup(symbols: [u8; 32]) -> [u8; 32] {
  // Neighbors are joined three times over, into 10 bits, then 20 and then 40.
  var pairs = [i16(0); 16]
  for k in 0..16 {
    pairs[k] = i16(symbols[2 * k]) * 32 + i16(symbols[2 * k + 1])
  }

  var fours = [i32(0); 8]
  for k in 0..8 { fours[k] = i32(pairs[2 * k]) * 1024 + i32(pairs[2 * k + 1]) }
  var eights = [u64(0); 4]
  for k in 0..4 {
    eights[k] = (u64(u32.wrap(fours[2 * k])) << 20) | u64(u32.wrap(fours[2 * k + 1]))
  }

  // Each 64-bit lane now has five bytes of the save, with the first on top.
  var spread = [u8(0); 32]
  for k in 0..4 {
    for j in 0..8 { spread[8 * k + j] = u8.wrap(eights[k] >> (8 * j)) }
  }

  var bytes = [u8(0); 32]
  for k in 0..32 {
    bytes[k] = if k < 20 { spread[k / 5 * 8 + 4 - k % 5] } else { 0 }
  }

  bytes
}

// Returns a bit for each character of the block that isn't in the alphabet.
inline fn decode_block(code: [u8], at: Size, edit save: [u8], to: Size) -> u32 {
  require at + 32 <= code.size, to + 32 <= save.size

  var characters = [u8(0); 32], symbols = [u8(0); 32]
  for k in 0..32 { characters[k] = code[at + k] }
  for k in 0..32 { symbols[k] = alphabet.symbol_of(characters[k]) }
  bytes = regroup(symbols)
  for k in 0..32 { save[to + k] = bytes[k] }

  var strays: u32 = 0
  for k in 0..32 {
    strays |= if alphabet.has(characters[k]) { 0 } else { u32(1) << k }
  }

  strays
}

// Returns all the bits of the symbols and then at least a byte of zeros, or none if the code has
// anything but symbols.
simd fn pack(code: [u8]) -> List<u8>? {
  claim if result is some(packed) { packed.size > 5 * code.size / 8 }

  blocks = code.size / 32

  // Each block stores a whole vector, and the next one overwrites its zeros.
  var packed = List.filled(20 * blocks + 32, u8(0))
  for block in 0..blocks {
    if decode_block(code, 32 * block, edit packed, 20 * block) != 0 { return none }
  }

  // The final partial block is filled up with the symbol for zero.
  if code.size % 32 != 0 {
    last = partial_block.load(code, code.size % 32, alphabet.character_of(0))
    if decode_block(last, 0, edit packed, 20 * blocks) != 0 { return none }
  }

  packed
}

fn first_stray(code: Str) -> Problem {
  position = code.bytes.find_where(byte => not alphabet.has(byte) and not spacing.has(byte))
    else panic("a block had a stray character")

  (character, _) = code.bytes.decode_char(position) else panic("only ASCII came before it")
  :stray_character(position, character)
}

// Cuts the packed bits of a code's symbols down to the save. An encoder only fills up its last
// symbol, with zeros, so anything else after the last whole byte is a slip of the player's.
fn finish(take packed: List<u8>, symbols: Size, code: Str) -> List<u8> fails Problem {
  require packed.size > 5 * symbols / 8

  if 5 * symbols % 8 >= 5 { fail :wrong_length(symbols) }
  size = 5 * symbols / 8
  if packed[size] != 0 {
    fail :wrong_ending(code.bytes.find_last_where(alphabet.has) else panic("a symbol set a bit"))
  }

  packed.truncate(size)
  packed
}

pub fn decode(code: Str) -> List<u8> fails Problem {
  // A code with no spacing is read where it lies.
  if pack(code) is some(packed) { return finish(packed, code.size, code) }

  symbols = spacing.remove(code)
  finish(pack(symbols) else fail first_stray(code), symbols.size, code)
}
