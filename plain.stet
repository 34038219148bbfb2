// The format, written one symbol at a time in the most obvious way. The package's own code is
// compared with this, so the two must share no helper or constant.

import ./problem { Problem }

pub const alphabet = "#%3479=?@ABCDEFGHJKLMNPQRSTVWXYZ"

// Bits past the end of a save count as zeros.
pub fn byte_or_zero(save: [u8], at: Size) -> Int {
  if at < save.size { save[at] } else { 0 }
}

// The five bits that start at bit `5 * index`, counting from the first byte's highest bit.
pub fn symbol_at(save: [u8], index: Size) -> Int {
  bit = 5 * index
  window = byte_or_zero(save, bit / 8) * 256 + byte_or_zero(save, bit / 8 + 1)
  (window >> (11 - bit % 8)) % 32
}

pub fn encode(save: [u8]) -> Text {
  claim result.size == (8 * save.size).ceil_div(5)
  claim every i in 0..result.size { result[i] == alphabet[symbol_at(save, i)] }

  var code = ""
  for index in 0..(8 * save.size).ceil_div(5) { code.push(alphabet[symbol_at(save, index)]) }
  code
}

pub fn symbol_or_zero(symbols: [u8], at: Size) -> Int {
  if at < symbols.size { symbols[at] } else { 0 }
}

// The eight bits that start at bit `8 * index` of the symbols.
pub fn byte_at(symbols: [u8], index: Size) -> u8 {
  require index <= symbols.size

  bit = 8 * index
  window = symbol_or_zero(symbols, bit / 5) * 1024
    + symbol_or_zero(symbols, bit / 5 + 1) * 32
    + symbol_or_zero(symbols, bit / 5 + 2)

  u8((window >> (7 - bit % 5)) % 256)
}

// The symbols of a code that has nothing else in it.
pub spec fn symbols_of(code: [u8]) -> [u8] {
  code.map(byte => u8.wrap(alphabet.bytes.find(byte) else 0))
}

spec fn is_stray(byte: u8) -> Bool {
  not alphabet.bytes.has(byte) and byte is not ' ' | '\t' | '\r' | '\n'
}

pub fn decode(code: Str) -> List<u8> fails Problem {
  // A code is refused for a stray character just when it has one, and the first is named.
  claim (fails :stray_character(_, _)) == any byte in code.bytes { is_stray(byte) }
  claim if fails :stray_character(position, _) {
    position < code.size
      and is_stray(code[position])
      and every i in 0..position { not is_stray(code[i]) }
  }

  // What it makes of a code with no spacing and no stray character.
  spec is_bare = every byte in code.bytes { alphabet.bytes.has(byte) }
  spec whole_bytes = 5 * code.size / 8

  claim if is_bare {
    succeeds
      == ((8 * whole_bytes).ceil_div(5) == code.size
        and byte_at(symbols_of(code), whole_bytes) == 0)
  }

  claim if is_bare and succeeds {
    result.size == whole_bytes
      and every i in 0..whole_bytes { result[i] == byte_at(symbols_of(code), i) }
  }

  var symbols = List<u8>(), last_position = 0
  for position, byte in code.bytes {
    invariant if is_bare { symbols == symbols_of(code)[..position] }

    if byte is ' ' | '\t' | '\r' | '\n' { continue }
    symbol = alphabet.bytes.find(byte) else {
      (character, _) = code.bytes.decode_char(position) else panic("only ASCII came before it")
      fail :stray_character(position, character)
    }

    symbols.push(u8(symbol))
    last_position = position
  }

  size = 5 * symbols.size / 8
  if (8 * size).ceil_div(5) != symbols.size { fail :wrong_length(symbols.size) }

  // The bits after the last whole byte are the zeros that filled up the last symbol.
  if byte_at(symbols, size) != 0 { fail :wrong_ending(last_position) }
  List.filled_by(size, index => byte_at(symbols, index))
}
