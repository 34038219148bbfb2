// The format, written one symbol at a time in the most obvious way. The package's own code is
// proved to give its answers, so the two must share no helper or constant.

import ../problem { Problem }
import ../proofs/code/code_lemmas
import ./format

pub const alphabet = "#%3479=?@ABCDEFGHJKLMNPQRSTVWXYZ"

// Bits past the end of a save count as zeros.
fn byte_or_zero(save: [u8], at: Size) -> Int {
  if at < save.size { save[at] } else { 0 }
}

// The five bits that start at bit `5 * index`, counting from the first byte's highest bit.
fn symbol_at(save: [u8], index: Size) -> Int {
  bit = 5 * index
  window = byte_or_zero(save, bit / 8) * 256 + byte_or_zero(save, bit / 8 + 1)
  (window >> (11 - bit % 8)) % 32
}

pub fn encode(save: [u8]) -> Text {
  claim format.is_code_of(result, save)

  var code = ""
  for index in 0..(8 * save.size).ceil_div(5) { code.push(alphabet[symbol_at(save, index)]) }
  code
}

fn symbol_or_zero(symbols: [u8], at: Size) -> Int {
  if at < symbols.size { symbols[at] } else { 0 }
}

// The eight bits that start at bit `8 * index` of the symbols.
fn byte_at(symbols: [u8], index: Size) -> u8 {
  require index <= symbols.size

  bit = 8 * index
  window = symbol_or_zero(symbols, bit / 5) * 1024
    + symbol_or_zero(symbols, bit / 5 + 1) * 32
    + symbol_or_zero(symbols, bit / 5 + 2)

  u8((window >> (7 - bit % 5)) % 256)
}

pub fn decode(code: Str) -> List<u8> fails Problem {
  claim never panics
  claim succeeds == format.is_code(format.without_blanks(code))
  claim if succeeds { format.is_save_of(result, format.without_blanks(code)) }
  claim if fails problem { format.is_problem_of(problem, code) }
  claim (fails :stray_character(_, _)) == not format.has_no_stray(code)

  var symbols = List<u8>(), last_position = 0
  for position, byte in code.bytes {
    spec seen = format.without_blanks(code.bytes[..position])

    invariant symbols.size == seen.size
    invariant every i in 0..seen.size {
      format.is_symbol(seen[i]) and symbols[i] == format.value_of(seen[i])
    }

    invariant if symbols.size > 0 {
      last_position < position
        and format.is_symbol(code[last_position])
        and every i in last_position + 1..position { format.is_blank(code[i]) }
    }

    if byte is ' ' | '\t' | '\r' | '\n' { continue }
    symbol = alphabet.bytes.find(byte) else {
      proof code_lemmas.first_stray_is_whole(code, position)
      (character, _) = code.bytes.decode_char(position) else panic("only ASCII came before it")
      fail :stray_character(position, character)
    }

    symbols.push(u8(symbol))
    last_position = position
  }

  size = 5 * symbols.size / 8
  if (8 * size).ceil_div(5) != symbols.size { fail :wrong_length(symbols.size) }

  // The bits after the last whole byte are the zeros that filled up the last symbol.
  if byte_at(symbols, size) != 0 { fail :wrong_ending(last_position) }
  List.filled_by(size, index => byte_at(symbols, index))
}
