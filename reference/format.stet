// What a code is, in the terms that the claims use. Nothing here is ever run, and it shares no
// helper or constant with the code that it judges.

import ../problem { Problem }

pub const alphabet = "#%3479=?@ABCDEFGHJKLMNPQRSTVWXYZ"

pub spec fn is_symbol(character: u8) -> Bool { alphabet.bytes.has(character) }
pub spec fn is_blank(character: u8) -> Bool { character is ' ' | '\t' | '\r' | '\n' }
pub spec fn is_stray(character: u8) -> Bool { not is_symbol(character) and not is_blank(character) }

pub spec fn are_symbols(text: [u8]) -> Bool {
  every character in text { is_symbol(character) }
}

pub spec fn without_blanks(typed: [u8]) -> [u8] {
  typed.filter(character => not is_blank(character))
}

// Bits past the end of a save count as zeros.
pub spec fn byte_or_zero(save: [u8], at: Int) -> Int {
  if 0 <= at < save.size { save[at] } else { 0 }
}

// The five bits that start `skipped` bits into the first of two bytes.
pub spec fn five_bits(first: Int, second: Int, skipped: Int) -> Int {
  require 0 <= skipped < 8

  ((first * 256 + second) >> (11 - skipped)) % 32
}

// The five bits that start at bit `5 * index`, counting from the first byte's highest bit.
pub spec fn symbol_at(save: [u8], index: Int) -> Int {
  require index >= 0
  claim 0 <= result < 32

  bit = 5 * index
  five_bits(byte_or_zero(save, bit / 8), byte_or_zero(save, bit / 8 + 1), bit % 8)
}

// A code has as few symbols as will hold the save's bits.
pub spec fn code_size(save_size: Int) -> Int { (8 * save_size + 4) / 5 }

pub spec fn character_at(save: [u8], index: Int) -> u8 {
  require index >= 0

  alphabet[symbol_at(save, index)]
}

pub spec fn is_code_of(code: [u8], save: [u8]) -> Bool {
  code.size == code_size(save.size) and every i in 0..code.size { code[i] == character_at(save, i) }
}

pub spec fn code_of(save: [u8]) -> [u8] {
  opaque

  claim is_code_of(result, save)

  range_list(0, code_size(save.size)).map(i => character_at(save, i))
}

// A spaced code has a space after every fourth character, but none at its end.
pub spec fn spaced_character_at(save: [u8], position: Int) -> u8 {
  require position >= 0

  if position % 5 == 4 { ' ' } else { character_at(save, position - position / 5) }
}

pub spec fn is_spaced_code_of(spaced: [u8], save: [u8]) -> Bool {
  spaced.size - spaced.size / 5 == code_size(save.size)
    and (spaced.size == 0 or spaced.size % 5 != 0)
    and every i in 0..spaced.size { spaced[i] == spaced_character_at(save, i) }
}

// Reading goes the other way. The laws in proved.stet show that it undoes writing.
pub spec fn value_of(character: u8) -> Int {
  claim 0 <= result < 32

  alphabet.bytes.find(character) else 0
}

pub spec fn value_or_zero(code: [u8], at: Int) -> Int {
  if 0 <= at < code.size { value_of(code[at]) } else { 0 }
}

// The eight bits that start `skipped` bits into the first of three symbols.
pub spec fn eight_bits(first: Int, second: Int, third: Int, skipped: Int) -> Int {
  require 0 <= skipped < 5

  ((first * 1024 + second * 32 + third) >> (7 - skipped)) % 256
}

// The eight bits that start at bit `8 * index` of a code that has no blanks.
pub spec fn byte_at(code: [u8], index: Int) -> Int {
  require index >= 0

  (at, skipped) = (8 * index / 5, 8 * index % 5)
  eight_bits(
    value_or_zero(code, at),
    value_or_zero(code, at + 1),
    value_or_zero(code, at + 2),
    skipped,
  )
}

pub spec fn save_size(symbols: Int) -> Int { 5 * symbols / 8 }
pub spec fn has_possible_length(code: [u8]) -> Bool { code_size(save_size(code.size)) == code.size }

// The bits after the last whole byte are the zeros that filled up the last symbol.
pub spec fn has_possible_ending(code: [u8]) -> Bool { byte_at(code, save_size(code.size)) == 0 }

// Whether this, which has no blanks, is the code of some save.
pub spec fn is_code(code: [u8]) -> Bool {
  are_symbols(code) and has_possible_length(code) and has_possible_ending(code)
}

pub spec fn is_save_of(save: [u8], code: [u8]) -> Bool {
  save.size == save_size(code.size) and every i in 0..save.size { save[i] == byte_at(code, i) }
}

pub spec fn has_no_stray(typed: [u8]) -> Bool {
  every character in typed { not is_stray(character) }
}

// Whether this is the problem to report. A stray comes before a length, and that before an ending.
pub spec fn is_problem_of(problem: Problem, typed: [u8]) -> Bool {
  code = without_blanks(typed)
  match problem {
    :stray_character(position, character) => position < typed.size
      and is_stray(typed[position])
      and (every i in 0..position { not is_stray(typed[i]) })
      and utf8_whole(typed, position)
      and Int(character) == utf8_point(typed, position)
    :wrong_length(symbols) =>
      has_no_stray(typed) and not has_possible_length(code) and symbols == code.size
    :wrong_ending(position) => has_no_stray(typed)
      and has_possible_length(code)
      and not has_possible_ending(code)
      and position < typed.size
      and is_symbol(typed[position])
      and every i in position + 1..typed.size { is_blank(typed[i]) }
  }
}
