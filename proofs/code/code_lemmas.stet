// Facts about plain codes, for the proofs of their readers and of the laws. Nothing here is ever
// run.

import ../../reference/format {
  byte_at, byte_or_zero, character_at, code_size, eight_bits, five_bits, is_blank, is_code,
  is_code_of, is_save_of, is_spaced_code_of, is_stray, is_symbol, symbol_at, value_of,
  value_or_zero, without_blanks,
}
import ./code_layout

type Symbol = Int where 0 <= it < 32

// A stray may take several bytes. Only ASCII comes before the first, so it starts a character.
pub proof fn first_stray_is_whole(typed: [u8], position: Int) {
  require is_utf8(typed), 0 <= position < typed.size
  require every i in 0..position { not is_stray(typed[i]) }
  claim utf8_whole(typed, position)
}

pub proof fn blanks_go_in_parts(typed: [u8], cut: Int) {
  require 0 <= cut <= typed.size
  claim without_blanks(typed) == without_blanks(typed[..cut]) + without_blanks(typed[cut..])
}

pub proof fn reading_undoes_writing(code: [u8], save: [u8]) {
  require is_code_of(code, save)
  claim without_blanks(code) == code and is_code(code) and is_save_of(save, code)

  // Each character reads back as its symbol, and so each byte is put together again.
  prove every i in 0..code.size {
    is_symbol(code[i]) and not is_blank(code[i]) and value_of(code[i]) == symbol_at(save, i)
  }

  prove every i in 0..save.size + 1 { byte_at(code, i) == byte_or_zero(save, i) } by {
    byte_comes_back(save, code, i)
  }
}

// A byte lies in at most three symbols, and where it starts in them repeats every five bytes.
proof fn byte_comes_back(save: [u8], code: [u8], at: Int) {
  require 0 <= at <= save.size, code.size == code_size(save.size)
  require every i in 0..code.size { value_of(code[i]) == symbol_at(save, i) }

  claim byte_at(code, at) == byte_or_zero(save, at) by { cases at % 5 }

  first = 8 * at / 5
  prove value_or_zero(code, first) == symbol_at(save, first)
  prove value_or_zero(code, first + 1) == symbol_at(save, first + 1)
  prove value_or_zero(code, first + 2) == symbol_at(save, first + 2)
}

pub proof fn writing_undoes_reading(code: [u8], save: [u8]) {
  require is_code(code), is_save_of(save, code)
  claim is_code_of(code, save)

  prove every i in 0..code.size { code[i] == character_at(save, i) } by {
    symbol_comes_back(save, code, i)
  }
}

// A symbol lies in at most two bytes, and those are read from at most five symbols.
proof fn symbol_comes_back(save: [u8], code: [u8], at: Int) {
  require 0 <= at < code.size, is_code(code), is_save_of(save, code)
  claim symbol_at(save, at) == value_or_zero(code, at)

  first = 5 * at / 8
  prove byte_or_zero(save, first) == byte_at(code, first)
  prove byte_or_zero(save, first + 1) == byte_at(code, first + 1)

  (from, skipped) = (8 * first / 5, 8 * first % 5)
  five_bits_come_back(
    value_or_zero(code, from),
    value_or_zero(code, from + 1),
    value_or_zero(code, from + 2),
    value_or_zero(code, from + 3),
    value_or_zero(code, from + 4),
    skipped,
    at - from,
  )
}

proof fn five_bits_come_back(
  a: Symbol,
  b: Symbol,
  c: Symbol,
  d: Symbol,
  e: Symbol,
  skipped: Int,
  place: Int,
) {
  require 0 <= skipped < 5, 0 <= place < 3, 0 <= 5 * place - skipped < 8

  spec first = eight_bits(a, b, c, skipped)
  spec second = if skipped < 2 {
    eight_bits(b, c, d, skipped + 3)
  } else {
    eight_bits(c, d, e, skipped - 2)
  }

  claim five_bits(first, second, 5 * place - skipped)
    == (if place == 0 { a } else if place == 1 { b } else { c })
}

pub proof fn spacing_adds_only_blanks(spaced: [u8], bare: [u8], save: [u8]) {
  require is_spaced_code_of(spaced, save), is_code_of(bare, save)
  claim without_blanks(spaced) == bare

  code_layout.gaps_are_the_blanks(spaced, true)
}

// Fewer than five bits are left over, so they all lie in the last symbol.
pub proof fn the_last_symbol_decides_the_ending(one: [u8], other: [u8]) {
  require one.size == other.size > 0, one[one.size - 1] == other[other.size - 1]
  require format.has_possible_length(one)
  claim format.has_possible_ending(one) == format.has_possible_ending(other)
}

// A stray that's typed after symbols and blanks is the first, and its bytes read back as itself.
pub proof fn is_the_first_stray(typed: [u8], before: [u8], stray: Int, after: [u8]) {
  require 0 <= stray < 0x11_0000, stray < 0xd800 or stray > 0xdfff
  require typed == before + utf8_of(stray) + after
  require format.has_no_stray(before), stray >= 128 or is_stray(u8(stray))
  claim before.size < typed.size and is_stray(typed[before.size])
  claim every i in 0..before.size { not is_stray(typed[i]) }
  claim utf8_whole(typed, before.size) and utf8_point(typed, before.size) == stray
  claim not is_code(without_blanks(typed))
}

// Symbols and blanks are all ASCII.
pub proof fn characters_are_bytes(typed: [u8]) {
  require format.has_no_stray(typed)
  decreases typed.size
  claim typed.char_count() == typed.size

  if typed.size > 0 { characters_are_bytes(typed[..typed.size - 1]) }
}
