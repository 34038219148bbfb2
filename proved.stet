// The format's round trip, proved of the plain version that the package is tested against.

import ./format {
  byte_at, byte_or_zero, is_code, is_code_of, is_save_of, symbol_at, value_or_zero, without_blanks,
}
import ./plain

pub fn decoding_gives_back_the_save(save: [u8]) -> Bool {
  claim succeeds and result

  code = plain.encode(save)
  proof reading_undoes_writing(code, save)
  plain.decode(code) == save
}

proof fn reading_undoes_writing(code: [u8], save: [u8]) {
  require is_code_of(code, save)
  claim without_blanks(code) == code and is_code(code) and is_save_of(save, code)

  prove every i in 0..code.size {
    format.is_symbol(code[i])
      and not format.is_blank(code[i])
      and format.value_of(code[i]) == symbol_at(save, i)
  } by {
    format.characters_differ(symbol_at(save, i))
  }

  prove every i in 0..save.size + 1 { byte_at(code, i) == byte_or_zero(save, i) } by {
    byte_comes_back(save, code, i)
  }
}

// A byte lies in at most three symbols, and where it starts in them repeats every five bytes.
proof fn byte_comes_back(save: [u8], code: [u8], at: Int) {
  require 0 <= at <= save.size, code.size == format.code_size(save.size)
  require every i in 0..code.size { format.value_of(code[i]) == symbol_at(save, i) }

  claim byte_at(code, at) == byte_or_zero(save, at) by { cases at % 5 }

  first = 8 * at / 5
  prove value_or_zero(code, first) == symbol_at(save, first)
  prove value_or_zero(code, first + 1) == symbol_at(save, first + 1)
  prove value_or_zero(code, first + 2) == symbol_at(save, first + 2)
}
