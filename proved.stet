// The format's round trip, proved of the plain version that the package is tested against.

import ./plain { byte_at, byte_or_zero, symbol_at, symbol_or_zero, symbols_of }

pub fn decoding_gives_back_the_save(save: [u8]) -> Bool {
  claim succeeds and result

  code = plain.encode(save)
  spec symbols = symbols_of(code)

  prove every i in 0..code.size { symbols[i] == symbol_at(save, i) } by {
    characters_differ(symbol_at(save, i))
  }

  prove every i in 0..save.size + 1 { byte_at(symbols, i) == byte_or_zero(save, i) } by {
    byte_comes_back(save, symbols, i)
  }

  plain.decode(code) == save
}

proof fn characters_differ(symbol: Int) {
  require 0 <= symbol < 32

  claim plain.alphabet.bytes.find(plain.alphabet[symbol]) == symbol by { cases symbol }
}

// A byte lies in at most three symbols, and where it starts in them repeats every five bytes.
proof fn byte_comes_back(save: [u8], symbols: [u8], at: Size) {
  require at <= save.size, symbols.size == (8 * save.size).ceil_div(5)
  require every i in 0..symbols.size { symbols[i] == symbol_at(save, i) }

  claim byte_at(symbols, at) == byte_or_zero(save, at) by { cases at % 5 }

  first = 8 * at / 5
  prove symbol_or_zero(symbols, first) == symbol_at(save, first)
  prove symbol_or_zero(symbols, first + 1) == symbol_at(save, first + 1)
  prove symbol_or_zero(symbols, first + 2) == symbol_at(save, first + 2)
}
