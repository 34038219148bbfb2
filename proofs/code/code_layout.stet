// Terms and lemmas for the proof of the plain code's decoder. Its readers take a code as it lies,
// either bare or with a gap after each group, and these tie what they find to the format. Nothing
// here is ever run.

import ../../code/spacing { joined_at }
import ../../reference/format { byte_at, is_blank, is_symbol, value_or_zero }

// The character at a position, if the code goes on with zeros in the same layout.
pub spec fn padded_at(code: [u8], at: Int, is_spaced: Bool) -> u8 {
  if 0 <= at < code.size { code[at] } else if is_spaced and at % 5 == 4 { ' ' } else { '#' }
}

spec fn position_of(symbol: Int, is_spaced: Bool) -> Int {
  if is_spaced { symbol + symbol / 4 } else { symbol }
}

// The code without its gaps, whatever is in them.
pub spec fn without_gaps(code: [u8], is_spaced: Bool) -> [u8] {
  opaque

  claim result.size == if is_spaced { code.size - code.size / 5 } else { code.size }
  claim every i in 0..result.size { result[i] == code[position_of(i, is_spaced)] }

  if is_spaced {
    range_list(0, code.size - code.size / 5).map(i => code[i + i / 4])
  } else {
    code
  }
}

// Where a unit of eight symbols starts.
pub spec fn unit_start(unit: Int, is_spaced: Bool) -> Int {
  if is_spaced { 10 * unit } else { 8 * unit }
}

// Whether a part of the code has a blank in each gap, and a symbol everywhere else.
pub spec fn is_laid_out(code: [u8], from: Int, to: Int, is_spaced: Bool) -> Bool {
  every at in from..to {
    character = padded_at(code, at, is_spaced)
    if is_spaced and at % 5 == 4 { is_blank(character) } else { is_symbol(character) }
  }
}

// Whether this is what a reader should make of the block that starts with this unit.
pub spec fn is_block_of(block: [u8; 40]?, code: [u8], unit: Int, is_spaced: Bool) -> Bool {
  require unit >= 0

  (from, to) = (unit_start(unit, is_spaced), unit_start(unit + 8, is_spaced))
  bytes = block else return not is_laid_out(code, from, to, is_spaced)
  is_laid_out(code, from, to, is_spaced) and every k in 0..40 {
    bytes[k] == byte_at(without_gaps(code, is_spaced), 5 * unit + k)
  }
}

// A block starts on a whole byte, so it can be decoded without the rest of the code.
pub proof fn block_has_its_bytes(characters: [u8], code: [u8], unit: Int, is_spaced: Bool) {
  require unit >= 0, characters.size == 64
  require every k in 0..64 {
    characters[k] == padded_at(code, position_of(8 * unit + k, is_spaced), is_spaced)
  }

  spec symbols = without_gaps(code, is_spaced)
  claim every k in 0..40 { byte_at(characters, k) == byte_at(symbols, 5 * unit + k) }

  prove every k in 0..64 {
    value_or_zero(characters, k) == value_or_zero(symbols, 8 * unit + k)
  }
}

// A spaced block's gaps and its symbols are tested apart, and between them they cover all of it.
pub proof fn spaced_block_is_covered(front: [u8; 64], back: [u8; 16], code: [u8], unit: Int) {
  require unit >= 0
  require every k in 0..80 {
    joined_at(front, back, k) == padded_at(code, 10 * unit + k, true)
  }

  spec has_gaps = every group in 0..16 { is_blank(joined_at(front, back, 5 * group + 4)) }
  spec has_symbols = every k in 0..64 { is_symbol(joined_at(front, back, k + k / 4)) }
  claim is_laid_out(code, 10 * unit, 10 * unit + 80, true) == (has_gaps and has_symbols)

  if has_gaps and has_symbols {
    prove every at in 10 * unit..10 * unit + 80 {
      if at % 5 == 4 {
        is_blank(padded_at(code, at, true))
      } else {
        is_symbol(padded_at(code, at, true))
      }
    } by {
      k = at - 10 * unit
      if k % 5 == 4 { prove is_blank(joined_at(front, back, 5 * (k / 5) + 4)) }
    }
  }
}

// Whether these are the bytes of the code's first units, which are all laid out as they should be.
pub spec fn is_read_up_to(save: [u8], code: [u8], units: Int, is_spaced: Bool) -> Bool {
  save.size == 5 * units
    and is_laid_out(code, 0, unit_start(units, is_spaced), is_spaced)
    and every i in 0..save.size { save[i] == byte_at(without_gaps(code, is_spaced), i) }
}

// In a code that's laid out, dropping the gaps is the same as skipping the blanks.
pub proof fn gaps_are_the_blanks(code: [u8], is_spaced: Bool) {
  require is_laid_out(code, 0, code.size, is_spaced)
  decreases code.size
  claim format.without_blanks(code) == without_gaps(code, is_spaced)

  if code.size > 0 { gaps_are_the_blanks(code[..code.size - 1], is_spaced) }
}
