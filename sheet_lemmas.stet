// Facts about sheets, for the proofs of the code and of the laws. Nothing here is ever run.

import ./check_format { Bits, Symbol, effect, mark, remainder, seed }
import ./check_lemmas
import ./format { is_code, is_symbol }
import ./sheet_format {
  can_become, can_end_with, code_in, is_line, is_sheet, line_at, piece, values_of,
}

// How far a line's remainder is from the one that it should have.
spec fn difference(line: [Symbol], number: Int, previous: Bits, is_last: Bool) -> Bits {
  remainder(seed(previous, number, line.size - 4), line) ^ mark(is_last)
}

pub proof fn a_mend_makes_up_the_difference(
  line: [Symbol],
  number: Int,
  previous: Bits,
  is_last: Bool,
) {
  claim every place in 0..line.size {
    every symbol: Symbol {
      if is_line(line.with_item_at(place, symbol), number, previous, is_last) {
        effect(u32(line[place] ^ symbol), line.size - 1 - place)
          == difference(line, number, previous, is_last)
      }
    }
  } by {
    check_lemmas.one_change(
      seed(previous, number, line.size - 4),
      line,
      line.with_item_at(place, symbol),
      place,
    )
  }
}

// Only one change to one symbol has a given effect, so if that doesn't mend a line, nothing does.
pub proof fn no_other_mend_does(
  line: [Symbol],
  number: Int,
  previous: Bits,
  is_last: Bool,
  place: Size,
  change: Symbol,
) {
  require place < line.size <= 36
  require effect(u32(change), line.size - 1 - place) == difference(line, number, previous, is_last)

  spec mended = line.with_item_at(place, line[place] ^ change)
  claim if can_become(line, number, previous, is_last) {
    is_line(mended, number, previous, is_last)
  }

  a_mend_makes_up_the_difference(line, number, previous, is_last)
  prove every at in 0..line.size {
    every symbol: Symbol {
      if is_line(line.with_item_at(at, symbol), number, previous, is_last) {
        line.with_item_at(at, symbol) == mended
      }
    }
  } by {
    other = line[at] ^ symbol
    check_lemmas.effects_differ(other, line.size - 1 - at, change, line.size - 1 - place)
    prove effect(u32(other), line.size - 1 - at) == effect(u32(change), line.size - 1 - place)
    prove other == change and (change == 0 or at == place)
    prove symbol == line[at] ^ change
  }
}

// Whether a code is some save's depends only on its last part.
pub proof fn the_last_part_decides(code: [u8], index: Int) {
  require index + 1 == sheet_format.line_count(code)
  claim (format.has_possible_length(code) and format.has_possible_ending(code))
      == can_end_with(values_of(piece(code, 32, index)), index + 1) by {
    cases code.size % 8
  }
}

pub proof fn a_sheet_holds_a_code(bare: [u8]) {
  require is_sheet(bare), every character in bare { is_symbol(character) }
  claim is_code(code_in(bare))

  last = (bare.size - 1) / 36
  (line, code) = (line_at(bare, last), code_in(bare))
  prove line.size >= 4 and can_end_with(line[..line.size - 4], last + 1)
  prove code.size == 32 * last + line.size - 4
  prove values_of(piece(code, 32, last)) == line[..line.size - 4]
  the_last_part_decides(code, last)
}
