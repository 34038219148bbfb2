// Facts about sheets, for the proofs of the code and of the laws. Nothing here is ever run.

import ../../reference/check_format { Bits, Symbol, effect, joined, mark, remainder, seed }
import ../../reference/format { are_symbols, is_code, is_symbol, without_blanks }
import ../../reference/sheet_format {
  can_become, can_end_with, check_before, check_of, code_in, grouped, has_line, is_line, is_sheet,
  line_at, line_count, piece, sheet_of, spelled, values_of, written_line, written_lines,
}
import ../code/code_layout
import ./check_lemmas

// How far a line's remainder is from the one that it should have.
spec fn difference(line: [Symbol], number: Int, previous: Bits, is_last: Bool) -> Bits {
  remainder(seed(previous, number, line.size - 4), line) ^ mark(is_last)
}

pub proof fn a_mend_makes_up_the_difference(
  line: [Symbol],
  number: Int,
  previous: Bits,
  is_last: Bool,
) {
  claim every place in 0..line.size {
    every symbol: Symbol {
      if is_line(line.with_item_at(place, symbol), number, previous, is_last) {
        effect(u32(line[place] ^ symbol), line.size - 1 - place)
          == difference(line, number, previous, is_last)
      }
    }
  } by {
    check_lemmas.one_change(
      seed(previous, number, line.size - 4),
      line,
      line.with_item_at(place, symbol),
      place,
    )
  }
}

// Only one change to one symbol has a given effect, so if that doesn't mend a line, nothing does.
pub proof fn no_other_mend_does(
  line: [Symbol],
  number: Int,
  previous: Bits,
  is_last: Bool,
  place: Size,
  change: Symbol,
) {
  require place < line.size <= 36
  require effect(u32(change), line.size - 1 - place) == difference(line, number, previous, is_last)

  spec mended = line.with_item_at(place, line[place] ^ change)
  claim if can_become(line, number, previous, is_last) {
    is_line(mended, number, previous, is_last)
  }

  a_mend_makes_up_the_difference(line, number, previous, is_last)
  prove every at in 0..line.size {
    every symbol: Symbol {
      if is_line(line.with_item_at(at, symbol), number, previous, is_last) {
        line.with_item_at(at, symbol) == mended
      }
    }
  } by {
    other = line[at] ^ symbol
    check_lemmas.effects_differ(other, line.size - 1 - at, change, line.size - 1 - place)
    prove effect(u32(other), line.size - 1 - at) == effect(u32(change), line.size - 1 - place)
    prove symbol == line[at] ^ change
  }
}

// Whether a code is some save's depends only on its last part.
pub proof fn the_last_part_decides(code: [u8], index: Int) {
  require index + 1 == line_count(code)
  claim (format.has_possible_length(code) and format.has_possible_ending(code))
      == can_end_with(values_of(piece(code, 32, index)), index + 1) by {
    cases code.size % 8
  }
}

pub proof fn a_sheet_holds_a_code(bare: [u8]) {
  require is_sheet(bare), are_symbols(bare)
  claim is_code(code_in(bare))

  last = (bare.size - 1) / 36
  (line, code) = (line_at(bare, last), code_in(bare))
  prove line.size >= 4 and can_end_with(line[..line.size - 4], last + 1)
  the_last_part_decides(code, last)
}

spec fn bare_line(code: [u8], index: Int) -> [u8] {
  piece(code, 32, index) + spelled(check_of(code, index))
}

// Whether a text with no blanks starts with the first lines of this code's sheet.
spec fn starts_as_written(bare: [u8], code: [u8], count: Int) -> Bool {
  every index in 0..count { piece(bare, 36, index) == bare_line(code, index) }
}

proof fn a_check_has_one_spelling(check: Bits, characters: [u8]) {
  require characters.size == 4, are_symbols(characters)

  spec values = values_of(characters)
  claim (joined(values[0], values[1], values[2], values[3]) == check)
    == (characters == spelled(check))

  prove every k in 0..4 { format.alphabet[values[k]] == characters[k] }
  prove every symbol in 0..32 { format.value_of(format.alphabet[symbol]) == symbol }
}

pub proof fn a_written_line_adds_only_blanks(code: [u8], index: Int) {
  require are_symbols(code)
  claim are_symbols(bare_line(code, index))
  claim without_blanks(written_line(code, index)) == bare_line(code, index)

  (part, check) = (piece(code, 32, index), spelled(check_of(code, index)))
  code_layout.gaps_are_the_blanks(grouped(part), true)
  prove without_blanks(grouped(part)) == part
  prove without_blanks(check) == check
}

pub proof fn written_lines_add_only_blanks(code: [u8], count: Int) {
  require are_symbols(code), 0 <= count <= line_count(code)
  decreases count

  spec bare = without_blanks(written_lines(code, count))
  claim bare.size == min(32 * count, code.size) + 4 * count
  claim are_symbols(bare)
  claim starts_as_written(bare, code, count)

  if count > 0 {
    written_lines_add_only_blanks(code, count - 1)
    a_written_line_adds_only_blanks(code, count - 1)
  }
}

// After lines that are as written, a line with the code's next part is right just if it's as
// written.
proof fn the_next_line(bare: [u8], code: [u8], index: Int) {
  require are_symbols(bare), is_code(code), 0 <= index < line_count(code)
  require bare.size == code.size + 4 * line_count(code), starts_as_written(bare, code, index)

  spec part = piece(code, 32, index)

  require piece(bare, 36, index)[..part.size] == part

  spec is_last = index + 1 == line_count(code)
  claim has_line(bare, index, is_last) == (piece(bare, 36, index) == bare_line(code, index))

  if index > 0 {
    a_check_has_one_spelling(check_of(code, index - 1), bare[36 * index - 4..36 * index])
  }

  // The reader starts from the same check as the writer did.
  prove check_before(bare, index) == check_of(code, index - 1)
  (line, check) = (line_at(bare, index), piece(bare, 36, index)[part.size..])
  prove line.size == part.size + 4 and line[..part.size] == values_of(part)
  start = seed(check_of(code, index - 1), index + 1, part.size)
  check_lemmas.the_remainder_tests_the_check(start, line, is_last)
  a_check_has_one_spelling(check_of(code, index), check)
  prove (remainder(start, line) == mark(is_last)) == (check == spelled(check_of(code, index)))
  if is_last { the_last_part_decides(code, index) }
}

pub proof fn reading_undoes_writing(code: [u8]) {
  require is_code(code)

  spec bare = without_blanks(sheet_of(code))
  claim are_symbols(bare)
  claim is_sheet(bare) and code_in(bare) == code

  written_lines_add_only_blanks(code, line_count(code))
  prove every index in 0..line_count(code) {
    has_line(bare, index, index + 1 == line_count(code))
  } by {
    the_next_line(bare, code, index)
  }

  prove every i in 0..code.size { bare[i + i / 32 * 4] == code[i] } by {
    prove piece(bare, 36, i / 32) == bare_line(code, i / 32)
  }
}

proof fn right_lines_are_as_written(bare: [u8], count: Int) {
  require are_symbols(bare), is_sheet(bare), 0 <= count <= line_count(code_in(bare))
  decreases count

  spec code = code_in(bare)
  claim bare.size == code.size + 4 * line_count(code)
  claim starts_as_written(bare, code, count)

  a_sheet_holds_a_code(bare)
  last = (bare.size - 1) / 36
  prove line_count(code) == last + 1 and bare.size == code.size + 4 * (last + 1)
  if count > 0 {
    right_lines_are_as_written(bare, count - 1)
    the_next_line(bare, code, count - 1)
  }
}

pub proof fn writing_undoes_reading(bare: [u8]) {
  require is_sheet(bare), are_symbols(bare)
  claim without_blanks(sheet_of(code_in(bare))) == bare

  code = code_in(bare)
  written = without_blanks(sheet_of(code))
  written_lines_add_only_blanks(code, line_count(code))
  right_lines_are_as_written(bare, line_count(code))
  prove every i in 0..bare.size { written[i] == bare[i] } by {
    prove piece(written, 36, i / 36) == piece(bare, 36, i / 36)
  }
}
