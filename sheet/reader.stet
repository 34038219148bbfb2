// Reads a sheet, or says what's wrong with it. Its code still goes through the decoder, a block at
// a time.

import ../code/alphabet
import ../code/decoder
import ../code/spacing
import ../problem { SheetProblem, Suggestion }
import ../proofs/line_numbers/rule_lemmas
import ../proofs/sheet/sheet_lemmas
import ../reference/format
import ../reference/number_format
import ../reference/sheet_format
import ./line_numbers
import ./lines { Lines, full_line }
import ./suggestions { Mend, find_mend }

fn wrong_line(typed: Str, index: Size, mend: Mend?) -> SheetProblem {
  spec size = format.without_blanks(typed).size
  proved require full_line * index < size
  proved require if mend is some((place, _)) { full_line * index + place < size }
  claim result is :wrong_line(line, position, suggestion)
    and line == index + 1
    and sheet_format.is_position_of(position, typed, 36 * index)
    and (suggestion is none) == (mend is none)
    and if mend is some((place, symbol)) and suggestion is some(likely) {
      sheet_format.is_position_of(likely.position, typed, 36 * index + place)
        and Int(likely.character) == format.alphabet[symbol]
    }

  start = full_line * index
  suggestion = mend.map(((place, symbol)) => Suggestion {
    position: spacing.position_of(typed, start + place),
    character: Char(alphabet.character_of(symbol)),
  })

  :wrong_line(index + 1, spacing.position_of(typed, start), suggestion)
}

fn read_lines(typed: Str) -> List<u8> fails SheetProblem {
  proved require format.has_no_stray(typed)

  spec unspaced = format.without_blanks(typed)
  claim succeeds == sheet_format.is_sheet(unspaced)
  claim if succeeds { format.is_save_of(result, sheet_format.code_in(unspaced)) }
  claim if fails problem { sheet_format.is_problem_of(problem, typed) }

  lines = Lines(typed)
  if lines.first_fault() is some(fault) {
    fail match fault {
      :wrong(index) =>
        wrong_line(typed, index, find_mend(lines.at(index), index + 1, lines.check_before(index)))
      :after_last(index) => wrong_line(typed, index, none)
      :missing(index) => SheetProblem.missing_line(index + 1)
    }
  }

  proof sheet_lemmas.a_sheet_holds_a_code(lines.bare)
  decoder.read_bare(lines.into_code()) else panic("right lines make a code")
}

pub fn read(typed: Str) -> List<u8> fails SheetProblem {
  spec text = number_format.without_numbers(typed)
  spec bare = format.without_blanks(text)
  claim succeeds == (format.has_no_stray(text) and sheet_format.is_sheet(bare))
  claim if succeeds { format.is_save_of(result, sheet_format.code_in(bare)) }
  claim if fails problem { sheet_format.is_problem_of(problem, text) }

  // A text with only symbols and blanks has no colon, and so no numbers.
  if decoder.first_stray(typed) is none {
    proof rule_lemmas.a_number_needs_a_colon(typed)
    return read_lines(typed)
  }

  unnumbered = line_numbers.blank_out(typed)
  if decoder.first_stray(unnumbered) is some((position, character)) {
    fail SheetProblem.stray_character(position, character)
  }

  read_lines(unnumbered)
}
