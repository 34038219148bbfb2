// What a reader makes of a sheet that has a slip, for the proofs of the laws. `sheet` is the true
// one and `bare` is what was typed, both without blanks. Nothing here is ever run.

import ../../problem { SheetProblem, Suggestion }
import ../../reference/check_format { Symbol, seed }
import ../../reference/format { is_symbol, value_of, without_blanks }
import ../../reference/sheet_format {
  can_be_mended, check_before, goes_on_after, has_line, is_position_of, is_problem_of, is_right,
  is_sheet, is_suggestion_for, line_at, piece,
}
import ./check_lemmas

proof fn no_line_is_last_and_goes_on(bare: [u8], index: Int) {
  claim not (has_line(bare, index, true) and has_line(bare, index, false))
}

// A line is judged without the ones after it.
proof fn the_lines_before_are_right(sheet: [u8], bare: [u8], index: Int) {
  require is_sheet(sheet), 0 <= 36 * index < sheet.size, 36 * index <= bare.size
  require every i in 0..36 * index { bare[i] == sheet[i] }
  claim goes_on_after(bare, index) and check_before(bare, index) == check_before(sheet, index)
  claim every earlier in 0..index { not has_line(bare, earlier, true) }

  prove every earlier in 0..index {
    has_line(bare, earlier, false) and not has_line(bare, earlier, true)
  } by {
    prove piece(bare, 36, earlier) == piece(sheet, 36, earlier)
    prove check_before(bare, earlier) == check_before(sheet, earlier)
    no_line_is_last_and_goes_on(bare, earlier)
  }
}

pub proof fn a_cut_leaves_a_missing_line(sheet: [u8], typed: [u8], count: Int) {
  require is_sheet(sheet), 0 <= 36 * count < sheet.size
  require without_blanks(typed) == sheet[..36 * count], format.has_no_stray(typed)
  claim not is_sheet(without_blanks(typed))
  claim every problem: SheetProblem {
    if is_problem_of(problem, typed) { problem is :missing_line(line) and line == count + 1 }
  }

  the_lines_before_are_right(sheet, without_blanks(typed), count)
}

// Whether all is as on the sheet up to the end of a line, except perhaps in two of its places.
pub spec fn differs_only_at(sheet: [u8], bare: [u8], here: Int, there: Int) -> Bool {
  end = min(36 * (here / 36 + 1), sheet.size)
  0 <= here <= there < end
    and min(36 * (here / 36 + 1), bare.size) == end
    and every i in 0..end { i == here or i == there or bare[i] == sheet[i] }
}

pub proof fn a_small_slip_makes_a_wrong_line(sheet: [u8], typed: [u8], here: Int, there: Int) {
  spec bare = without_blanks(typed)

  require is_sheet(sheet), format.has_no_stray(typed), differs_only_at(sheet, bare, here, there)
  require is_symbol(sheet[here]), bare[here] != sheet[here]

  spec index = here / 36
  claim not is_sheet(bare)
  claim every problem: SheetProblem {
    if is_problem_of(problem, typed) {
      problem is :wrong_line(line, position, suggestion)
        and line == index + 1
        and is_position_of(position, typed, 36 * index)
        and is_suggestion_for(suggestion, typed, index)
    }
  }

  the_lines_before_are_right(sheet, bare, index)
  (truth, slipped, previous) =
    (line_at(sheet, index), line_at(bare, index), check_before(sheet, index))
  prove is_right(truth, index + 1, previous)
  prove is_symbol(bare[here])
  prove truth[here - 36 * index] != slipped[here - 36 * index]
  if is_right(slipped, index + 1, previous) {
    start = seed(previous, index + 1, truth.size - 4)
    check_lemmas.lines_are_far_apart(start, truth, slipped, here - 36 * index, there - 36 * index)
  }

  prove not has_line(bare, index, true) and not has_line(bare, index, false)
}

// The true line is one change away, and no other right line is.
pub proof fn the_truth_is_suggested(sheet: [u8], typed: [u8], at: Int, suggestion: Suggestion?) {
  spec bare = without_blanks(typed)

  require is_sheet(sheet), format.has_no_stray(typed), differs_only_at(sheet, bare, at, at)
  require is_symbol(sheet[at]), bare[at] != sheet[at], is_suggestion_for(suggestion, typed, at / 36)

  claim suggestion is some(likely)
    and is_position_of(likely.position, typed, at)
    and Int(likely.character) == sheet[at]

  (index, place) = (at / 36, at % 36)
  the_lines_before_are_right(sheet, bare, index)
  (truth, slipped, previous) =
    (line_at(sheet, index), line_at(bare, index), check_before(sheet, index))
  prove is_right(truth, index + 1, previous)
  prove slipped.with_item_at(place, truth[place]) == truth
  prove can_be_mended(slipped, index + 1, previous)
  prove is_symbol(bare[at])
  prove truth[place] != slipped[place]
  if suggestion is some(likely) {
    suggested = sheet_format.symbols_before(typed, likely.position) - 36 * index
    mended = slipped.with_item_at(suggested, Symbol(value_of(u8(Int(likely.character)))))
    start = seed(previous, index + 1, truth.size - 4)
    check_lemmas.lines_are_far_apart(start, truth, mended, place, suggested)
    prove suggested == place
  }
}
