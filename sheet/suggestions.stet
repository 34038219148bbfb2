// Finds the one change that would make a wrong line right, if there is one.

import ../code/alphabet { Symbol }
import ../proofs/sheet/sheet_lemmas
import ../reference/sheet_format
import ./check { Bits }
import ./lines { check_size, full_line, judge, remainder_of }

// A place in a wrong line, and the symbol there that would make it right.
pub type Mend = (Size, Symbol)

pub fn find_mend(line: [Symbol], number: Size, previous: Bits) -> Mend? {
  proved require line.size <= full_line
  claim if result is some((place, symbol)) {
    place < line.size and sheet_format.is_right(line.with_item_at(place, symbol), number, previous)
  }

  claim if result is none { not sheet_format.can_be_mended(line, number, previous) }

  if line.size < check_size { return none }
  mend_to(line, number, previous, is_last: false)
    else mend_to(line, number, previous, is_last: true)
}

// The same, for just one kind of line.
fn mend_to(line: [Symbol], number: Size, previous: Bits, is_last: Bool) -> Mend? {
  proved require check_size <= line.size <= full_line
  claim if result is some((place, symbol)) {
    place < line.size and sheet_format.is_right(line.with_item_at(place, symbol), number, previous)
  }

  claim if result is none { not sheet_format.can_become(line, number, previous, is_last) }

  wanted = if is_last { check.last_mark } else { 0 }
  difference = remainder_of(line, number, previous) ^ wanted
  proof sheet_lemmas.a_mend_makes_up_the_difference(line, number, previous, is_last)
  (place, change) = try check.locate(difference, line.size)
  proof sheet_lemmas.no_other_mend_does(line, number, previous, is_last, place, change)

  // The right remainder isn't enough, since the line's size or its ending may still be wrong.
  var mended = copy line
  mended[place] ^= change
  if judge(mended, number, previous) is :wrong { none } else { (place, mended[place]) }
}
