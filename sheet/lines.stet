// A sheet is a code that's cut into lines, each of which ends with a check. This gives a line's
// size, and says whether one is right.

import ../code/alphabet { Symbol }
import ../code/decoder
import ../reference/sheet_format
import ./check { Bits }

// How many of the code's symbols a full line has, and how many more its check takes.
pub const full_part = 32
pub const check_size = 4
pub const full_line = full_part + check_size

// A line's check says whether it's the last, so a line is judged without the ones after it.
pub type Verdict = goes_on | last | wrong

// Whether a code can end with this part. Only the empty save's sheet has a line with no part.
fn can_end_with(part: [Symbol], number: Size) -> Bool {
  claim result == sheet_format.can_end_with(part, number)

  last = part.last() else return number == 1
  spare_bits = 5 * part.size % 8
  decoder.is_possible_length(part.size) and last % (1 << spare_bits) == 0
}

pub fn remainder_of(line: [Symbol], number: Size, previous: Bits) -> Bits {
  require line.size >= check_size

  check.remainder(check.seed(previous, number, line.size - check_size), line)
}

pub fn judge(line: [Symbol], number: Size, previous: Bits) -> Verdict {
  claim (result is :goes_on) == sheet_format.is_line(line, number, previous, false)
  claim (result is :last) == sheet_format.is_line(line, number, previous, true)

  if line.size < check_size { return :wrong }

  part = line[..line.size - check_size]
  remainder = remainder_of(line, number, previous)
  if remainder == 0 and part.size == full_part { return :goes_on }
  if remainder == check.last_mark and can_end_with(part, number) { :last } else { :wrong }
}
