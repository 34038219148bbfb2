// A sheet is a code that's cut into lines, each of which ends with a check. This gives a line's
// size, and says which lines are right. An index counts lines from 0, and a number from 1.

import ../code/alphabet { Symbol }
import ../code/decoder
import ../code/spacing
import ../reference/format
import ../reference/sheet_format
import ./check { Bits }

// How many of the code's symbols a full line has, and how many more its check takes.
pub const full_part = 32
pub const check_size = 4
pub const full_line = full_part + check_size

// A line's check says whether it's the last, so a line is judged without the ones after it.
pub type Verdict = goes_on | last | wrong

// Whether a code can end with this part. Only the empty save's sheet has a line with no part.
fn can_end_with(part: [Symbol], number: Size) -> Bool {
  claim result == sheet_format.can_end_with(part, number)

  last = part.last() else return number == 1
  spare_bits = 5 * part.size % 8
  decoder.is_possible_length(part.size) and last % (1 << spare_bits) == 0
}

pub fn remainder_of(line: [Symbol], number: Size, previous: Bits) -> Bits {
  require line.size >= check_size

  check.remainder(check.seed(previous, number, line.size - check_size), line)
}

pub fn judge(line: [Symbol], number: Size, previous: Bits) -> Verdict {
  claim (result is :goes_on) == sheet_format.is_line(line, number, previous, false)
  claim (result is :last) == sheet_format.is_line(line, number, previous, true)

  if line.size < check_size { return :wrong }

  part = line[..line.size - check_size]
  remainder = remainder_of(line, number, previous)
  if remainder == 0 and part.size == full_part { return :goes_on }
  if remainder == check.last_mark and can_end_with(part, number) { :last } else { :wrong }
}

// A text with no numbers and no strays, cut into lines.
pub type Lines { pub readonly bare: List<u8>, symbols: List<Symbol> }
  claim format.are_symbols(@bare) and @symbols == sheet_format.values_of(@bare)

pub inline fn Lines.new(typed: [u8]) -> Lines {
  proved require format.has_no_stray(typed)
  claim result.bare == format.without_blanks(typed)

  bare = spacing.remove(typed)
  symbols = alphabet.symbols_of(bare)
  Lines { bare, symbols }
}

pub inline fn Lines.at(self, index: Size) -> [Symbol] {
  proved require full_line * index < @bare.size
  claim result == sheet_format.line_at(@bare, index)

  @symbols[full_line * index..].first_items(full_line)
}

pub inline fn Lines.check_before(self, index: Size) -> Bits {
  proved require full_line * index < @bare.size
  claim result == sheet_format.check_before(@bare, index)

  if index == 0 { return 0 }
  check.from_symbols(@symbols[full_line * index - check_size..full_line * index])
}

// Why some lines aren't a whole sheet, with the index of the line that shows it.
pub type Fault = wrong(Size) | after_last(Size) | missing(Size)

pub inline fn Lines.first_fault(self) -> Fault? {
  claim (result is none) == sheet_format.is_sheet(@bare)
  claim if result is some(fault) {
    match fault {
      :wrong(index) => 36 * index < @bare.size
        and sheet_format.goes_on_after(@bare, index)
        and not sheet_format.has_line(@bare, index, false)
        and not sheet_format.has_line(@bare, index, true)
      :after_last(index) => 36 * index < @bare.size and sheet_format.ends_after(@bare, index)
      :missing(index) => 36 * index == @bare.size and sheet_format.goes_on_after(@bare, index)
    }
  }

  line_count = @bare.size.ceil_div(full_line)
  for index in 0..line_count {
    // The lines so far are right, and none of them is the last.
    invariant sheet_format.goes_on_after(@bare, index)

    match judge(@at(index), index + 1, @check_before(index)) {
      :goes_on => {}
      :last => return if index + 1 < line_count { :after_last(index + 1) } else { none }
      :wrong => return :wrong(index)
    }
  }

  :missing(line_count)
}

// Moves each line's part of the code up to the one before, over the checks.
pub inline fn Lines.into_code(take self) -> List<u8> {
  spec bare = old @bare
  proved require sheet_format.is_sheet(@bare)
  claim result == sheet_format.code_in(bare)

  var code = take @bare
  last = (code.size - 1) / full_line
  last_part = code.size - full_line * last - check_size

  // The full lines have a loop of their own, since a copy of a fixed size is faster.
  for index in 1..last {
    // The parts so far are in place, and the lines after them haven't been touched.
    invariant code.size == bare.size
      and (every i in 0..min(32 * index, code.size) { code[i] == bare[i + i / 32 * 4] })
      and every i in 32 * index..code.size { code[i] == bare[i] }

    code.copy_items(full_line * index, full_part * index, full_part)
  }

  code.copy_items(full_line * last, full_part * last, last_part)
  code.truncate(full_part * last + last_part)
  code
}
