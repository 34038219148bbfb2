// Why the reader finds empty rows only where they were typed, for the proofs of the laws. An index
// counts lines from 0, and a row from 1. Nothing here is ever run.

import ../../reference/number_format { are_empty_rows, is_digit, leading_digits, true_number }
import ../../reference/typing { completes_a_row, empty_rows, is_number, starts_with }
import ./rule_lemmas { the_shape_of_empty_rows }

pub proof fn typed_rows_are_empty_rows(row: Int, rows: Int) {
  require row >= 0, rows > 0, row + rows <= 1 << 63
  decreases rows
  claim are_empty_rows(empty_rows(row, rows), row)

  prove empty_rows(row, rows)[true_number(row).size..] == empty_rows(row + 1, rows - 1)

  if rows > 1 { typed_rows_are_empty_rows(row + 1, rows - 1) }
}

// Whether a text goes on for longer than any true number, from here, with no colon.
spec fn has_long_run(text: [u8], from: Int) -> Bool {
  0 <= from <= text.size - 20 and every i in from..from + 20 { text[i] != ':' }
}

pub proof fn rows_hold_no_line(text: [u8], row: Int, from: Int) {
  require has_long_run(text, from)
  decreases text.size
  claim not are_empty_rows(text, row)

  if are_empty_rows(text, row) {
    the_shape_of_empty_rows(text, row)
    size = true_number(row).size
    if size <= from { rows_hold_no_line(text[size..], row + 1, from - size) }
  }
}

proof fn the_first_row(digits: [u8], rest: [u8], row: Int) {
  require not digits.has(':'), are_empty_rows(digits + [':'] + rest, row)
  claim row >= 0 and digits == signed_decimal(row)
  claim rest.size == 0 or are_empty_rows(rest, row + 1)

  text = digits + [':'] + rest
  the_shape_of_empty_rows(text, row)
  prove text[digits.size] == ':'
  prove leading_digits(text) == digits.size
  prove text[..digits.size] == digits and text[digits.size + 1..] == rest
}

// A line and the next true number end in that number's last digit, and have too many to be it.
pub proof fn a_line_is_no_row(line: [u8], later: [u8], index: Int, row: Int) {
  require line.size > 0, not line.has(':'), 0 <= index + 1 <= row <= index + 3
  require later.size == 0 or starts_with(later, true_number(index + 2))
  claim not are_empty_rows(line + later, row)

  if are_empty_rows(line + later, row) {
    the_shape_of_empty_rows(line + later, row)
    (next, found) = (decimal(index + 2), decimal(row))
    prove later.size > 0
    prove line + later == line + next + [':'] + later[next.size + 1..]
    the_first_row(line + next, later[next.size + 1..], row)
    prove next[next.size - 1] == 48 + (index + 2) % 10
    prove found[found.size - 1] == 48 + row % 10
    prove row == index + 2
  }
}

// Whether the text that follows a number, before the line with this index, is more than empty rows.
pub spec fn is_no_row(rest: [u8], index: Int) -> Bool {
  rest.size > 0 and not are_empty_rows(rest, index + 2) and not are_empty_rows(rest, index + 3)
}

pub proof fn a_number_is_no_row(digits: [u8], rest: [u8], index: Int, row: Int) {
  require not digits.has(':'), index + 1 <= row <= index + 2
  claim if are_empty_rows(digits + [':'] + rest, row) {
    not is_no_row(rest, index) and digits + [':'] == true_number(row)
  } by {
    the_first_row(digits, rest, row)
  }
}

// Whether this row starts at none of a line's characters.
pub spec fn ends_in_no_row(line: [u8], rest: [u8], row: Int) -> Bool {
  line.size == 0 or (not are_empty_rows(line + rest, row) and ends_in_no_row(line[1..], rest, row))
}

pub proof fn no_row_before_a_full_line(line: [u8], rest: [u8], row: Int, from: Int) {
  require has_long_run(rest, from)
  decreases line.size
  claim ends_in_no_row(line, rest, row)

  if line.size > 0 {
    rows_hold_no_line(line + rest, row, line.size + from)
    no_row_before_a_full_line(line[1..], rest, row, from)
  }
}

pub proof fn no_row_before_the_last_line(
  line: [u8],
  number: [u8],
  last: [u8],
  later: [u8],
  index: Int,
) {
  require not line.has(':'), number.size == 0 or is_number(number)
  require last.size > 0, not last.has(':'), index >= 0
  require later.size == 0 or starts_with(later, true_number(index + 2))
  decreases line.size

  spec rest = number + (last + later)
  claim ends_in_no_row(line, rest, index + 1)

  if line.size > 0 {
    no_row_before_the_last_line(line[1..], number, last, later, index)
    if number.size == 0 {
      prove line + rest == line + last + later
      a_line_is_no_row(line + last, later, index, index + 1)
    } else {
      digits = line + number[..number.size - 1]
      prove line + rest == digits + [':'] + (last + later)
      a_line_is_no_row(last, later, index, index + 2)
      a_line_is_no_row(last, later, index, index + 3)
      a_number_is_no_row(digits, last + later, index, index + 1)
    }
  }
}

pub proof fn no_row_before_the_rows(line: [u8], rows: [u8], row: Int) {
  require not line.has(':'), row >= 1, rows.size == 0 or are_empty_rows(rows, row)
  decreases line.size
  claim ends_in_no_row(line, rows, row)

  if line.size > 0 {
    a_line_is_no_row(line, rows, row - 2, row)
    no_row_before_the_rows(line[1..], rows, row)
  }
}

pub proof fn no_row_in_a_wrong_number(line: [u8], number: [u8], row: Int) {
  require not line.has(':'), is_number(number), not completes_a_row(line, number, row)
  decreases line.size
  claim ends_in_no_row(line, number, row)

  if line.size > 0 {
    digits = line + number[..number.size - 1]
    prove line + number == digits + [':'] + []
    if are_empty_rows(line + number, row) { the_first_row(digits, [], row) }
    no_row_in_a_wrong_number(line[1..], number, row)
  }
}
