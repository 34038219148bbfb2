// How a player may type numbers and slips into a sheet, in the terms that the laws in proved.stet
// use. The reader knows nothing of these, and nothing here is ever run.

import ./number_format { are_empty_rows, is_digit, true_number }
import ./sheet_format { is_sheet, piece }

// A longer number than this could be taken for a line.
pub spec fn is_number(text: [u8]) -> Bool {
  digits = text.size - 1
  1 <= digits <= 36 and text[digits] == ':' and every i in 0..digits { is_digit(text[i]) }
}

// Whether each line is given a number of any value, or nothing.
pub spec fn is_numbering(numbers: [[u8]]) -> Bool {
  every number in numbers { number.size == 0 or is_number(number) }
}

// The numbers that a sheet of this many lines is written with.
pub spec fn true_numbers(lines: Int) -> [[u8]] {
  opaque

  require lines >= 0
  claim result.size == lines
  claim every index in 0..lines { result[index] == true_number(index + 1) }

  range_list(0, lines).map(index => true_number(index + 1))
}

// The lines of a text with no blanks, from this index on, each after what's typed for its number.
pub spec fn with_numbers(bare: [u8], numbers: [[u8]], index: Int) -> [u8] {
  decreases bare.size + 36 - 36 * index

  if index < 0 or 36 * index > bare.size { return [] }

  lines = piece(bare, 36, index) + with_numbers(bare, numbers, index + 1)
  if index < numbers.size { numbers[index] + lines } else { lines }
}

pub spec fn starts_with(text: [u8], start: [u8]) -> Bool {
  start.size <= text.size and text[..start.size] == start
}

pub spec fn ends_with(text: [u8], end: [u8]) -> Bool {
  end.size <= text.size and text[text.size - end.size..] == end
}

// Whether this number is also the end of the true one, of which the text before it has the rest.
pub spec fn completes_a_row(before: [u8], number: [u8], row: Int) -> Bool {
  0 < number.size < true_number(row).size and ends_with(before + number, true_number(row))
}

// Whether this number, after that many lines, is also a line of digits and the row after it.
pub spec fn hides_a_line(number: [u8], lines: Int) -> Bool {
  number.size >= 4 + true_number(lines + 2).size and ends_with(number, true_number(lines + 2))
}

// Whether a wrong number follows a full last line, and can't be told from a true one.
pub spec fn ends_in_a_clash(bare: [u8], numbers: [[u8]]) -> Bool {
  lines = bare.size / 36
  bare.size % 36 == 0
    and lines < numbers.size
    and (completes_a_row(piece(bare, 36, lines - 1), numbers[lines], lines + 1)
      or hides_a_line(numbers[lines], lines))
}

// This many rows that have only their numbers, from this one on, with no blanks.
pub spec fn empty_rows(number: Int, rows: Int) -> [u8] {
  decreases rows

  if rows <= 0 { [] } else { true_number(number) + empty_rows(number + 1, rows - 1) }
}

// Whether these are the rest of a line and what follows it, in a text with true numbers and no
// blanks. The line may have strays, and be too long. It's only short if no other line follows.
pub spec fn is_rest_of_line(line: [u8], later: [u8], count: Int) -> Bool {
  (size, next) = (count % 36 + line.size, count / 36 + 2)
  not line.has(':')
    and (later.size == 0
      or (size >= 4 and are_empty_rows(later, next))
      or (size >= 36 and starts_with(later, true_number(next))))
}

// Whether a short last line, whose strays are all digits, is also the end of a whole sheet and then
// the start of a wrong number before the empty rows, as in "02:".
pub spec fn reads_as_a_wrong_number(symbols: [u8], slip: [u8], later: [u8]) -> Bool {
  is_sheet(symbols)
    and later.size > 0
    and symbols.size % 36 + slip.size < 36
    and every character in slip { is_digit(character) }
}
