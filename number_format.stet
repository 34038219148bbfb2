// What a line number is, in the terms that the claims use. Nothing here is ever run, and it shares
// no helper or constant with the code that it judges. A count is of the lines' own characters that
// came before.

import ./format { is_blank, is_symbol, without_blanks }
import ./line_numbers { Place }
import ./sheet_format { piece }

pub spec fn is_digit(character: u8) -> Bool { '0' <= character <= '9' }

pub spec fn leading_digits(text: [u8]) -> Int {
  claim 0 <= result <= text.size and (result == text.size or not is_digit(text[result]))
  claim every i in 0..result { is_digit(text[i]) }

  if text.size > 0 and is_digit(text[0]) { 1 + leading_digits(text[1..]) } else { 0 }
}

// Whether the first of the digits before a colon is a line's own character, as NOTES.md has it.
pub spec fn belongs_to_line(digits: [u8], count: Int, place: Place) -> Bool {
  (room, next) = (36 - count % 36, signed_decimal(count / 36 + 2))
  own = digits.size - next.size
  (room < 36 and digits.size > 1 and is_symbol(digits[0]))
    or (room < digits.size and every i in 0..room { is_symbol(digits[i]) })
    or (room <= own
      and digits[own..] == next
      and (own == room or room < 36 or place is :after_number))
}

// Whether a text with no blanks starts with a line number.
pub spec fn starts_with_number(bare: [u8], count: Int, place: Place) -> Bool {
  opaque

  size = leading_digits(bare)
  0 < size < bare.size and bare[size] == ':' and not belongs_to_line(bare[..size], count, place)
}

pub spec fn blanked(rest: [u8], count: Int, place: Place) -> [u8] {
  decreases rest.size
  claim result.size == rest.size

  first = rest.first() else return []
  if is_blank(first) {
    [first] + blanked(rest[1..], count, place)
  } else if place is :in_number or starts_with_number(without_blanks(rest), count, place) {
    [' '] + blanked(rest[1..], count, if first == ':' { :after_number } else { :in_number })
  } else {
    [first] + blanked(rest[1..], count + 1, :in_line)
  }
}

// What was typed, with spaces in place of its line numbers.
pub spec fn without_numbers(typed: [u8]) -> [u8] { blanked(typed, 0, :in_line) }

// Typing goes the other way. The laws in proved.stet show that reading undoes it. A longer number
// than this could be taken for a line.
pub spec fn is_number(text: [u8]) -> Bool {
  digits = text.size - 1
  1 <= digits <= 36 and text[digits] == ':' and every i in 0..digits { is_digit(text[i]) }
}

// Whether each line is given a number of any value, or nothing.
pub spec fn is_numbering(numbers: [[u8]]) -> Bool {
  every number in numbers { number.size == 0 or is_number(number) }
}

// The lines of a text with no blanks, from this index on, each after what's typed for its number.
pub spec fn with_numbers(bare: [u8], numbers: [[u8]], index: Int) -> [u8] {
  decreases bare.size + 36 - 36 * index

  if index < 0 or 36 * index > bare.size { return [] }

  lines = piece(bare, 36, index) + with_numbers(bare, numbers, index + 1)
  if index < numbers.size { numbers[index] + lines } else { lines }
}

// This many rows that have only their numbers, from this one on, with no blanks.
pub spec fn empty_rows(number: Int, rows: Int) -> [u8] {
  decreases rows

  if rows <= 0 { [] } else { signed_decimal(number) + [':'] + empty_rows(number + 1, rows - 1) }
}
