// Which characters a reader takes for line numbers, in the terms that the claims use. Nothing here
// is ever run, and it shares no helper or constant with the code that it judges. A count is of the
// lines' own characters that came before.

import ./format { is_blank, is_stray, is_symbol, without_blanks }
import ./sheet_format { is_sheet }

// Where a reader is. It's after a number from the colon until the line's first character.
pub spec type Place = in_line | in_number | after_number | in_empty_rows

pub spec fn is_digit(character: u8) -> Bool { '0' <= character <= '9' }

pub spec fn are_digits_and_colons(text: [u8]) -> Bool {
  every character in text { is_digit(character) or character == ':' }
}

pub spec fn leading_digits(text: [u8]) -> Int {
  claim 0 <= result <= text.size and (result == text.size or not is_digit(text[result]))
  claim every i in 0..result { is_digit(text[i]) }

  if text.size > 0 and is_digit(text[0]) { 1 + leading_digits(text[1..]) } else { 0 }
}

// Whether the first of the digits before a colon is a line's own, by NOTES.md's rules B to F.
pub spec fn belongs_to_line(digits: [u8], count: Int, place: Place) -> Bool {
  (room, next) = (36 - count % 36, signed_decimal(count / 36 + 2))
  own = digits.size - next.size
  (room < 36 and digits.size > 1 and is_symbol(digits[0]))
    or (room < digits.size and every i in 0..room { is_symbol(digits[i]) })
    or (room <= own
      and digits[own..] == next
      and (own == room or room < 36 or place is :after_number))
}

// Whether a text with no blanks starts with a line number.
pub spec fn starts_with_number(bare: [u8], count: Int, place: Place) -> Bool {
  opaque

  size = leading_digits(bare)
  0 < size < bare.size and bare[size] == ':' and not belongs_to_line(bare[..size], count, place)
}

pub spec fn true_number(row: Int) -> [u8] { signed_decimal(row) + [':'] }

// The first row that has none of the lines' characters.
pub spec fn next_row(count: Int) -> Int { (count + 35) / 36 + 1 }

// Whether a text with no blanks is just the numbers of one or more rows, from this one on.
pub spec fn are_empty_rows(bare: [u8], number: Int) -> Bool {
  decreases bare.size

  row = true_number(number)
  0 <= number < 1 << 63
    and row.size <= bare.size
    and bare[..row.size] == row
    and (row.size == bare.size or are_empty_rows(bare[row.size..], number + 1))
}

// If a text with no blanks is only a line's digits and then empty rows, where those start.
pub spec fn start_of_empty_rows(bare: [u8], count: Int) -> Int? {
  decreases bare.size

  if bare.size == 0 or not is_digit(bare[0]) { return none }
  if are_empty_rows(bare, next_row(count)) { return 0 }
  1 + try start_of_empty_rows(bare[1..], count + 1)
}

// What the first character of a text with no blanks is part of, given the place just before it.
// Rule A comes first.
pub spec fn place_of(bare: [u8], count: Int, before: Place) -> Place {
  opaque

  if before is :in_number | :in_empty_rows { return before }
  if start_of_empty_rows(bare, count) is some(own) {
    return if own == 0 or (count % 36 == 0 and own < 4) { :in_empty_rows } else { :in_line }
  }

  if starts_with_number(bare, count, before) { :in_number } else { :in_line }
}

pub spec fn place_after(character: u8, place: Place) -> Place {
  if place is :in_number and character == ':' { :after_number } else { place }
}

// The rest of a text, with spaces in place of the numbers that come before its first stray.
pub spec fn blanked(rest: [u8], count: Int, before: Place) -> [u8] {
  decreases rest.size
  claim result.size == rest.size

  first = rest.first() else return []
  if is_blank(first) { return [first] + blanked(rest[1..], count, before) }

  place = place_of(without_blanks(rest), count, before)
  if place is not :in_line {
    return [' '] + blanked(rest[1..], count, place_after(first, place))
  }

  if is_symbol(first) { [first] + blanked(rest[1..], count + 1, :in_line) } else { rest }
}

// The size of the text if it has none.
pub spec fn first_stray(text: [u8]) -> Int {
  claim 0 <= result <= text.size and (result == text.size or is_stray(text[result]))
  claim every i in 0..result { not is_stray(text[i]) }

  if text.size > 0 and not is_stray(text[0]) { 1 + first_stray(text[1..]) } else { 0 }
}

pub spec fn may_be_numbers(bare: [u8], count: Int) -> Bool {
  starts_with_number(bare, count, :after_number) and are_digits_and_colons(bare)
}

// What was typed, with spaces in place of its line numbers. A digit between a whole sheet and its
// empty rows is part of a wrong number, and not a stray, which is rule G.
pub spec fn without_numbers(typed: [u8]) -> [u8] {
  opaque

  claim result.size == typed.size

  text = blanked(typed, 0, :in_line)
  stray = first_stray(text)
  lines = without_blanks(text[..stray])
  if is_sheet(lines) and may_be_numbers(without_blanks(text[stray..]), lines.size) {
    text[..stray]
      + text[stray..].map(character => if is_blank(character) { character } else { u8(' ') })
  } else {
    text
  }
}
