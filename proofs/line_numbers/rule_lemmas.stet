// What follows from the rules for line numbers in any text, for the proofs of the code and of the
// laws. Nothing here is ever run.

import ../../reference/format { is_blank, is_symbol, without_blanks }
import ../../reference/number_format {
  Place, are_digits_and_colons, are_empty_rows, blanked, is_digit, leading_digits, next_row,
  place_after, place_of, start_of_empty_rows, without_numbers,
}

pub proof fn the_first_character(typed: [u8]) {
  require typed.size > 0

  spec rest = without_blanks(typed[1..])
  claim without_blanks(typed) == if is_blank(typed[0]) { rest } else { [typed[0]] + rest }
}

pub proof fn the_shape_of_empty_rows(bare: [u8], number: Int) {
  require are_empty_rows(bare, number)
  decreases bare.size

  spec digits = signed_decimal(number).size
  claim 1 <= digits <= 19 and leading_digits(bare) == digits and bare[digits] == ':'
  claim are_digits_and_colons(bare) and bare[bare.size - 1] == ':'

  number_reads_back(number, 0)
  if digits + 1 < bare.size { the_shape_of_empty_rows(bare[digits + 1..], number + 1) }
}

pub proof fn where_empty_rows_start(bare: [u8], count: Int) {
  decreases bare.size

  spec start = start_of_empty_rows(bare, count)
  spec digits = leading_digits(bare)
  claim if start is some(own) {
    max(digits - 19, 0) <= own < digits
      and are_empty_rows(bare[own..], next_row(count + own))
      and are_digits_and_colons(bare)
      and bare[bare.size - 1] == ':'
  }

  claim every own in 0..(start else digits) {
    not are_empty_rows(bare[own..], next_row(count + own))
  }

  if are_empty_rows(bare, next_row(count)) {
    the_shape_of_empty_rows(bare, next_row(count))
  } else if digits > 0 {
    where_empty_rows_start(bare[1..], count + 1)
  }
}

proof fn nothing_is_blanked(typed: [u8], count: Int) {
  require not typed.has(':')
  decreases typed.size
  claim blanked(typed, count, :in_line) == typed

  if typed.size > 0 {
    where_empty_rows_start(without_blanks(typed), count)
    nothing_is_blanked(typed[1..], if is_blank(typed[0]) { count } else { count + 1 })
  }
}

pub proof fn a_number_needs_a_colon(typed: [u8]) {
  require not typed.has(':')
  claim without_numbers(typed) == typed

  nothing_is_blanked(typed, 0)
}

// Whether the reader can be in this place with this much of a text left.
pub spec fn can_be_at(place: Place, bare: [u8]) -> Bool {
  opaque

  match place {
    :in_number => leading_digits(bare) < bare.size and bare[leading_digits(bare)] == ':'
    :in_empty_rows => are_digits_and_colons(bare)
    :in_line | :after_number => true
  }
}

pub proof fn the_next_place(bare: [u8], count: Int, before: Place) {
  require bare.size > 0, can_be_at(before, bare)

  spec place = place_of(bare, count, before)
  claim place is not :after_number and can_be_at(place_after(bare[0], place), bare[1..])
  claim place is :in_line or is_digit(bare[0]) or bare[0] == ':'
  claim if before is :in_number | :in_empty_rows {
    place == before
  } else {
    place is :in_line or is_digit(bare[0])
  }

  where_empty_rows_start(bare, count)
}

proof fn only_digits_and_colons_are_blanked(typed: [u8], count: Int, before: Place, at: Int) {
  spec bare = without_blanks(typed)

  require 0 <= at < typed.size, can_be_at(before, bare)
  decreases at

  spec left = blanked(typed, count, before)[at]
  claim left == typed[at] or (left == ' ' and (is_digit(typed[at]) or typed[at] == ':'))

  if bare.size > 0 { the_next_place(bare, count, before) }
  place = place_of(bare, count, before)
  if at > 0 {
    if is_blank(typed[0]) {
      only_digits_and_colons_are_blanked(typed[1..], count, before, at - 1)
    } else if place is :in_line {
      only_digits_and_colons_are_blanked(typed[1..], count + 1, place, at - 1)
    } else {
      only_digits_and_colons_are_blanked(typed[1..], count, place_after(typed[0], place), at - 1)
    }
  }
}

pub proof fn only_digits_and_colons_go(typed: [u8], at: Int) {
  require 0 <= at < typed.size

  spec left = without_numbers(typed)[at]
  claim left == typed[at] or (left == ' ' and (is_digit(typed[at]) or typed[at] == ':'))

  only_digits_and_colons_are_blanked(typed, 0, :in_line, at)
}

pub proof fn blanking_leaves_text(typed: [u8]) {
  require is_utf8(typed)

  spec text = without_numbers(typed)
  claim is_utf8(text)

  prove every i in 0..text.size { text[i] == typed[i] or (text[i] == ' ' and typed[i] < 128) } by {
    only_digits_and_colons_go(typed, i)
  }
}
