// Facts about line numbers, for the proofs of the code and of the laws. Nothing here is ever run.

import ./format { is_blank, is_symbol, without_blanks }
import ./line_numbers { Place }
import ./number_format { blanked, is_digit, leading_digits, starts_with_number }

pub proof fn the_first_character(typed: [u8]) {
  require typed.size > 0

  spec rest = without_blanks(typed[1..])
  claim without_blanks(typed) == if is_blank(typed[0]) { rest } else { [typed[0]] + rest }
}

pub proof fn a_number_needs_a_colon(typed: [u8], count: Int) {
  require not typed.has(':')
  decreases typed.size
  claim blanked(typed, count, :in_line) == typed

  if typed.size > 0 {
    a_number_needs_a_colon(typed[1..], if is_blank(typed[0]) { count } else { count + 1 })
  }
}

spec fn reaches_a_colon(bare: [u8]) -> Bool {
  leading_digits(bare) < bare.size and bare[leading_digits(bare)] == ':'
}

pub proof fn only_digits_and_colons_go(typed: [u8], count: Int, place: Place, at: Int) {
  require 0 <= at < typed.size, if place is :in_number { reaches_a_colon(without_blanks(typed)) }
  decreases at

  spec left = blanked(typed, count, place)[at]
  claim left == typed[at] or (left == ' ' and (is_digit(typed[at]) or typed[at] == ':'))

  bare = without_blanks(typed)
  if is_blank(typed[0]) {
    if at > 0 { only_digits_and_colons_go(typed[1..], count, place, at - 1) }
  } else if place is :in_number or starts_with_number(bare, count, place) {
    if at > 0 {
      only_digits_and_colons_go(
        typed[1..],
        count,
        if typed[0] == ':' { :after_number } else { :in_number },
        at - 1,
      )
    }
  } else if at > 0 {
    only_digits_and_colons_go(typed[1..], count + 1, :in_line, at - 1)
  }
}

pub proof fn blanking_leaves_text(typed: [u8], text: [u8]) {
  require is_utf8(typed), text.size == typed.size
  require every i in 0..text.size { text[i] == typed[i] or (text[i] == ' ' and typed[i] < 128) }
  claim is_utf8(text)
}
