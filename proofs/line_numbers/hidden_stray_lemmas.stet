// Why no true number hides a stray, for the proofs of the laws. Nothing here is ever run.

import ../../reference/format { are_symbols, is_blank, is_stray, is_symbol, without_blanks }
import ../../reference/number_format {
  Place, blanked, first_stray, is_digit, leading_digits, may_be_numbers, place_after, place_of,
  without_numbers,
}
import ../../reference/sheet_format { piece }
import ../../reference/typing {
  is_numbering, is_rest_of_line, reads_as_a_wrong_number, starts_with, true_numbers, with_numbers,
}
import ../code/code_lemmas
import ../sheet/sheet_lemmas
import ./rule_lemmas { the_first_character }
import ./skipping_lemmas

proof fn blanking_stops_at_a_stray(typed: [u8], count: Int, before: Place) {
  decreases typed.size

  spec text = blanked(typed, count, before)
  claim text[first_stray(text)..] == typed[first_stray(text)..]

  if typed.size > 0 {
    place = place_of(without_blanks(typed), count, before)
    if is_blank(typed[0]) {
      prove text[1..] == blanked(typed[1..], count, before)
      blanking_stops_at_a_stray(typed[1..], count, before)
    } else if place is not :in_line {
      prove text[1..] == blanked(typed[1..], count, place_after(typed[0], place))
      blanking_stops_at_a_stray(typed[1..], count, place_after(typed[0], place))
    } else if is_symbol(typed[0]) {
      prove text[1..] == blanked(typed[1..], count + 1, place)
      blanking_stops_at_a_stray(typed[1..], count + 1, place)
    }
  }
}

proof fn less_is_left_later(typed: [u8], here: Int, there: Int) {
  require 0 <= here < there <= typed.size, not is_blank(typed[here])
  claim without_blanks(typed[there..]).size < without_blanks(typed[here..]).size

  code_lemmas.blanks_go_in_parts(typed[here..], there - here)
  prove typed[here..][there - here..] == typed[there..]
  the_first_character(typed[here..][..there - here])
}

proof fn only_a_short_line_may_be_numbers(slip: [u8], later: [u8], count: Int) {
  require count >= 0, is_rest_of_line(slip, later, count), may_be_numbers(slip + later, count)
  claim later.size > 0 and count % 36 + slip.size < 36
  claim every character in slip { is_digit(character) }

  (text, next) = (slip + later, signed_decimal(count / 36 + 2))
  colon = slip.size + next.size
  prove later.size > 0
  prove later[..next.size + 1] == next + [':']
  prove text[colon] == ':' and text[slip.size..colon] == next
  prove leading_digits(text) == colon
  prove text[..colon][slip.size..] == next
}

pub proof fn the_first_stray_stays(
  symbols: [u8],
  numbers: [[u8]],
  slip: [u8],
  later: [u8],
  typed: [u8],
  position: Int,
) {
  require are_symbols(symbols), is_numbering(numbers)
  require symbols.size / 36 < numbers.size, numbers[symbols.size / 36].size > 0
  require 0 <= position < typed.size, is_stray(typed[position]), slip.size > 0
  require without_blanks(typed[..position]) == with_numbers(symbols, numbers, 0)
  require without_blanks(typed[position..]) == slip + later
  require is_rest_of_line(slip, later, symbols.size),
    not reads_as_a_wrong_number(symbols, slip, later)

  spec left = without_numbers(typed)
  claim first_stray(left) == position and left[position..] == typed[position..]

  text = blanked(typed, 0, :in_line)
  (bare, stray) = (without_blanks(text), first_stray(text))
  code_lemmas.blanks_go_in_parts(typed, position)
  the_first_character(typed[position..])
  prove slip[0] == typed[position]
  skipping_lemmas.the_lines_are_kept(symbols, numbers, slip, later)
  skipping_lemmas.blanks_move_no_number(typed, 0, :in_line)
  prove bare == symbols + slip + later
  prove bare[symbols.size] == slip[0]
  prove first_stray(bare) == symbols.size
  skipping_lemmas.blanks_move_no_stray(text)
  prove without_blanks(text[..stray]) == symbols
  prove without_blanks(text[stray..]) == slip + later

  // As much follows the stray that the reader met as follows the one that was typed.
  blanking_stops_at_a_stray(typed, 0, :in_line)
  if stray < position { less_is_left_later(typed, stray, position) }
  if position < stray { less_is_left_later(typed, position, stray) }
  prove stray == position
  if may_be_numbers(slip + later, symbols.size) {
    only_a_short_line_may_be_numbers(slip, later, symbols.size)
  }

  prove left == text
}

// A numbered sheet, cut before one of its lines' characters and at the end of that line.
pub proof fn numbered_lines_come_apart(bare: [u8], numbers: [[u8]], at: Int, index: Int) {
  require 0 <= 36 * index <= at < bare.size
  decreases at - 36 * index

  spec line = bare[at..min(36 * (at / 36 + 1), bare.size)]
  claim with_numbers(bare, numbers, index)
    == with_numbers(bare[..at], numbers, index) + (line + with_numbers(bare, numbers, at / 36 + 1))

  if index < at / 36 {
    numbered_lines_come_apart(bare, numbers, at, index + 1)
    prove piece(bare[..at], 36, index) == piece(bare, 36, index)
  } else {
    prove with_numbers(bare[..at], numbers, index + 1).size == 0
    prove piece(bare, 36, index) == piece(bare[..at], 36, index) + line
  }
}

// `removed` is how many of the line's characters the stray was typed in place of.
pub proof fn one_stray_stays(
  bare: [u8],
  at: Int,
  stray: [u8],
  removed: Int,
  typed: [u8],
  position: Int,
) {
  require are_symbols(bare), 0 <= at < bare.size <= 1 << 56, 0 <= removed <= 1

  spec numbers = true_numbers((bare.size + 35) / 36)
  spec sheet = with_numbers(bare, numbers, 0)
  spec cut = with_numbers(bare[..at], numbers, 0).size

  require 0 <= position < typed.size, is_stray(typed[position]), stray.size > 0, not stray.has(':')
  require cut < sheet.size, without_blanks(typed[..position]) == sheet[..cut]
  require without_blanks(typed[position..]) == stray + sheet[cut + removed..]

  spec left = without_numbers(typed)
  claim first_stray(left) == position and left[position..] == typed[position..]

  line = bare[at..min(36 * (at / 36 + 1), bare.size)]
  (slip, later) = (stray + line[removed..], with_numbers(bare, numbers, at / 36 + 1))
  skipping_lemmas.true_numbers_are_numbers((bare.size + 35) / 36)
  numbered_lines_come_apart(bare, numbers, at, 0)
  prove sheet[..cut] == with_numbers(bare[..at], numbers, 0)
  prove sheet[cut + removed..] == line[removed..] + later
  the_next_line_has_its_number(bare, at / 36 + 1)
  prove is_rest_of_line(slip, later, at)
  the_first_stray_stays(bare[..at], numbers, slip, later, typed, position)
}

proof fn the_next_line_has_its_number(bare: [u8], index: Int) {
  require index >= 0

  spec later = with_numbers(bare, true_numbers((bare.size + 35) / 36), index)
  claim if 36 * index < bare.size {
    starts_with(later, number_format.true_number(index + 1))
  } else {
    later.size == 0
  }
}
