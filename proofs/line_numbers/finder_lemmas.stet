// Terms and lemmas for the proof of line_numbers.stet. It finds a number at a time in a text with
// no blanks, and these tie that to number_format.stet, which goes a character at a time through the
// text as it was typed. Nothing here is ever run.

import ../../reference/format { are_symbols, is_blank, is_symbol, without_blanks }
import ../../reference/number_format {
  Place, belongs_to_line, blanked, is_digit, leading_digits, place_after, place_of,
  start_of_empty_rows, starts_with_number,
}
import ./rule_lemmas { the_first_character, where_empty_rows_start }

pub spec fn has_no_blank(text: [u8]) -> Bool {
  every character in text { not is_blank(character) }
}

pub spec fn place_before(follows_number: Bool) -> Place {
  if follows_number { :after_number } else { :in_line }
}

// If a text is only a line's digits and then empty rows, where that line ends.
pub spec fn end_of_last_line(bare: [u8], count: Int) -> Int? {
  own = try start_of_empty_rows(bare, count)
  last_line = (count + own) % 36
  if last_line < 4 and last_line <= own { own - last_line } else { own }
}

pub spec fn has_no_number(bare: [u8], count: Int, follows_number: Bool) -> Bool {
  blanked(bare, count, place_before(follows_number)) == bare
}

pub spec fn is_next_number(
  start: Int,
  end: Int,
  bare: [u8],
  count: Int,
  follows_number: Bool,
) -> Bool {
  0 <= start < end <= bare.size
    and blanked(bare, count, place_before(follows_number))
      == bare[..start]
        + repeated_byte(' ', end - start)
        + blanked(bare[end..], count + start, :after_number)
}

// A text with these in place of its first characters that aren't blanks.
pub spec fn typed_over(typed: [u8], marked: [u8]) -> [u8] {
  decreases typed.size

  if typed.size == 0 or marked.size == 0 { return typed }
  if is_blank(typed[0]) { return [typed[0]] + typed_over(typed[1..], marked) }
  [marked[0]] + typed_over(typed[1..], marked[1..])
}

// What the character at this index is part of, if those before it are all the lines' own.
pub spec fn place_at(bare: [u8], at: Int, count: Int, follows_number: Bool) -> Place {
  opaque

  require 0 <= at <= bare.size

  place_of(bare[at..], count + at, place_before(follows_number and at == 0))
}

// Whether no number starts before this index.
pub spec fn is_in_lines(bare: [u8], end: Int, count: Int, follows_number: Bool) -> Bool {
  0 <= end <= bare.size
    and every at in 0..end { place_at(bare, at, count, follows_number) is :in_line }
}

// Whether no colon comes before `end`, and just the characters from `first` up to it are a run of
// digits.
pub spec fn is_first_run(bare: [u8], first: Int, end: Int) -> Bool {
  0 <= first <= end <= bare.size
    and are_symbols(bare[..first])
    and (first == 0 or not is_digit(bare[first - 1]))
    and leading_digits(bare[first..]) == end - first
}

// No number starts here, if something else comes before any colon does.
proof fn a_number_ends_in_a_colon(bare: [u8], at: Int, end: Int, count: Int, follows_number: Bool) {
  require 0 <= at <= end <= bare.size, every i in at..end { bare[i] != ':' }
  require end == bare.size or (not is_digit(bare[end]) and (bare[end] != ':' or at == end))
  claim place_at(bare, at, count, follows_number) is :in_line

  rest = bare[at..]
  where_empty_rows_start(rest, count + at)
}

pub proof fn nothing_starts_before(
  bare: [u8],
  first: Int,
  end: Int,
  count: Int,
  follows_number: Bool,
) {
  require is_first_run(bare, first, end)
  claim is_in_lines(bare, first, count, follows_number)
  claim place_at(bare, end, count, follows_number) is :in_line

  prove every at in 0..first { place_at(bare, at, count, follows_number) is :in_line } by {
    a_number_ends_in_a_colon(bare, at, first - 1, count, follows_number)
  }
}

proof fn digits_move_no_row(bare: [u8], count: Int, skipped: Int) {
  spec start = start_of_empty_rows(bare, count)

  require 0 <= skipped <= leading_digits(bare), if start is some(own) { skipped <= own }
  decreases skipped

  spec later = start_of_empty_rows(bare[skipped..], count + skipped)
  claim if start is some(own) {
    later is some(left) and left == own - skipped
  } else {
    later is none
  }

  if skipped > 0 { digits_move_no_row(bare[1..], count + 1, skipped - 1) }
}

pub proof fn the_places_before_empty_rows(
  bare: [u8],
  first: Int,
  end: Int,
  count: Int,
  follows_number: Bool,
) {
  require is_first_run(bare, first, end), count >= 0
  claim if end_of_last_line(bare[first..], count + first) is some(own) {
    first <= first + own < end
      and is_in_lines(bare, first + own, count, follows_number)
      and place_at(bare, first + own, count, follows_number) is :in_empty_rows
  }

  nothing_starts_before(bare, first, end, count, follows_number)
  where_empty_rows_start(bare[first..], count + first)
  if end_of_last_line(bare[first..], count + first) is some(own) {
    prove every at in first..first + own + 1 {
      place_at(bare, at, count, follows_number)
        == if at == first + own { Place.in_empty_rows } else { Place.in_line }
    } by {
      digits_move_no_row(bare[first..], count + first, at - first)
    }
  }
}

pub proof fn the_place_before_a_colon(
  bare: [u8],
  first: Int,
  at: Int,
  colon: Int,
  count: Int,
  follows_number: Bool,
) {
  require is_first_run(bare, first, colon), first <= at < colon < bare.size, bare[colon] == ':'
  require start_of_empty_rows(bare[first..], count + first) is none

  spec before = place_before(follows_number and at == 0)
  claim place_at(bare, at, count, follows_number)
    == if belongs_to_line(bare[at..colon], count + at, before) {
      Place.in_line
    } else {
      Place.in_number
    }

  digits_move_no_row(bare[first..], count + first, at - first)
}

proof fn symbols_are_kept(bare: [u8], end: Int, count: Int, follows_number: Bool) {
  require has_no_blank(bare),
    is_in_lines(bare, end, count, follows_number),
    are_symbols(bare[..end])
  decreases end
  claim blanked(bare, count, place_before(follows_number))
    == bare[..end] + blanked(bare[end..], count + end, place_before(follows_number and end == 0))

  if end > 0 {
    last = end - 1
    symbols_are_kept(bare, last, count, follows_number)
    prove without_blanks(bare[last..]) == bare[last..] and bare[last..][1..] == bare[end..]
    prove place_at(bare, last, count, follows_number) is :in_line
  }
}

// `end` is where the text's symbols end.
pub proof fn no_number_is_found(bare: [u8], end: Int, count: Int, follows_number: Bool) {
  require has_no_blank(bare), 0 <= end <= bare.size, are_symbols(bare[..end])
  require end == bare.size or not is_symbol(bare[end])
  require is_in_lines(bare, min(end + 1, bare.size), count, follows_number)
  claim has_no_number(bare, count, follows_number)

  symbols_are_kept(bare, end, count, follows_number)
  prove without_blanks(bare[end..]) == bare[end..]
  prove if end < bare.size { place_at(bare, end, count, follows_number) is :in_line }
}

pub proof fn no_colon_is_found(bare: [u8], end: Int, stop: Int, count: Int, follows_number: Bool) {
  require has_no_blank(bare), 0 <= end <= stop <= bare.size, are_symbols(bare[..end])
  require end == bare.size or not is_symbol(bare[end])
  require every i in end..stop { is_digit(bare[i]) }
  require stop == bare.size or not (is_digit(bare[stop]) or bare[stop] == ':')
  claim has_no_number(bare, count, follows_number)

  prove every at in 0..end + 1 { place_at(bare, at, count, follows_number) is :in_line } by {
    a_number_ends_in_a_colon(bare, at, stop, count, follows_number)
  }

  no_number_is_found(bare, end, count, follows_number)
}

// Whether a number that starts in this place has this size.
pub spec fn is_number_size(size: Int, bare: [u8], place: Place) -> Bool {
  0 < size <= bare.size and match place {
    :in_empty_rows => size == bare.size
    :in_number => bare[size - 1] == ':' and every i in 0..size - 1 { is_digit(bare[i]) }
    :in_line | :after_number => false
  }
}

proof fn a_number_is_blanked(bare: [u8], size: Int, count: Int, before: Place) {
  spec place = place_of(bare, count, before)

  require has_no_blank(bare), is_number_size(size, bare, place)
  decreases size

  claim blanked(bare, count, before)
    == repeated_byte(' ', size) + blanked(bare[size..], count, :after_number)

  if size > 1 { a_number_is_blanked(bare[1..], size - 1, count, place) }
}

pub proof fn a_number_is_found(bare: [u8], start: Int, end: Int, count: Int, follows_number: Bool) {
  require has_no_blank(bare),
    is_in_lines(bare, start, count, follows_number),
    are_symbols(bare[..start])
  require is_number_size(end - start, bare[start..], place_at(bare, start, count, follows_number))
  claim is_next_number(start, end, bare, count, follows_number)

  symbols_are_kept(bare, start, count, follows_number)
  a_number_is_blanked(
    bare[start..],
    end - start,
    count + start,
    place_before(follows_number and start == 0),
  )
}

proof fn the_same_is_typed(typed: [u8], marked: [u8]) {
  require marked.is_prefix_of(without_blanks(typed))
  decreases typed.size
  claim typed_over(typed, marked) == typed

  if typed.size > 0 and marked.size > 0 {
    the_same_is_typed(typed[1..], if is_blank(typed[0]) { marked } else { marked[1..] })
  }
}

// So numbers can be found in a text with no blanks, and then be typed over.
pub proof fn blanks_can_come_back(typed: [u8], marked: [u8], count: Int, before: Place) {
  spec bare = without_blanks(typed)

  require marked.size <= bare.size, blanked(bare, count, before) == marked + bare[marked.size..]
  decreases typed.size

  claim typed_over(typed, marked) == blanked(typed, count, before)

  if typed.size > 0 {
    prove without_blanks(bare) == bare
    place = place_of(bare, count, before)
    later = marked[min(1, marked.size)..]
    if is_blank(typed[0]) {
      blanks_can_come_back(typed[1..], marked, count, before)
    } else if place is not :in_line {
      prove bare[1..] == without_blanks(typed[1..])
      prove blanked(bare, count, before)
        == [' '] + blanked(bare[1..], count, place_after(typed[0], place))
      blanks_can_come_back(typed[1..], later, count, place_after(typed[0], place))
    } else if is_symbol(typed[0]) {
      blanks_can_come_back(typed[1..], later, count + 1, place)
    } else {
      prove blanked(bare, count, before) == bare
      the_same_is_typed(typed, marked)
    }
  }
}
