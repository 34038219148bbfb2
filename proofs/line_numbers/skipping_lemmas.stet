// Why the reader skips just the numbers that were put before the lines, for the proofs of the laws.
// Nothing here is ever run.

import ../../reference/format { are_symbols, is_blank, is_stray, is_symbol, without_blanks }
import ../../reference/number_format {
  Place, are_empty_rows, blanked, first_stray, is_digit, leading_digits, may_be_numbers, next_row,
  place_after, place_of, start_of_empty_rows, starts_with_number, true_number, without_numbers,
}
import ../../reference/sheet_format {
  is_sheet, line_count, numbered_lines, piece, sheet_of, written_line,
}
import ../../reference/typing {
  ends_in_a_clash, hides_a_line, is_number, is_numbering, is_rest_of_line, true_numbers,
  with_numbers,
}
import ../code/code_lemmas
import ../sheet/sheet_lemmas
import ./empty_row_lemmas {
  a_line_is_no_row, a_number_is_no_row, ends_in_no_row, is_no_row, rows_hold_no_line,
}
import ./rule_lemmas { the_first_character, the_shape_of_empty_rows, where_empty_rows_start }

// What `blanked` leaves of a text with no blanks.
pub spec fn kept(bare: [u8], count: Int, before: Place) -> [u8] {
  decreases bare.size

  first = bare.first() else return []
  place = place_of(bare, count, before)
  if place is not :in_line { return kept(bare[1..], count, place_after(first, place)) }
  if is_symbol(first) { [first] + kept(bare[1..], count + 1, :in_line) } else { bare }
}

pub proof fn blanks_move_no_number(typed: [u8], count: Int, before: Place) {
  decreases typed.size

  spec bare = without_blanks(typed)
  spec text = blanked(typed, count, before)
  claim without_blanks(text) == kept(bare, count, before)

  if typed.size > 0 {
    the_first_character(typed)
    the_first_character(text)
    place = place_of(bare, count, before)
    if is_blank(typed[0]) {
      blanks_move_no_number(typed[1..], count, before)
    } else if place is :in_line {
      blanks_move_no_number(typed[1..], count + 1, place)
    } else {
      blanks_move_no_number(typed[1..], count, place_after(typed[0], place))
    }
  }
}

pub proof fn blanks_move_no_stray(text: [u8]) {
  spec bare = without_blanks(text)
  claim without_blanks(text[..first_stray(text)]) == bare[..first_stray(bare)]
  claim without_blanks(text[first_stray(text)..]) == bare[first_stray(bare)..]

  stray = first_stray(text)
  lines = without_blanks(text[..stray])
  code_lemmas.blanks_go_in_parts(text, stray)
  if stray < text.size { the_first_character(text[stray..]) }
  prove are_symbols(lines)
  prove lines.size == bare.size or is_stray(bare[lines.size])
  prove first_stray(bare) == lines.size
}

// What `without_numbers` leaves of a text with no blanks.
spec fn unnumbered(bare: [u8]) -> [u8] {
  opaque

  text = kept(bare, 0, :in_line)
  stray = first_stray(text)
  if is_sheet(text[..stray]) and may_be_numbers(text[stray..], stray) {
    text[..stray]
  } else {
    text
  }
}

proof fn blanks_can_go_first(typed: [u8]) {
  claim without_blanks(without_numbers(typed)) == unnumbered(without_blanks(typed))

  blanks_move_no_number(typed, 0, :in_line)
  text = blanked(typed, 0, :in_line)
  blanks_move_no_stray(text)
  (stray, left) = (first_stray(text), without_numbers(typed))
  lines = without_blanks(text[..stray])
  prove lines.size == first_stray(without_blanks(text))
  if is_sheet(lines) and may_be_numbers(without_blanks(text[stray..]), lines.size) {
    prove unnumbered(without_blanks(typed)) == lines
    prove left[..stray] == text[..stray]
    prove every character in left[stray..] { is_blank(character) }
    prove without_blanks(left[stray..]).size == 0
    code_lemmas.blanks_go_in_parts(left, stray)
  } else {
    prove unnumbered(without_blanks(typed)) == without_blanks(text)
    prove left == text
  }
}

pub proof fn blanks_change_nothing(one: [u8], other: [u8]) {
  require without_blanks(one) == without_blanks(other)
  claim without_blanks(without_numbers(one)) == without_blanks(without_numbers(other))

  blanks_can_go_first(one)
  blanks_can_go_first(other)
}

proof fn a_number_ends_at_its_colon(text: [u8], colon: Int, count: Int) {
  require 0 <= colon < text.size, text[colon] == ':', every i in 0..colon { is_digit(text[i]) }
  decreases colon
  claim kept(text, count, :in_number) == kept(text[colon + 1..], count, :after_number)

  if colon > 0 { a_number_ends_at_its_colon(text[1..], colon - 1, count) }
}

proof fn empty_rows_go_to_the_end(text: [u8], count: Int, before: Place) {
  require text.size == 0 or place_of(text, count, before) is :in_empty_rows
  decreases text.size
  claim kept(text, count, before).size == 0

  if text.size > 0 { empty_rows_go_to_the_end(text[1..], count, :in_empty_rows) }
}

proof fn empty_rows_are_skipped(rows: [u8], count: Int) {
  require rows.size == 0 or are_empty_rows(rows, next_row(count))
  claim kept(rows, count, :in_line).size == 0

  if rows.size > 0 { the_shape_of_empty_rows(rows, next_row(count)) }
  empty_rows_go_to_the_end(rows, count, :in_line)
}

proof fn a_number_is_skipped(number: [u8], rest: [u8], index: Int) {
  require is_number(number), index >= 0
  require is_no_row(rest, index) or (rest.size == 0 and not hides_a_line(number, index))
  claim kept(number + rest, 36 * index, :in_line) == kept(rest, 36 * index, :after_number)

  (text, colon, count) = (number + rest, number.size - 1, 36 * index)
  prove text[colon] == ':'
  prove leading_digits(text) == colon
  if start_of_empty_rows(text, count) is some(own) {
    where_empty_rows_start(text, count)
    prove text[own..] == number[own..colon] + [':'] + rest
    a_number_is_no_row(number[own..colon], rest, index, next_row(count + own))
    prove rest.size == 0 and number[own..] == true_number(next_row(count + own))
    prove own < 4
    empty_rows_go_to_the_end(text, count, :in_line)
  } else {
    prove starts_with_number(text, count, :in_line)
    prove place_of(text, count, :in_line) is :in_number
    a_number_ends_at_its_colon(text, colon, count)
  }
}

// What's typed before the line with this index.
spec fn number_at(numbers: [[u8]], index: Int) -> [u8] {
  if 0 <= index < numbers.size { numbers[index] } else { [] }
}

// Takes the rest of a full line.
proof fn a_line_is_kept(line: [u8], rest: [u8], count: Int, before: Place) {
  require are_symbols(line), count >= 0, count % 36 + line.size == 36
  require before is :in_line | :after_number, rest.size == 0 or rest[0] != ':'
  require ends_in_no_row(line, rest, count / 36 + 2)
  decreases line.size
  claim kept(line + rest, count, before) == line + kept(rest, count + line.size, :in_line)

  text = line + rest
  prove not starts_with_number(text, count, before)
  if start_of_empty_rows(text, count) is some(own) and own < 4 {
    where_empty_rows_start(text, count)
    if count % 36 == 0 {
      rows_hold_no_line(text[own..], next_row(count + own), 0)
    } else {
      prove next_row(count) == count / 36 + 2 and text[0..] == text
      prove own > 0
    }
  }

  prove place_of(text, count, before) is :in_line
  prove text[1..] == line[1..] + rest
  if line.size > 1 { a_line_is_kept(line[1..], rest, count + 1, :in_line) }
}

proof fn a_numbered_line_is_kept(number: [u8], line: [u8], rest: [u8], index: Int) {
  require number.size == 0 or is_number(number), are_symbols(line), line.size == 36, index >= 0
  require rest.size == 0 or rest[0] != ':', ends_in_no_row(line, rest, index + 2)
  claim kept(number + (line + rest), 36 * index, :in_line)
    == line + kept(rest, 36 * (index + 1), :in_line)

  if number.size > 0 {
    rows_hold_no_line(line + rest, index + 2, 0)
    rows_hold_no_line(line + rest, index + 3, 0)
    a_number_is_skipped(number, line + rest, index)
    a_line_is_kept(line, rest, 36 * index, :after_number)
  } else {
    prove number + (line + rest) == line + rest
    a_line_is_kept(line, rest, 36 * index, :in_line)
  }
}

proof fn full_lines_are_kept(bare: [u8], numbers: [[u8]], index: Int, after: [u8]) {
  spec lines = bare.size / 36
  spec last = with_numbers(bare, numbers, lines) + after

  require are_symbols(bare), is_numbering(numbers), 0 <= index <= lines
  require last.size == 0 or last[0] != ':'
  require ends_in_no_row(piece(bare, 36, lines - 1), last, lines + 1)
  decreases lines - index

  spec text = with_numbers(bare, numbers, index) + after
  claim text.size == 0 or text[0] != ':'
  claim kept(text, 36 * index, :in_line)
    == bare[36 * index..36 * lines] + kept(last, 36 * lines, :in_line)

  if index < lines {
    (number, line) = (number_at(numbers, index), piece(bare, 36, index))
    rest = with_numbers(bare, numbers, index + 1) + after
    full_lines_are_kept(bare, numbers, index + 1, after)
    if index + 1 < lines {
      from = number_at(numbers, index + 1).size
      prove rest[from..from + 36] == piece(bare, 36, index + 1)
      empty_row_lemmas.no_row_before_a_full_line(line, rest, index + 2, from)
    }

    prove text == number + (line + rest)
    a_numbered_line_is_kept(number, line, rest, index)
    prove bare[36 * index..36 * lines] == line + bare[36 * (index + 1)..36 * lines]
  }
}

// Takes the rest of a line, which may have strays.
proof fn no_number_starts_in(line: [u8], later: [u8], count: Int, before: Place) {
  require line.size > 0, count >= 0, is_rest_of_line(line, later, count)
  require before is :after_number or (before is :in_line and (count % 36 > 0 or line.size <= 36))
  claim place_of(line + later, count, before) is :in_line

  (text, index) = (line + later, count / 36)
  where_empty_rows_start(text, count)
  if later.size == 0 {
    prove not text.has(':')
  } else if start_of_empty_rows(text, count) is some(own) {
    if own == 0 or (count % 36 == 0 and own < 4) {
      prove text[own..] == line[own..] + later
      a_line_is_no_row(line[own..], later, index, next_row(count + own))
    }
  } else if starts_with_number(text, count, before) {
    next = signed_decimal(index + 2)
    colon = line.size + next.size
    prove later[..next.size + 1] == next + [':']
    prove text[colon] == ':' and text[line.size..colon] == next
    prove leading_digits(text) == colon
    prove text[..colon][line.size..] == next
    prove count % 36 + line.size < 36
    prove text[line.size..] == later
    prove are_empty_rows(text[line.size..], next_row(count + line.size))
  }
}

// The reader keeps a line's symbols, and then either meets a stray or skips the empty rows.
proof fn the_last_line_is_kept(symbols: [u8], slip: [u8], later: [u8], count: Int, before: Place) {
  spec line = symbols + slip

  require are_symbols(symbols), slip.size == 0 or not is_symbol(slip[0])
  require line.size > 0, count >= 0, count % 36 + symbols.size < 36
  require is_rest_of_line(line, later, count)
  require before is :after_number or (before is :in_line and (count % 36 > 0 or line.size <= 36))
  decreases symbols.size

  claim kept(line + later, count, before) == if slip.size == 0 { symbols } else { line + later }

  no_number_starts_in(line, later, count, before)
  if symbols.size > 0 {
    prove (line + later)[1..] == symbols[1..] + slip + later
    if line.size > 1 {
      the_last_line_is_kept(symbols[1..], slip, later, count + 1, :in_line)
    } else {
      prove (line + later)[1..] == later
      empty_rows_are_skipped(later, count + 1)
    }
  }
}

// `slip` is the rest of the last line from its first stray on, if it has one.
pub proof fn the_lines_are_kept(bare: [u8], numbers: [[u8]], slip: [u8], later: [u8]) {
  require are_symbols(bare), is_numbering(numbers), is_rest_of_line(slip, later, bare.size)
  require if slip.size == 0 {
    bare.size % 36 > 0
  } else {
    not is_symbol(slip[0]) and number_at(numbers, bare.size / 36).size > 0
  }

  claim kept(with_numbers(bare, numbers, 0) + (slip + later), 0, :in_line)
    == if slip.size == 0 { bare } else { bare + slip + later }

  index = bare.size / 36
  (number, symbols) = (number_at(numbers, index), bare[36 * index..])
  (line, last) = (symbols + slip, with_numbers(bare, numbers, index) + (slip + later))
  prove with_numbers(bare, numbers, index + 1).size == 0
  prove last == number + (line + later)
  prove is_rest_of_line(line, later, 36 * index)
  empty_row_lemmas.no_row_before_the_last_line(
    piece(bare, 36, index - 1),
    number,
    line,
    later,
    index,
  )
  full_lines_are_kept(bare, numbers, 0, slip + later)
  if number.size > 0 {
    a_line_is_no_row(line, later, index, index + 2)
    a_line_is_no_row(line, later, index, index + 3)
    a_number_is_skipped(number, line + later, index)
    the_last_line_is_kept(symbols, slip, later, 36 * index, :after_number)
  } else {
    prove last == line + later
    the_last_line_is_kept(symbols, slip, later, 36 * index, :in_line)
  }

  prove kept(last, 36 * index, :in_line) == if slip.size == 0 { symbols } else { line + later }
}

// `rows` is the empty rows that follow the lines, if any do.
pub proof fn reading_undoes_numbering(bare: [u8], numbers: [[u8]], rows: [u8], typed: [u8]) {
  require are_symbols(bare), is_numbering(numbers), not ends_in_a_clash(bare, numbers)
  require if rows.size > 0 {
    are_empty_rows(rows, next_row(bare.size))
      and numbers.size < next_row(bare.size)
      and bare.size % 36 is not 1..=3
  }

  require without_blanks(typed) == with_numbers(bare, numbers, 0) + rows
  claim without_blanks(without_numbers(typed)) == bare

  if bare.size % 36 > 0 {
    the_lines_are_kept(bare, numbers, [], rows)
  } else {
    index = bare.size / 36
    (number, line) = (number_at(numbers, index), piece(bare, 36, index - 1))
    last = with_numbers(bare, numbers, index) + rows
    prove with_numbers(bare, numbers, index + 1).size == 0
    if number.size > 0 {
      prove last == number
      empty_row_lemmas.no_row_in_a_wrong_number(line, number, index + 1)
      a_number_is_skipped(number, [], index)
    } else {
      prove last == rows
      empty_row_lemmas.no_row_before_the_rows(line, rows, index + 1)
      empty_rows_are_skipped(rows, bare.size)
    }

    prove kept(last, 36 * index, :in_line).size == 0
    full_lines_are_kept(bare, numbers, 0, rows)
  }

  prove kept(without_blanks(typed), 0, :in_line) == bare
  blanks_can_go_first(typed)
}

pub proof fn true_numbers_are_numbers(lines: Int) {
  require 0 <= lines < 1 << 63
  claim is_numbering(true_numbers(lines))

  prove every index in 0..lines { is_number(true_numbers(lines)[index]) } by {
    number_reads_back(index + 1, 0)
  }
}

pub proof fn the_writer_adds_true_numbers(code: [u8], count: Int) {
  require are_symbols(code), 0 <= count <= line_count(code)
  decreases count

  spec bare = without_blanks(sheet_of(code))
  spec numbers = true_numbers(line_count(code))
  claim with_numbers(bare, numbers, line_count(code)).size == 0
  claim with_numbers(bare, numbers, 0)
    == without_blanks(numbered_lines(code, count)) + with_numbers(bare, numbers, count)

  sheet_lemmas.written_lines_add_only_blanks(code, line_count(code))
  if count > 0 {
    the_writer_adds_true_numbers(code, count - 1)
    sheet_lemmas.a_written_line_adds_only_blanks(code, count - 1)
    line = piece(bare, 36, count - 1)
    prove without_blanks(written_line(code, count - 1)) == line
    prove without_blanks(decimal(count)) == decimal(count)
    prove without_blanks(numbered_lines(code, count))
      == without_blanks(numbered_lines(code, count - 1)) + numbers[count - 1] + line
    prove with_numbers(bare, numbers, count - 1)
      == numbers[count - 1] + line + with_numbers(bare, numbers, count)
  }
}
