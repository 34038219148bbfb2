// Why the reader skips just the numbers that were put before the lines, for the proofs of the laws.
// Nothing here is ever run.

import ./format { is_blank, is_symbol, without_blanks }
import ./line_numbers { Place }
import ./number_format {
  blanked, is_digit, is_number, is_numbering, leading_digits, starts_with_number, with_numbers,
  without_numbers,
}
import ./number_lemmas { the_first_character }
import ./sheet_format { line_count, numbered_lines, piece, sheet_of, written_line }
import ./sheet_lemmas { are_symbols }

// What `blanked` leaves of a text with no blanks.
spec fn kept(bare: [u8], count: Int, place: Place) -> [u8] {
  decreases bare.size

  first = bare.first() else return []
  if place is :in_number or starts_with_number(bare, count, place) {
    kept(bare[1..], count, if first == ':' { :after_number } else { :in_number })
  } else {
    [first] + kept(bare[1..], count + 1, :in_line)
  }
}

proof fn blanks_move_no_number(typed: [u8], count: Int, place: Place) {
  decreases typed.size

  spec bare = without_blanks(typed)
  spec text = blanked(typed, count, place)
  claim without_blanks(text) == kept(bare, count, place)

  if typed.size > 0 {
    the_first_character(typed)
    the_first_character(text)
    if is_blank(typed[0]) {
      blanks_move_no_number(typed[1..], count, place)
    } else if place is :in_number or starts_with_number(bare, count, place) {
      blanks_move_no_number(
        typed[1..],
        count,
        if typed[0] == ':' { :after_number } else { :in_number },
      )
    } else {
      blanks_move_no_number(typed[1..], count + 1, :in_line)
    }
  }
}

pub proof fn blanks_change_nothing(one: [u8], other: [u8]) {
  require without_blanks(one) == without_blanks(other)
  claim without_blanks(without_numbers(one)) == without_blanks(without_numbers(other))

  blanks_move_no_number(one, 0, :in_line)
  blanks_move_no_number(other, 0, :in_line)
}

proof fn a_number_ends_at_its_colon(text: [u8], colon: Int, count: Int) {
  require 0 <= colon < text.size, text[colon] == ':', every i in 0..colon { is_digit(text[i]) }
  decreases colon
  claim kept(text, count, :in_number) == kept(text[colon + 1..], count, :in_line)

  if colon > 0 { a_number_ends_at_its_colon(text[1..], colon - 1, count) }
}

proof fn a_number_is_skipped(number: [u8], rest: [u8], count: Int) {
  require is_number(number), count >= 0, count % 36 == 0
  claim kept(number + rest, count, :in_line) == kept(rest, count, :in_line)

  prove (number + rest)[number.size - 1] == ':'
  prove leading_digits(number + rest) == number.size - 1
  prove starts_with_number(number + rest, count, :in_line)

  a_number_ends_at_its_colon(number + rest, number.size - 1, count)
}

proof fn a_line_is_kept(line: [u8], rest: [u8], count: Int) {
  require are_symbols(line), count >= 0, count % 36 + line.size <= 36
  require if rest.size > 0 { (count + line.size) % 36 == 0 and rest[0] != ':' }
  decreases line.size
  claim kept(line + rest, count, :in_line) == line + kept(rest, count + line.size, :in_line)

  if line.size > 0 {
    prove not starts_with_number(line + rest, count, :in_line)
    prove (line + rest)[1..] == line[1..] + rest
    a_line_is_kept(line[1..], rest, count + 1)
  }
}

proof fn just_the_lines_are_kept(bare: [u8], numbers: [[u8]], index: Int) {
  require are_symbols(bare), is_numbering(numbers), 0 <= 36 * index <= bare.size
  decreases bare.size - 36 * index

  spec text = with_numbers(bare, numbers, index)
  claim text.size == 0 or text[0] != ':'
  claim kept(text, 36 * index, :in_line) == bare[36 * index..]

  (line, rest) = (piece(bare, 36, index), with_numbers(bare, numbers, index + 1))
  if line.size == 36 { just_the_lines_are_kept(bare, numbers, index + 1) }
  a_line_is_kept(line, rest, 36 * index)
  prove kept(line + rest, 36 * index, :in_line) == bare[36 * index..]
  if index < numbers.size and numbers[index].size > 0 {
    a_number_is_skipped(numbers[index], line + rest, 36 * index)
  } else {
    prove text == line + rest
  }
}

pub proof fn reading_undoes_numbering(bare: [u8], numbers: [[u8]], typed: [u8]) {
  require are_symbols(bare), is_numbering(numbers)
  require without_blanks(typed) == with_numbers(bare, numbers, 0)
  claim without_blanks(without_numbers(typed)) == bare

  blanks_move_no_number(typed, 0, :in_line)
  just_the_lines_are_kept(bare, numbers, 0)
}

pub spec fn true_numbers(lines: Int) -> [[u8]] {
  opaque

  require lines >= 0
  claim result.size == lines
  claim every index in 0..lines { result[index] == decimal(index + 1) + [':'] }

  range_list(0, lines).map(index => decimal(index + 1) + [':'])
}

pub proof fn true_numbers_are_numbers(lines: Int) {
  require 0 <= lines < 1 << 63
  claim is_numbering(true_numbers(lines))

  prove every index in 0..lines { is_number(true_numbers(lines)[index]) } by {
    number_reads_back(index + 1, 0)
  }
}

pub proof fn the_writer_adds_true_numbers(code: [u8], count: Int) {
  require are_symbols(code), 0 <= count <= line_count(code)
  decreases count

  spec bare = without_blanks(sheet_of(code))
  spec numbers = true_numbers(line_count(code))
  claim with_numbers(bare, numbers, line_count(code)).size == 0
  claim with_numbers(bare, numbers, 0)
    == without_blanks(numbered_lines(code, count)) + with_numbers(bare, numbers, count)

  sheet_lemmas.written_lines_add_only_blanks(code, line_count(code))
  if count > 0 {
    the_writer_adds_true_numbers(code, count - 1)
    sheet_lemmas.a_written_line_adds_only_blanks(code, count - 1)
    line = piece(bare, 36, count - 1)
    prove without_blanks(written_line(code, count - 1)) == line
    prove without_blanks(decimal(count)) == decimal(count)
    prove without_blanks(numbered_lines(code, count))
      == without_blanks(numbered_lines(code, count - 1)) + numbers[count - 1] + line
    prove with_numbers(bare, numbers, count - 1)
      == numbers[count - 1] + line + with_numbers(bare, numbers, count)
  }
}
