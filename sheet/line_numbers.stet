// Finds the line numbers in a sheet as it was typed. Blanks mean nothing, and four of the digits
// are also symbols, so "AMP93:" has to be cut by counting the line's characters.

import ../code/alphabet
import ../code/row
import ../code/spacing
import ../proofs/line_numbers/rule_lemmas
import ../reference/format
import ../reference/number_format
import ./lines { check_size, full_line }

const longest_true_number = 19  // No Int has more digits.
const digit_set = ascii_set("0123456789")

// Looking each character up is faster than searching the alphabet for it.
const symbol_flags: [u8; 256] = row.tabulate(byte => if alphabet.has(u8(byte)) { 1 } else { 0 })

fn is_symbol(character: u8) -> Bool {
  claim result == format.is_symbol(character)

  symbol_flags[character] == 1
}

// Where the reader is. It's after a number from the colon until the line's first character.
pub type Place = in_line | in_number | after_number | in_empty_rows

// Takes all the digits from some place up to a colon, and how many of the lines' own characters
// came before them. Returns whether the first digit is another of those, and not the start of the
// number.
fn belongs_to_line(digits: [u8], count: Size, place: Place) -> Bool {
  claim result == number_format.belongs_to_line(digits, count, place)

  if digits.size <= 1 { return false }

  room = full_line - count % full_line
  if room < full_line and alphabet.has(digits[0]) { return true }
  if digits.size <= room { return false }

  // A whole line may be digits, check and all.
  if digits[..room].all(alphabet.has) { return true }

  // Either the line has a stray, such as a 5 for its last S, or it's short and a number such as 10
  // comes next. Only the number's value can tell those apart.
  line = digits.strip_suffix("{count / full_line + 2}") else return false

  // Strays that were added make a line too long. But where none is begun, this is a long number.
  line.size == room or (line.size > room and (room < full_line or place is :after_number))
}

// Whether a text with no blanks is just the numbers of one or more rows, in order from `first`.
fn are_empty_rows(bare: [u8], first: Size) -> Bool {
  claim result == number_format.are_empty_rows(bare, first)

  var rest = bare, number: Int = first
  loop {
    invariant first <= number <= first + bare.size - rest.size
    invariant number_format.are_empty_rows(rest, number)
      == number_format.are_empty_rows(bare, first)
    decreases rest.size

    rest = rest.strip_prefix("{number}:") else return false
    if rest.is_empty() { return true }
    number += 1
  }
}

// Takes the rest of a text with no blanks, which starts with this many digits. If it's only the
// last line's own digits and then empty rows with their true numbers, returns where those start.
fn find_empty_rows(bare: [u8], digits: Size, count: Size) -> Size? {
  proved require digits == number_format.leading_digits(bare)
  claim result == number_format.start_of_empty_rows(bare, count)
  claim if result is some(own) { own < digits }

  proof rule_lemmas.where_empty_rows_start(bare, count)
  if bare.last() != ':' { return none }
  for own in max(digits - longest_true_number, 0)..digits {
    invariant if number_format.start_of_empty_rows(bare, count) is some(start) { own <= start }

    if are_empty_rows(bare[own..], (count + own).ceil_div(full_line) + 1) { return own }
  }

  none
}

// Returns what the digit at this index of a text with no blanks is part of.
inline fn place_of_digit(
  bare: [u8],
  at: Size,
  digits_end: Size,
  rows_start: Size?,
  count: Size,
  before: Place,
) -> Place {
  proved require at < digits_end <= bare.size, before is :in_line | :after_number
  proved require digits_end - at == number_format.leading_digits(bare[at..])
  proved require rule_lemmas.is_start_of_rows(rows_start, bare, at, count)
  claim result == number_format.place_of(bare[at..], count, before)
  claim if result is :in_line {
    rule_lemmas.is_start_of_rows(rows_start, bare, at + 1, count + 1)
  }

  proof rule_lemmas.a_digit_moves_no_row(rows_start, bare, at, count)
  if rows_start is some(start) {
    // Digits that are too few to be a line can only be part of a wrong number.
    is_too_short = count % full_line == 0 and start - at < check_size
    return if at == start or is_too_short { :in_empty_rows } else { :in_line }
  }

  if bare.get(digits_end) != ':' { return :in_line }
  prove bare[at..][..digits_end - at] == bare[at..digits_end]
  if belongs_to_line(bare[at..digits_end], count, before) { :in_line } else { :in_number }
}

// Returns the text with spaces in place of its line numbers, so that the rest keeps its positions.
// It's left as it was typed from its first stray on.
pub fn blank_out(typed: Str) -> Text {
  claim result.bytes == number_format.blanked(typed, 0, :in_line)

  bare = spacing.remove(typed)
  var text = copy typed.bytes, place = Place.in_line, count: Size = 0

  // These are places in `bare`. They're kept so that a long run of digits is scanned just once.
  var at: Size = 0, digits_end: Size = 0, rows_start: Size? = none
  for position, character in typed.bytes {
    invariant text.size == typed.size and count <= at <= bare.size and digits_end <= bare.size
    invariant bare[at..] == format.without_blanks(typed.bytes[position..])
    invariant every i in at..digits_end { number_format.is_digit(bare[i]) }
    invariant if at < digits_end < bare.size { not number_format.is_digit(bare[digits_end]) }
    invariant rule_lemmas.can_be_at(place, bare[at..])
    invariant if at < digits_end and place is :in_line | :after_number {
      rule_lemmas.is_start_of_rows(rows_start, bare, at, count)
    }

    invariant every i in 0..text.size {
      text[i] == typed[i] or (i < position and text[i] == ' ' and typed[i] < 128)
    }

    invariant number_format.blanked(typed, 0, :in_line)
      == text[..position] + number_format.blanked(typed.bytes[position..], count, place)

    proof rule_lemmas.the_first_character(typed.bytes[position..])
    if spacing.has(character) { continue }

    spec expected = number_format.place_of(bare[at..], count, place)
    prove bare[at] == character and bare[at..][1..] == bare[at + 1..]
    proof rule_lemmas.the_next_place(bare[at..], count, place)
    if character.is_digit() and place is :in_line | :after_number {
      if at >= digits_end {
        digits_end = bare.skip(at, digit_set)
        rows_start = find_empty_rows(bare[at..], digits_end - at, count).map(own => at + own)
      }

      place = place_of_digit(bare, at, digits_end, rows_start, count, place)
    }

    prove if place is :after_number { expected is :in_line } else { expected == place }
    if place is :in_line | :after_number {
      if not is_symbol(character) { break }
      count += 1
      place = :in_line
    } else {
      text[position] = ' '
      if place is :in_number and character == ':' { place = :after_number }
    }

    at += 1
  }

  proof rule_lemmas.blanking_leaves_text(typed, text)
  text.into_text() else panic("only ASCII was changed")
}

// Takes a text from `blank_out`, cut at its first stray. Returns whether that's a stray only
// because true numbers follow, so that it could also start a wrong number, as in "02:".
pub fn may_be_numbers(before: [u8], rest: [u8]) -> Bool {
  claim result
    == number_format.may_be_numbers(format.without_blanks(rest), format.without_blanks(before).size)

  bare = spacing.remove(rest)
  digits = bare.skip(0, digit_set)
  0 < digits < bare.size
    and bare.all(character => character.is_digit() or character == ':')
    and not belongs_to_line(bare[..digits], spacing.remove(before).size, :after_number)
}
