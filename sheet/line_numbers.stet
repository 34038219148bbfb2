// Finds the line numbers in a sheet as it was typed. Blanks mean nothing, and four of the digits
// are also symbols, so "AMP93:" has to be cut by counting the line's characters.
//
// This file follows NOTES.md's rules in their order. `next_number` tries rule A, for empty rows,
// and then rules B to F, for any other number. Once no more are found, `blank_out` tries rule G.
//
// `bare` is a text with no blanks, and `count` is how many of the lines' own characters came before
// it. `follows_number` says that it comes straight after a number's colon.

import ../code/alphabet
import ../code/decoder
import ../code/spacing
import ../proofs/line_numbers/finder_lemmas
import ../proofs/line_numbers/rule_lemmas
import ../reference/format
import ../reference/number_format
import ../reference/sheet_format
import ./lines { Lines, check_size, full_line }

const longest_true_number = 19  // No Int has more digits.
const digit_set = ascii_set("0123456789")
const symbol_set = ascii_set_where(alphabet.has)

// The true number of the first row that has none of this many characters. Rows count from 1.
fn next_true_number(count: Int) -> Int { count.ceil_div(full_line) + 1 }

// Whether a text is just the numbers of one or more rows, in order from `first`.
fn are_empty_rows(bare: [u8], first: Size) -> Bool {
  claim result == number_format.are_empty_rows(bare, first)

  var rest = bare, number: Int = first
  loop {
    invariant number_format.are_empty_rows(rest, number)
      == number_format.are_empty_rows(bare, first)
    decreases rest.size

    rest = rest.strip_prefix("{number}:") else return false
    if rest.is_empty() { return true }
    number += 1
  }
}

// Rule A. Takes a text that starts with this many digits. If it's only the last line's own digits
// and then empty rows, returns where the line ends.
fn find_empty_rows(bare: [u8], digits: Size, count: Size) -> Size? {
  proved require digits == number_format.leading_digits(bare)
  claim result == finder_lemmas.end_of_last_line(bare, count)

  proof rule_lemmas.where_empty_rows_start(bare, count)
  if bare.last() != ':' { return none }
  for own in max(digits - longest_true_number, 0)..digits {
    invariant if number_format.start_of_empty_rows(bare, count) is some(start) { own <= start }

    if are_empty_rows(bare[own..], next_true_number(count + own)) {
      // Digits that are too few to be a line can only be part of a wrong number.
      last_line = (count + own) % full_line
      return if last_line < check_size and last_line <= own { own - last_line } else { own }
    }
  }

  none
}

// Rules B to F. Takes all the digits from some place up to a colon. Returns whether the first is
// one of the line's own characters, and not the start of the number.
fn belongs_to_line(digits: [u8], count: Size, follows_number: Bool) -> Bool {
  claim result
    == number_format.belongs_to_line(digits, count, finder_lemmas.place_before(follows_number))

  // B: a number has at least one digit.
  if digits.size <= 1 { return false }

  // C: a line that has some characters takes any symbol.
  room = full_line - count % full_line
  if room < full_line and alphabet.has(digits[0]) { return true }

  // D: a whole line may be digits, check and all. This rule and the next need enough to fill it.
  if digits.size <= room { return false }
  if digits[..room].all(alphabet.has) { return true }

  // E and F: either the line has a stray, such as a 5 for its last S, or it's short and a number
  // such as 10 comes next. Only the number's value can tell those apart. Strays that were added
  // make a line too long, but where none is begun, this is a long number.
  line = digits.strip_suffix("{next_true_number(count + room)}") else return false
  line.size == room or (line.size > room and (room < full_line or follows_number))
}

// Where a number is in a text with no blanks, with its colon. Empty rows count as one number.
data Span { start: Size, end: Size } where start < end

// Returns the text's first number, or none if a stray or the text's end comes before one starts.
fn next_number(bare: [u8], count: Size, follows_number: Bool) -> Span? {
  proved require finder_lemmas.has_no_blank(bare), count + bare.size <= 1 << 48
  claim if result is some(number) {
    finder_lemmas.is_next_number(number.start, number.end, bare, count, follows_number)
  } else {
    finder_lemmas.has_no_number(bare, count, follows_number)
  }

  // A line has only symbols, so a number has to start by the time that those end.
  symbols_end = bare.skip(0, symbol_set)
  colon = bare.skip(symbols_end, digit_set)
  if bare.get(colon) != ':' {
    proof finder_lemmas.no_colon_is_found(bare, symbols_end, colon, count, follows_number)
    return none
  }

  // The rules are about all the digits before that colon, and some of those may be symbols.
  first = bare[..symbols_end].trim_end_chars(digit_set).size
  proof finder_lemmas.nothing_starts_before(bare, first, colon, count, follows_number)
  if find_empty_rows(bare[first..], colon - first, count + first) is some(own) {
    proof finder_lemmas.the_places_before_empty_rows(bare, first, colon, count, follows_number)
    if first + own <= symbols_end {
      proof finder_lemmas.a_number_is_found(bare, first + own, bare.size, count, follows_number)
      return Span { start: first + own, end: bare.size }
    }
  } else {
    for start in first..min(symbols_end + 1, colon) {
      // All that comes before this digit is the lines' own.
      invariant finder_lemmas.is_in_lines(bare, start, count, follows_number)

      proof finder_lemmas.the_place_before_a_colon(bare, first, start, colon, count, follows_number)
      if not belongs_to_line(bare[start..colon], count + start, follows_number and start == 0) {
        proof finder_lemmas.a_number_is_found(bare, start, colon + 1, count, follows_number)
        return Span { start, end: colon + 1 }
      }
    }
  }

  proof finder_lemmas.no_number_is_found(bare, symbols_end, count, follows_number)
  none
}

// Returns the text up to the end of its last number, with spaces in place of the numbers.
fn mark_numbers(take bare: List<u8>) -> List<u8> {
  proved require finder_lemmas.has_no_blank(bare)
  claim result.size <= (old bare).size
    and number_format.blanked(old bare, 0, :in_line) == result + (old bare)[result.size..]

  var at: Size = 0, count: Size = 0
  while next_number(bare[at..], count, follows_number: at > 0) is some(number) {
    invariant bare[at..] == (old bare)[at..]
    invariant number_format.blanked(old bare, 0, :in_line)
      == bare[..at] + number_format.blanked(bare[at..], count, finder_lemmas.place_before(at > 0))
    decreases bare.size - at

    // These are so few that a loop is faster than `fill`.
    for i in at + number.start..at + number.end { bare[i] = ' ' }
    count += number.start
    at += number.end
  }

  bare.truncate(at)
  bare
}

// Types these in place of the first characters of a text that aren't blanks.
fn type_over(typed: [u8], marked: [u8]) -> List<u8> {
  claim result == finder_lemmas.typed_over(typed, marked)

  var text = copy typed, at: Size = 0
  for position, character in typed {
    invariant finder_lemmas.typed_over(typed, marked)
      == text[..position] + finder_lemmas.typed_over(typed[position..], marked[at..])

    if at == marked.size { break }
    if spacing.has(character) { continue }
    text[position] = marked[at]
    at += 1
  }

  text
}

// Rule G. Takes a text whose other numbers are blanked out, cut at its first stray. Only the checks
// can tell a whole sheet and then "02:" from a 0 for a last line's last character, and then row 2.
fn is_number_after_sheet(before: [u8], after: [u8]) -> Bool {
  proved require format.has_no_stray(before), after.is_empty() or format.is_stray(after[0])

  spec sheet = format.without_blanks(before)
  claim result
    == (sheet_format.is_sheet(sheet)
      and number_format.may_be_numbers(format.without_blanks(after), sheet.size))

  if after.first() is not some('0'..='9') { return false }

  bare = spacing.remove(after)
  digits = bare.skip(0, digit_set)
  if digits == bare.size { return false }
  if not bare.all(character => character.is_digit() or character == ':') { return false }

  lines = Lines(before)
  not belongs_to_line(bare[..digits], lines.bare.size, follows_number: true)
    and lines.first_fault() is none
}

// Returns the text with spaces in place of its line numbers, so that the rest keeps its positions.
// If it has a stray, it's left as it was typed from there on.
pub fn blank_out(typed: Str) -> Text {
  claim result.bytes == number_format.without_numbers(typed)

  marked = mark_numbers(spacing.remove(typed))
  proof finder_lemmas.blanks_can_come_back(typed, marked, 0, :in_line)
  var text = type_over(typed, marked)
  stray = text.skip(0, decoder.allowed)
  prove stray == number_format.first_stray(text)
  if is_number_after_sheet(text[..stray], text[stray..]) {
    for edit character in text[stray..] {
      if not spacing.has(character) { character = ' ' }
    }
  }

  prove text == number_format.without_numbers(typed)
  proof rule_lemmas.blanking_leaves_text(typed)
  text.into_text() else panic("only ASCII was changed")
}
