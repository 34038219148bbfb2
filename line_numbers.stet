// Finds the line numbers in a sheet as it was typed. Blanks mean nothing, and four of the digits
// are also symbols, so "AMP93:" has to be cut by counting the line's characters.

import ./alphabet
import ./format
import ./number_format
import ./number_lemmas
import ./spacing

const full_line = 36
const digit_set = ascii_set("0123456789")

// Where the reader is. It's after a number from the colon until the line's first character.
pub type Place = in_line | in_number | after_number

// Takes all the digits from some place up to a colon, and how many of the lines' own characters
// came before them. Returns whether the first digit is another of those, and not the start of the
// number.
fn belongs_to_line(digits: [u8], count: Size, place: Place) -> Bool {
  claim result == number_format.belongs_to_line(digits, count, place)

  if digits.size <= 1 { return false }

  room = full_line - count % full_line
  if room < full_line and alphabet.has(digits[0]) { return true }
  if digits.size <= room { return false }

  // A whole line may be digits, check and all.
  if digits[..room].all(alphabet.has) { return true }

  // Either the line has a stray, such as a 5 for its last S, or it's short and a number such as 10
  // comes next. Only the number's value can tell those apart.
  line = digits.strip_suffix("{count / full_line + 2}") else return false

  // Strays that were added make a line too long. But where none is begun, this is a long number.
  line.size == room or (line.size > room and (room < full_line or place is :after_number))
}

// Returns the text with spaces in place of its line numbers, so that the rest keeps its positions.
pub fn blank_out(typed: Str) -> Text {
  claim result.bytes == number_format.without_numbers(typed)

  bare = spacing.remove(typed)
  var text = copy typed.bytes, place = Place.in_line, count: Size = 0

  // These are places in `bare`. The end is kept so that a long run of digits is scanned just once.
  var at: Size = 0, digits_end: Size = 0
  for position, character in typed.bytes {
    invariant text.size == typed.size and count <= at <= bare.size and digits_end <= bare.size
    invariant bare[at..] == format.without_blanks(typed.bytes[position..])
    invariant every i in at..digits_end { number_format.is_digit(bare[i]) }
    invariant if place is :in_number { at <= digits_end < bare.size and bare[digits_end] == ':' }
    invariant every i in 0..text.size {
      text[i] == typed[i] or (i < position and text[i] == ' ' and typed[i] < 128)
    }

    invariant number_format.without_numbers(typed)
      == text[..position] + number_format.blanked(typed.bytes[position..], count, place)

    proof number_lemmas.the_first_character(typed.bytes[position..])
    if spacing.has(character) { continue }
    if character.is_digit() and place is not :in_number {
      digits_end = bare.skip(max(at, digits_end), digit_set)
      if bare.get(digits_end) == ':' and not belongs_to_line(bare[at..digits_end], count, place) {
        place = :in_number
      }
    }

    if place is :in_number {
      text[position] = ' '
      if character == ':' { place = :after_number }
    } else {
      count += 1
      place = :in_line
    }

    at += 1
  }

  proof number_lemmas.blanking_leaves_text(typed, text)
  text.into_text() else panic("only ASCII was changed")
}
