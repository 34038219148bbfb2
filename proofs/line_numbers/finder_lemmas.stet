// Terms and lemmas for the proof of line_numbers.stet. It finds a number at a time in a text with
// no blanks, and these tie that to number_format.stet, which goes a character at a time through the
// text as it was typed. Nothing here is ever run.

import ../../reference/format { is_blank, is_symbol, without_blanks }
import ../../reference/number_format { Place, blanked, start_of_empty_rows }

pub spec fn has_no_blank(text: [u8]) -> Bool {
  every character in text { not is_blank(character) }
}

pub spec fn place_before(follows_number: Bool) -> Place {
  if follows_number { :after_number } else { :in_line }
}

// If a text is only a line's digits and then empty rows, where that line ends.
pub spec fn end_of_last_line(bare: [u8], count: Int) -> Int? {
  own = try start_of_empty_rows(bare, count)
  last_line = (count + own) % 36
  if last_line < 4 and last_line <= own { own - last_line } else { own }
}

pub spec fn has_no_number(bare: [u8], count: Int, follows_number: Bool) -> Bool {
  blanked(bare, count, place_before(follows_number)) == bare
}

pub spec fn is_next_number(
  start: Int,
  end: Int,
  bare: [u8],
  count: Int,
  follows_number: Bool,
) -> Bool {
  0 <= start < end <= bare.size
    and blanked(bare, count, place_before(follows_number))
      == bare[..start]
        + repeated_byte(' ', end - start)
        + blanked(bare[end..], count + start, :after_number)
}

// A text with these in place of its first characters that aren't blanks.
pub spec fn typed_over(typed: [u8], marked: [u8]) -> [u8] {
  decreases typed.size

  if typed.size == 0 or marked.size == 0 { return typed }
  if is_blank(typed[0]) { return [typed[0]] + typed_over(typed[1..], marked) }
  [marked[0]] + typed_over(typed[1..], marked[1..])
}
