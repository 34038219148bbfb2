// What a sheet is, in the terms that the claims use. Nothing here is ever run, and it shares no
// helper or constant with the code that it judges. An index counts lines from 0.

import ../problem { SheetProblem, Suggestion }
import ./check_format { Bits, Symbol }
import ./format

// The five-bit values that some of the alphabet's characters stand for.
pub spec fn values_of(characters: [u8]) -> [Symbol] {
  opaque

  claim result.size == characters.size
  claim every i in 0..result.size { result[i] == format.value_of(characters[i]) }

  characters.map(character => Symbol(format.value_of(character)))
}

// One of the pieces that a text is cut into. The last may be shorter, and any after it are empty.
pub spec fn piece(text: [u8], size: Int, index: Int) -> [u8] {
  if index < 0 or size < 0 { return [] }
  text[min(size * index, text.size)..min(size * index + size, text.size)]
}

// Even the empty code has a line.
pub spec fn line_count(code: [u8]) -> Int { max((code.size + 31) / 32, 1) }

pub spec fn check_of(code: [u8], index: Int) -> Bits {
  if index < 0 { return 0 }

  part = values_of(piece(code, 32, index))
  start = check_format.seed(check_of(code, index - 1), index + 1, part.size)
  check_format.check_for(start, part, index + 1 == line_count(code))
}

pub spec fn spelled(check: Bits) -> [u8] {
  [
    format.alphabet[check / 32768],
    format.alphabet[check / 1024 % 32],
    format.alphabet[check / 32 % 32],
    format.alphabet[check % 32],
  ]
}

// Groups of four, with one space between.
pub spec fn grouped(part: [u8]) -> [u8] {
  opaque

  claim result.size == part.size + max(part.size - 1, 0) / 4
  claim every i in 0..result.size {
    result[i] == if i % 5 == 4 { ' ' } else { part[i - i / 5] }
  }

  range_list(0, part.size + max(part.size - 1, 0) / 4).map(i => {
    if i % 5 == 4 { u8(' ') } else { part[i - i / 5] }
  })
}

pub spec fn written_line(code: [u8], index: Int) -> [u8] {
  part = piece(code, 32, index)
  check = spelled(check_of(code, index))
  if part.size == 0 { check } else { grouped(part) + [' ', ' '] + check }
}

pub spec fn written_lines(code: [u8], count: Int) -> [u8] {
  if count <= 0 { return [] }
  if count == 1 { return written_line(code, 0) }
  written_lines(code, count - 1) + ['\n'] + written_line(code, count - 1)
}

pub spec fn sheet_of(code: [u8]) -> [u8] { written_lines(code, line_count(code)) }

pub spec fn numbered_lines(code: [u8], count: Int) -> [u8] {
  if count <= 0 { return [] }

  line = decimal(count) + [':', ' '] + written_line(code, count - 1)
  if count == 1 { line } else { numbered_lines(code, count - 1) + ['\n'] + line }
}

pub spec fn numbered_sheet_of(code: [u8]) -> [u8] { numbered_lines(code, line_count(code)) }

// Reading goes the other way, from a text with no blanks. The laws in proved.stet show that it
// accepts just what's written.
pub spec fn line_at(bare: [u8], index: Int) -> [Symbol] { values_of(piece(bare, 36, index)) }

pub spec fn check_before(bare: [u8], index: Int) -> Bits {
  if index <= 0 or 36 * index > bare.size { return 0 }

  check_format.joined(
    Symbol(format.value_of(bare[36 * index - 4])),
    Symbol(format.value_of(bare[36 * index - 3])),
    Symbol(format.value_of(bare[36 * index - 2])),
    Symbol(format.value_of(bare[36 * index - 1])),
  )
}

// A code ends with fewer than five spare bits, which are zeros.
pub spec fn can_end_with(part: [Symbol], number: Int) -> Bool {
  if part.size == 0 { return number == 1 }

  last = part[part.size - 1]
  match 5 * part.size % 8 {
    0 => true
    1 => last % 2 == 0
    2 => last % 4 == 0
    3 => last % 8 == 0
    4 => last % 16 == 0
    else => false
  }
}

// Whether this line can follow that check, either as the last line or with more to come.
pub spec fn is_line(line: [Symbol], number: Int, previous: Bits, is_last: Bool) -> Bool {
  opaque

  if line.size < 4 { return false }

  start = check_format.seed(previous, number, line.size - 4)
  check_format.remainder(start, line) == check_format.mark(is_last)
    and if is_last { can_end_with(line[..line.size - 4], number) } else { line.size == 36 }
}

pub spec fn is_right(line: [Symbol], number: Int, previous: Bits) -> Bool {
  is_line(line, number, previous, false) or is_line(line, number, previous, true)
}

// Whether changing one symbol would make it that kind of line.
pub spec fn can_become(line: [Symbol], number: Int, previous: Bits, is_last: Bool) -> Bool {
  any place in 0..line.size {
    any symbol: Symbol {
      is_line(line.with_item_at(place, symbol), number, previous, is_last)
    }
  }
}

pub spec fn can_be_mended(line: [Symbol], number: Int, previous: Bits) -> Bool {
  can_become(line, number, previous, false) or can_become(line, number, previous, true)
}

pub spec fn has_line(bare: [u8], index: Int, is_last: Bool) -> Bool {
  is_line(line_at(bare, index), index + 1, check_before(bare, index), is_last)
}

// Whether the first lines are right, and the sheet goes on after them.
pub spec fn goes_on_after(bare: [u8], count: Int) -> Bool {
  0 <= 36 * count <= bare.size and every index in 0..count { has_line(bare, index, false) }
}

// Whether the first lines are right, and the sheet ends with them.
pub spec fn ends_after(bare: [u8], count: Int) -> Bool {
  goes_on_after(bare, count - 1) and has_line(bare, count - 1, true)
}

pub spec fn is_sheet(bare: [u8]) -> Bool { ends_after(bare, (bare.size + 35) / 36) }

// A sheet without its checks.
pub spec fn code_in(bare: [u8]) -> [u8] {
  opaque

  claim result.size == bare.size / 36 * 32 + max(bare.size % 36 - 4, 0)
  claim every i in 0..result.size { result[i] == bare[i + i / 32 * 4] }

  range_list(0, bare.size / 36 * 32 + max(bare.size % 36 - 4, 0)).map(i => bare[i + i / 32 * 4])
}

// How many characters that aren't blanks were typed before this position.
pub spec fn symbols_before(typed: [u8], position: Int) -> Int {
  require 0 <= position <= typed.size

  format.without_blanks(typed[..position]).size
}

// Whether this is where the character was typed that has this many others before it.
pub spec fn is_position_of(position: Int, typed: [u8], at: Int) -> Bool {
  0 <= position < typed.size
    and not format.is_blank(typed[position])
    and symbols_before(typed, position) == at
}

// There's a suggestion just when one character would make the line right, and it's that character.
pub spec fn is_suggestion_for(suggestion: Suggestion?, typed: [u8], index: Int) -> Bool {
  bare = format.without_blanks(typed)
  (line, previous) = (line_at(bare, index), check_before(bare, index))
  likely = suggestion else return not can_be_mended(line, index + 1, previous)
  if likely.position >= typed.size or Int(likely.character) >= 128 { return false }

  place = symbols_before(typed, likely.position) - 36 * index
  character = u8(Int(likely.character))
  0 <= place < line.size
    and not format.is_blank(typed[likely.position])
    and format.is_symbol(character)
    and is_right(line.with_item_at(place, Symbol(format.value_of(character))), index + 1, previous)
}

// Whether this is the problem to report. A stray comes before a wrong line, and that before a
// missing one.
pub spec fn is_problem_of(problem: SheetProblem, typed: [u8]) -> Bool {
  bare = format.without_blanks(typed)
  match problem {
    :stray_character(position, character) =>
      format.is_problem_of(:stray_character(position, character), typed)
    :wrong_line(line, position, suggestion) => format.has_no_stray(typed)
      and is_position_of(position, typed, 36 * (line - 1))
      and ((ends_after(bare, line - 1) and suggestion is none)
        or (goes_on_after(bare, line - 1)
          and not has_line(bare, line - 1, false)
          and not has_line(bare, line - 1, true)
          and is_suggestion_for(suggestion, typed, line - 1)))
    :missing_line(line) =>
      format.has_no_stray(typed) and goes_on_after(bare, line - 1) and bare.size == 36 * (line - 1)
  }
}
