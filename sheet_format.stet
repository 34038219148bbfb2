// What a sheet is, in the terms that the claims use. Nothing here is ever run, and it shares no
// helper or constant with the code that it judges. An index counts lines from 0.

import ./check_format { Bits, Symbol }
import ./format

// The five-bit values that some of the alphabet's characters stand for.
pub spec fn values_of(characters: [u8]) -> [Symbol] {
  opaque

  claim result.size == characters.size
  claim every i in 0..result.size { result[i] == format.value_of(characters[i]) }

  characters.map(character => Symbol(format.value_of(character)))
}

// One of the pieces that a text is cut into. The last may be shorter, and any after it are empty.
pub spec fn piece(text: [u8], size: Int, index: Int) -> [u8] {
  if index < 0 or size < 0 { return [] }
  text[min(size * index, text.size)..min(size * index + size, text.size)]
}

// Even the empty code has a line.
pub spec fn line_count(code: [u8]) -> Int { max((code.size + 31) / 32, 1) }

pub spec fn check_of(code: [u8], index: Int) -> Bits {
  if index < 0 { return 0 }

  part = values_of(piece(code, 32, index))
  start = check_format.seed(check_of(code, index - 1), index + 1, part.size)
  check_format.check_for(start, part, index + 1 == line_count(code))
}

pub spec fn spelled(check: Bits) -> [u8] {
  [
    format.alphabet[check / 32768],
    format.alphabet[check / 1024 % 32],
    format.alphabet[check / 32 % 32],
    format.alphabet[check % 32],
  ]
}

// Groups of four, with one space between.
pub spec fn grouped(part: [u8]) -> [u8] {
  opaque

  claim result.size == part.size + max(part.size - 1, 0) / 4
  claim every i in 0..result.size {
    result[i] == if i % 5 == 4 { ' ' } else { part[i - i / 5] }
  }

  range_list(0, part.size + max(part.size - 1, 0) / 4).map(i => {
    if i % 5 == 4 { u8(' ') } else { part[i - i / 5] }
  })
}

pub spec fn written_line(code: [u8], index: Int) -> [u8] {
  part = piece(code, 32, index)
  check = spelled(check_of(code, index))
  if part.size == 0 { check } else { grouped(part) + [' ', ' '] + check }
}

pub spec fn written_lines(code: [u8], count: Int) -> [u8] {
  if count <= 0 { return [] }
  if count == 1 { return written_line(code, 0) }
  written_lines(code, count - 1) + ['\n'] + written_line(code, count - 1)
}

pub spec fn sheet_of(code: [u8]) -> [u8] { written_lines(code, line_count(code)) }
