// Writes a sheet. Its code still goes through the encoder, a block at a time.

import ../code/alphabet { Symbol }
import ../code/encoder
import ../code/spacing
import ../reference/format
import ../reference/sheet_format
import ./check { Bits }
import ./lines { check_size, full_part }

const gap: [Ascii; 2] = [' ', ' ']  // Between a line's last group and its check.

fn spell(bits: Bits) -> [Ascii; check_size] {
  claim every k in 0..4 { result[k] == sheet_format.spelled(bits)[k] }

  var characters = [Ascii(0); check_size]
  for k in 0..check_size {
    characters[k] = alphabet.character_of(Symbol((bits >> (15 - 5 * k)) % 32))
  }

  characters
}

// Takes the line's part of the code already in groups.
fn add_line(edit sheet: List<Ascii>, groups: [Ascii], bits: Bits) {
  spec check = sheet_format.spelled(bits)
  claim sheet == old sheet + if groups.size == 0 { check } else { groups + [' ', ' '] + check }

  sheet.extend(groups)
  if not groups.is_empty() { sheet.extend(gap) }
  sheet.extend(spell(bits))
}

fn add_number(edit sheet: List<Ascii>, number: Size) {
  claim sheet == old sheet + decimal(number) + [':', ' ']

  for character in "{number}: ".bytes { sheet.push(Ascii(character)) }
}

// A line adds a gap and a check to its part of the spaced code, and its line feed takes the place
// of a space there. No line's number is longer than the last one's.
inline fn most_added_to_a_line(line_count: Size, is_numbered: Bool) -> Int {
  require line_count > 0

  digits = line_count.ilog10() + 1
  gap.size + check_size + if is_numbered { digits + ": ".size } else { 0 }
}

// Each caller gets a copy in which `is_numbered` is a constant.
pub inline fn write(save: [u8], is_numbered: Bool) -> List<Ascii> {
  spec code = format.code_of(save)
  claim result
    == if is_numbered { sheet_format.numbered_sheet_of(code) } else { sheet_format.sheet_of(code) }

  bare = encoder.encode(save)
  prove bare == code
  symbols = alphabet.symbols_of(bare)
  spaced = encoder.encode_spaced(save)
  prove spaced == sheet_format.grouped(code)
  line_count = max(symbols.size.ceil_div(full_part), 1)

  var sheet = List<Ascii>(), previous: Bits = 0
  sheet.reserve_exact(spaced.size + line_count * most_added_to_a_line(line_count, is_numbered))
  for index in 0..line_count {
    invariant previous == sheet_format.check_of(code, index - 1)
    invariant sheet
      == if is_numbered {
        sheet_format.numbered_lines(code, index)
      } else {
        sheet_format.written_lines(code, index)
      }

    part = symbols[full_part * index..].first_items(full_part)
    prove part == sheet_format.values_of(sheet_format.piece(code, 32, index))
    start = check.seed(previous, index + 1, part.size)
    previous = check.for_line(start, part, is_last: index + 1 == line_count)

    // A full line's groups take forty characters of the spaced code, with the space after them.
    groups = spaced[40 * index..][..spacing.spaced_size(part.size)]
    prove groups == sheet_format.grouped(sheet_format.piece(code, 32, index))
    if index > 0 { sheet.push('\n') }
    if is_numbered { add_number(edit sheet, index + 1) }
    add_line(edit sheet, groups, previous)
  }

  sheet
}
