// A sheet is a code that's cut into lines, each of which ends with a check. The code itself still
// goes through the encoder and the decoder, a block at a time.

import ../code/alphabet { Symbol }
import ../code/decoder
import ../code/encoder
import ../code/spacing
import ../problem { SheetProblem, Suggestion }
import ../proofs/line_numbers/rule_lemmas
import ../proofs/sheet/sheet_lemmas
import ../reference/format
import ../reference/number_format
import ../reference/sheet_format
import ./check { Bits }
import ./line_numbers

// How many of the code's symbols a full line has, and how many more its check takes.
const full_part = 32
const check_size = 4
const full_line = full_part + check_size

fn spell(bits: Bits) -> [Ascii; check_size] {
  claim every k in 0..4 { result[k] == sheet_format.spelled(bits)[k] }

  var characters = [Ascii(0); check_size]
  for k in 0..check_size {
    characters[k] = alphabet.character_of(Symbol((bits >> (15 - 5 * k)) % 32))
  }

  characters
}

// Takes the line's part of the code already in groups.
fn add_line(edit sheet: List<Ascii>, groups: [Ascii], bits: Bits) {
  spec check = sheet_format.spelled(bits)
  claim sheet == old sheet + if groups.size == 0 { check } else { groups + [' ', ' '] + check }

  sheet.extend(groups)
  if not groups.is_empty() { sheet.extend([' ', ' ']) }
  sheet.extend(spell(bits))
}

fn add_number(edit sheet: List<Ascii>, number: Size) {
  claim sheet == old sheet + decimal(number) + [':', ' ']

  for character in "{number}: ".bytes { sheet.push(Ascii(character)) }
}

// Each caller gets a copy in which `is_numbered` is a constant.
pub inline fn write(save: [u8], is_numbered: Bool) -> List<Ascii> {
  spec code = format.code_of(save)
  claim result
    == if is_numbered { sheet_format.numbered_sheet_of(code) } else { sheet_format.sheet_of(code) }

  bare = encoder.encode(save)
  prove bare == code
  symbols = alphabet.symbols_of(bare)
  spaced = encoder.encode_spaced(save)
  prove spaced == sheet_format.grouped(code)
  line_count = max(symbols.size.ceil_div(full_part), 1)

  var sheet = List<Ascii>(), previous: Bits = 0
  sheet.reserve_exact(spaced.size + 6 * line_count)
  for index in 0..line_count {
    invariant previous == sheet_format.check_of(code, index - 1)
    invariant sheet
      == if is_numbered {
        sheet_format.numbered_lines(code, index)
      } else {
        sheet_format.written_lines(code, index)
      }

    part = symbols[full_part * index..].first_items(full_part)
    prove part == sheet_format.values_of(sheet_format.piece(code, 32, index))
    start = check.seed(previous, index + 1, part.size)
    previous = check.for_line(start, part, is_last: index + 1 == line_count)

    // A full line's groups take forty characters of the spaced code, with the space after them.
    groups = spaced[40 * index..][..spacing.spaced_size(part.size)]
    prove groups == sheet_format.grouped(sheet_format.piece(code, 32, index))
    if index > 0 { sheet.push('\n') }
    if is_numbered { add_number(edit sheet, index + 1) }
    add_line(edit sheet, groups, previous)
  }

  sheet
}

// A line's check says whether it's the last, so a line is judged without the ones after it.
type Verdict = goes_on | last | wrong

// Whether a code can end with this part. Only the empty save's sheet has a line with no part.
fn can_end_with(part: [Symbol], number: Size) -> Bool {
  claim result == sheet_format.can_end_with(part, number)

  last = part.last() else return number == 1
  spare_bits = 5 * part.size % 8
  decoder.is_possible_length(part.size) and last % (1 << spare_bits) == 0
}

fn remainder_of(line: [Symbol], number: Size, previous: Bits) -> Bits {
  require line.size >= check_size

  check.remainder(check.seed(previous, number, line.size - check_size), line)
}

fn judge(line: [Symbol], number: Size, previous: Bits) -> Verdict {
  claim (result is :goes_on) == sheet_format.is_line(line, number, previous, false)
  claim (result is :last) == sheet_format.is_line(line, number, previous, true)

  if line.size < check_size { return :wrong }

  part = line[..line.size - check_size]
  remainder = remainder_of(line, number, previous)
  if remainder == 0 and part.size == full_part { return :goes_on }
  if remainder == check.last_mark and can_end_with(part, number) { :last } else { :wrong }
}

// A place in a wrong line, and the symbol there that would make it right.
type Mend = (Size, Symbol)

fn find_mend(line: [Symbol], number: Size, previous: Bits) -> Mend? {
  proved require line.size <= full_line
  claim if result is some((place, symbol)) {
    place < line.size and sheet_format.is_right(line.with_item_at(place, symbol), number, previous)
  }

  claim if result is none { not sheet_format.can_be_mended(line, number, previous) }

  if line.size < check_size { return none }
  mend_to(line, number, previous, is_last: false)
    else mend_to(line, number, previous, is_last: true)
}

// The same, for just one kind of line.
fn mend_to(line: [Symbol], number: Size, previous: Bits, is_last: Bool) -> Mend? {
  proved require check_size <= line.size <= full_line
  claim if result is some((place, symbol)) {
    place < line.size and sheet_format.is_right(line.with_item_at(place, symbol), number, previous)
  }

  claim if result is none { not sheet_format.can_become(line, number, previous, is_last) }

  wanted = if is_last { check.last_mark } else { 0 }
  difference = remainder_of(line, number, previous) ^ wanted
  proof sheet_lemmas.a_mend_makes_up_the_difference(line, number, previous, is_last)
  (place, change) = try check.locate(difference, line.size)
  proof sheet_lemmas.no_other_mend_does(line, number, previous, is_last, place, change)

  // The right remainder isn't enough, since the line's size or its ending may still be wrong.
  var mended = copy line
  mended[place] ^= change
  if judge(mended, number, previous) is :wrong { none } else { (place, mended[place]) }
}

fn wrong_line(typed: Str, index: Size, mend: Mend?) -> SheetProblem {
  spec size = format.without_blanks(typed).size
  proved require full_line * index < size
  proved require if mend is some((place, _)) { full_line * index + place < size }
  claim result is :wrong_line(line, position, suggestion)
    and line == index + 1
    and sheet_format.is_position_of(position, typed, 36 * index)
    and (suggestion is none) == (mend is none)
    and if mend is some((place, symbol)) and suggestion is some(likely) {
      sheet_format.is_position_of(likely.position, typed, 36 * index + place)
        and Int(likely.character) == format.alphabet[symbol]
    }

  start = full_line * index
  suggestion = mend.map(((place, symbol)) => Suggestion {
    position: spacing.position_of(typed, start + place),
    character: Char(alphabet.character_of(symbol)),
  })

  :wrong_line(index + 1, spacing.position_of(typed, start), suggestion)
}

fn read_lines(typed: Str) -> List<u8> fails SheetProblem {
  proved require format.has_no_stray(typed)

  spec unspaced = format.without_blanks(typed)
  claim succeeds == sheet_format.is_sheet(unspaced)
  claim if succeeds { format.is_save_of(result, sheet_format.code_in(unspaced)) }
  claim if fails problem { sheet_format.is_problem_of(problem, typed) }

  bare = spacing.remove(typed)
  symbols = alphabet.symbols_of(bare)
  line_count = symbols.size.ceil_div(full_line)

  var code = List<u8>(), previous: Bits = 0
  code.reserve_exact(bare.size)
  for index in 0..line_count {
    invariant sheet_format.goes_on_after(bare, index)
    invariant previous == sheet_format.check_before(bare, index)
    invariant code.size == 32 * index
      and every i in 0..code.size { code[i] == bare[i + i / 32 * 4] }

    line = symbols[full_line * index..].first_items(full_line)
    prove line == sheet_format.line_at(bare, index)
    verdict = judge(line, index + 1, previous)
    if verdict is :wrong {
      fail wrong_line(typed, index, find_mend(line, index + 1, previous))
    }

    code.extend(bare[full_line * index..][..line.size - check_size])
    if verdict is :last {
      if index + 1 < line_count { fail wrong_line(typed, index + 1, none) }
      prove code == sheet_format.code_in(bare)
      proof sheet_lemmas.a_sheet_holds_a_code(bare)
      return decoder.read_bare(code) else panic("right lines make a code")
    }

    previous = check.from_symbols(line[full_part..])
  }

  fail SheetProblem.missing_line(line_count + 1)
}

pub fn read(typed: Str) -> List<u8> fails SheetProblem {
  spec text = number_format.without_numbers(typed)
  spec bare = format.without_blanks(text)
  claim succeeds == (format.has_no_stray(text) and sheet_format.is_sheet(bare))
  claim if succeeds { format.is_save_of(result, sheet_format.code_in(bare)) }
  claim if fails problem { sheet_format.is_problem_of(problem, text) }

  // A text with only symbols and blanks has no colon, and so no numbers.
  if decoder.first_stray(typed) is none {
    proof rule_lemmas.a_number_needs_a_colon(typed)
    return read_lines(typed)
  }

  unnumbered = line_numbers.blank_out(typed)
  if decoder.first_stray(unnumbered) is some((position, character)) {
    stray = SheetProblem.stray_character(position, character)
    lines = unnumbered[..position]
    if not line_numbers.may_be_numbers(lines, unnumbered.bytes[position..]) { fail stray }

    // Only the checks can tell a whole sheet and then "02:" from a 0 for its last character.
    return read_lines(lines) catch _ { fail stray }
  }

  read_lines(unnumbered)
}
