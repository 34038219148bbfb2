// The rules of NOTES.md in their order, as laws about the calls that a game makes. They're worded
// without the arithmetic in format.stet, so a slip there that the code shared would still break
// one. Rules 2 and 6 are about a single call, so their claims are in worldcode.stet.

import ./proofs/code/code_lemmas
import ./proofs/line_numbers/empty_row_lemmas
import ./proofs/line_numbers/hidden_stray_lemmas
import ./proofs/line_numbers/rule_lemmas
import ./proofs/line_numbers/skipping_lemmas
import ./proofs/sheet/sheet_lemmas
import ./proofs/sheet/wrong_line_lemmas
import ./reference/format { are_symbols, without_blanks }
import ./reference/number_format { is_digit, without_numbers }
import ./reference/sheet_format { is_position_of }
import ./reference/typing {
  empty_rows, ends_in_a_clash, is_numbering, is_rest_of_line, reads_as_a_wrong_number, true_numbers,
  with_numbers,
}
import ./worldcode {
  alphabet, decode, decode_sheet, encode, encode_numbered_sheet, encode_sheet, encode_spaced,
}

// Rule 1: reading gives back the save

// Decoding a code gives back exactly its save, whether it's bare or spaced.
pub fn decoding_gives_back_the_save(save: [u8]) -> Bool {
  claim succeeds and result

  (bare, spaced) = (encode(save), encode_spaced(save))
  proof code_lemmas.reading_undoes_writing(bare, save)
  proof code_lemmas.spacing_adds_only_blanks(spaced, bare, save)
  decode(bare) == save and decode(spaced) == save
}

// Reading a sheet gives back exactly its save, however it's spaced.
pub proof fn reading_a_sheet_gives_back_the_save(save: [u8], typed: Str) {
  require without_blanks(typed) == without_blanks(encode_sheet(save))
  claim decode_sheet(typed) == save

  code_lemmas.reading_undoes_writing(format.code_of(save), save)
  sheet_lemmas.reading_undoes_writing(format.code_of(save))
  prove format.has_no_stray(typed)
  rule_lemmas.a_number_needs_a_colon(typed)
}

// So does reading a numbered sheet.
pub proof fn reading_a_numbered_sheet_gives_back_the_save(save: [u8], typed: Str) {
  require without_blanks(typed) == without_blanks(encode_numbered_sheet(save))
  claim decode_sheet(typed) == save

  code = format.code_of(save)
  (bare, lines) = (without_blanks(sheet_format.sheet_of(code)), sheet_format.line_count(code))
  code_lemmas.reading_undoes_writing(code, save)
  sheet_lemmas.reading_undoes_writing(code)
  skipping_lemmas.true_numbers_are_numbers(lines)
  skipping_lemmas.the_writer_adds_true_numbers(code, lines)
  skipping_lemmas.reading_undoes_numbering(bare, true_numbers(lines), [], typed)
}

// And so it does with all, some or none of the lines numbered, whatever the values. Any number may
// follow a full last line too, unless it can't be told from a true one.
pub proof fn any_numbering_gives_back_the_save(save: [u8], numbers: [[u8]], typed: Str) {
  spec sheet = without_blanks(encode_sheet(save))

  require is_numbering(numbers), without_blanks(typed) == with_numbers(sheet, numbers, 0)
  require not ends_in_a_clash(sheet, numbers)

  claim decode_sheet(typed) == save

  code_lemmas.reading_undoes_writing(format.code_of(save), save)
  sheet_lemmas.reading_undoes_writing(format.code_of(save))
  skipping_lemmas.reading_undoes_numbering(sheet, numbers, [], typed)
}

// And so it does when any number of empty rows follow, with their true numbers.
pub proof fn empty_rows_change_no_save(save: [u8], numbers: [[u8]], rows: Size, typed: Str) {
  spec sheet = without_blanks(encode_sheet(save))
  spec lines = (sheet.size + 35) / 36

  require is_numbering(numbers), numbers.size <= lines
  require without_blanks(typed) == with_numbers(sheet, numbers, 0) + empty_rows(lines + 1, rows)

  claim decode_sheet(typed) == save

  code_lemmas.reading_undoes_writing(format.code_of(save), save)
  sheet_lemmas.reading_undoes_writing(format.code_of(save))
  sheet_lemmas.written_lines_add_only_blanks(
    format.code_of(save),
    sheet_format.line_count(format.code_of(save)),
  )
  numbers_hide_no_symbol(sheet, numbers, rows, typed)
}

// Rule 3: the alphabet

// A code has only the alphabet's characters, and a spaced one adds only spaces.
pub proof fn codes_keep_to_the_alphabet(save: [u8]) {
  claim every character in encode(save).bytes { alphabet.bytes.has(character) }
  claim every character in encode_spaced(save).bytes {
    character == ' ' or alphabet.bytes.has(character)
  }

  claim without_blanks(encode_spaced(save)) == encode(save)

  code_lemmas.spacing_adds_only_blanks(encode_spaced(save), encode(save), save)
}

// The public alphabet has nothing else, and lists each character at its value.
pub proof fn the_alphabet_is_what_codes_use(byte: u8) {
  claim alphabet.size == 32
  claim encode([byte])[0] == alphabet[byte / 8]
}

// Rule 4: a stray is named

// Whatever follows the first character that doesn't belong, no save is read, and the problem names
// that character and counts the ones before it.
pub fn a_stray_is_named(before: Str, stray: Char, after: Str) -> Bool {
  proved require format.has_no_stray(before)
  proved require Int(stray) >= 128 or format.is_stray(u8(Int(stray)))
  claim result

  typed = "{before}{stray}{after}"
  prove typed.bytes == before.bytes + utf8_of(Int(stray)) + after.bytes
  proof code_lemmas.is_the_first_stray(typed, before, Int(stray), after)
  proof code_lemmas.characters_are_bytes(before)
  _ = decode(typed) catch problem {
    prove problem is :stray_character(position, _) and position == before.size
    return problem == :stray_character(before.char_count(), stray)
  }

  false
}

// A stray in a sheet is named just as it is in a code, before any other problem, unless it may be
// part of a line number.
pub proof fn a_stray_in_a_sheet_is_named(typed: Str) {
  claim if decode(typed) fails :stray_character(position, character) {
    (typed.bytes.has(':') and (is_digit(typed[position]) or typed[position] == ':'))
      or (decode_sheet(typed) fails :stray_character(at, stray)
        and at == position
        and stray == character)
  }

  only_numbers_are_skipped(typed)
}

// In a numbered sheet, however it's spaced, any stray but a colon is named, whether it's typed in
// place of one of the lines' characters or before one. `at` counts only those characters.
pub proof fn a_stray_in_a_numbered_sheet_is_named(
  save: [u8],
  at: Size,
  stray: Char,
  is_added: Bool,
  typed: Str,
  position: Size,
) {
  spec bare = without_blanks(encode_sheet(save))
  spec sheet = without_blanks(encode_numbered_sheet(save))

  require at < bare.size

  spec numbers = true_numbers((bare.size + 35) / 36)
  spec cut = with_numbers(bare[..at], numbers, 0).size
  spec removed = if is_added { 0 } else { 1 }

  require position < typed.size, format.is_stray(typed[position]), stray != ':'
  require cut < sheet.size, without_blanks(typed.bytes[..position]) == sheet[..cut]
  require without_blanks(typed.bytes[position..]) == utf8_of(Int(stray)) + sheet[cut + removed..]

  claim decode_sheet(typed) fails :stray_character(found, character)
    and found == position
    and Int(character) == utf8_point(typed, position)

  code = format.code_of(save)
  code_lemmas.reading_undoes_writing(code, save)
  sheet_lemmas.written_lines_add_only_blanks(code, sheet_format.line_count(code))
  skipping_lemmas.the_writer_adds_true_numbers(code, sheet_format.line_count(code))
  prove (bare.size + 35) / 36 == sheet_format.line_count(code)
  prove sheet == with_numbers(bare, numbers, 0)
  hidden_stray_lemmas.one_stray_stays(bare, at, utf8_of(Int(stray)), removed, typed, position)
}

// So is the first of many, whatever else is wrong, and with empty rows or without. `slip` is its
// line from there on, which has no colon, and is only short if no other line follows.
pub proof fn the_first_stray_in_numbered_lines_is_named(
  symbols: [u8],
  numbers: [[u8]],
  slip: [u8],
  later: [u8],
  typed: Str,
  position: Size,
) {
  require are_symbols(symbols)
  require is_numbering(numbers),
    symbols.size / 36 < numbers.size,
    numbers[symbols.size / 36].size > 0
  require position < typed.size, format.is_stray(typed[position]), slip.size > 0
  require without_blanks(typed.bytes[..position]) == with_numbers(symbols, numbers, 0)
  require without_blanks(typed.bytes[position..]) == slip + later
  require is_rest_of_line(slip, later, symbols.size)
  require not reads_as_a_wrong_number(symbols, slip, later)

  claim decode_sheet(typed) fails :stray_character(found, character)
    and found == position
    and Int(character) == utf8_point(typed, position)

  hidden_stray_lemmas.the_first_stray_stays(symbols, numbers, slip, later, typed, position)
}

// Rule 5: blanks mean nothing, and a save has one code and one sheet

// Two texts that differ only in their blanks are both refused, or read as the same save.
pub proof fn blanks_change_nothing(one: Str, other: Str) {
  require without_blanks(one) == without_blanks(other)
  claim (decode(one) succeeds) == (decode(other) succeeds)
  claim if decode(one) returns save { decode(other) == save }
}

// Blanks change nothing in a sheet either, even in a line number or beside one.
pub proof fn blanks_change_no_sheet(one: Str, other: Str) {
  require without_blanks(one) == without_blanks(other)
  claim (decode_sheet(one) succeeds) == (decode_sheet(other) succeeds)
  claim if decode_sheet(one) returns save { decode_sheet(other) == save }

  skipping_lemmas.blanks_change_nothing(one, other)
}

// Apart from blanks, the only text that's read as a save is that save's code.
pub proof fn a_save_has_one_code(typed: Str) {
  claim if decode(typed) returns save { without_blanks(typed) == encode(save) } by {
    code_lemmas.writing_undoes_reading(without_blanks(typed), decode(typed))
  }
}

// Apart from blanks and numbers, the only text that's read as a save is that save's sheet.
pub proof fn a_save_has_one_sheet(typed: Str) {
  claim if decode_sheet(typed) returns save {
    without_blanks(without_numbers(typed)) == without_blanks(encode_sheet(save))
  }

  if decode_sheet(typed) returns save {
    bare = without_blanks(without_numbers(typed))
    sheet_lemmas.a_sheet_holds_a_code(bare)
    code_lemmas.writing_undoes_reading(sheet_format.code_in(bare), save)
    prove format.code_of(save) == sheet_format.code_in(bare)
    sheet_lemmas.writing_undoes_reading(bare)
  }
}

// Rule 7: a wrong character or a swap is found

// If the first wrong line has one wrong character, the problem names that line, and suggests the
// true character there. Any symbols may follow the line, or none.
pub proof fn a_wrong_character_is_found(save: [u8], typed: Str, at: Size) {
  spec sheet = without_blanks(encode_sheet(save))
  spec text = without_numbers(typed)
  spec bare = without_blanks(text)
  spec line_end = min(36 * (at / 36 + 1), sheet.size)

  require format.has_no_stray(text), at < sheet.size
  require min(36 * (at / 36 + 1), bare.size) == line_end
  require every i in 0..line_end { (bare[i] != sheet[i]) == (i == at) }

  claim decode_sheet(typed) fails :wrong_line(line, start, some(likely))
    and line == at / 36 + 1
    and is_position_of(start, text, at / 36 * 36)
    and is_position_of(likely.position, text, at)
    and Int(likely.character) == sheet[at]

  code_lemmas.reading_undoes_writing(format.code_of(save), save)
  sheet_lemmas.reading_undoes_writing(format.code_of(save))
  wrong_line_lemmas.a_small_slip_makes_a_wrong_line(sheet, text, at, at)
  if decode_sheet(typed) fails :wrong_line(_, _, suggestion) {
    wrong_line_lemmas.the_truth_is_suggested(sheet, text, at, suggestion)
  }
}

// If two neighbors that differ are swapped, even across a line's end, the problem names the first
// one's line.
pub proof fn a_swap_is_found(save: [u8], typed: Str, at: Size) {
  spec sheet = without_blanks(encode_sheet(save))
  spec text = without_numbers(typed)

  require at + 1 < sheet.size, sheet[at] != sheet[at + 1]
  require without_blanks(text)
    == sheet.with_item_at(at, sheet[at + 1]).with_item_at(at + 1, sheet[at])

  claim decode_sheet(typed) fails :wrong_line(line, start, _)
    and line == at / 36 + 1
    and is_position_of(start, text, at / 36 * 36)

  code_lemmas.reading_undoes_writing(format.code_of(save), save)
  sheet_lemmas.reading_undoes_writing(format.code_of(save))
  prove are_symbols(without_blanks(text))
  wrong_line_lemmas.a_small_slip_makes_a_wrong_line(
    sheet,
    text,
    at,
    if at % 36 == 35 { at } else { at + 1 },
  )
}

// Rule 8: a cut is found

// A sheet that's cut off at a line's end is missing the next line.
pub proof fn a_cut_is_found(save: [u8], typed: Str, lines: Size) {
  spec sheet = without_blanks(encode_sheet(save))
  spec text = without_numbers(typed)

  require 36 * lines < sheet.size, without_blanks(text) == sheet[..36 * lines]

  claim decode_sheet(typed) fails :missing_line(line) and line == lines + 1

  code_lemmas.reading_undoes_writing(format.code_of(save), save)
  sheet_lemmas.reading_undoes_writing(format.code_of(save))
  prove are_symbols(without_blanks(text))
  wrong_line_lemmas.a_cut_leaves_a_missing_line(sheet, text, lines)
}

// What `without_numbers` leaves of a text, since the laws for rules 5, 7 and 8 are worded with it

// Skipping numbers moves nothing, and takes only digits and colons. It leaves a text with no colon
// alone, so those laws hold of such a text just as it was typed.
pub proof fn only_numbers_are_skipped(typed: Str) {
  spec text = without_numbers(typed)
  claim text.size == typed.size
  claim if not typed.bytes.has(':') { text == typed.bytes } by {
    rule_lemmas.a_number_needs_a_colon(typed)
  }

  claim every i in 0..text.size {
    text[i] == typed[i] or (text[i] == ' ' and (is_digit(typed[i]) or typed[i] == ':'))
  } by {
    rule_lemmas.only_digits_and_colons_go(typed, i)
  }
}

// Numbers are skipped whether or not they're right, as are any empty rows after the lines, and they
// take no symbol with them. So those laws hold of a numbered sheet, and in a form.
pub proof fn numbers_hide_no_symbol(bare: [u8], numbers: [[u8]], rows: Size, typed: Str) {
  spec lines = (bare.size + 35) / 36

  require are_symbols(bare), is_numbering(numbers), not ends_in_a_clash(bare, numbers)
  require without_blanks(typed) == with_numbers(bare, numbers, 0) + empty_rows(lines + 1, rows)

  // Empty rows come straight after the last line, which is at least a check long.
  require if rows > 0 {
    numbers.size <= lines and bare.size % 36 is not 1..=3 and bare.size <= 1 << 56
  }

  claim without_blanks(without_numbers(typed)) == bare

  if rows > 0 { empty_row_lemmas.typed_rows_are_empty_rows(lines + 1, rows) }
  skipping_lemmas.reading_undoes_numbering(bare, numbers, empty_rows(lines + 1, rows), typed)
}

// A code's other problems are true

// A player is only told that the length is wrong if no save's code has that length.
pub proof fn a_wrong_length_is_wrong(typed: Str, save: [u8]) {
  claim if decode(typed) fails :wrong_length(symbols) {
    symbols == without_blanks(typed).size and encode(save).size != symbols
  }
}

// A player is only told that the ending is wrong if no code of that length ends that way.
pub proof fn a_wrong_ending_is_wrong(typed: Str, save: [u8]) {
  spec code = encode(save)
  claim if decode(typed) fails :wrong_ending(position) and code.size == without_blanks(typed).size {
    code[code.size - 1] != typed[position]
  }

  code_lemmas.reading_undoes_writing(code, save)
  if decode(typed) fails :wrong_ending(position) and code.size == without_blanks(typed).size {
    bare = without_blanks(typed)
    code_lemmas.blanks_go_in_parts(typed, position + 1)
    prove without_blanks(typed[position + 1..]).size == 0
    code_lemmas.blanks_go_in_parts(typed[..position + 1], position)
    prove bare.size > 0 and bare[bare.size - 1] == typed[position]
    if code[code.size - 1] == typed[position] {
      code_lemmas.the_last_symbol_decides_the_ending(bare, code)
    }
  }
}
