// Sheets and ways to type them, for the tests of the package and of the demo.

import worldcode { decode_sheet, encode_numbered_sheet, encode_sheet }
import ./sheet_model { Answer }

// Its bytes count up from 0, and wrap.
pub fn counting_save(size: Size = 100) -> List<u8> { List.filled_by(size, byte => u8.wrap(byte)) }

pub fn counting_sheet() -> Text { encode_numbered_sheet(counting_save()) }
pub fn unnumbered_counting_sheet() -> Text { encode_sheet(counting_save()) }

pub fn without_blanks(sheet: Str) -> Text { sheet.words().list().join("") }

// A sheet as it's written, with no blanks, and with a line break after every character.
pub fn layouts(sheet: Str) -> List<Text> {
  [sheet, without_blanks(sheet), sheet.char_list().map(character => "{character}\r\n").join("")]
}

// What the package makes of a text, in the form that the model gives.
pub fn answer(typed: Str) -> Answer {
  :save(decode_sheet(typed) catch problem { return :problem(problem) })
}
