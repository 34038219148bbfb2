// Times one pass of each call for sheets over the archive, and some texts that are hard to read.

import worldcode { decode_sheet, encode_numbered_sheet, encode_sheet }
import ../test_programs/archive
import ./stopwatch { time }

fn time_reading(name: Str, texts: [Text]) {
  time(name, texts, typed => decode_sheet(typed).size catch _ { 0 })
}

// Types this key for the last character of line 2's check.
fn mistyped(sheet: Str, key: Char) -> Text {
  end = sheet.lines()[..2].join("\n").size
  "{sheet[..end - 1]}{key}{sheet[end..]}"
}

fn time_sheets(form: Str, saves: [List<u8>], write: fn([u8]) -> Text) {
  time("{form}, write", saves, save => write(save).size)

  sheets = saves.map(save => write(save))
  time_reading("{form}, read", sheets)
  time_reading("{form}, with a typo", sheets.map(sheet => mistyped(sheet, 'Z')))
  time_reading("{form}, with a stray", sheets.map(sheet => mistyped(sheet, 'O')))
}

fn main() {
  saves = archive.make()
  time_sheets("unnumbered", saves, encode_sheet)
  time_sheets("numbered", saves, encode_numbered_sheet)

  time_reading("20 million digits", ["1: {"3".repeat(20_000_000)}:"])
  rows = List.filled_by(2_000_000, row => "\n{row + 2}: ").join("")
  time_reading("two million empty rows", [encode_numbered_sheet("my world") + rows])
}
