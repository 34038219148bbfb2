fn message(problem: Problem) -> Text { "{problem}" }

test message {
  :stray_character(0, 'O')       => "character 1, 'O', doesn't belong in a code"
  :stray_character(4, '\u{1b}')  => "character 5, U+001B, doesn't belong in a code"
  :stray_character(4, '\u{410}') => "character 5, U+0410, doesn't belong in a code"
  :wrong_length(1)               => "no code has 1 symbol, so one is missing or extra"
  :wrong_length(11)              => "no code has 11 symbols, so one is missing or extra"
  :wrong_ending(9)               => "this code can't end with character 10, so it's mistyped or cut short"
}

test "a message shows a stray that's invisible or isn't ASCII only by its number" (drawn: Char) {
  for stray in List.filled_by(256, byte => Char(u8(byte))) + [drawn] {
    shown = message(:stray_character(0, stray)).split_text(", ").get(1) else panic("no stray")
    if 33 <= Int(stray) <= 126 {
      expect shown == "'{stray}'"
    } else {
      expect shown.starts_with("U+") and shown[2..].parse_digits(16) == Int(stray)
    }
  }
}

fn sheet_message(problem: SheetProblem) -> Text { "{problem}" }

test sheet_message {
  :stray_character(200, 'O')    => "character 201, 'O', doesn't belong in a code"
  :stray_character(4, '\u{1b}') => "character 5, U+001B, doesn't belong in a code"
  :wrong_line(2, 46, none)      => "line 2, from character 47, isn't right"
  :missing_line(4)              => "line 4 is missing"
}

test "a message calls a suggestion likely" {
  expect sheet_message(:wrong_line(3, 92, Suggestion { position: 100, character: 'D' }))
    == "line 3, from character 93, isn't right: character 101 is likely meant to be 'D'"
}
