// Why a code couldn't be read. A position counts the characters before the one that it names,
// spacing included. Those are all ASCII, so it's also an offset in bytes.
pub type Problem =
  | stray_character(position: Size, character: Char)  // The first that isn't in the alphabet.
  | wrong_length(symbols: Size)  // No save has a code of this many symbols.
  | wrong_ending(position: Size)  // No code of this length ends with this symbol.

// The messages are for players, who count from 1.
pub Problem is Shown {
  fn text(self) -> Text {
    claim never panics

    match self {
      :stray_character(position, character) =>
        "character {position + 1}, {describe(character)}, doesn't belong in a code"
      :wrong_length(symbols) =>
        "no code has {symbols.with_noun("symbol", "symbols")}, so one is missing or extra"
      :wrong_ending(position) =>
        "this code can't end with character {position + 1}, so it's mistyped or cut short"
    }
  }
}

// Why a sheet couldn't be read. This is a type of its own so that a game that only reads codes
// needn't handle it. Positions are as in a `Problem`, and lines count from 1.
pub type SheetProblem =
  | stray_character(position: Size, character: Char)  // The first that isn't in the alphabet.
  | wrong_line(line: Size, position: Size, suggestion: Suggestion?)  // The first, and its start.
  | missing_line(line: Size)  // The lines before it are right, and the sheet goes on.

// One character that would make a wrong line right. It's a guess if the line has other slips too.
pub data Suggestion { position: Size, character: Char }

pub SheetProblem is Shown {
  fn text(self) -> Text {
    claim never panics

    match self {
      :stray_character(position, character) => "{Problem.stray_character(position, character)}"
      :wrong_line(line, position, suggestion) =>
        "line {line}, from character {position + 1}, isn't right{hint(suggestion)}"
      :missing_line(line) => "line {line} is missing"
    }
  }
}

fn hint(suggestion: Suggestion?) -> Text {
  likely = suggestion else return ""
  ": character {likely.position + 1} is likely meant to be {describe(likely.character)}"
}

// A pasted character may be invisible, or look just like a symbol, so its number is shown instead.
fn describe(character: Char) -> Text {
  if character is '!'..='~' { "'{character}'" } else { "U+{Int(character).hex(4).upper_ascii()}" }
}
