// Turns a saved game into a code that's easy to copy by hand, and reads such codes back.

pub module

// A code comes from a player, so no index or sum may depend on its being well formed.
must only panic explicitly

import ./code/alphabet as letters
import ./code/decoder
import ./code/encoder
import ./problem
import ./reference/format
import ./reference/number_format
import ./reference/plain
import ./reference/sheet_format
import ./sheet/reader
import ./sheet/writer

pub type Problem = problem.Problem
pub type SheetProblem = problem.SheetProblem
pub type Suggestion = problem.Suggestion

// The thirty-two characters of a code, in the order of the five-bit values that they stand for.
pub const alphabet: Str = letters.characters

// Returns the code for a save of any length, with eight characters for every five bytes.
pub fn encode(save: [u8]) -> Text {
  claim never panics
  claim format.is_code_of(result, save)
  claim same as plain.encode

  Text.of(encoder.encode(save))
}

// Returns the same code in groups of four characters, for a player to copy.
pub fn encode_spaced(save: [u8]) -> Text {
  claim never panics
  claim format.is_spaced_code_of(result, save)

  Text.of(encoder.encode_spaced(save))
}

// Returns the save that a code stands for. Spaces, tabs and line breaks are skipped anywhere.
// Lower case is refused, since a "g" or a "q" may well be a badly written 9.
pub fn decode(code: Str) -> List<u8> fails Problem {
  // Nothing that's typed can crash or hang the game.
  claim never panics
  claim terminates

  // Every code is read, whatever its blanks, and anything else gets the problem that describes it.
  claim succeeds == format.is_code(format.without_blanks(code))
  claim if succeeds { format.is_save_of(result, format.without_blanks(code)) }
  claim if fails problem { format.is_problem_of(problem, code) }
  claim same as plain.decode

  decoder.decode(code)
}

// Returns the save's code in lines of thirty-two characters, each followed by a check of four. This
// is the form for paper, since a slip in copying it is caught.
pub fn encode_sheet(save: [u8]) -> Text {
  claim never panics
  claim result.bytes == sheet_format.sheet_of(format.code_of(save))

  Text.of(writer.write(save, is_numbered: false))
}

// Returns the same sheet with each line begun by its number, as in "1: ", so that a player can find
// the line that a problem names.
pub fn encode_numbered_sheet(save: [u8]) -> Text {
  claim never panics
  claim result.bytes == sheet_format.numbered_sheet_of(format.code_of(save))

  Text.of(writer.write(save, is_numbered: true))
}

// Returns the save that a sheet stands for. Spaces, tabs, line breaks and line numbers are skipped.
// Act on the answer only once the player says that the line or the sheet is done, since a partly
// typed line may be the right last line of another save.
// Never try `decode` on a sheet that this refuses, since it may load the checks as part of a world.
pub fn decode_sheet(typed: Str) -> List<u8> fails SheetProblem {
  claim never panics
  claim terminates

  // Every sheet is read, whatever its blanks and numbers, and anything else gets the problem that
  // describes it.
  spec text = number_format.without_numbers(typed)
  spec bare = format.without_blanks(text)
  claim succeeds == (format.has_no_stray(text) and sheet_format.is_sheet(bare))
  claim if succeeds { format.is_save_of(result, sheet_format.code_in(bare)) }
  claim if fails problem { sheet_format.is_problem_of(problem, text) }

  reader.read(typed)
}
