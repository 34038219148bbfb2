// Turns a saved game into a code that's easy to copy by hand, and reads such codes back.

pub module

import ./alphabet as letters
import ./encoder
import ./plain

// The thirty-two characters of a code, in the order of the five-bit values that they stand for.
pub const alphabet: Str = letters.characters

// Returns the code for a save of any length, with eight characters for every five bytes.
pub fn encode(save: [u8]) -> Text {
  tested claim same as plain.encode

  encoder.encode(save)
}
