// Turns a saved game into a code that's easy to copy by hand, and reads such codes back.

pub module

import ./alphabet as letters
import ./decoder
import ./encoder
import ./plain
import ./problem

pub type Problem = problem.Problem

// The thirty-two characters of a code, in the order of the five-bit values that they stand for.
pub const alphabet: Str = letters.characters

// Returns the code for a save of any length, with eight characters for every five bytes.
pub fn encode(save: [u8]) -> Text {
  tested claim same as plain.encode

  encoder.encode(save)
}

// Returns the save that a code stands for, or fails with the first thing that's wrong with it.
pub fn decode(code: Str) -> List<u8> fails Problem { decoder.decode(code) }
