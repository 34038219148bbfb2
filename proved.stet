// The rules of NOTES.md, as laws about the calls that a game makes. They're worded without the
// arithmetic in format.stet, so a slip there that the code shared would still break one.

import ./format { is_blank, without_blanks }
import ./lemmas
import ./worldcode { alphabet, decode, encode, encode_spaced }

// Rule 1: decoding a code gives back exactly its save, whether it's bare or spaced.
pub fn decoding_gives_back_the_save(save: [u8]) -> Bool {
  claim succeeds and result

  (bare, spaced) = (encode(save), encode_spaced(save))
  proof lemmas.reading_undoes_writing(bare, save)
  proof lemmas.spacing_adds_only_blanks(spaced, bare, save)
  decode(bare) == save and decode(spaced) == save
}

// Rule 3: a code has only the alphabet's characters, and a spaced one adds only spaces.
pub proof fn codes_keep_to_the_alphabet(save: [u8]) {
  claim every character in encode(save).bytes { alphabet.bytes.has(character) }
  claim every character in encode_spaced(save).bytes {
    character == ' ' or alphabet.bytes.has(character)
  }

  claim without_blanks(encode_spaced(save)) == encode(save)

  lemmas.spacing_adds_only_blanks(encode_spaced(save), encode(save), save)
}

// Rule 5: two texts that differ only in their blanks are both refused, or read as the same save.
pub proof fn blanks_change_nothing(one: Str, other: Str) {
  require without_blanks(one) == without_blanks(other)
  claim (decode(one) succeeds) == (decode(other) succeeds)
  claim if decode(one) returns save { decode(other) == save }
}

// Rule 5: apart from blanks, the only text that's read as a save is that save's code.
pub proof fn a_save_has_one_code(typed: Str) {
  claim if decode(typed) returns save { without_blanks(typed) == encode(save) } by {
    lemmas.writing_undoes_reading(without_blanks(typed), decode(typed))
  }
}
