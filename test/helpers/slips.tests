// Drawn slips in typing, for the tests that compare a reader with a slow one.

import worldcode { alphabet }

// A slip's first number is its place, which wraps around the text.
pub type Slip = insert(u8, Char) | insert_blank(u8) | change(u8, u8) | drop(u8)

// Makes the slips one after another, and returns the text as it is after each.
pub fn after_each(slips: [Slip], original: Str) -> List<Text> {
  var typed = original.char_list(), texts = List<Text>()
  for slip in slips {
    match slip {
      :insert(at, character) => typed.insert(at % (typed.size + 1), character)
      :insert_blank(at) => typed.insert(at % (typed.size + 1), Char(" \t\r\n"[at % 4]))
      :change(at, to) => if not typed.is_empty() {
        typed[at % typed.size] = Char(alphabet[to % 32])
      }
      :drop(at) => if not typed.is_empty() { typed.remove(at % typed.size) }
    }

    texts.push(Text.from_chars(typed))
  }

  texts
}
