// The spacing that makes a code easier to copy, and means nothing.

const group_size = 4

// Puts a space between each group of four characters and the next.
pub fn add(code: [Ascii]) -> Text {
  if code.is_empty() { return "" }

  spaces = (code.size - 1) / group_size
  var spaced = List<Ascii>.filled(code.size + spaces, ' ')
  for group in 0..spaces {
    (from, to) = (group * group_size, group * (group_size + 1))
    spaced[to..to + group_size].copy_from(code[from..from + group_size])
  }

  spaced[spaces * (group_size + 1)..].copy_from(code[spaces * group_size..])
  Text.of(spaced)
}

const blanks = ascii_set(" \t\r\n")

pub inline fn has(character: u8) -> Bool { blanks.has(character) }

pub fn remove(code: [u8]) -> List<u8> {
  // Every character is stored, and a blank is overwritten by the next, so there's no branch.
  var kept = List.filled(code.size, u8(0)), size: Size = 0
  for character in code {
    kept[size] = character
    size += Int(not has(character))
  }

  kept.truncate(size)
  kept
}
