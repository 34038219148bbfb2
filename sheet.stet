// A sheet is a code that's cut into lines, each of which ends with a check. The code itself still
// comes from the encoder, a block at a time.

import ./alphabet { Symbol }
import ./check { Bits }
import ./encoder
import ./spacing

// How many of the code's symbols a full line has, and how many more its check takes.
const full_part = 32
const check_size = 4

fn spell(bits: Bits) -> [Ascii; check_size] {
  var characters = [Ascii(0); check_size]
  for k in 0..check_size {
    characters[k] = alphabet.character_of(Symbol((bits >> (15 - 5 * k)) % 32))
  }

  characters
}

pub fn write(save: [u8]) -> List<Ascii> {
  symbols = alphabet.symbols_of(encoder.encode(save))
  spaced = encoder.encode_spaced(save)
  line_count = max(symbols.size.ceil_div(full_part), 1)

  var sheet = List<Ascii>(), previous: Bits = 0
  sheet.reserve_exact(spaced.size + 6 * line_count)
  for index in 0..line_count {
    part = symbols[full_part * index..].first_items(full_part)
    start = check.seed(previous, index + 1, part.size)
    previous = check.for_line(start, part, is_last: index + 1 == line_count)

    // A full line's groups take forty characters of the spaced code, with the space after them.
    if index > 0 { sheet.push('\n') }
    sheet.extend(spaced[40 * index..][..spacing.spaced_size(part.size)])
    if not part.is_empty() { sheet.extend([' ', ' ']) }
    sheet.extend(spell(previous))
  }

  sheet
}
