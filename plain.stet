// The format, written one symbol at a time in the most obvious way. The package's own code is
// compared with this, so the two must share no helper or constant.

pub const alphabet = "#%3479=?@ABCDEFGHJKLMNPQRSTVWXYZ"

// Bits past the end of a save count as zeros.
fn byte_or_zero(save: [u8], at: Int) -> Int {
  if at < save.size { save[at] } else { 0 }
}

// The five bits that start at bit `5 * index`, counting from the first byte's highest bit.
fn symbol_at(save: [u8], index: Size) -> Int {
  bit = 5 * index
  window = byte_or_zero(save, bit / 8) * 256 + byte_or_zero(save, bit / 8 + 1)
  (window >> (11 - bit % 8)) % 32
}

pub fn encode(save: [u8]) -> Text {
  var code = ""
  for index in 0..(8 * save.size).ceil_div(5) { code.push(alphabet[symbol_at(save, index)]) }
  code
}
