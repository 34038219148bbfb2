// The usual scalar encoder, which shifts bytes in and symbols out. The package's own plain version
// is private, and this one is a fairer rival in a race. It shares only the alphabet with them.

import worldcode

pub fn encode(save: [u8]) -> Text {
  var code = "", bits = 0, bit_count = 0
  code.reserve((8 * save.size).ceil_div(5))
  for byte in save {
    bits = (bits % 16) * 256 + byte
    bit_count += 8
    while bit_count >= 5 {
      bit_count -= 5
      code.push(worldcode.alphabet[(bits >> bit_count) % 32])
    }
  }

  if bit_count > 0 {
    code.push(worldcode.alphabet[(bits << (5 - bit_count)) % 32])
  }

  code
}
