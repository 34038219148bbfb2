import ./plain

test "each symbol has the plain encoder's character" {
  symbol = each(0..32)
  expect character_of(Symbol(symbol)) == plain.alphabet[symbol]
  expect characters == plain.alphabet
}

test "each byte is the plain decoder's symbol, or isn't in the alphabet" {
  for byte in 0..256 {
    found = if has(u8(byte)) { some(Int(symbol_of(u8(byte)))) } else { none }
    expect found == plain.alphabet.bytes.find(u8(byte))
  }
}
