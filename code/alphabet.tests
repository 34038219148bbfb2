import ../reference/plain

test "each symbol has the plain encoder's character" {
  symbol = each(0..32)
  expect character_of(Symbol(symbol)) == plain.alphabet[symbol]
  expect characters == plain.alphabet
}

test "each byte is the plain decoder's symbol, or isn't in the alphabet" {
  for byte in 0..256 {
    found = if has(u8(byte)) { some(Int(symbol_of(u8(byte)))) } else { none }
    expect found == plain.alphabet.bytes.find(u8(byte))
  }
}

test "each byte that the plain decoder doesn't know is a stray, in each lane" {
  lane = each(0..64)
  for byte in 0..256 {
    var block = [u8('A'); 64]
    block[lane] = u8(byte)
    expect strays_in(block) == (if plain.alphabet.bytes.has(u8(byte)) { 0 } else { u64(1) << lane })
  }
}
