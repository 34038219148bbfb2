import ./plain

test "each symbol has the plain encoder's character" {
  symbol = each(0..32)
  expect character_of(Symbol(symbol)) == plain.alphabet[symbol]
  expect characters == plain.alphabet
}
