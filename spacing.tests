test "every pattern of blanks is removed, from each quarter of a whole or a partial block" {
  offset = each(0, 8, 16, 24, 32)
  for pattern in 0..256 {
    var code = List.filled_by(45, i => u8('A' + i))
    for place in 0..8 {
      if (pattern >> place) % 2 == 1 { code[offset + place] = " \t\r\n"[place % 4] }
    }

    expect remove(code) == code.filter(character => character >= 'A')
  }
}

test "nothing but the four blanks is removed" {
  all = List.filled_by(256, byte => u8(byte))
  expect remove(all) == all.filter(byte => not [u8(9), 10, 13, 32].has(byte))
}
