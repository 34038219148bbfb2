test "every pattern of blanks is removed, from each eighth of a whole or a partial block" {
  size = each(45, 64, 77)
  offset = 8 * each(0..size / 8)
  for pattern in 0..256 {
    var code = List.filled_by(size, i => u8('A' + i))
    for place in 0..8 {
      if (pattern >> place) % 2 == 1 { code[offset + place] = " \t\r\n"[place % 4] }
    }

    expect remove(code) == code.filter(character => character >= 'A')
  }
}

test "nothing but the four blanks is removed" {
  all = List.filled_by(256, byte => u8(byte))
  expect remove(all) == all.filter(byte => not [u8(9), 10, 13, 32].has(byte))
}

test "a block's gaps may hold the four blanks, and nothing else" {
  gap = 5 * each(0..16) + 4
  var characters = [Ascii(0); 64]
  for k in 0..64 { characters[k] = Ascii('0' + k) }
  var spaced = add(characters).map(character => u8(character))
  for byte in 0..256 {
    spaced[gap] = u8(byte)
    front: [u8; 64] = row.tabulate(k => spaced[k])
    back: [u8; 16] = row.tabulate(k => spaced[64 + k])
    expect drop_gaps(front, back).list() == characters.map(character => u8(character))
    expect (bad_gaps(front, back) == 0) == [9, 10, 13, 32].has(byte)
  }
}
