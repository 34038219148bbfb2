test "the block is the input's last bytes and then the fill" {
  input = List.filled_by(each(0, 1, 31, 32, 33, 70), i => u8(i + 1))
  for size in 0..=min(input.size, 31) {
    expect load(input, size, '#').list() == input.last_items(size) + List.filled(32 - size, u8('#'))
  }
}

test "the end is the input's last bytes and then the rest of the fill" {
  input = List.filled_by(each(16, 17, 70), i => u8(i + 1))
  fill: [u8; 16] = arrays.filled_by(k => u8(200 + k))
  for size in 0..=16 {
    expect load_end(input, input.size - size, fill).list()
      == input.last_items(size) + fill[size..].list()
  }
}
