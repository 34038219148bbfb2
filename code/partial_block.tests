test "the end is the input's last bytes, and then zeros or the rest of the fill" {
  input = List.filled_by(each(16, 17, 70), i => u8(i + 1))
  fill: [u8; 16] = row.tabulate(k => u8(200 + k))
  for size in 0..=16 {
    (at, last) = (input.size - size, input.last_items(size))
    expect load_end(input, at).list() == last + List.filled(16 - size, u8(0))
    expect load_end_filled(input, at, fill).list() == last + fill[size..].list()
  }
}
