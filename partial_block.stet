// Returns the last `size` bytes of the input as a whole vector, with `fill` in the other lanes.
pub inline fn load(input: [u8], size: Size, fill: u8) -> [u8; 32] {
  require size < 32, size <= input.size

  var block = [fill; 32]
  if input.size < 32 {
    var padded = [fill; 32]
    padded[..size].copy_from(input[input.size - size..])
    for k in 0..32 { block[k] = padded[k] }
  } else {
    // A vector that's loaded from a fresh copy has to wait for the copy's stores. So this loads the
    // input's last thirty-two bytes where they lie, and shuffles them down.
    var last = [u8(0); 32], from = [u8(0); 32]
    for k in 0..32 { last[k] = input[input.size - 32 + k] }
    for k in 0..32 { from[k] = u8(k) + u8(32 - size) }
    for k in 0..32 { block[k] = last[from[k] & 31] }
    for k in 0..32 {
      block[k] = if from[k] < 32 { block[k] } else { fill }
    }
  }

  block
}
