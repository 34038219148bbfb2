import arrays
import cpu/simd

// Sixteen of these, from any starting point, are a shuffle that slides a vector down.
const past_end: u8 = 0x80  // A shuffle gives zero for this place.
const slides: [u8; 32] = arrays.filled_by(k => if k < 16 { u8(k) } else { past_end })

// Returns the sixteen bytes at `at`, with the lanes of `fill` for those that are past the end of
// the input. A vector that's loaded from a padded copy has to wait for the copy's stores, so this
// loads the input's last bytes where they lie, and slides them down.
pub inline fn load_end(input: [u8], at: Size, fill: [u8; 16]) -> [u8; 16] {
  require 16 <= input.size, at <= input.size <= at + 16

  var last = [u8(0); 16], places = [u8(0); 16]
  for k in 0..16 { last[k] = input[input.size - 16 + k] }
  for k in 0..16 { places[k] = slides[at + 16 - input.size + k] }
  var end = simd.shuffle_u8x16(last, places)
  for k in 0..16 {
    end[k] |= if places[k] == past_end { fill[k] } else { 0 }
  }

  end
}

// Returns the last `size` bytes of the input as a whole vector, with `fill` in the other lanes.
pub inline fn load(input: [u8], size: Size, fill: u8) -> [u8; 32] {
  require size < 32, size <= input.size

  var block = [fill; 32]
  if input.size < 32 {
    var padded = [fill; 32]
    padded[..size].copy_from(input[input.size - size..])
    for k in 0..32 { block[k] = padded[k] }
  } else {
    // A vector that's loaded from a fresh copy has to wait for the copy's stores. So this loads the
    // input's last thirty-two bytes where they lie, and shuffles them down.
    var last = [u8(0); 32], from = [u8(0); 32]
    for k in 0..32 { last[k] = input[input.size - 32 + k] }
    for k in 0..32 { from[k] = u8(k) + u8(32 - size) }
    for k in 0..32 { block[k] = last[from[k] & 31] }
    for k in 0..32 {
      block[k] = if from[k] < 32 { block[k] } else { fill }
    }
  }

  block
}
