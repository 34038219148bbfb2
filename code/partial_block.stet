// Loads the end of an input as a whole vector. One that's loaded from a padded copy has to wait for
// the copy's stores, so these load the input's last bytes where they lie, and slide them down.

import cpu/simd
import ./row

// Sixteen of these, from any starting point, are a shuffle that slides a vector down.
const past_end: u8 = 0x80  // A shuffle gives zero for this place.
const slides: [u8; 32] = row.tabulate(k => if k < 16 { u8(k) } else { past_end })

// Returns the sixteen bytes at `at`, with zeros for those that are past the end of the input.
pub inline fn load_end(input: [u8], at: Size) -> [u8; 16] {
  require 16 <= input.size, at <= input.size <= at + 16
  claim every k in 0..16 {
    result[k] == if at + k < input.size { input[at + k] } else { 0 }
  }

  var last = [u8(0); 16], places = [u8(0); 16]
  for k in 0..16 { last[k] = input[input.size - 16 + k] }
  for k in 0..16 { places[k] = slides[at + 16 - input.size + k] }
  simd.shuffle_u8x16(last, places)
}

// The same, with the lanes of `fill` in place of those zeros.
pub inline fn load_end_filled(input: [u8], at: Size, fill: [u8; 16]) -> [u8; 16] {
  require 16 <= input.size, at <= input.size <= at + 16
  claim every k in 0..16 {
    result[k] == if at + k < input.size { input[at + k] } else { fill[k] }
  }

  var end = load_end(input, at)
  for k in 0..16 {
    end[k] = if i8.wrap(slides[at + 16 - input.size + k]) < 0 { fill[k] } else { end[k] }
  }

  end
}
