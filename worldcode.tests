import codec
import random

test "a known save has a known code" {
  expect encode([]) == ""
  expect encode([0x08, 0x86, 0x42, 0x98, 0xe8]) == "%3479=?@"

  // One whole block, whose symbols count from 0 to 31.
  counting = codec.from_hex("00443214c74254b635cf84653a56d7c675be77df") else panic("not hex")
  expect encode(counting) == alphabet
}

test "a save of each length up to ten blocks gets the plain encoder's code" (seed: u32) {
  var rng = random.new(seed)
  for size in 0..=200 {
    save = rng.bytes(size)
    expect encode(save) == plain.encode(save)
  }
}

test "each bit of a whole and a partial block lands where the plain encoder puts it" {
  for bit in 0..8 * 39 {
    var save = List.filled(39, u8(0))
    save[bit / 8] = u8(1) << (bit % 8)
    expect encode(save) == plain.encode(save)
  }
}
