// The made-up archive of a million worlds, which the programs here check and those in bench/ time.

import random

const world_count = 1_000_000

// From 80 to 120 bytes, so that final blocks of every size come up. The codec has no branch on a
// save's contents, so noise is as good as terrain.
pub fn make() -> List<List<u8>> {
  var rng = random.new(2027)
  List.filled_by(world_count, _ => rng.bytes(80 + rng.below(41)))
}
