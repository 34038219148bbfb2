// Runs a made-up archive of a million worlds through the built package, checks every code against
// a plain encoder and every save against the original, and prints how long each pass takes.

import random
import worldcode

const world_count = 1_000_000

// From 80 to 120 bytes, so that final blocks of every size come up. The codec has no branch on a
// save's contents, so noise is as good as terrain.
fn make_archive() -> List<List<u8>> {
  var rng = random.new(2027)
  List.filled_by(world_count, _ => rng.bytes(80 + rng.below(41)))
}

// The usual scalar encoder, which shifts bytes in and symbols out. The package's own plain version
// is private, and this one is a fairer rival in a race.
fn plain_encode(save: [u8]) -> Text {
  var code = "", bits = 0, bit_count = 0
  code.reserve((8 * save.size).ceil_div(5))
  for byte in save {
    bits = (bits % 16) * 256 + byte
    bit_count += 8
    while bit_count >= 5 {
      bit_count -= 5
      code.push(worldcode.alphabet[(bits >> bit_count) % 32])
    }
  }

  if bit_count > 0 {
    code.push(worldcode.alphabet[(bits << (5 - bit_count)) % 32])
  }

  code
}

fn check(save: [u8], name: Int) {
  code = worldcode.encode(save)
  if code != plain_encode(save) { panic("world {name} doesn't have the plain encoder's code") }
  if worldcode.decode(code) != save { panic("world {name} didn't come back") }
  if worldcode.decode(worldcode.encode_spaced(save)) != save {
    panic("world {name} didn't come back from its spaced code")
  }
}

// The last byte of each answer is added up and printed, so that the work can't be optimized away.
fn time(name: Str, last_byte_of: fn(Int) -> u8? fails worldcode.Problem) {
  start = Clock.monotonic()
  var total = 0
  for world in 0..world_count { total += last_byte_of(world) else panic("no world is empty") }
  elapsed = Clock.monotonic() - start
  Console.print("{name.pad_end(14)} {"{elapsed.ms()}".pad_start(5)} ms   (sum {total})")
}

fn main() {
  saves = make_archive()
  for world, save in saves { check(save, world) }
  bytes = saves.sum(save => save.size)
  Console.print("{saves.size.with_commas()} worlds, {bytes.with_commas()} bytes: all came back")

  codes = saves.map(save => worldcode.encode(save))
  spaced = saves.map(save => worldcode.encode_spaced(save))
  time("plain encode", world => plain_encode(saves[world]).bytes.last())
  time("encode", world => worldcode.encode(saves[world]).bytes.last())
  time("encode_spaced", world => worldcode.encode_spaced(saves[world]).bytes.last())
  time("decode", world => worldcode.decode(codes[world]).last())
  time("decode, spaced", world => worldcode.decode(spaced[world]).last())

  // A save has no limit on its length.
  check(random.new(1).bytes(20_000_003), world_count)
  Console.print("one world of 20 MB came back")
}
