// Runs a made-up archive of a million worlds through the built package, checks every code against
// a plain encoder and every save against the original, and prints how long each pass takes.

import random
import worldcode
import ./refusals

const world_count = 1_000_000

// From 80 to 120 bytes, so that final blocks of every size come up. The codec has no branch on a
// save's contents, so noise is as good as terrain.
fn make_archive() -> List<List<u8>> {
  var rng = random.new(2027)
  List.filled_by(world_count, _ => rng.bytes(80 + rng.below(41)))
}

// The usual scalar encoder, which shifts bytes in and symbols out. The package's own plain version
// is private, and this one is a fairer rival in a race.
fn plain_encode(save: [u8]) -> Text {
  var code = "", bits = 0, bit_count = 0
  code.reserve((8 * save.size).ceil_div(5))
  for byte in save {
    bits = (bits % 16) * 256 + byte
    bit_count += 8
    while bit_count >= 5 {
      bit_count -= 5
      code.push(worldcode.alphabet[(bits >> bit_count) % 32])
    }
  }

  if bit_count > 0 {
    code.push(worldcode.alphabet[(bits << (5 - bit_count)) % 32])
  }

  code
}

fn in_groups(code: Str) -> Text {
  var spaced = ""
  for at in 0..code.size by 4 {
    if at > 0 { spaced.push(' ') }
    spaced.add(code[at..min(at + 4, code.size)])
  }

  spaced
}

fn check(save: [u8], world: Size) {
  code = worldcode.encode(save)
  if code != plain_encode(save) { panic("world {world} doesn't have the plain encoder's code") }
  if worldcode.decode(code) != save { panic("world {world} didn't come back") }

  spaced = worldcode.encode_spaced(save)
  if spaced != in_groups(code) { panic("world {world} has the wrong spaced code") }
  if worldcode.decode(spaced) != save {
    panic("world {world} didn't come back from its spaced code")
  }

  // A blank that's out of step takes the code off the quick path.
  (at, blank) = (world % (spaced.size + 1), " \t\r\n"[world % 4..world % 4 + 1])
  if worldcode.decode("{spaced[..at]}{blank}{spaced[at..]}") != save {
    panic("world {world} didn't come back with an extra blank")
  }
}

const strays = ['O', '0', 'I', '1', 'U', '$', 'a', '[', '\u{0}', '\u{7f}', 'é', '\u{410}', '🌍']

// Mistypes one character of the code. Which one, and as what, differs from world to world.
fn check_typo(code: Str, world: Size) {
  (at, stray) = (world % code.size, strays[world % strays.size])
  _ = worldcode.decode("{code[..at]}{stray}{code[at + 1..]}") catch problem {
    if problem == :stray_character(at, stray) { return }
    panic("the typo in world {world} was misreported: {problem}")
  }

  panic("the typo in world {world} went unnoticed")
}

// The last byte of each answer is added up and printed, so that the work can't be optimized away.
fn time(name: Str, last_byte_of: fn(Int) -> u8? fails worldcode.Problem) {
  start = Clock.monotonic()
  var total = 0
  for world in 0..world_count { total += last_byte_of(world) else panic("no world is empty") }
  elapsed = Clock.monotonic() - start
  Console.print("{name.pad_end(14)} {"{elapsed.ms()}".pad_start(5)} ms   (sum {total})")
}

fn main() {
  saves = make_archive()
  for world, save in saves { check(save, world) }
  bytes = saves.sum(save => save.size)
  Console.print("{saves.size.with_commas()} worlds, {bytes.with_commas()} bytes: all came back")

  codes = saves.map(save => worldcode.encode(save))
  spaced = saves.map(save => worldcode.encode_spaced(save))
  for world in 0..world_count {
    check_typo(codes[world], world)
    check_typo(spaced[world], world)
  }

  Console.print("a typo in each code was reported where it was made")

  time("plain encode", world => plain_encode(saves[world]).bytes.last())
  time("encode", world => worldcode.encode(saves[world]).bytes.last())
  time("encode_spaced", world => worldcode.encode_spaced(saves[world]).bytes.last())
  time("decode", world => worldcode.decode(codes[world]).last())
  time("decode, spaced", world => worldcode.decode(spaced[world]).last())

  // Saves that are shorter than a block take a path of their own, and none is too long.
  var rng = random.new(1)
  for size in 0..80 { check(rng.bytes(size), world_count + size) }
  check(rng.bytes(20_000_003), world_count + 80)
  Console.print("worlds of 0 to 79 bytes, and one of 20 MB, came back")

  refusals.check_lengths_and_endings()
  Console.print("each wrong length and wrong ending was reported")
  refusals.check_strays()
  Console.print("each stray was reported, at each place in short codes and long ones")
}
