// Runs a made-up archive of a million worlds through the built package, and checks every code
// against a plain encoder and every save against the original.

import random
import worldcode
import ./archive
import ./plain_encoder
import ./refusals

fn in_groups(code: Str) -> Text {
  var spaced = ""
  for at in 0..code.size by 4 {
    if at > 0 { spaced.push(' ') }
    spaced.add(code[at..min(at + 4, code.size)])
  }

  spaced
}

fn check(save: [u8], world: Size) {
  code = worldcode.encode(save)
  if code != plain_encoder.encode(save) {
    panic("world {world} doesn't have the plain encoder's code")
  }

  if worldcode.decode(code) != save { panic("world {world} didn't come back") }

  spaced = worldcode.encode_spaced(save)
  if spaced != in_groups(code) { panic("world {world} has the wrong spaced code") }
  if worldcode.decode(spaced) != save {
    panic("world {world} didn't come back from its spaced code")
  }

  // A blank that's out of step takes the code off the quick path.
  (at, blank) = (world % (spaced.size + 1), " \t\r\n"[world % 4..world % 4 + 1])
  if worldcode.decode("{spaced[..at]}{blank}{spaced[at..]}") != save {
    panic("world {world} didn't come back with an extra blank")
  }
}

const strays = ['O', '0', 'I', '1', 'U', '$', 'a', '[', '\u{0}', '\u{7f}', 'é', '\u{410}', '🌍']

// Mistypes one character of the code. Which one, and as what, differs from world to world.
fn check_typo(code: Str, world: Size) {
  (at, stray) = (world % code.size, strays[world % strays.size])
  _ = worldcode.decode("{code[..at]}{stray}{code[at + 1..]}") catch problem {
    if problem == :stray_character(at, stray) { return }
    panic("the typo in world {world} was misreported: {problem}")
  }

  panic("the typo in world {world} went unnoticed")
}

fn main() {
  saves = archive.make()
  for world, save in saves { check(save, world) }
  bytes = saves.sum(save => save.size)
  Console.print("{saves.size.with_commas()} worlds, {bytes.with_commas()} bytes: all came back")

  for world, save in saves {
    check_typo(worldcode.encode(save), world)
    check_typo(worldcode.encode_spaced(save), world)
  }

  Console.print("a typo in each code was reported where it was made")

  // Saves that are shorter than a block take a path of their own, and none is too long.
  var rng = random.new(1)
  for size in 0..80 { check(rng.bytes(size), saves.size + size) }
  check(rng.bytes(20_000_003), saves.size + 80)
  Console.print("worlds of 0 to 79 bytes, and one of 20 MB, came back")

  refusals.check_lengths_and_endings()
  Console.print("each wrong length and wrong ending was reported")
  refusals.check_strays()
  Console.print("each stray was reported, at each place in short codes and long ones")
}
