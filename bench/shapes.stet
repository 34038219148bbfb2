// Times what bench/load.stet leaves out: tiny and huge saves, and codes with other spacing.

import random
import worldcode

// Prints the best of several rounds, with a total that keeps the work from being optimized away.
inline fn time(name: Str, count: Size, size_of: fn(Int) -> Int fails worldcode.Problem) {
  var best = 1h, total = 0
  for _ in 0..50 {
    start = Clock.monotonic()
    for world in 0..count { total += size_of(world) }
    best = min(best, Clock.monotonic() - start)
  }

  each_ns = "{best.micros() * 1000 / count}"
  Console.print("  {name.pad_end(24)} {each_ns.pad_start(8)} ns   (sum {total})")
}

fn in_lines(spaced: Str, ending: Str) -> Text {
  spaced.bytes.chunks(40).map(line => line.trim_end().utf8_lossy()).join(ending)
}

fn time_saves(count: Size, smallest: Size, largest: Size) {
  var rng = random.new(1)
  saves = List.filled_by(count, _ => rng.bytes(smallest + rng.below(largest - smallest + 1)))
  bare = saves.map(save => worldcode.encode(save))
  spaced = saves.map(save => worldcode.encode_spaced(save))
  with_crlf = spaced.map(code => in_lines(code, "\r\n"))
  indented = bare.map(code => " {code}")
  with_stray = spaced.map(code => "{code}O")

  Console.print("{smallest.with_commas()} to {largest.with_commas()} bytes")
  time("encode", count, world => worldcode.encode(saves[world]).size)
  time("encode_spaced", count, world => worldcode.encode_spaced(saves[world]).size)
  time("decode", count, world => worldcode.decode(bare[world]).size)
  time("decode, spaced", count, world => worldcode.decode(spaced[world]).size)
  time("decode, lines with CR LF", count, world => worldcode.decode(with_crlf[world]).size)
  time("decode, indented", count, world => worldcode.decode(indented[world]).size)
  time("decode, ends in a stray", count, world => worldcode.decode(with_stray[world]).size catch _ {
    0
  })
}

fn main() {
  time_saves(4000, 5, 5)
  time_saves(4000, 0, 39)
  time_saves(4000, 80, 120)
  time_saves(2, 1_000_000, 1_000_000)
}
