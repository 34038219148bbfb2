// Times one pass over some inputs. The numbers that it gives are added up and printed, so that the
// work can't be optimized away.
pub inline fn time<T, E>(name: Str, inputs: [T], number_from: fn(T) -> Int fails E) fails E {
  start = Clock.monotonic()
  var total = 0
  for input in inputs { total += number_from(input) }
  elapsed = Clock.monotonic() - start
  Console.print("{name.pad_end(30)} {"{elapsed.ms()}".pad_start(5)} ms   (sum {total})")
}
