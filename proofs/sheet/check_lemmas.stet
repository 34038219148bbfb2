// Facts about checks, for the proofs of the code and of the laws. Nothing here is ever run.

import ../../reference/check_format {
  Bits, Symbol, check_for, doubled, effect, joined, mark, remainder, shifted,
}

proof fn doubling_is_linear(one: Bits, other: Bits) {
  claim doubled(one ^ other) == doubled(one) ^ doubled(other) by bits
}

proof fn shifting_is_linear(one: Bits, other: Bits) {
  claim shifted(one ^ other) == shifted(one) ^ shifted(other)

  // One step for each of a symbol's five bits.
  doubling_is_linear(one, other)
  doubling_is_linear(doubled(one), doubled(other))
  doubling_is_linear(doubled(doubled(one)), doubled(doubled(other)))
  doubling_is_linear(doubled(doubled(doubled(one))), doubled(doubled(doubled(other))))
  doubling_is_linear(
    doubled(doubled(doubled(doubled(one)))),
    doubled(doubled(doubled(doubled(other)))),
  )
}

pub proof fn shifting_loses_nothing(one: Bits, other: Bits) {
  claim (shifted(one) == shifted(other)) == (one == other)

  shifting_is_linear(one, other)
  prove every bits: Bits { (shifted(bits) == 0) == (bits == 0) } by bits
}

// While a change is small, a shift only makes room below it.
proof fn one_more_symbol(bits: Bits, change: Bits, symbol: Symbol) {
  require change < 1 << 15
  claim shifted(bits ^ change) ^ u32(symbol) == shifted(bits) ^ (32 * change + u32(symbol))

  shifting_is_linear(bits, change)
  prove shifted(change) == 32 * change by bits
}

proof fn four_symbols_join(bits: Bits, a: Symbol, b: Symbol, c: Symbol, d: Symbol) {
  spec four = shifted(shifted(shifted(shifted(bits) ^ u32(a)) ^ u32(b)) ^ u32(c)) ^ u32(d)
  claim four == shifted(shifted(shifted(shifted(bits)))) ^ joined(a, b, c, d)

  one_more_symbol(shifted(bits), u32(a), b)
  one_more_symbol(shifted(shifted(bits)), joined(0, 0, a, b), c)
  one_more_symbol(shifted(shifted(shifted(bits))), joined(0, a, b, c), d)
}

// A reader tests a line's remainder, which is the same as comparing its check with a writer's.
pub proof fn the_remainder_tests_the_check(start: Bits, line: [Symbol], is_last: Bool) {
  require line.size >= 4

  spec n = line.size - 4
  claim (remainder(start, line) == mark(is_last))
    == (joined(line[n], line[n + 1], line[n + 2], line[n + 3])
      == check_for(start, line[..n], is_last))

  spec bits = remainder(start, line[..n])
  prove remainder(start, line[..n + 1]) == shifted(bits) ^ u32(line[n])
  prove remainder(start, line[..n + 2])
    == shifted(remainder(start, line[..n + 1])) ^ u32(line[n + 1])

  // After the third of the check's symbols, only the last is left.
  prove remainder(start, line[..n + 3])
    == shifted(remainder(start, line[..n + 2])) ^ u32(line[n + 2])
  prove remainder(start, line) == shifted(remainder(start, line[..n + 3])) ^ u32(line[n + 3])
  four_symbols_join(bits, line[n], line[n + 1], line[n + 2], line[n + 3])
}

pub proof fn one_change(start: Bits, line: [Symbol], changed: [Symbol], place: Int) {
  require 0 <= place < line.size, changed.size == line.size
  require every k in 0..line.size { k == place or changed[k] == line[k] }
  decreases line.size
  claim remainder(start, changed)
    == remainder(start, line) ^ effect(u32(line[place] ^ changed[place]), line.size - 1 - place)

  last = line.size - 1
  if place == last {
    prove changed[..last] == line[..last]
  } else {
    one_change(start, line[..last], changed[..last], place)
    shifting_is_linear(
      remainder(start, line[..last]),
      effect(u32(line[place] ^ changed[place]), last - 1 - place),
    )
  }
}

// `effect` as a loop of a fixed length, which a proof by bits can follow.
spec fn effect_in_line(change: Bits, after: Int) -> Bits {
  require 0 <= after < 36
  claim result == effect(change, after)

  var bits = change
  for k in 0..36 {
    invariant bits == effect(change, min(k, after))

    if k < after { bits = shifted(bits) }
  }

  bits
}

// This is what the polynomial and the mark were chosen for.
pub proof fn effects_differ(one: Symbol, after_one: Size, other: Symbol, after_other: Size) {
  require after_one < 36, after_other < 36

  spec both = effect(u32(one), after_one) ^ effect(u32(other), after_other)
  claim both != mark(true)
  claim if both == 0 { one == other and (one == 0 or after_one == after_other) }

  spec looped = effect_in_line(u32(one), after_one) ^ effect_in_line(u32(other), after_other)
  prove looped != 0xf_ffff by bits
  prove if looped == 0 { one == other and (one == 0 or after_one == after_other) } by bits
}

// Two lines whose checks add up can't differ in just one or two places.
pub proof fn lines_are_far_apart(
  start: Bits,
  one: [Symbol],
  other: [Symbol],
  here: Int,
  there: Int,
) {
  require one.size == other.size <= 36, 0 <= here < one.size, 0 <= there < one.size
  require every k in 0..one.size { k == here or k == there or one[k] == other[k] }
  require remainder(start, one) == mark(true) or remainder(start, one) == mark(false)
  require remainder(start, other) == mark(true) or remainder(start, other) == mark(false)
  claim one == other

  between = one.with_item_at(here, other[here])
  one_change(start, one, between, here)
  one_change(start, between, other, there)
  effects_differ(
    one[here] ^ between[here],
    one.size - 1 - here,
    between[there] ^ other[there],
    one.size - 1 - there,
  )
  prove one[here] == other[here] and one[there] == other[there]
}
