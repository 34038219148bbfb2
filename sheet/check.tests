fn symbols_in(check: Bits) -> List<Symbol> { [15, 10, 5, 0].map(at => Symbol((check >> at) % 32)) }

test "the salt is the top of SplitMix64's numbers" {
  // From a state of zero, its first two are 0xe220a8397b1dcdaf and 0x6e789e6aa1b965f4.
  expect seed(0, 0, 1) == 0xe_220a
  expect seed(0, 0, 2) == 0x6_e789
}

test "a line with its check leaves zero, or the mark if it's the last" (
  start: Bits,
  symbols: List<Symbol>,
  is_last: Bool,
) {
  line = symbols + symbols_in(for_line(start, symbols, is_last))
  expect remainder(start, line) == if is_last { last_mark } else { 0 }
}

// What a line's remainder changes by, if the symbol with this many after it changes by these bits.
fn effect(change: Symbol, after: Size) -> Bits {
  remainder(0, [change] + List.filled(after, Symbol(0)))
}

test "no change to one or two symbols leaves a line right, whether as a last line or not" {
  var remainders = Set.of([Bits(0), last_mark])
  for after in 0..36 {
    for change in u8(1)..32 {
      remainders.extend([effect(change, after), effect(change, after) ^ last_mark])
    }
  }

  expect remainders.size == 2 * (1 + 36 * 31)
}

test "each change to one symbol is located, unless it would be before the line's start" {
  for after in 0..36 {
    for change in u8(1)..32 {
      expect locate(effect(change, after), 36) == (35 - after, change)
      expect locate(effect(change, after), after) is none
    }
  }
}
