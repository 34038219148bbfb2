// What a line's check is, in the terms that the claims use. Nothing here is ever run, and it shares
// no helper or constant with the code that it judges.

pub type Symbol = u8 where it < 32
pub type Bits = u32 where it < 1 << 20

pub spec fn doubled(bits: Bits) -> Bits {
  if bits >= 1 << 19 { (bits << 1) ^ 0x1a_80cb } else { bits << 1 }
}

pub spec fn shifted(bits: Bits) -> Bits {
  opaque

  doubled(doubled(doubled(doubled(doubled(bits)))))
}

pub spec fn remainder(start: Bits, symbols: [Symbol]) -> Bits {
  last = symbols.last() else return start
  shifted(remainder(start, symbols[..symbols.size - 1])) ^ u32(last)
}

pub spec fn seed(previous: Bits, number: Int, symbols: Int) -> Bits {
  opaque

  first = u64.wrap(64 * number + symbols) *% 0x9e37_79b9_7f4a_7c15
  second = (first ^ (first >> 30)) *% 0xbf58_476d_1ce4_e5b9
  third = (second ^ (second >> 27)) *% 0x94d0_49bb_1331_11eb
  (previous + u32(third >> 44)) % (1 << 20)
}

pub spec fn mark(is_last: Bool) -> Bits {
  if is_last { 0xf_ffff } else { 0 }
}

// The check that follows these symbols.
pub spec fn check_for(start: Bits, symbols: [Symbol], is_last: Bool) -> Bits {
  shifted(shifted(shifted(shifted(remainder(start, symbols))))) ^ mark(is_last)
}

// A check is written as four symbols, highest first.
pub spec fn joined(a: Symbol, b: Symbol, c: Symbol, d: Symbol) -> Bits {
  u32(a) * 32768 + u32(b) * 1024 + u32(c) * 32 + u32(d)
}

// What a remainder changes by, if these bits are flipped in a symbol that has this many after it.
pub spec fn effect(change: Bits, after: Int) -> Bits {
  if after <= 0 { change } else { shifted(effect(change, after - 1)) }
}
