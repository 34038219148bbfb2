// The check that ends each line of a sheet. It's a CRC of twenty bits, which starts from the check
// before it. README.md gives it exactly, and changing it would break sheets that are on paper.

import ../code/alphabet { Symbol }
import ../proofs/sheet/check_lemmas
import ../reference/check_format

// Four symbols' worth of bits, which stand for a polynomial with a term for each bit that's set.
pub type Bits = u32 where it < 1 << 20

// The polynomial and the mark were chosen together, so that any two right lines in the same place
// on a sheet differ in at least three characters, even if just one of them is a last line.
const polynomial: u32 = 0x1a_80cb
pub const last_mark: Bits = 0xf_ffff

// A check is written as four symbols, highest first.
pub fn from_symbols(symbols: [Symbol]) -> Bits {
  require symbols.size == 4
  claim result == check_format.joined(symbols[0], symbols[1], symbols[2], symbols[3])

  (u32(symbols[0]) << 15) | (u32(symbols[1]) << 10) | (u32(symbols[2]) << 5) | u32(symbols[3])
}

// Where a line's CRC starts. The check before it ties the line to its own sheet, and the salt ties
// it to its number and its size, so that even lines of zeros can't stand in for each other.
pub fn seed(previous: Bits, number: Size, symbols: Size) -> Bits {
  claim result == check_format.seed(previous, number, symbols)

  // This is SplitMix64, whose last step doesn't reach the top twenty bits.
  var salt = u64(64 * number + symbols) *% 0x9e37_79b9_7f4a_7c15
  salt = (salt ^ (salt >> 30)) *% 0xbf58_476d_1ce4_e5b9
  salt = (salt ^ (salt >> 27)) *% 0x94d0_49bb_1331_11eb
  (previous + u32(salt >> 44)) % (1 << 20)
}

// What the five bits that leave the top of a remainder come back as.
const carries: [Bits; 32] = tabulate_carries()

fn tabulate_carries() -> [Bits; 32] {
  var table = [Bits(0); 32]
  for top in 0..32 {
    var bits = u32(top) << 20
    for place in reverse 0..5 {
      if (bits >> (20 + place)) == 1 { bits ^= polynomial << place }
    }

    table[top] = bits
  }

  table
}

// Makes room for one more symbol.
inline fn shift(bits: Bits) -> Bits {
  claim result == check_format.shifted(bits) by bits

  ((bits & 0x7fff) << 5) ^ carries[bits >> 15]
}

// What's left when `start`, followed by these symbols, is divided by the polynomial.
pub fn remainder(start: Bits, symbols: [Symbol]) -> Bits {
  claim result == check_format.remainder(start, symbols)

  var bits = start
  for symbol in symbols { bits = shift(bits) ^ u32(symbol) }
  bits
}

// Returns the check that gives a line a remainder of zero, or of the mark if it's the last line.
pub fn for_line(start: Bits, symbols: [Symbol], is_last: Bool) -> Bits {
  claim result == check_format.check_for(start, symbols, is_last)

  bits = shift(shift(shift(shift(remainder(start, symbols)))))
  if is_last { bits ^ last_mark } else { bits }
}

// Undoes `shift`.
fn unshift(shifted: Bits) -> Bits {
  claim check_format.shifted(result) == shifted by bits

  var bits = shifted
  for _ in 0..5 {
    bits = (if bits % 2 == 1 { bits ^ polynomial } else { bits }) >> 1
  }

  bits
}

// Finds the one symbol of a line that would change its remainder by `difference`. Returns that
// symbol's place, and the bits to flip in it.
pub fn locate(difference: Bits, line_size: Size) -> (Size, Symbol)? {
  claim if result is some((place, bits)) {
    place < line_size and check_format.effect(u32(bits), line_size - 1 - place) == difference
  }

  claim if result is none {
    every after in 0..line_size {
      every bits: Bits {
        if bits < 32 { check_format.effect(bits, after) != difference }
      }
    }
  }

  // A change to a symbol is shifted once for each symbol that comes after it.
  var change = difference
  for after in 0..line_size {
    invariant every bits: Bits {
      (check_format.effect(bits, after) == difference) == (bits == change)
    }

    if change < 32 { return (line_size - 1 - after, Symbol(change)) }
    prove every bits: Bits {
      check_format.effect(bits, after + 1) == check_format.effect(check_format.shifted(bits), after)
    }

    earlier = unshift(change)
    prove every bits: Bits { (check_format.shifted(bits) == change) == (bits == earlier) } by {
      check_lemmas.shifting_loses_nothing(bits, earlier)
    }

    change = earlier
  }

  none
}
