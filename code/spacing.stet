// The spacing that makes a code easier to copy, and means nothing. A group is four characters, so a
// block of sixty-four takes eighty when each group is followed by a blank.

import masks
import cpu/filters
import cpu/simd
import cpu/simd512
import ../proofs/code/code_lemmas
import ../reference/format
import ../reference/sheet_format
import ./row

const blanks = " \t\r\n"

pub fn has(character: u8) -> Bool { blanks.bytes.has(character) }

// No two blanks have the same low four bits, and those are what a shuffle looks a character up by.
const blanks_by_low_bits: [u8; 64] =
  row.tabulate(k => blanks.bytes.first_where(blank => blank % 16 == k % 16) else 0)

// Returns a bit for each character that isn't a blank.
inline fn not_blank(characters: [u8; 64]) -> u64 {
  claim every k in 0..64 { has_bit(result, k) == not format.is_blank(characters[k]) }

  candidates = simd.shuffle_u8x64(blanks_by_low_bits, characters)
  masks.bitmask_x64(k => characters[k] != candidates[k])
}

// The size of a code that has a space between each group and the next.
pub inline fn spaced_size(symbols: Size) -> Int { symbols + max(symbols - 1, 0) / 4 }

// Puts a space after each group. The short row is first because that takes a cheaper shuffle.
pub inline fn add(characters: [Ascii; 64]) -> [Ascii; 80] {
  claim every k in 0..80 {
    result[k] == if k % 5 == 4 { ' ' } else { characters[k - k / 5] }
  }

  var front = [Ascii(0); 16], back = [Ascii(0); 64]
  for k in 0..16 {
    front[k] = if k % 5 == 4 { ' ' } else { characters[k - k / 5] }
  }

  for k in 0..64 {
    back[k] = if k % 5 == 3 { ' ' } else { characters[(16 + k - (16 + k) / 5) % 64] }
  }

  var spaced = [Ascii(0); 80]
  for k in 0..16 { spaced[k] = front[k] }
  for k in 0..64 { spaced[16 + k] = back[k] }
  spaced
}

inline fn widen(back: [u8; 16]) -> [u8; 64] {
  var wide = [u8(0); 64]
  for k in 0..16 { wide[k] = back[k] }
  wide
}

// The eighty characters of a spaced block, which is loaded in two parts.
pub spec fn joined_at(front: [u8; 64], back: [u8; 16], at: Int) -> u8 {
  require 0 <= at < 80

  if at < 64 { front[at] } else { back[at - 64] }
}

// Undoes `add` for the eighty characters of `front` and `back`.
pub inline fn drop_gaps(front: [u8; 64], back: [u8; 16]) -> [u8; 64] {
  claim every k in 0..64 { result[k] == joined_at(front, back, k + k / 4) }

  rest = widen(back)
  var characters = [u8(0); 64]
  for k in 0..64 {
    characters[k] = if k < 52 { front[(k + k / 4) % 64] } else { rest[(k + k / 4) % 64] }
  }

  characters
}

// `front` and `back` have their gaps in different lanes, so one row can hold them all.
const gap_lanes = masks.bitmask_x64(k => k % 5 == 4 or (k % 5 == 0 and k < 16))

// Returns a bit for each character that `drop_gaps` drops and that isn't a blank.
pub inline fn bad_gaps(front: [u8; 64], back: [u8; 16]) -> u64 {
  claim (result == 0)
    == every group in 0..16 { format.is_blank(joined_at(front, back, 5 * group + 4)) }

  rest = widen(back)
  var gaps = [u8(0); 64]
  for k in 0..64 {
    gaps[k] = if k % 5 == 4 { front[k] } else { rest[k] }
  }

  not_blank(gaps) & gap_lanes
}

// Stores the characters that aren't blank at `to`, leaving out the first `skipped` lanes, and
// returns where they end.
inline fn squeeze(characters: [u8; 64], skipped: Size, edit kept: [u8], to: Size) -> Size {
  require skipped < 64, to + 64 <= kept.size
  claim to <= result <= to + 64 - skipped and kept.size == old kept.size
  claim kept[..result] == (old kept)[..to] + format.without_blanks(characters[skipped..])

  keep = (not_blank(characters) >> skipped) << skipped
  proof selects_all_but_blanks(characters, keep, skipped, 64)
  filters.append_selected_u8(characters, keep, edit kept, to)
}

proof fn selects_all_but_blanks(characters: [u8], keep: u64, skipped: Int, lanes: Int) {
  require characters.size == 64, 0 <= skipped < 64, 0 <= lanes <= 64
  require every k in 0..64 {
    has_bit(keep, k) == (k >= skipped and not format.is_blank(characters[k]))
  }

  decreases lanes
  claim filters.selected(characters, keep, lanes)
    == format.without_blanks(characters[min(skipped, lanes)..lanes])

  if lanes > 0 { selects_all_but_blanks(characters, keep, skipped, lanes - 1) }
}

// Returns the code with no blanks, wherever they were.
pub simd fn remove(code: [u8]) -> List<u8> {
  claim result == format.without_blanks(code)

  simd512.enable()
  var kept = List.filled(code.size + 64, u8(0)), size: Size = 0
  if code.size < 64 {
    var padded = [u8(' '); 64]
    padded[..code.size].copy_from(code)
    prove padded[..code.size] == code
    size = squeeze(padded, 0, edit kept, 0)
  } else {
    // The last block ends with the code, and skips what it shares with the one before.
    for next in 0..code.size by 64 {
      invariant kept[..size] == format.without_blanks(code[..next])

      at = min(next, code.size - 64)
      var block = [u8(0); 64]
      for k in 0..64 { block[k] = code[at + k] }
      proof code_lemmas.blanks_go_in_parts(code[..at + 64], next)
      size = squeeze(block, next - at, edit kept, size)
    }
  }

  kept.truncate(size)
  kept
}

// Returns where a character was typed, given its index in the text with no blanks.
pub fn position_of(typed: [u8], index: Size) -> Size {
  proved require index < format.without_blanks(typed).size
  claim never panics
  claim sheet_format.is_position_of(result, typed, index)

  var seen = 0
  for position, character in typed {
    invariant seen == format.without_blanks(typed[..position]).size and seen <= index

    if has(character) { continue }
    if seen == index { return position }
    seen += 1
  }

  panic("the index came from this text")
}
