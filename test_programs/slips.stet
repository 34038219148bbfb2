// Counts how often a slip that a sheet only catches by chance loads a wrong world.

import random
import worldcode { alphabet, decode_sheet, encode_sheet }

const worlds_of_each_kind = 10_000
const tries_for_each_world = 35

// Five in a million. Where the true rate is one in a million, few seeds would give more.
const most_allowed = 5

type World = zeros | sparse | noise

// A slip is made on a sheet with no blanks, in units of a character, a group or a line.
table Slip         | unit: Size {
  skip_character   | 1
  skip_group       | 4
  skip_line        | 36
  double_character | 1
  double_group     | 4
  double_line      | 36
  exchange_groups  | 4
  exchange_lines   | 36
  mix_lines        | 36
  cut_off          | 1
  garble_line      | 36
}

fn make_world(kind: World, size: Size, edit rng: random.Rng) -> List<u8> {
  match kind {
    :zeros => List.filled(size, u8(0))
    :sparse => List.filled_by(size, _ => if rng.below(10) == 0 { u8(1) << rng.below(8) } else { 0 })
    :noise => rng.bytes(size)
  }
}

fn bare_sheet(save: [u8]) -> List<u8> {
  encode_sheet(save).bytes.filter(byte => not byte.is_space())
}

fn make_slip(slip: Slip, sheet: [u8], other: [u8], edit rng: random.Rng) -> List<u8> {
  units = sheet.size.ceil_div(slip.unit)
  at = slip.unit * rng.below(units - 1)
  later = at + slip.unit * (1 + rng.below(units - 1 - at / slip.unit))
  (end, later_end) = (at + slip.unit, min(later + slip.unit, sheet.size))
  match slip {
    :skip_character | :skip_group | :skip_line => concat([sheet[..later], sheet[later_end..]])
    :double_character | :double_group | :double_line => concat([sheet[..end], sheet[at..]])
    :exchange_groups | :exchange_lines => concat([
      sheet[..at],
      sheet[later..later_end],
      sheet[end..later],
      sheet[at..end],
      sheet[later_end..],
    ])
    :mix_lines => concat([sheet[..later], other[later..]])
    :cut_off => copy sheet[..later]
    :garble_line => {
      var typed = copy sheet
      for _ in 0..8 { typed[at + rng.below(slip.unit)] = alphabet[rng.below(32)] }
      typed
    }
  }
}

fn count_wrong_worlds(slip: Slip, edit rng: random.Rng) -> Int {
  var count = 0
  for kind in World.all {
    for _ in 0..worlds_of_each_kind {
      save = make_world(kind, 21 + rng.below(200), edit rng)

      // The other sheet is of the same world, a few moves later.
      var moved = copy save
      for _ in 0..6 { moved[rng.below(moved.size)] ^= u8(1) << rng.below(8) }

      (sheet, other) = (bare_sheet(save), bare_sheet(moved))
      for _ in 0..tries_for_each_world {
        typed = make_slip(slip, sheet, other, edit rng).utf8_lossy()
        loaded = decode_sheet(typed) catch _ { continue }

        // Some slips change nothing, and two sheets may start with the same lines.
        if loaded != save and loaded != moved { count += 1 }
      }
    }
  }

  count
}

fn main() {
  var rng = random.new(2027)
  tries = World.all.size * worlds_of_each_kind * tries_for_each_world
  for slip in Slip.all {
    count = count_wrong_worlds(slip, edit rng)
    Console.print("{slip.name.pad_end(17)} {count} of {tries.with_commas()} loaded a wrong world")
    if count > most_allowed { panic("too many slips got through") }
  }

  Console.print("every kind of slip was nearly always caught")
}
