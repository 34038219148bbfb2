import codec
import random
import ./proved
import ./test/helpers/slips { Slip, after_each }

test "a known save has a known code" {
  expect encode([]) == ""
  expect encode([0x08, 0x86, 0x42, 0x98, 0xe8]) == "%3479=?@"

  // Its symbols count from 0 to 31.
  counting = codec.from_hex("00443214c74254b635cf84653a56d7c675be77df") else panic("not hex")
  expect encode(counting) == alphabet
}

test "a save of each length up to five blocks gets the plain encoder's code" (seed: u32) {
  var rng = random.new(seed)
  for size in 0..=200 {
    save = rng.bytes(size)
    expect encode(save) == plain.encode(save)
  }
}

test "each bit of a whole and a partial block lands where the plain encoder puts it" {
  size = each(39, 79)
  for bit in 0..8 * size {
    var save = List.filled(size, u8(0))
    save[bit / 8] = u8(1) << (bit % 8)
    expect encode(save) == plain.encode(save)
  }
}

test "decoding gives back the save" (save: List<u8>) {
  expect proved.decoding_gives_back_the_save(save)
}

test "decoding gives back a save of each length up to five blocks" (seed: u32) {
  var rng = random.new(seed)
  for size in 0..=200 {
    for save in [rng.bytes(size), List.filled(size, u8(0)), List.filled(size, u8(0xff))] {
      expect decode(encode(save)) == save
    }
  }
}

test "a stray character is reported wherever it is, in a whole block or a partial one" {
  stray = each('O', '0', 'I', '1', 'a', '-', '\u{0}', '\u{7f}', 'é', '\u{410}', '🌍')
  code = encode(random.new(1).bytes(each(22, 87)))
  for at in 0..code.size {
    expect decode("{code[..at]}{stray}{code[at + 1..]}") fails :stray_character(at, stray)
  }
}

test "the first stray character is reported before any other problem" {
  expect decode("AO0") fails :stray_character(1, 'O')
  expect decode("{alphabet}1{alphabet}0") fails :stray_character(32, '1')
}

test "a code of a length that no save has is refused" {
  size = each(1, 3, 6, 9, 30, 33, 35, 38, 62, 65, 158)
  expect decode("#".repeat(size)) fails :wrong_length(size)
}

test "of all the last symbols, only those that an encoder writes are accepted" {
  (size, spare_bits) = each(
    (2, 2),
    (4, 4),
    (5, 1),
    (7, 3),
    (31, 3),
    (32, 0),
    (34, 2),
    (63, 3),
    (64, 0),
    (66, 2),
    (164, 4),
  )
  for symbol in 0..32 {
    code = "Z".repeat(size - 1) + alphabet[symbol..symbol + 1]
    if symbol % (1 << spare_bits) == 0 {
      expect encode(decode(code)) == code
    } else {
      expect decode(code) fails :wrong_ending(size - 1)
    }
  }
}

test "a spaced code has groups of four, with no space at either end" {
  expect encode_spaced([]) == ""
  expect encode_spaced([0xff]) == "ZW"
  expect encode_spaced([0x08, 0x86, 0x42, 0x98, 0xe8]) == "%347 9=?@"
  expect encode_spaced([0x08, 0x86, 0x42, 0x98, 0xe8, 0xff]) == "%347 9=?@ ZW"
}

test "a spaced code is the plain one with spaces, and gives back the save" (seed: u32) {
  var rng = random.new(seed)
  for size in 0..=130 {
    save = rng.bytes(size)
    groups = plain.encode(save).bytes.chunks(4).map(group => group.utf8_lossy())
    expect encode_spaced(save) == groups.join(" ")
    expect decode(encode_spaced(save)) == save
  }
}

test "spacing anywhere in a code changes nothing" {
  blank = each(" ", "\t", "\r\n", " ".repeat(40))
  save = random.new(2).bytes(47)
  code = encode(save)
  for at in 0..=code.size { expect decode(code[..at] + blank + code[at..]) == save }
  expect decode(blank) == []
}

test "a position counts the spacing that the player typed" {
  expect decode("%347 9O?@") fails :stray_character(6, 'O')
  expect decode("%347\r\n\u{a0}9=?@") fails :stray_character(6, '\u{a0}')
  expect decode(" Z Z \n") fails :wrong_ending(3)
  expect decode("### ###") fails :wrong_length(6)
}

fn outcome(attempt: fn() -> List<u8> fails Problem) -> (List<u8>?, Problem?) {
  save = attempt() catch problem { return (none, problem) }
  (save, none)
}

test "a slip at any place in a spaced code gets the plain decoder's answer" {
  code = encode_spaced(random.new(3).bytes(each(22, 40, 87)))
  typed = each("", " ", "\n", "\r\n", "#", "Z", "0", ")", "\u{0}", "\u{b}", "\u{a0}")
  for at in 0..=code.size {
    for slipped in [code[..at] + typed + code[min(at + 1, code.size)..], code[..at] + typed] {
      expect outcome(() => decode(slipped)) == outcome(() => plain.decode(slipped))
    }
  }
}

test "a mistyped code gets the plain decoder's answer" (seed: u32, size: u8, slips: List<Slip>) {
  original = random.new(seed).bytes(size)
  for code in after_each(slips, each(encode(original), encode_spaced(original))) {
    (save, problem) = outcome(() => decode(code))
    expect (save, problem) == outcome(() => plain.decode(code))

    // Whatever is accepted is the one code of that save.
    if save is some(bytes) { expect encode(bytes) == code.words().list().join("") }
  }
}
