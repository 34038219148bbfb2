// Times one pass of each call for codes over the archive, and a plain encoder's beside them.

import worldcode { decode, encode, encode_spaced }
import ../test_programs/archive
import ../test_programs/plain_encoder
import ./stopwatch { time }

fn last_byte(bytes: [u8]) -> Int { bytes.last() else panic("no world is empty") }

fn main() {
  saves = archive.make()
  codes = saves.map(save => encode(save))
  spaced = saves.map(save => encode_spaced(save))

  time("plain encode", saves, save => last_byte(plain_encoder.encode(save)))
  time("encode", saves, save => last_byte(encode(save)))
  time("encode_spaced", saves, save => last_byte(encode_spaced(save)))
  time("decode", codes, code => last_byte(decode(code)))
  time("decode, spaced", spaced, code => last_byte(decode(code)))
}
