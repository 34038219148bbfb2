test "codes worked by hand" {
  expect encode([]) == ""
  expect encode([0x00]) == "##"
  expect encode([0xff]) == "ZW"                                // 11111 111(00)
  expect encode([0x08, 0x86, 0x42, 0x98, 0xe8]) == "%3479=?@"  // The symbols 1 to 8.
}

// The bits are grouped as in base32, so RFC 4648's examples are a reference from outside.
fn from_base32(text: Str) -> Text {
  var code = ""
  for letter in text.bytes {
    code.push(alphabet["ABCDEFGHIJKLMNOPQRSTUVWXYZ234567".find(letter) else panic("not base32")])
  }

  code
}

test "the examples of RFC 4648, in this alphabet" {
  expect encode("f") == from_base32("MY")
  expect encode("fo") == from_base32("MZXQ")
  expect encode("foo") == from_base32("MZXW6")
  expect encode("foob") == from_base32("MZXW6YQ")
  expect encode("fooba") == from_base32("MZXW6YTB")
  expect encode("foobar") == from_base32("MZXW6YTBOI")
}

test "the alphabet has thirty-two different keyboard characters" {
  expect alphabet.size == 32
  expect Set.of(alphabet.bytes).size == 32
  expect alphabet.bytes.all(character => character is '!'..='~')
}

// The alphabet has both D and Q, so this takes them to differ. README.md says so.
test "no two characters of the alphabet look alike" {
  lookalikes = each("0OoQ", "0OoD", "1Il|!", "2Z", "5S$", "6Gb", "8B&", "9gq", "UV", "+T", "*X")
  expect lookalikes.bytes.count(character => alphabet.has(character)) <= 1
}

test "decoding undoes encoding" (save: List<u8>) { expect decode(encode(save)) == save }

test "spacing is skipped, but counts toward a position" {
  expect decode(" %347\t9=\r\n?@ ") == [0x08, 0x86, 0x42, 0x98, 0xe8]
  expect decode("%347 9O?@") fails :stray_character(6, 'O')
  expect decode("Z Z ") fails :wrong_ending(2)
}

test "what no encoder writes is refused" {
  expect decode("Zé0") fails :stray_character(1, 'é')
  expect decode("#") fails :wrong_length(1)
  expect decode("###") fails :wrong_length(3)
  expect decode("### ###") fails :wrong_length(6)
  expect decode("#%") fails :wrong_ending(1)
}
