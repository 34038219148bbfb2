// Sheets as README.md describes them, in the slowest and most obvious way. This shares nothing with
// the package's sheets but the plain code.

import worldcode { SheetProblem, Suggestion, alphabet }

fn salt(number: Int, size: Int) -> Int {
  var z = u64(64 * number + size) *% 0x9e37_79b9_7f4a_7c15
  z = (z ^ (z >> 30)) *% 0xbf58_476d_1ce4_e5b9
  z = (z ^ (z >> 27)) *% 0x94d0_49bb_1331_11eb
  Int(z >> 44)
}

fn value_of(character: u8) -> Int { alphabet.find(character) else panic("not in the alphabet") }

// `previous` is the check of the line before, as it's written. For the first line it's empty.
pub fn check_of(part: Str, number: Int, previous: Str, is_last: Bool) -> Text {
  var r = 0
  for character in previous.bytes { r = 32 * r + value_of(character) }
  r = (r + salt(number, part.size)) % (1 << 20)

  for character in "{part}####".bytes {
    value = value_of(character)
    for bit in reverse 0..5 {
      r = 2 * r + (value >> bit) % 2
      if r >= 1 << 20 { r ^= 0x1a_80cb }
    }
  }

  if is_last { r ^= 0xf_ffff }

  var check = ""
  for place in [15, 10, 5, 0] { check.push(alphabet[(r >> place) % 32]) }
  check
}

fn pieces(text: Str, size: Size) -> List<Text> {
  text.bytes.chunks(size).map(piece => piece.utf8_lossy())
}

pub fn write(save: [u8]) -> Text {
  if save.is_empty() { return check_of("", 1, "", true) }

  parts = pieces(worldcode.encode(save), 32)
  var lines = List<Text>(), check = ""
  for index, part in parts {
    check = check_of(part, index + 1, check, index + 1 == parts.size)
    lines.push("{pieces(part, 4).join(" ")}  {check}")
  }

  lines.join("\n")
}

pub fn write_numbered(save: [u8]) -> Text {
  var lines = List<Text>()
  for index, line in write(save).lines() { lines.push("{index + 1}: {line}") }
  lines.join("\n")
}

// Whether some save's sheet has this line here, either as its last or with more to come.
fn is_line(line: Str, number: Int, previous: Str, is_last: Bool) -> Bool {
  if line.size < 4 { return false }

  part = line[..line.size - 4]
  if line[part.size..] != check_of(part, number, previous, is_last) { return false }
  if not is_last { return part.size == 32 }
  _ = worldcode.decode(part) catch _ { return false }
  number == 1 or part != ""
}

// Tries every character at every place.
fn suggest(line: Str, number: Int, previous: Str, positions: [Size]) -> Suggestion? {
  for place in 0..line.size {
    for character in alphabet.chars {
      changed = "{line[..place]}{character}{line[place + 1..]}"
      if [true, false].any(is_last => is_line(changed, number, previous, is_last)) {
        return Suggestion { position: positions[place], character }
      }
    }
  }

  none
}

// Of all the digits before a colon, how many are the lines' own, if `count` characters came first.
fn own_digits(digits: [Char], count: Int, follows_number: Bool) -> Size {
  room = 36 - count % 36
  symbols = digits.find_where(digit => digit is not '3' | '4' | '7' | '9') else digits.size

  // Strays that fill up a line are its own, if the next line's true number is left. A line that's
  // begun, if only by its number, may have had some added.
  if symbols < room and Text.from_chars(digits).strip_suffix("{count / 36 + 2}") is some(line) {
    is_begun = room < 36 or follows_number
    if line.size == room or (is_begun and line.size > room) { return line.size }
  }

  most = min(symbols, digits.size - 1)

  // They go to the last line's end that they can reach. If there's none, they stay in their line.
  for own in reverse 0..=most {
    if (count + own) % 36 == 0 { return own }
  }

  most
}

// The same, if all that's left of the text would then be empty rows with their true numbers. `rest`
// is the text from the colon on.
fn digits_before_empty_rows(digits: [Char], count: Int, rest: [Char]) -> Size? {
  numbers = Text.from_chars(rest.filter(character => character is not ' ' | '\t' | '\r' | '\n'))
  for own in 0..digits.size {
    lines = (count + own).ceil_div(36)
    rows = List.filled_by(numbers.count(":"), row => "{lines + 1 + row}:").join("")
    if Text.from_chars(digits[own..]) + numbers != rows { continue }

    // Fewer than four digits aren't a line by themselves.
    last_line = (count + own) % 36
    return if last_line < 4 and last_line <= own { own - last_line } else { own }
  }

  none
}

// After a whole sheet, a stray among the digits before the empty rows comes under the rule for
// other numbers. `count` characters came before those digits.
fn start_of_wrong_number(kept: [(Size, Char)], digits: [Char], count: Int) -> Size? {
  stray = try kept.find_where(((_, character)) => not alphabet.char_list().has(character))
  if stray < count or own_digits(digits[stray - count..], stray, true) > 0 { return none }
  if read_lines(kept[..stray]) is :save(_) { stray } else { none }
}

// Each character that's neither a blank nor in a line number, with its position.
fn without_numbers(typed: Str) -> List<(Size, Char)> {
  var kept = List<(Size, Char)>(), digits = List<Char>(), numbered_at: Int? = none
  characters = typed.char_list()
  for position, character in characters {
    if character is ' ' | '\t' | '\r' | '\n' { continue }
    if character == ':' and not digits.is_empty() {
      count = kept.size - digits.size
      if digits_before_empty_rows(digits, count, characters[position..]) is some(own) {
        kept.truncate(count + own)
        if start_of_wrong_number(kept, digits, count) is some(start) { kept.truncate(start) }
        break
      }

      kept.truncate(count + own_digits(digits, count, numbered_at == count))
      numbered_at = kept.size
    } else {
      kept.push((position, character))
    }

    if character is '0'..='9' { digits.push(character) } else { digits.clear() }
  }

  kept
}

pub type Answer = save(List<u8>) | problem(SheetProblem)

pub fn read(typed: Str) -> Answer { read_lines(without_numbers(typed)) }

fn read_lines(kept: [(Size, Char)]) -> Answer {
  var bare = "", positions = List<Size>()
  for (position, character) in kept {
    if not alphabet.char_list().has(character) {
      return :problem(:stray_character(position, character))
    }

    bare.push_char(character)
    positions.push(position)
  }

  lines = pieces(bare, 36)
  var code = "", previous = "", has_ended = false
  for index, line in lines {
    (number, start) = (index + 1, positions[36 * index])
    if has_ended { return :problem(:wrong_line(number, start, none)) }

    has_ended = is_line(line, number, previous, true)
    if not has_ended and not is_line(line, number, previous, false) {
      suggestion = suggest(line, number, previous, positions[36 * index..])
      return :problem(:wrong_line(number, start, suggestion))
    }

    code.add(line[..line.size - 4])
    previous = line[line.size - 4..]
  }

  if not has_ended { return :problem(:missing_line(lines.size + 1)) }
  :save(worldcode.decode(code) catch _ { panic("right lines make a code") })
}
