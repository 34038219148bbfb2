// Tries what a player could get wrong, on codes of every length up to a few blocks. codes.stet
// calls this, so that it runs on the processor's real vector instructions.

import random
import worldcode { Problem, alphabet }

const longest = 200

// `decode` has a reader for each of the first two, and squeezes the blanks out of the others.
type Layout = bare | spaced | with_crlf | indented

fn lay_out(code: Str, layout: Layout) -> Text {
  groups = code.bytes.chunks(4).map(group => group.utf8_lossy())
  match layout {
    :bare => code
    :spaced => groups.join(" ")
    :with_crlf => groups.join("\r\n") + "\r\n"
    :indented => "\t{code}"
  }
}

fn any_symbols(count: Size) -> Text {
  var rng = random.new(count), code = ""
  for _ in 0..count { code.push(alphabet[rng.below(32)]) }
  code
}

fn check_refused(typed: Str, expected: Problem) {
  _ = worldcode.decode(typed) catch problem {
    if problem == expected { return }
    panic("'{typed}' should get \"{expected}\", but got \"{problem}\"")
  }

  panic("'{typed}' should get \"{expected}\", but was accepted")
}

// Tries each last symbol. The bits that are left after the last whole byte have to be zeros, and
// fewer than a symbol's five.
pub fn check_lengths_and_endings() {
  for size in 1..=longest {
    spare_bits = 5 * size % 8
    for last in 0..32 {
      code = any_symbols(size - 1) + alphabet[last..last + 1]
      for layout in Layout.all {
        typed = lay_out(code, layout)
        if spare_bits >= 5 {
          check_refused(typed, :wrong_length(size))
        } else if last % (1 << spare_bits) != 0 {
          check_refused(typed, :wrong_ending(typed.trim_end().size - 1))
        } else if worldcode.encode(worldcode.decode(typed)) != code {
          panic("'{typed}' was read as a save that has another code")
        }
      }
    }
  }
}

// Every ASCII character that doesn't belong, and some of two, three and four bytes.
fn all_strays() -> List<Char> {
  var strays: List<Char> = ['\u{a0}', 'é', '\u{410}', '\u{2003}', '🌍']
  for byte in u8(0)..128 {
    if not alphabet.has(byte) and not " \t\r\n".has(byte) { strays.push(Char(byte)) }
  }

  strays
}

// Types each stray in place of each character, the blanks too. A code that ends in zeros has no
// other fault unless its length is wrong, so a reader that missed the stray would accept it.
pub fn check_strays() {
  strays = all_strays()
  for size in 1..=longest {
    for layout in Layout.all {
      typed = lay_out(any_symbols(size - 1) + "#", layout)
      for at in 0..typed.size {
        for stray in strays {
          check_refused("{typed[..at]}{stray}{typed[at + 1..]}", :stray_character(at, stray))
        }
      }
    }
  }
}
