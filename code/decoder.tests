import random
import ../reference/plain

// Without these, a quick reader that gave up on every code would pass all the other tests.

test "a code with no spacing is read where it lies" {
  for size in 0..=130 {
    save = random.new(size).bytes(size)
    expect read_bare(plain.encode(save)) == save
  }
}

test "a code with any one blank after each group is read where it lies" {
  blank = each(" ", "\t", "\r", "\n")
  for size in 0..=130 {
    save = random.new(size).bytes(size)
    code = plain.encode(save)
    spaced = code.bytes.chunks(4).map(group => group.utf8_lossy()).join(blank)
    expect read_spaced(spaced) == save
    if size > 0 and code.size % 4 == 0 { expect read_spaced(spaced + blank) == save }
  }
}
