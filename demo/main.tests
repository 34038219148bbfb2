import system { FakeStdout }

fn loaded(typed: Str) -> (u8, Text) {
  var stdout = FakeStdout.new()
  status = with Console = edit stdout { load(typed) }
  (status, stdout.out.utf8_lossy())
}

test "the island's code draws the island" {
  code = worldcode.encode_spaced(save_map(island))
  expect code == "##BM ###9 EBBH #9NZ N93# CBWN ###9 BM##"
  expect loaded(code) == (0, island.map(row => "{row}\n").join(""))
}

test "a typo is pointed at" {
  expect loaded("##BM E8BH")
    == (1, "##BM E8BH\n      ^\ncharacter 7, '8', doesn't belong in a code\n")
}

test "a typo is pointed at in a code of several lines" {
  (_, output) = loaded("##BM ###9\nE8BH #9NZ\nN93# CBWN")
  [.., shown, pointer, _] = output.lines() else panic("too few lines")
  expect shown.get(pointer.size - 1) == '8'
}
