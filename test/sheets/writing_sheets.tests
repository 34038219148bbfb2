// Writing sheets, with line numbers and without.

import random
import worldcode { encode_numbered_sheet, encode_sheet }
import ../helpers/sheet_model
import ../helpers/sheets { counting_sheet, unnumbered_counting_sheet }

// These were worked out by another program. Sheets on paper depend on their never changing.
test "a known save has a known sheet" {
  expect encode_sheet([]) == "34H="
  expect encode_sheet("my world") == "ENWK #XVG FAP= @  9SWP"
  expect unnumbered_counting_sheet() == """
    ###H 7#R7 #M4# F3#A %@9H R4@F %W@% 37HL  YT=R
    3HBJ D9RR 47E% P?#X 4RGK #@A3 7DK3 BAJ?  AMP9
    9#MK MBSD 9MQ3 YD%J =@SL @EAP =WW4 KFJV  #AX%
    ?HYL WGT# @9%7 =J39 @S4M HKBB AE=7 TLKG  @HLJ
    B%@N 7MTM BNC9 FP3S CAEN RQBY CXH= 3RL4  VK3?
    """
  expect encode_sheet(List.filled(100, u8(0))) == """
    #### #### #### #### #### #### #### ####  4RPV
    #### #### #### #### #### #### #### ####  YA3?
    #### #### #### #### #### #### #### ####  SBSE
    #### #### #### #### #### #### #### ####  R3YW
    #### #### #### #### #### #### #### ####  FQLL
    """
}

fn line_sizes(save_size: Size) -> List<Int> {
  encode_sheet(List.filled(save_size, u8(7))).split('\n').map(line => line.size)
}

test line_sizes {
  0   => [4]
  8   => [22]
  20  => [45]
  21  => [45, 8]
  100 => [45, 45, 45, 45, 45]
}

test "a save of each length up to six lines gets the model's sheet" (seed: u32) {
  var rng = random.new(seed)
  for size in 0..=120 {
    save = rng.bytes(size)
    expect encode_sheet(save) == sheet_model.write(save)
    expect encode_numbered_sheet(save) == sheet_model.write_numbered(save)
  }
}

test "a known save has a known numbered sheet" {
  expect encode_numbered_sheet([]) == "1: 34H="
  expect encode_numbered_sheet("my world") == "1: ENWK #XVG FAP= @  9SWP"

  counting = counting_sheet()
  expect counting.size == 244
  expect counting == """
    1: ###H 7#R7 #M4# F3#A %@9H R4@F %W@% 37HL  YT=R
    2: 3HBJ D9RR 47E% P?#X 4RGK #@A3 7DK3 BAJ?  AMP9
    3: 9#MK MBSD 9MQ3 YD%J =@SL @EAP =WW4 KFJV  #AX%
    4: ?HYL WGT# @9%7 =J39 @S4M HKBB AE=7 TLKG  @HLJ
    5: B%@N 7MTM BNC9 FP3S CAEN RQBY CXH= 3RL4  VK3?
    """
}

test "line numbers aren't padded" {
  sheet = encode_numbered_sheet(List.filled(201, u8(0)))
  expect sheet.size == 503
  expect sheet.lines()[9].starts_with("10: ####")
  expect sheet.lines().last() == "11: ##  H==J"

  long_save = List.filled(2001, u8(7))
  expect encode_numbered_sheet(long_save) == sheet_model.write_numbered(long_save)
}
