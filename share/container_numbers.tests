// CSQU 305438 3 is the standard's own example.
expect parse("CSQU3054383") == "CSQU3054383"
expect parse(" csqu 305438-3 ") == "CSQU3054383"
expect spaced("CSQU3054383") == "CSQU 305438 3"

// These have the first and last letter of each run of values, and a remainder of 10.
expect with_check_digit("ABKU000001") == "ABKU0000016"
expect with_check_digit("LVZU999999") == "LVZU9999991"
expect with_check_digit("TSTU000002") == "TSTU0000020"

test "a slip in a letter or a digit is noticed" {
  expect parse(
    each("CSQU3054384", "CSQU3504383", "CSOU3054383")
  ) fails NumberProblem.wrong_check_digit
}

test "anything but four letters and seven digits is refused" {
  typed = each("", "CSQU305438", "CSQU30543833", "CSQ13054383", "CSQUO054383", "CSÜ3054383")
  expect parse(typed) fails NumberProblem.malformed
}

test "a number reads back from how it's shown" (serial: u16) {
  number = with_check_digit("TSTU{Int(serial).zero_pad(6)}")
  expect parse(spaced(number)) == number
}
