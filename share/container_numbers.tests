// CSQU 305438 3 is the standard's own example.
expect parse("CSQU3054383") == "CSQU3054383"
expect parse(" csqu 305438-3 ") == "CSQU3054383"
expect spaced("CSQU3054383") == "CSQU 305438 3"

// These have the first and last letter of each run of values, and a remainder of 10.
expect with_check_digit("ABKU000001") == "ABKU0000016"
expect with_check_digit("LVZU999999") == "LVZU9999991"
expect with_check_digit("TSTU000002") == "TSTU0000020"

test "a slip in a letter or a digit is noticed" {
  expect parse(
    each("CSQU3054384", "CSQU3504383", "CSOU3054383")
  ) fails NumberProblem.wrong_check_digit
}

test "anything but four letters and seven digits is refused" {
  typed = each("", "CSQU305438", "CSQU30543833", "CSQ13054383", "CSQUO054383", "CSÜ3054383")
  expect parse(typed) fails NumberProblem.malformed
}

test "a number reads back from how it's shown" (serial: u16) {
  number = with_check_digit("TSTU{Int(serial).zero_pad(6)}")
  expect parse(spaced(number)) == number
}

// A character's value is its position here.
const alphabet = "0123456789A_BCDEFGHIJK_LMNOPQRSTU_VWXYZ"

// This is written from the standard, since the claims use the code's own check digit.
fn fits_the_standard(number: [u8]) -> Bool {
  values = number.map(it => alphabet.bytes.find(it) else panic("it's a letter or a digit"))
  sum = List.filled_by(10, place => values[place] * Int(2).pow(place)).sum()
  values[..3].all(it => it >= 10)
    and "UJZ".bytes.has(number[3])
    and values[4..].all(it => it < 10)
    and sum % 11 % 10 == values[10]
}

test "whatever is typed at any place in a number, it's accepted just if the standard allows it" (
  owner: [u8; 3],
  serial: u32,
) {
  letters = owner.map(it => 'A' + it % 26).utf8_lossy()
  number = with_check_digit("{letters}U{(Int(serial) % 1_000_000).zero_pad(6)}")
  expect fits_the_standard(number)
  for place in 0..number.size {
    for character in alphabet.replace("_", "").bytes {
      typed: Text = "{number[..place]}{Char(character)}{number[place + 1..]}"
      is_accepted = (parse(typed) == typed) catch _ { false }
      expect is_accepted == fits_the_standard(typed)
    }
  }
}
