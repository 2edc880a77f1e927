// Container numbers, as ISO 6346 has them: four letters, six digits and a check digit. They're kept
// in capitals with no spaces, so that one container can't go by two spellings.

pub table NumberProblem | advice: Str {
  malformed             | "Enter four letters and seven digits, as in CSQU 305438 3."
  wrong_category        | "The fourth letter has to be U, J or Z."
  wrong_check_digit     | "The last digit doesn't fit the rest. Read the number off the doors again."
}

// Reads a number as someone might type it, such as "csqu 305438-3".
pub fn parse(typed: Str) -> Text {
  claim succeeds == is_valid(compact(typed))
  claim if succeeds { result == compact(typed) }

  number = compact(typed)
  if not is_well_formed(number) { fail NumberProblem.malformed }

  // The check digit can't tell an A or a K from a U.
  if number[3] is not 'U' | 'J' | 'Z' { fail NumberProblem.wrong_category }
  if with_check_digit(number.first_bytes(10)) != number { fail NumberProblem.wrong_check_digit }
  number
}

pub spec fn is_valid(number: Str) -> Bool {
  number.size == 11
    and number.bytes[..3].all(it => it is 'A'..='Z')
    and number.bytes[3] is 'U' | 'J' | 'Z'
    and number.bytes[4..].all(it => it is '0'..='9')
    and with_check_digit(number.first_bytes(10)) == number
}

pub fn compact(typed: Str) -> Text {
  with_plain_spaces(typed).trim().replace(" ", "").upper_ascii()
}

// A pasted number may have a tab, a no-break space, or a typesetter's hyphen or dash.
const separators: List<Text> = ["-", "\t", "\u{a0}", "\u{2010}", "\u{2011}", "\u{2013}"]

pub fn with_plain_spaces(typed: Str) -> Text {
  var plain = Text(typed)
  for separator in separators { plain = plain.replace(separator, " ") }
  plain
}

// Spaces a number as it's painted on the doors.
pub fn spaced(number: Str) -> Text {
  if not is_well_formed(number) { return number }
  "{number[..4]} {number[4..10]} {number[10..]}"
}

fn is_well_formed(number: [u8]) -> Bool {
  number.size == 11
    and number[..4].all(it => it is 'A'..='Z')
    and number[4..].all(it => it.is_digit())
}

// `start` is a number's four letters and six digits.
pub fn with_check_digit(start: Str) -> Text {
  var sum = 0
  for _, character in reverse start.bytes { sum = (sum * 2 + value_of(character)) % 11 }
  "{start}{sum % 10}"
}

// The letters count up from 10, skipping the multiples of 11.
fn value_of(character: u8) -> Int {
  match character {
    'A' => 10
    'B'..='K' => Int(character - 'B') + 12
    'L'..='U' => Int(character - 'L') + 23
    'V'..='Z' => Int(character - 'V') + 34
    else => Int(character - '0')
  }
}
