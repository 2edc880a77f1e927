// A table's search reads its rows' fields, and not what its cells draw.
import fields

// `wording` is what the cells show of a record in other words than its fields have. A column
// names it in `also_shows`, so that the search reads it.
pub data Worded<T> { record: T, wording: Text }

pub Worded<T: fields.Fields> is fields.Fields

// A size has a prime, a keyboard has an apostrophe, and a phone makes that a curly one.
pub fn with_plain_apostrophes(text: Str) -> Text {
  text.replace("′", "'").replace("\u{2018}", "'").replace("\u{2019}", "'")
}
