// Phrases that several screens use.

pub fn depth(lifts: Int) -> Text {
  if lifts == 0 { "on top" } else { "{lifts.with_noun("lift", "lifts")} down" }
}
