// Phrases that several screens use.
import ../../share/containers { Kind }
import ../../src/lines { Line }

pub fn depth(lifts: Int) -> Text {
  if lifts == 0 { "on top" } else { "{lifts.with_noun("lift", "lifts")} down" }
}

pub fn kind_name(kind: Kind, shipping_lines: [Line]) -> Text {
  line = shipping_lines.first_where(it => it.code == kind.line)?.name else kind.line
  "{line} {kind.size.label}"
}
