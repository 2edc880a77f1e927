// Phrases that several screens use.
import ../../share/containers { Kind }
import ../../src/lines { Line }
import ../../src/trucks { TruckOrder }

pub fn depth(lifts: Int) -> Text {
  if lifts == 0 { "on top" } else { "{lifts.with_noun("lift", "lifts")} down" }
}

pub fn kind_name(kind: Kind, shipping_lines: [Line]) -> Text {
  line = shipping_lines.first_where(it => it.code == kind.line)?.name else kind.line
  "{line} {kind.size.label}"
}

pub fn order_name(order: TruckOrder) -> Text? {
  match order {
    :hidden => none
    :no_order => "No order"
    :reference(reference) => reference
  }
}
