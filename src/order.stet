// A line's release order as it's saved.
import server/private_rows { Private }
import server/store
import ../share/container_numbers { compact }
import ../share/containers { Kind }

pub type Quantity = Int where 0 <= it <= 999, "Enter a quantity from 0 to 999."

// A reference is enough to collect a container, so it's private to the crew. `loaded` counts the
// order's entries in the history, and `revision` the changes to its quantity.
pub data Order {
  kind: Kind,
  reference: Private<Text>,
  quantity: Quantity,
  loaded: Int = 0,
  revision: Int = 0,
} where 0 <= loaded <= quantity

pub fn Order.left(self, waiting: Int) -> Int { @quantity - @loaded - waiting }

// With all of them loaded, none can be left or waiting.
pub fn Order.is_finished(self) -> Bool { @loaded == @quantity }

pub data OrderIndexes { reference: store.Index<(Text, Text, Text)>, is_finished: store.Index<Bool> }

// The store refuses any change that would leave two orders with one reference, line and size.
pub OrderIndexes is store.Indexes<Text, Order> {
  fn add_keys(edit self, _id: Text, order: Order) {
    @reference.add_unique(full_name(order.reference.read_for_index(@reference), order.kind))
    @is_finished.add(order.is_finished())
  }
}

pub fn full_name(reference: Str, kind: Kind) -> (Text, Text, Text) {
  (reference, kind.line, kind.size.name)
}

// Reads a reference as someone might type it, such as "bk-100 a".
pub fn parse_reference(typed: Str) -> Text? {
  reference = compact(typed)
  fits = 1 <= reference.size <= 20 and reference.bytes.all(it => it is 'A'..='Z' | '0'..='9')
  if fits { reference } else { none }
}
