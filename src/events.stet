// What the history saves about each lift and each mark.
import server/private_rows { Private }
import server/store
import ../share/containers { Condition, Exit, Kind, Note }

// This is saved, and the history is never altered, so a case keeps the form that it was first
// released with. That's why a load and a correction have two cases each.
// - `loaded` dates from before orders, and is still what's saved for a truck that has none. Other
//   files see only a TruckLoad, which stands for either it or `loaded_on_order`.
// - `corrected` left the container's mark as it was. `corrected_and_unchecked` came with the rule
//   that a ready one becomes unchecked, so an entry from before then may have left one ready.
pub type Happening =
  | arrived(onto: Text)
  | moved(from: Text, onto: Text)
  | left(from: Text, exit: Exit)
  | loaded(from: Text, plate: Text)
  | marked(condition: Condition, note: Note)
  | corrected(was: Kind)
  | corrected_and_unchecked(was: Kind)
  | loaded_on_order(from: Text, plate: Text, order_id: Text)

// `order_id` is the order that the truck was checked in on, if any.
pub data TruckLoad { from: Str, plate: Str, order_id: Str? }

pub fn TruckLoad.as_saved(self) -> Happening {
  match @order_id {
    some(id) => :loaded_on_order(@from, @plate, id)
    none => :loaded(@from, @plate)
  }
}

// The store's rules check a load through this, so it mustn't call `as_saved`.
pub fn Happening.as_load(self) -> TruckLoad? {
  match self {
    :loaded(from, plate) => TruckLoad { from, plate, order_id: none }
    :loaded_on_order(from, plate, order_id) => TruckLoad { from, plate, order_id }
    else => none
  }
}

pub data Event { number: Text, kind: Kind, happening: Happening, user_id: Text, at: Moment }

// The history shows how each person spent their day, so its rows are private, and this owns them
// all. It owns the orders' references too.
pub const crew = "crew"

pub data EventIndexes { container: store.Index<Text>, order: store.Index<Text> }

pub EventIndexes is store.Indexes<Text, Private<Event>> {
  fn add_keys(edit self, _id: Text, event: Private<Event>) {
    @container.add(event.read_for_index(@container).number)
    if event.read_for_index(@order).happening is :loaded_on_order(_, _, order_id) {
      @order.add(order_id)
    }
  }
}
