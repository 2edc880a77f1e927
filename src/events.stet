// What the history saves about each lift and each mark.
import server/private_rows { Private }
import server/store
import ../share/containers { Condition, Exit, Kind, Note }

pub type Happening =
  | arrived(onto: Text)
  | moved(from: Text, onto: Text)
  | left(from: Text, exit: Exit)
  | loaded(from: Text, plate: Text)
  | marked(condition: Condition, note: Note)
  | corrected(was: Kind)
  | corrected_and_unchecked(was: Kind)
  | loaded_on_order(from: Text, plate: Text, order_id: Text)

pub data Event { number: Text, kind: Kind, happening: Happening, user_id: Text, at: Moment }

// The history shows how each person spent their day, so its rows are private, and this owns them
// all. It owns the orders' references too.
pub const crew = "crew"

pub data EventIndexes { container: store.Index<Text>, order: store.Index<Text> }

pub EventIndexes is store.Indexes<Text, Private<Event>> {
  fn add_keys(edit self, _id: Text, event: Private<Event>) {
    @container.add(event.read_for_index(@container).number)
    if event.read_for_index(@order).happening is :loaded_on_order(_, _, order_id) {
      @order.add(order_id)
    }
  }
}
