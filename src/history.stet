// Who did what to which container, and when.
import fields
import server/backend { Tx, User }
import server/private_rows { Private }
import ../share/containers { Kind }
import ./access
import ./account
import ./events { Event, Happening, TruckLoad, crew }
import ./stack { Container }
import ./state { State }

// This is as many as the page's table shows at once.
const page_size = 25

pub data Entry { key id: Text, number: Text, kind: Kind, what: Text, who: Text, at: Moment }

pub Entry is fields.Fields

// `next` is what to pass as `before` for the older entries, if there are any.
pub data HistoryPage { entries: List<Entry>, next: Text? }

pub fn record(edit db: State, edit tx: Tx, container: Container, take happening: Happening) {
  Container { number, kind, .. } = container
  event = Event { number, kind, happening, user_id: tx.user_id, at: tx.now }
  db.history.insert(tx.new_id(), Private(crew, event))
}

// Gives the newest entries first, for one container or for all of them.
export query latest(user: User, db: State, number: Text?, before: Text?) -> HistoryPage {
  access.permit(user.role, :read_history)
  cursor = before else ""
  page = if number is some(wanted) {
    own = db.history.all_with_key(it => it.container, wanted)
    own.reversed().page(cursor, page_size, (id, stored) => entry(db, user, id, stored))
  } else {
    db.history.all().reversed().page(cursor, page_size, (id, stored) => entry(db, user, id, stored))
  }

  HistoryPage { entries: page.items, next: page.next }
}

fn entry(db: State, user: User, id: Str, stored: Private<Event>) -> Entry? {
  Event { number, kind, happening, user_id, at } = try access.event(user, stored)
  Entry {
    id,
    number,
    kind,
    what: describe(db, user, happening),
    who: account.name_of(db, user_id),
    at,
  }
}

fn describe(db: State, user: User, happening: Happening) -> Text {
  match happening {
    :arrived(onto) => "Arrived on {onto}"
    :moved(from, onto) => "Moved from {from} to {onto}"
    :left(from, exit) => "{exit.label}, and taken off {from}"
    :marked(condition, note) if note.is_blank() => "Marked {condition.name}"
    :marked(condition, note) => "Marked {condition.name}: {note}"
    :corrected(was) => "Corrected from {was.label()}"
    :corrected_and_unchecked(was) => "Corrected from {was.label()}, and became unchecked"
    else => describe_load(db, user, happening.as_load() else panic("only a load is left"))
  }
}

fn describe_load(db: State, user: User, load: TruckLoad) -> Text {
  released = "Released from {load.from} onto truck {load.plate}"
  order_id = load.order_id else return released
  order = db.orders.get(order_id) else panic("an order is never removed")
  "{released}, on order {access.reference(user, order)}"
}
