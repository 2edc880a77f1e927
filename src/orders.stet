// The lines' release orders, which the clerk keeps and all of the crew may read.
import calls
import fields
import server/backend { Tx, User }
import server/private_rows { Private }
import ../share/containers { Kind }
import ./access
import ./events { crew }
import ./lines
import ./order { Order, full_name, parse_reference }
import ./state { State }

pub type NewQuantity = Int where 1 <= it <= 999, "Enter a quantity from 1 to 999."

pub data ShownOrder { key id: Text, reference: Text, kind: Kind, since: Moment, quantity: Int }

pub ShownOrder is fields.Fields

// The oldest is first.
export query unfinished(user: User, db: State) -> List<ShownOrder> {
  access.permit(user.role, :read_orders)
  show(db, user, db.unfinished_orders())
}

// Several lines or sizes may share a reference. The oldest is first.
export query find(user: User, db: State, typed: Text) -> List<ShownOrder> {
  access.permit(user.role, :read_orders)
  reference = parse_reference(typed) else return []
  found = db.orders.all_by(it => it.reference).under(reference).to_list()
  show(db, user, found.sorted_by(((id, _)) => id[..]))
}

fn show(_db: State, user: User, orders: [(Text, Order)]) -> List<ShownOrder> {
  orders.map(((id, order)) => ShownOrder {
    id,
    reference: access.reference(user, order),
    kind: order.kind,
    since: order.since,
    quantity: order.quantity,
  })
}

// Returns the order's id.
export mutation enter(
  edit db: State,
  edit tx: Tx,
  kind: Kind,
  reference: Text,
  quantity: NewQuantity,
) -> Text {
  access.permit(tx.role, :keep_orders)
  lines.check_listed(db, kind.line)
  tidy = parse_reference(reference)
    else fail calls.invalid("Enter 1 to 20 digits or letters A to Z.", field: "reference")
  if db.orders.find(it => it.reference, full_name(tidy, kind)) is not none {
    fail calls.invalid("{kind.label()} already has an order {tidy}.", field: "reference")
  }

  id = tx.new_id()
  db.orders.insert(id, Order { kind, reference: Private(crew, tidy), quantity, since: tx.now })
  id
}
