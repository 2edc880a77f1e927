// The lines' release orders, which the clerk keeps and all of the crew may read.
import calls { Edit }
import fields
import server/backend { Tx, User }
import server/private_rows { Private }
import ../share/containers { Kind }
import ./access
import ./events { crew }
import ./lines
import ./order { Order, full_name, parse_reference }
import ./plan { Plans, cost_of, shortage }
import ./promises
import ./roles
import ./state { State }
import ./survey { whole_yard }

pub type Quantity = order.Quantity
pub type NewQuantity = Int where 1 <= it <= 999, "Enter a quantity from 1 to 999."

// With `revision`, a quantity that has changed and changed back still looks changed.
pub data Allowance { quantity: Quantity, revision: Int }

// `lifts` and `short` are about those that are left.
pub data ShownOrder {
  key id: Text,
  reference: Text,
  kind: Kind,
  allowance: Allowance,
  loaded: Int,
  waiting: Int,
  left: Int,
  lifts: Int,
  short: Int,
}

pub ShownOrder is fields.Fields

pub data Load { key id: Text, number: Text, plate: Text, at: Moment }

pub Load is fields.Fields

spec fn ShownOrder.shows(self, db: State, id: Text, order: Order) -> Bool {
  @id == id
    and @kind == order.kind
    and @allowance.quantity == order.quantity
    and @allowance.revision == order.revision
    and @loaded == order.loaded
    and @waiting == db.waiting_on_spec(id)
    and @loaded + @waiting + @left == order.quantity
}

// Each order has the picks that come after those of the trucks and of the orders before it.
spec fn are_priced(listed: [ShownOrder], db: State, orders: [(Text, Order)], plans: Plans) -> Bool {
  listed.size <= orders.size and every i, shown in listed {
    (picks, ahead) = (plans.picks(shown.kind), promises.taken_by(db, orders[..i], shown.kind))
    shown.shows(db, orders[i].0, orders[i].1)
      and ahead >= 0
      and shown.left >= 0
      and shown.lifts == cost_of(picks, ahead, shown.left)
      and shown.short == shortage(picks.size, ahead, shown.left)
  }
}

// The oldest is first.
export query unfinished(user: User, db: State) -> List<ShownOrder> {
  claim succeeds == roles.may(user.role, :read_orders)
  claim if succeeds {
    result.size == db.unfinished_orders_spec().size and any plans: Plans {
      plans.are_for(whole_yard(db)) and are_priced(result, db, db.unfinished_orders_spec(), plans)
    }
  }

  access.permit(user.role, :read_orders)
  plans = Plans(access.containers(db, user))
  var listed = List<ShownOrder>(), ahead = promises.to_trucks(db)
  (orders, trucks) = (db.unfinished_orders(), db.waiting_by_order())
  for done, (id, order) in orders {
    invariant listed.size == done and are_priced(listed, db, orders, plans)
    invariant every kind: Kind {
      ahead.of(kind) == promises.taken_by(db, orders[..done], kind)
    }

    waiting = trucks.get(id) else 0
    left = order.left(waiting)
    outlook = plans.outlook(order.kind, ahead.of(order.kind), left)
    listed.push(show(user, id, order, waiting, outlook.lifts, outlook.short))
    ahead.add(order.kind, left)
  }

  listed
}

// Several lines or sizes may share a reference. The oldest is first.
export query find(user: User, db: State, typed: Text) -> List<ShownOrder> {
  access.permit(user.role, :read_orders)
  reference = parse_reference(typed) else return []
  found = db.orders.all_by(it => it.reference).under(reference).to_list()
  listed = unfinished(user, db)
  found.sorted_by(((id, _)) => id[..]).map(((id, order)) => look_up(user, id, order, listed))
}

export query get(user: User, db: State, id: Text) -> ShownOrder {
  access.permit(user.role, :read_orders)
  look_up(user, id, saved(db, id), unfinished(user, db))
}

// The first to be loaded is first.
export query loads(user: User, db: State, id: Text) -> List<Load> {
  access.permit(user.role, :read_orders)
  _ = saved(db, id)
  db.history.all_with_key(it => it.order, id).to_list().filter_map(((entry_id, stored)) => {
    event = try access.event(user, stored)
    load = try event.happening.as_load()
    Load { id: entry_id, number: event.number, plate: load.plate, at: event.at }
  })
}

pub fn saved(db: State, id: Str) -> Order {
  db.orders.get(id) else fail calls.not_found("There's no such order.")
}

fn show(user: User, id: Str, order: Order, waiting: Int, lifts: Int, short: Int) -> ShownOrder {
  ShownOrder {
    id,
    reference: access.reference(user, order),
    kind: order.kind,
    allowance: allowance_of(order),
    loaded: order.loaded,
    waiting,
    left: order.left(waiting),
    lifts,
    short,
  }
}

// An order's cost depends on those before it, so it comes from the list. A finished one has no
// cost, and no trucks.
fn look_up(user: User, id: Str, order: Order, listed: [ShownOrder]) -> ShownOrder {
  listed.first_where(it => it.id == id) else show(user, id, order, 0, 0, 0)
}

fn allowance_of(order: Order) -> Allowance {
  Allowance { quantity: order.quantity, revision: order.revision }
}

// Returns the order's id.
export mutation enter(
  edit db: State,
  edit tx: Tx,
  kind: Kind,
  reference: Text,
  quantity: NewQuantity,
) -> Text {
  claim if succeeds {
    parse_reference(reference) is some(tidy)
      and (old db).orders.row(result) is none
      and db.orders.row(result) == Order { kind, reference: Private(crew, tidy), quantity }
      and db.orders.differs_only_at(old db.orders, result)
  }

  access.permit(tx.role, :keep_orders)
  lines.check_listed(db, kind.line)
  tidy = parse_reference(reference)
    else fail calls.invalid("Enter 1 to 20 digits or letters A to Z.", field: "reference")
  if db.orders.find(it => it.reference, full_name(tidy, kind)) is not none {
    fail calls.invalid("{kind.label()} already has an order {tidy}.", field: "reference")
  }

  id = tx.new_id()
  db.orders.insert(id, Order { kind, reference: Private(crew, tidy), quantity })
  id
}

export mutation set_quantity(
  edit db: State,
  edit tx: Tx,
  id: Text,
  change: Edit<Allowance>,
) -> Allowance {
  // The clerk is refused only if the line has gone, the form is out of date, or the quantity is
  // less than loaded plus waiting.
  claim succeeds
    == (roles.may(old tx.role, :keep_orders)
      and (old db).orders.row(id) is some(was)
      and (old db).lines.row(was.kind.line) is not none
      and change.over(Allowance { quantity: was.quantity, revision: was.revision }) returns wanted
      and wanted.quantity >= was.quantity - (old db).order_left_spec(id, was))

  claim if succeeds {
    (old db).orders.row(id) is some(was)
      and change.over(Allowance { quantity: was.quantity, revision: was.revision }) returns wanted
      and db.orders.row(id)?.quantity == wanted.quantity
      and db.orders.differs_only_at(old db.orders, id)
  }

  access.permit(tx.role, :keep_orders)
  order = saved(db, id)
  if not db.lines.has(order.kind.line) {
    fail calls.invalid("{order.kind.line} is no longer one of the depot's lines.")
  }

  quantity = change.over(allowance_of(order)).quantity
  least = order.loaded + db.waiting_on(id)
  if quantity < least {
    fail calls.invalid("With those that are loaded or waiting, it can't be less than {least}.")
  }

  if quantity == order.quantity { return allowance_of(order) }
  changed = Order { ..order, quantity, revision: order.revision + 1 }
  db.orders.put(id, changed)
  allowance_of(changed)
}
