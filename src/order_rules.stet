// The rules that `State.rules` and `State.invariants` put on orders.
import server/private_rows { Reader }
import server/saved_state { Tx }
import ./history_rules { all_new_entries }
import ./order { Order }
import ./roles
import ./state { State }

pub fn enforce(before: State, after: State, edit tx: Tx, reader: Reader) {
  kept_orders_to_clerks = tx.keeps_rule(
    "only the clerk enters an order or changes its quantity",
    only_clerks_keep_orders(before, after, tx.role),
  )
  proved require kept_orders_to_clerks

  kept_orders_lasting =
    tx.keeps_rule("an order stays, with its line, size and reference", orders_last(before, after))
  proved require kept_orders_lasting

  kept_revisions_rising = tx.keeps_rule(
    "every change to an order's quantity can be noticed",
    revisions_rise(before, after),
  )
  proved require kept_revisions_rising

  kept_loads_counted = tx.keeps_rule(
    "each load counts once, on its own truck's order",
    counts_each_load_once(before, after, reader),
  )
  proved require kept_loads_counted
}

// A driver changes an order only by loading one of its trucks.
fn only_clerks_keep_orders(before: State, after: State, rank: Int) -> Bool {
  roles.may(rank, :keep_orders)
    or after.orders.all_changes(before.orders, (_, old_order, new_order) => {
      old_order is some(earlier)
        and new_order is some(later)
        and later == Order { ..earlier, loaded: later.loaded }
    })
}

// The history names an order by its id alone, so an order has to stay, with its reference.
fn orders_last(before: State, after: State) -> Bool {
  after.orders.all_changes(before.orders, (_, old_order, new_order) => {
    earlier = old_order else return true
    new_order is some(later) and later.kind == earlier.kind and later.reference == earlier.reference
  })
}

fn revisions_rise(before: State, after: State) -> Bool {
  after.orders.all_changes(before.orders, (_, old_order, new_order) => {
    (some(earlier), some(later)) = (old_order, new_order) else return true
    later.revision > earlier.revision
      or (later.revision == earlier.revision and later.quantity == earlier.quantity)
  })
}

// That an entry names its own truck's order is part of `history_rules.is_true`.
fn counts_each_load_once(before: State, after: State, reader: Reader) -> Bool {
  if after.history.size() == before.history.size() { return counts_only(none, before, after) }
  all_new_entries(before, after, reader, event => {
    id = event.happening.as_load()?.order_id else return counts_only(none, before, after)
    loaded(after.orders.get(id)) - 1 == loaded(before.orders.get(id))
      and counts_only(id, before, after)
  })
}

fn counts_only(counted_id: Text?, before: State, after: State) -> Bool {
  after.orders.all_changes(before.orders, (id, old_order, new_order) => {
    counted_id == id or loaded(old_order) == loaded(new_order)
  })
}

fn loaded(order: Order?) -> Int { order?.loaded else 0 }

// Another invariant keeps a line from being removed while it's in use.
pub fn lines_are_listed(before: State, after: State) -> Bool {
  after.orders.all_changes(before.orders, (_, _, new_order) => {
    order = new_order else return true
    order.is_finished() or after.lines.has(order.kind.line)
  })
}

pub fn trucks_match_their_orders(before: State, after: State) -> Bool {
  after.trucks.all_changes(before.trucks, (_, _, new_truck) => {
    truck = new_truck else return true
    truck.order is not some(id) or after.orders.get(id)?.kind == truck.wants
  })
}

pub fn none_is_overdrawn(before: State, after: State) -> Bool {
  waiting = after.waiting_by_order()
  after.orders.all_changes(
    before.orders,
    (id, _, _) => is_within_quantity(after, id, waiting.get(id) else 0),
  )
    and after.trucks.all_changes(before.trucks, (_, _, new_truck) => {
      id = new_truck?.order else return true
      is_within_quantity(after, id, waiting.get(id) else 0)
    })
}

fn is_within_quantity(db: State, id: Str, waiting: Int) -> Bool {
  order = db.orders.get(id) else return waiting == 0
  order.loaded + waiting <= order.quantity
}
