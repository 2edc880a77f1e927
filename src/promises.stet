// How many containers of each line and size the depot has promised.
import ../share/containers { Kind }
import ./order { Order }
import ./plan { ready_by_kind, ready_in }
import ./state { State }
import ./survey { Placed }

// What the waiting trucks and these orders will pick.
pub spec fn taken_by(db: State, orders: [(Text, Order)], kind: Kind) -> Int {
  db.trucks.entries().count(((_, truck)) => truck.wants == kind)
    + orders.sum(((id, order)) => if order.kind == kind {
      db.order_left_spec(id, order)
    } else {
      0
    })
}

pub spec fn total(db: State, kind: Kind) -> Int { taken_by(db, db.unfinished_orders_spec(), kind) }

pub type Promised { counts: Map<Kind, Int> }

pub fn Promised.new() -> Promised {
  claim every kind: Kind { result.of(kind) == 0 }

  Promised { counts: Map() }
}

pub fn Promised.of(self, kind: Kind) -> Int { @counts.get(kind) else 0 }

pub fn Promised.add(edit self, kind: Kind, count: Int) { @counts[kind] = @of(kind) + count }

// The lines and sizes of which more are promised than are ready.
pub fn Promised.short_in(self, yard: [Placed]) -> Set<Kind> {
  claim every kind: Kind { result.has(kind) == (@of(kind) > ready_in(yard, kind).size) }

  ready = ready_by_kind(yard)
  Set.of(@counts.keys().filter(kind => @of(kind) > (ready.get(kind)?.size else 0)))
}

pub fn to_trucks(db: State) -> Promised {
  claim every kind: Kind { result.of(kind) == taken_by(db, [], kind) }

  var promised = Promised()
  trucks = db.trucks.all().to_list()
  for done, (_, truck) in trucks {
    invariant every kind: Kind {
      promised.of(kind) == trucks[..done].count(it => it.1.wants == kind)
    }

    promised.add(truck.wants, 1)
  }

  promised
}

// The waiting trucks, plus what the orders have left.
pub fn in_all(db: State) -> Promised {
  claim every kind: Kind { result.of(kind) == total(db, kind) }

  var promised = to_trucks(db)
  (orders, waiting) = (db.unfinished_orders(), db.waiting_by_order())
  for done, (id, order) in orders {
    invariant every kind: Kind { promised.of(kind) == taken_by(db, orders[..done], kind) }

    promised.add(order.kind, order.left(waiting.get(id) else 0))
  }

  promised
}
