// How many containers of each line and size the depot has promised.
import ../share/containers { Kind }
import ./plan { ready_by_kind }
import ./state { State }
import ./survey { Placed }

pub type Promised { counts: Map<Kind, Int> }

pub fn Promised.new() -> Promised {
  claim every kind: Kind { result.of(kind) == 0 }

  Promised { counts: Map() }
}

pub fn Promised.of(self, kind: Kind) -> Int { @counts.get(kind) else 0 }

pub fn Promised.add(edit self, kind: Kind, count: Int) { @counts[kind] = @of(kind) + count }

// The lines and sizes of which more are promised than are ready.
pub fn Promised.short_in(self, yard: [Placed]) -> Set<Kind> {
  ready = ready_by_kind(yard)
  Set.of(@counts.keys().filter(kind => @of(kind) > (ready.get(kind)?.size else 0)))
}

pub fn to_trucks(db: State) -> Promised {
  var promised = Promised()
  for (_, truck) in db.trucks.all().to_list() { promised.add(truck.wants, 1) }
  promised
}

// The waiting trucks, plus what the orders have left.
pub fn in_all(db: State) -> Promised {
  var promised = to_trucks(db)
  for (id, order) in db.unfinished_orders() { promised.add(order.kind, db.left_on(id, order)) }
  promised
}
