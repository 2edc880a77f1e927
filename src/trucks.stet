// The trucks that are waiting for a container. None is reserved for a truck, since the easiest one
// to reach changes with every lift.
import calls
import server/backend { Tx, User }
import ../share/containers { Kind }
import ./access
import ./lines
import ./roles
import ./state { State, Truck }
import ./survey { Placed, ShownStack, whole_yard }

pub type Plate = state.Plate

// `suggested` is the container to dig for, and `stack` is the one that it's in.
pub data WaitingTruck {
  key id: Text,
  plate: Text,
  wants: Kind,
  since: Moment,
  suggested: Placed?,
  stack: ShownStack?,
}

spec fn is_free(placed: Placed, kind: Kind, taken: [Text]) -> Bool {
  placed.kind == kind and placed.mark.condition is :ready and not taken.has(placed.number)
}

spec fn is_easiest(suggested: Placed?, yard: [Placed], kind: Kind, taken: [Text]) -> Bool {
  best = suggested else return not yard.any(it => is_free(it, kind, taken))
  yard.has(best) and is_free(best, kind, taken) and every other in yard {
    if is_free(other, kind, taken) {
      best.lifts < other.lifts
        or (best.lifts == other.lifts and best.arrived.ms() <= other.arrived.ms())
    }
  }
}

// Each truck has the easiest container that the trucks ahead of it have left.
spec fn is_matched(queue: [WaitingTruck], yard: [Placed]) -> Bool {
  every i, truck in queue {
    is_easiest(
      truck.suggested,
      yard,
      truck.wants,
      queue[..i].filter_map(it => it.suggested?.number),
    )
  }
}

// The truck that came first is first.
export query waiting(user: User, db: State) -> List<WaitingTruck> {
  claim succeeds and result.size == db.trucks.entries().size
  claim succeeds and every i, (id, truck) in db.trucks.entries() {
    result[i].id == id and result[i].plate == truck.plate and result[i].wants == truck.wants
  }

  claim succeeds and is_matched(result, whole_yard(db))

  // Two drivers are never sent to dig for the same container.
  claim succeeds and every i, truck in result {
    every ahead in result[..i] {
      truck.suggested is none or truck.suggested?.number != ahead.suggested?.number
    }
  }

  yard = access.containers(db, user)
  var queue = List<WaitingTruck>()
  for (id, truck) in access.trucks(db, user) {
    suggested = easiest(yard, truck.wants, taken: queue.filter_map(it => it.suggested?.number))
    stack = if suggested is some(placed) {
      access.stack_with(db, user, placed.number)
    } else {
      none
    }

    queue.push(WaitingTruck {
      id,
      plate: truck.plate,
      wants: truck.wants,
      since: truck.since,
      suggested,
      stack,
    })
  }

  queue
}

// Of two that are as easy to reach, the one that has been here longer goes first.
fn easiest(yard: [Placed], kind: Kind, taken: [Text]) -> Placed? {
  claim is_easiest(result, yard, kind, taken)

  free = yard.filter(it => it.kind == kind and it.is_ready() and not taken.has(it.number))
  free.min_by(it => (it.lifts, it.arrived.ms()))
}

export mutation check_in(edit db: State, edit tx: Tx, plate: Plate, wants: Kind) {
  claim succeeds
    == (roles.may(old tx.role, :run_gate) and (old db).lines.row(wants.line) is not none)
  claim if succeeds {
    any id: Text {
      (old db).trucks.row(id) is none
        and db.trucks.row(id) == Truck { plate, wants, since: old tx.now }
        and db.trucks.differs_only_at(old db.trucks, id)
    }
  }

  access.permit(tx.role, :run_gate)
  lines.check_listed(db, wants.line)
  db.trucks.insert(tx.new_id(), Truck { plate, wants, since: tx.now })
}

// A truck is never edited, so its id says all that the clerk saw.
export mutation cancel(edit db: State, edit tx: Tx, id: Text) {
  claim succeeds == (roles.may(old tx.role, :run_gate) and (old db).trucks.row(id) is not none)
  claim if succeeds {
    db.trucks.row(id) is none and db.trucks.differs_only_at(old db.trucks, id)
  }

  access.permit(tx.role, :run_gate)
  _ = still_waiting(db, id)
  db.trucks.remove(id)
}

pub fn still_waiting(db: State, id: Str) -> Truck {
  db.trucks.get(id) else fail calls.invalid("That truck has already been loaded or canceled.")
}
