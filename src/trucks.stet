// The trucks that are waiting for a container. None is reserved for a truck, since the easiest one
// to reach changes with every lift.
import calls
import server/backend { Tx, User }
import ../share/containers { Kind }
import ./access
import ./lines
import ./orders
import ./roles
import ./state { State, Truck }
import ./survey { Placed, ShownStack, whole_yard }

pub type Plate = state.Plate

// `suggested` is the container to dig for, and `stack` is the one that it's in.
pub data WaitingTruck {
  key id: Text,
  plate: Text,
  wants: Kind,
  since: Moment,
  suggested: Placed?,
  stack: ShownStack?,
}

spec fn is_free(placed: Placed, kind: Kind, taken: [Text]) -> Bool {
  placed.kind == kind and placed.mark.condition is :ready and not taken.has(placed.number)
}

spec fn is_easiest(suggested: Placed?, yard: [Placed], kind: Kind, taken: [Text]) -> Bool {
  best = suggested else return not yard.any(it => is_free(it, kind, taken))
  yard.has(best) and is_free(best, kind, taken) and every other in yard {
    if is_free(other, kind, taken) {
      best.lifts < other.lifts
        or (best.lifts == other.lifts and best.arrived.ms() <= other.arrived.ms())
    }
  }
}

// Each truck has the easiest container that the trucks ahead of it have left.
spec fn is_matched(queue: [WaitingTruck], yard: [Placed]) -> Bool {
  every i, truck in queue {
    is_easiest(
      truck.suggested,
      yard,
      truck.wants,
      queue[..i].filter_map(it => it.suggested?.number),
    )
  }
}

spec fn is_in_order(choices: [Placed]) -> Bool {
  every i, first in choices {
    every second in choices[i..] {
      first.lifts < second.lifts
        or (first.lifts == second.lifts and first.arrived.ms() <= second.arrived.ms())
    }
  }
}

// The truck that came first is first.
export query waiting(user: User, db: State) -> List<WaitingTruck> {
  claim succeeds and result.size == db.trucks.entries().size
  claim succeeds and every i, (id, truck) in db.trucks.entries() {
    result[i].id == id and result[i].plate == truck.plate and result[i].wants == truck.wants
  }

  claim succeeds and is_matched(result, whole_yard(db))

  // Two drivers are never sent to dig for the same container.
  claim succeeds and every i, truck in result {
    every ahead in result[..i] {
      truck.suggested is none or truck.suggested?.number != ahead.suggested?.number
    }
  }

  // The search for each kind goes on from where it stopped, so a long queue costs little more.
  choices = easiest_first(access.containers(db, user))
  var queue = List<WaitingTruck>(), taken = Set<Text>(), searched = Map<Kind, Size>()
  for (id, truck) in access.trucks(db, user) {
    invariant is_matched(queue, whole_yard(db))
    invariant every number: Text {
      taken.has(number) == queue.filter_map(it => it.suggested?.number).has(number)
    }

    invariant every kind, end in searched {
      end <= choices.size and every at in 0..end { not is_left(choices[at], kind, taken) }
    }

    found = next_free(choices, searched.get(truck.wants) else 0, truck.wants, taken)
    searched[truck.wants] = found
    suggested = choices.get(found)
    prove is_easiest(
      suggested,
      whole_yard(db),
      truck.wants,
      queue.filter_map(it => it.suggested?.number),
    )

    var stack: ShownStack? = none
    if suggested is some(placed) {
      taken.add(placed.number)
      stack = access.stack_with(db, user, placed.number)
    }

    queue.push(WaitingTruck {
      id,
      plate: truck.plate,
      wants: truck.wants,
      since: truck.since,
      suggested,
      stack,
    })
  }

  queue
}

// Of two that are as easy to reach, the one that has been here longer goes first.
fn easiest_first(yard: [Placed]) -> List<Placed> {
  claim is_permutation(result, yard) and is_in_order(result)

  yard.sorted_by(it => (it.lifts, it.arrived.ms()))
}

// Returns the position of the first that's free, or the list's size if none is.
fn next_free(choices: [Placed], start: Size, kind: Kind, taken: Set<Text>) -> Size {
  require start <= choices.size

  claim start <= result <= choices.size
  claim every at in start..result { not is_left(choices[at], kind, taken) }
  claim if result < choices.size { is_left(choices[result], kind, taken) }

  skipped = choices[start..].find_where(it => is_left(it, kind, taken)) else return choices.size
  start + skipped
}

fn is_left(placed: Placed, kind: Kind, taken: Set<Text>) -> Bool {
  placed.kind == kind and placed.is_ready() and not taken.has(placed.number)
}

export mutation check_in(edit db: State, edit tx: Tx, plate: Plate, wants: Kind) {
  claim succeeds
    == (roles.may(old tx.role, :run_gate) and (old db).lines.row(wants.line) is not none)
  claim if succeeds {
    any id: Text {
      (old db).trucks.row(id) is none
        and db.trucks.row(id) == Truck { plate, wants, since: old tx.now }
        and db.trucks.differs_only_at(old db.trucks, id)
    }
  }

  access.permit(tx.role, :run_gate)
  lines.check_listed(db, wants.line)
  db.trucks.insert(tx.new_id(), Truck { plate, wants, since: tx.now })
}

export mutation check_in_on_order(edit db: State, edit tx: Tx, order_id: Text, plate: Plate) {
  access.permit(tx.role, :run_gate)
  order = orders.saved(db, order_id)
  if db.left_on(order_id, order) <= 0 {
    fail calls.invalid("None are left on that order, so the truck wasn't checked in.")
  }

  db.trucks.insert(tx.new_id(), Truck { plate, wants: order.kind, since: tx.now, order: order_id })
}

// A truck is never edited, so its id says all that the clerk saw.
export mutation cancel(edit db: State, edit tx: Tx, id: Text) {
  claim succeeds == (roles.may(old tx.role, :run_gate) and (old db).trucks.row(id) is not none)
  claim if succeeds {
    db.trucks.row(id) is none and db.trucks.differs_only_at(old db.trucks, id)
  }

  access.permit(tx.role, :run_gate)
  _ = still_waiting(db, id)
  db.trucks.remove(id)
}

pub fn still_waiting(db: State, id: Str) -> Truck {
  db.trucks.get(id) else fail calls.invalid("That truck has already been loaded or canceled.")
}
