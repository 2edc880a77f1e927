// The trucks that are waiting for a container. None is reserved for a truck, since the plan
// changes with every lift.
import calls
import server/backend { Tx, User }
import ../share/containers { Kind }
import ./access
import ./lines
import ./orders
import ./plan { Plans }
import ./promises { Promised }
import ./roles { Role }
import ./state { State, Truck }
import ./survey { Placed, ShownStack, whole_yard }

pub type Plate = state.Plate

// The order that a truck is on. A viewer isn't told.
pub type TruckOrder = hidden | no_order | reference(Text)

// `suggested` is its pick in the digging plan, and `stack` is the one that it's in.
pub data WaitingTruck {
  key id: Text,
  plate: Text,
  order: TruckOrder,
  wants: Kind,
  since: Moment,
  suggested: Placed?,
  stack: ShownStack?,
}

// Each truck has the pick that comes after those of the trucks ahead of it.
spec fn is_matched(queue: [WaitingTruck], plans: Plans) -> Bool {
  every i, truck in queue {
    ahead = queue[..i].count(it => it.wants == truck.wants)
    truck.suggested == plans.picks(truck.wants).get(ahead)?.placed
  }
}

spec fn are_sent_apart(queue: [WaitingTruck]) -> Bool {
  every i, truck in queue {
    every ahead in queue[..i] {
      if truck.suggested is some(placed) and ahead.suggested is some(other) {
        placed.stack != other.stack or placed.lifts != other.lifts
      }
    }
  }
}

spec fn is_order_of(truck: Truck, shown: TruckOrder, user: User, db: State) -> Bool {
  match shown {
    :hidden => not roles.may(user.role, :read_orders)
    :no_order => truck.order is none
    :reference(text) => truck.order is some(id)
      and db.orders.row(id) is some(order)
      and access.reference(user, order) returns saved
      and saved == text
  }
}

// The truck that came first is first.
export query waiting(user: User, db: State) -> List<WaitingTruck> {
  claim succeeds and result.size == db.trucks.entries().size
  claim succeeds and every i, (id, truck) in db.trucks.entries() {
    result[i].id == id and result[i].plate == truck.plate and result[i].wants == truck.wants
  }

  claim succeeds
    and any plans: Plans { plans.are_for(whole_yard(db)) and is_matched(result, plans) }

  // Two drivers are never sent to dig for the same container.
  claim succeeds and are_sent_apart(result)

  // The crew get each truck's own order, and a viewer gets none.
  claim succeeds
    and every i, (_, truck) in db.trucks.entries() { is_order_of(truck, result[i].order, user, db) }

  claim succeeds and if user.role == Role.viewer.rank() { result.all(it => it.order is :hidden) }

  plans = Plans(access.containers(db, user))
  var queue = List<WaitingTruck>(), served = Promised()
  for (id, truck) in access.trucks(db, user) {
    invariant every kind: Kind { served.of(kind) == queue.count(it => it.wants == kind) }
    invariant is_matched(queue, plans)

    suggested = plans.picks(truck.wants).get(served.of(truck.wants))?.placed
    served.add(truck.wants, 1)
    var stack: ShownStack? = none
    if suggested is some(placed) { stack = access.stack_with(db, user, placed.number) }
    queue.push(WaitingTruck {
      id,
      plate: truck.plate,
      order: order_of(truck, user, db),
      wants: truck.wants,
      since: truck.since,
      suggested,
      stack,
    })
  }

  proof turns_differ(queue, plans)
  queue
}

fn order_of(truck: Truck, user: User, db: State) -> TruckOrder {
  if not roles.may(user.role, :read_orders) { return :hidden }
  id = truck.order else return :no_order
  order = db.orders.get(id) else panic("an order is never removed")
  :reference(access.reference(user, order))
}

proof fn turns_differ(queue: [WaitingTruck], plans: Plans) {
  require plans.never_repeat() and is_matched(queue, plans)

  claim are_sent_apart(queue)

  prove every i, truck in queue {
    every j in 0..i {
      if queue[j].wants == truck.wants {
        queue[..j].count(it => it.wants == truck.wants)
          < queue[..i].count(it => it.wants == truck.wants)
      }
    }
  }
}

export mutation check_in(edit db: State, edit tx: Tx, plate: Plate, wants: Kind) {
  claim succeeds
    == (roles.may(old tx.role, :run_gate) and (old db).lines.row(wants.line) is not none)
  claim if succeeds {
    any id: Text {
      (old db).trucks.row(id) is none
        and db.trucks.row(id) == Truck { plate, wants, since: old tx.now }
        and db.trucks.differs_only_at(old db.trucks, id)
    }
  }

  access.permit(tx.role, :run_gate)
  lines.check_listed(db, wants.line)
  db.trucks.insert(tx.new_id(), Truck { plate, wants, since: tx.now })
}

export mutation check_in_on_order(edit db: State, edit tx: Tx, order_id: Text, plate: Plate) {
  claim succeeds
    == (roles.may(old tx.role, :run_gate)
      and (old db).orders.row(order_id) is some(order)
      and (old db).order_left_spec(order_id, order) > 0)
  claim if succeeds {
    (old db).orders.row(order_id) is some(order) and any id: Text {
      (old db).trucks.row(id) is none
        and db.trucks.row(id)
          == Truck { plate, wants: order.kind, since: old tx.now, order: order_id }
        and db.trucks.differs_only_at(old db.trucks, id)
    }
  }

  access.permit(tx.role, :run_gate)
  order = orders.saved(db, order_id)
  if order.left(db.waiting_on(order_id)) <= 0 {
    fail calls.invalid("None are left on that order, so the truck wasn't checked in.")
  }

  db.trucks.insert(tx.new_id(), Truck { plate, wants: order.kind, since: tx.now, order: order_id })
}

// A truck is never edited, so its id says all that the clerk saw.
export mutation cancel(edit db: State, edit tx: Tx, id: Text) {
  claim succeeds == (roles.may(old tx.role, :run_gate) and (old db).trucks.row(id) is not none)
  claim if succeeds {
    db.trucks.row(id) is none and db.trucks.differs_only_at(old db.trucks, id)
  }

  access.permit(tx.role, :run_gate)
  _ = still_waiting(db, id)
  db.trucks.remove(id)
}

pub fn still_waiting(db: State, id: Str) -> Truck {
  db.trucks.get(id) else fail calls.invalid("That truck has already been loaded or canceled.")
}
