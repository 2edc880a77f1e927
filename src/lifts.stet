// What lift drivers report: a container put on a stack, moved to another, or taken off.
import calls
import server/backend { Tx, User }
import ../share/container_numbers { compact, spaced }
import ../share/containers { Exit, Kind }
import ./access
import ./events { TruckLoad }
import ./history
import ./lines
import ./order { Order }
import ./roles
import ./stack { Container, Stack }
import ./state { State }
import ./survey { ShownStack, shows_every_stack }
import ./trucks

// A stack as it was when the driver's screen was loaded.
pub data SeenStack { code: Text, revision: Int }

spec fn is_current(db: State, seen: SeenStack) -> Bool {
  db.stacks.row(seen.code)?.revision == seen.revision
}

spec fn can_lift(db: State, number: Str, from: SeenStack) -> Bool {
  is_current(db, from) and db.held(from.code).last()?.number == number
}

spec fn can_set_down(db: State, onto: SeenStack) -> Bool {
  is_current(db, onto)
    and db.stacks.row(onto.code) is some(stack)
    and stack.containers.size < stack.limit
}

// Whether that container was on top, and is all that the stack has lost.
spec fn was_lifted(number: Str, from: SeenStack, before: State, after: State) -> Bool {
  before.held(from.code).last() is some(top)
    and top.number == number
    and after.held(from.code) + [top] == before.held(from.code)
}

// The drivers' screens load this, so anyone else is turned away before they fill one in.
export query stacks(user: User, db: State) -> List<ShownStack> {
  claim succeeds == roles.may(user.role, :lift)
  claim if succeeds { shows_every_stack(result, db) }

  access.permit(user.role, :lift)
  access.stacks(db, user)
}

export mutation put_on(edit db: State, edit tx: Tx, number: Text, kind: Kind, onto: SeenStack) {
  // An arrival is refused from an old screen, or if that container is already in some stack.
  claim succeeds
    == (roles.may(old tx.role, :lift)
      and container_numbers.is_valid(compact(number))
      and not (old db).has_container(compact(number))
      and (old db).lines.row(kind.line) is not none
      and can_set_down(old db, onto))

  // The container that was reported goes on top, unchecked, and nothing else changes.
  claim if succeeds {
    db.held(onto.code).last() is some(added)
      and added.number == compact(number)
      and added.kind == kind
      and added.mark.condition is :unchecked
      and added.arrived == old tx.now
      and db.held(onto.code) == (old db).held(onto.code) + [added]
  }

  claim db.differs_only_in(old db, [onto.code]) and identical(db.trucks, old db.trucks)

  access.permit(tx.role, :lift)
  container = Container.arriving(new_number(db, number), kind, tx.now)
  lines.check_listed(db, kind.line)
  target = stack_with_room(db, onto)
  db.stacks.put(onto.code, target.with_on_top(container))
  history.record(edit db, edit tx, container, :arrived(onto.code))
}

export mutation move(edit db: State, edit tx: Tx, number: Text, from: SeenStack, onto: SeenStack) {
  // A move is refused if either stack changed after the screen was loaded, and a driver's move
  // that's possible is never refused otherwise.
  claim succeeds
    == (roles.may(old tx.role, :lift)
      and from.code != onto.code
      and can_lift(old db, number, from)
      and can_set_down(old db, onto))

  // No container is lost, doubled or altered on the way.
  claim if succeeds {
    was_lifted(number, from, old db, db)
      and (old db).held(from.code).last() is some(lifted)
      and db.held(onto.code) == (old db).held(onto.code) + [lifted]
  }

  claim db.differs_only_in(old db, [from.code, onto.code]) and identical(db.trucks, old db.trucks)

  access.permit(tx.role, :lift)
  (source, container) = topped_by(db, from, number)
  if from.code == onto.code { fail calls.invalid("It's already on stack {onto.code}.") }
  target = stack_with_room(db, onto)
  db.stacks.put(from.code, source.without_top())
  db.stacks.put(onto.code, target.with_on_top(container))
  history.record(edit db, edit tx, container, :moved(from.code, onto.code))
}

export mutation take_off(edit db: State, edit tx: Tx, number: Text, from: SeenStack, exit: Exit) {
  // Any container on top may leave, but only a ready one is released, and not this way while a
  // truck is waiting for its kind.
  claim succeeds
    == (roles.may(old tx.role, :lift)
      and can_lift(old db, number, from)
      and (old db).held(from.code).last() is some(lifted)
      and if exit is :released {
        lifted.mark.condition is :ready and not (old db).has_truck_for(lifted.kind)
      })

  claim if succeeds { was_lifted(number, from, old db, db) }
  claim db.differs_only_in(old db, [from.code]) and identical(db.trucks, old db.trucks)

  // The rules check the rest of its entry, but they can't know which reason the driver gave.
  claim before history.record(_, _, _, happening) { happening == :left(from.code, exit) }

  access.permit(tx.role, :lift)
  (source, container) = topped_by(db, from, number)
  if exit is :released {
    check_ready(container)
    check_no_truck_for(db, container.kind)
  }

  db.stacks.put(from.code, source.without_top())
  history.record(edit db, edit tx, container, :left(from.code, exit))
}

export mutation load_truck(
  edit db: State,
  edit tx: Tx,
  number: Text,
  from: SeenStack,
  truck_id: Text,
) {
  // A truck gets a ready container of the kind that it came for, and any of those will do.
  claim succeeds
    == (roles.may(old tx.role, :lift)
      and can_lift(old db, number, from)
      and (old db).held(from.code).last() is some(lifted)
      and lifted.mark.condition is :ready
      and (old db).trucks.row(truck_id)?.wants == lifted.kind)

  // It then waits for no other, and the rest of the trucks go on waiting.
  claim if succeeds {
    was_lifted(number, from, old db, db) and db.trucks.row(truck_id) is none
  }

  claim db.differs_only_in(old db, [from.code])
  claim every id: Text {
    id == truck_id or db.trucks.row(id) == (old db).trucks.row(id)
  }

  access.permit(tx.role, :lift)
  (source, container) = topped_by(db, from, number)
  check_ready(container)
  truck = trucks.still_waiting(db, truck_id)
  if truck.wants != container.kind {
    fail calls.invalid(
      "{truck.plate} came for {truck.wants.label()}, and this is {container.kind.label()}."
    )
  }

  db.stacks.put(from.code, source.without_top())
  db.trucks.remove(truck_id)
  if truck.order is some(order_id) {
    order = db.orders.get(order_id) else panic("an order is never removed")
    db.orders.put(order_id, Order { ..order, loaded: order.loaded + 1 })
  }

  load = TruckLoad { from: from.code, plate: truck.plate, order_id: truck.order }
  history.record(edit db, edit tx, container, load.as_saved())
}

fn check_ready(container: Container) {
  condition = container.mark.condition
  if condition is not :ready {
    fail calls.invalid("{spaced(container.number)} is {condition.name}, so it can't be released.")
  }
}

fn check_no_truck_for(db: State, kind: Kind) {
  if db.has_truck_for(kind) {
    fail calls.invalid(
      "A truck is waiting for {kind.label()}, so nothing was saved. Choose the truck that you loaded, or have the clerk check it in."
    )
  }
}

fn new_number(db: State, typed: Str) -> Text {
  number = container_numbers.parse(typed) catch problem {
    fail calls.invalid(problem.advice, field: "number")
  }

  if db.stack_with(number) is some((code, _)) {
    fail calls.invalid("{spaced(number)} is already in stack {code}.", field: "number")
  }

  number
}

fn unchanged_stack(db: State, seen: SeenStack) -> Stack {
  stack = db.stacks.get(seen.code) else fail calls.not_found("There's no such stack.")
  if stack.revision != seen.revision {
    fail calls.invalid(
      "Stack {seen.code} changed after your screen was loaded, so nothing was saved. Check it, and try again."
    ).with_code("stack_changed")
  }

  stack
}

fn stack_with_room(db: State, seen: SeenStack) -> Stack {
  stack = unchanged_stack(db, seen)
  if stack.limit == 0 { fail calls.invalid("Stack {seen.code} is closed.") }
  if not stack.has_room() { fail calls.invalid("Stack {seen.code} is full.") }
  stack
}

fn topped_by(db: State, seen: SeenStack, number: Str) -> (Stack, Container) {
  stack = unchanged_stack(db, seen)
  if stack.containers.last() is some(top) and top.number == number { return (stack, top) }
  fail calls.invalid("{spaced(number)} isn't on top of stack {seen.code}.")
}
