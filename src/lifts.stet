// What lift drivers report: a container put on a stack, moved to another, or taken off.
import calls
import server/backend { Tx, User }
import ../share/container_numbers { spaced }
import ../share/containers { Exit, Kind }
import ./access
import ./history
import ./lines
import ./roles
import ./stack { Container, Stack }
import ./state { State }
import ./survey { ShownStack }
import ./trucks

// A stack as it was when the driver's screen was loaded.
pub data SeenStack { code: Text, revision: Int }

spec fn is_current(db: State, seen: SeenStack) -> Bool {
  db.stacks.row(seen.code)?.revision == seen.revision
}

spec fn held(db: State, seen: SeenStack) -> [Container] {
  if db.stacks.row(seen.code) is some(stack) { stack.containers } else { [] }
}

// Whether that container was on top, and is all that the stack has lost.
spec fn was_lifted(number: Str, from: SeenStack, before: State, after: State) -> Bool {
  held(before, from).last() is some(top)
    and top.number == number
    and held(after, from) + [top] == held(before, from)
}

// The drivers' screens load this, so anyone else is turned away before they fill one in.
export query stacks(user: User, db: State) -> List<ShownStack> {
  access.permit(user.role, :lift)
  access.stacks(db, user)
}

export mutation put_on(edit db: State, edit tx: Tx, number: Text, kind: Kind, onto: SeenStack) {
  claim if succeeds { is_current(old db, onto) }

  // It's unchecked, and wasn't in any stack before.
  claim if succeeds {
    held(db, onto).last() is some(added)
      and added.mark.condition is :unchecked
      and every code: Text {
        (old db).stacks.row(code)?.containers.any(it => it.number == added.number) != true
      }
  }

  access.permit(tx.role, :lift)
  container = Container.arriving(new_number(db, number), kind, tx.now)
  lines.check_listed(db, kind.line)
  target = stack_with_room(db, onto)
  db.stacks.put(onto.code, target.with_on_top(container))
  history.record(edit db, edit tx, container, :arrived(onto.code))
}

export mutation move(edit db: State, edit tx: Tx, number: Text, from: SeenStack, onto: SeenStack) {
  // A move is refused if either stack changed after the screen was loaded, and a driver's move
  // that's possible is never refused otherwise.
  claim succeeds
    == (is_current(old db, from)
      and is_current(old db, onto)
      and roles.may(old tx.role, :lift)
      and from.code != onto.code
      and held(old db, from).last()?.number == number
      and (old db).stacks.row(onto.code) is some(below)
      and below.containers.size < below.limit)

  // No container is lost, doubled or altered on the way.
  claim if succeeds {
    held(old db, from).last() is some(lifted)
      and lifted.number == number
      and held(db, from) + [lifted] == held(old db, from)
      and held(db, onto) == held(old db, onto) + [lifted]
  }

  access.permit(tx.role, :lift)
  (source, container) = topped_by(db, from, number)
  if from.code == onto.code { fail calls.invalid("It's already on stack {onto.code}.") }
  target = stack_with_room(db, onto)
  db.stacks.put(from.code, source.without_top())
  db.stacks.put(onto.code, target.with_on_top(container))
  history.record(edit db, edit tx, container, :moved(from.code, onto.code))
}

export mutation take_off(edit db: State, edit tx: Tx, number: Text, from: SeenStack, exit: Exit) {
  claim if succeeds {
    is_current(old db, from) and was_lifted(number, from, old db, db)
  }

  claim if succeeds and exit is :released { held(old db, from).last()?.mark.condition == :ready }

  access.permit(tx.role, :lift)
  (source, container) = topped_by(db, from, number)
  if exit is :released { check_ready(container) }
  db.stacks.put(from.code, source.without_top())
  history.record(edit db, edit tx, container, :left(from.code, exit))
}

export mutation load_truck(
  edit db: State,
  edit tx: Tx,
  number: Text,
  from: SeenStack,
  truck_id: Text,
) {
  claim if succeeds {
    is_current(old db, from) and was_lifted(number, from, old db, db)
  }

  // A truck gets a ready container of the kind that it came for, and then waits for no other.
  claim if succeeds {
    held(old db, from).last() is some(lifted)
      and lifted.mark.condition is :ready
      and (old db).trucks.row(truck_id)?.wants == lifted.kind
      and db.trucks.row(truck_id) is none
  }

  access.permit(tx.role, :lift)
  (source, container) = topped_by(db, from, number)
  check_ready(container)
  truck = trucks.still_waiting(db, truck_id)
  if truck.wants != container.kind {
    fail calls.invalid(
      "{truck.plate} came for {truck.wants.label()}, and this is {container.kind.label()}."
    )
  }

  db.stacks.put(from.code, source.without_top())
  db.trucks.remove(truck_id)
  history.record(edit db, edit tx, container, :loaded(from.code, truck.plate))
}

fn check_ready(container: Container) {
  condition = container.mark.condition
  if condition is not :ready {
    fail calls.invalid("{spaced(container.number)} is {condition.name}, so it can't be released.")
  }
}

fn new_number(db: State, typed: Str) -> Text {
  number = container_numbers.parse(typed) catch problem {
    fail calls.invalid(problem.advice, field: "number")
  }

  if db.stack_with(number) is some((code, _)) {
    fail calls.invalid("{spaced(number)} is already in stack {code}.", field: "number")
  }

  number
}

fn unchanged_stack(db: State, seen: SeenStack) -> Stack {
  stack = db.stacks.get(seen.code) else fail calls.not_found("There's no such stack.")
  if stack.revision != seen.revision {
    fail calls.invalid(
      "Stack {seen.code} changed after your screen was loaded, so nothing was saved. Check it, and try again."
    ).with_code("stack_changed")
  }

  stack
}

fn stack_with_room(db: State, seen: SeenStack) -> Stack {
  stack = unchanged_stack(db, seen)
  if stack.limit == 0 { fail calls.invalid("Stack {seen.code} is closed.") }
  if not stack.has_room() { fail calls.invalid("Stack {seen.code} is full.") }
  stack
}

fn topped_by(db: State, seen: SeenStack, number: Str) -> (Stack, Container) {
  stack = unchanged_stack(db, seen)
  if stack.containers.last() is some(top) and top.number == number { return (stack, top) }
  fail calls.invalid("{spaced(number)} isn't on top of stack {seen.code}.")
}
