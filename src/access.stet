// Who may see and do what. Everyone who is signed in sees the whole yard, and each mutation begins
// by asking `permit`.
import calls
import server/backend { User }
import server/private_rows { Private }
import ./events { Event, crew }
import ./order { Order }
import ./roles { Duty }
import ./state { State, Truck }
import ./survey { Placed, ShownStack, are_apart, shows_every_stack, survey, whole_yard }

pub fn duties_of(user: User) -> List<Duty> { Duty.all.filter(duty => roles.may(user.role, duty)) }

pub fn permit(rank: Int, duty: Duty) {
  claim succeeds == roles.may(rank, duty)

  if not roles.may(rank, duty) { fail calls.forbidden(refusal(duty)) }
}

table refusal(duty: Duty) -> Str {
  :lift         => "Only a lift driver can report a lift."
  :inspect      => "Only an inspector can mark or correct a container."
  :run_gate     => "Only the gate clerk can check a truck in, or cancel one."
  :keep_orders  => "Only the gate clerk can enter an order, or change one."
  :read_history => "Only the depot's crew can read the history."
  :read_orders  => "Only the depot's crew can read the orders."
  :manage       => "Only a manager can set up the depot."
}

pub fn stacks(db: State, _user: User) -> List<ShownStack> {
  claim shows_every_stack(result, db)

  db.stacks.all().to_list().map(((code, stack)) => survey(code, stack))
}

pub fn containers(db: State, user: User) -> List<Placed> {
  claim result == whole_yard(db) and are_apart(result)

  stacks(db, user).flat_map(it => it.containers)
}

pub fn stack_with(db: State, _user: User, number: Str) -> ShownStack? {
  db.stack_with(number).map(((code, stack)) => survey(code, stack))
}

pub fn trucks(db: State, _user: User) -> List<(Text, Truck)> { db.trucks.all().to_list() }

pub fn event(user: User, stored: Private<Event>) -> read Event? {
  from stored

  claim if result is not none { roles.with_rank(user.role) is not :viewer }

  if not roles.may(user.role, :read_history) { return none }
  stored.read(private_rows.read_as(crew))
}

pub fn reference(user: User, order: Order) -> Text {
  claim if succeeds { roles.with_rank(user.role) is not :viewer }

  permit(user.role, :read_orders)
  order.reference.read(private_rows.read_as(crew)) else panic("the crew own every reference")
}
