// These tests break each rule in `State.rules` on purpose. The mutations never do, so nothing else
// would notice if a rule were weakened or removed.

const truck = Truck {
  plate: "T1",
  wants: Kind { line: "KES", size: :dry_20 },
  since: Moment.epoch(),
}

// Returns whether the rules let `user_id` make this edit to a yard where stack A01 has "low" under
// "high", A02 is empty, and a truck is waiting. The edit comes with a second entry for the history.
fn is_allowed(user_id: Str, role: Int = 0, make_edit: fn(edit State)) -> Bool {
  var before = State {}
  before.lines.put("NOR", "Norvik Line")
  before.stacks.put("A01", Stack { limit: 4, containers: [unchecked("low"), unchecked("high")] })
  before.stacks.put("A02", Stack { limit: 4 })
  before.trucks.put("1", truck)
  record(edit before, "1")
  var after = copy before, tx = saved_state.fake_tx(user_id, Moment.epoch(), role)
  record(edit after, "2")
  make_edit(edit after)
  saved_state.run_rules(before, after, edit tx)
  tx.broken_rule is none  // It's an Error, whose text() is the rule's message, or else its name.
}

fn record(edit db: State, id: Str, number: Str = "low") {
  event = Event {
    number,
    kind: truck.wants,
    happening: :arrived("A01"),
    user_id: "ann",
    at: Moment.epoch(),
  }

  db.history.put(id, Private(events.crew, event))
}

fn role_may(role: Role, make_edit: fn(edit State)) -> Bool {
  is_allowed("ann", role.rank(), make_edit)
}

fn unchecked(number: Str) -> Container {
  Container.arriving(number, Kind { line: "NOR", size: :dry_20 }, Moment.epoch())
}

fn restack(edit db: State, code: Str, numbers: [Str]) {
  db.stacks.put(code, Stack { limit: 4, containers: numbers.map(unchecked), revision: 1 })
}

test "only a manager can set someone else's name" {
  expect is_allowed("ann", current => current.names.put("ann", "Ann"))
  expect not is_allowed("bo", current => current.names.put("ann", "Ann"))
  expect is_allowed("bo", Role.manager.rank(), current => current.names.put("ann", "Ann"))
}

test "only a manager changes the shipping lines" {
  role = each(Role.all)
  expect role_may(role, db => db.lines.put("NOR", "Norvik")) == (role is :manager)
}

test "a container leaves only from the top of its stack, and goes only onto the top" {
  expect role_may(:manager, db => restack(edit db, "A01", ["low"]))
  expect role_may(:manager, db => restack(edit db, "A01", ["low", "high", "new"]))
  expect not role_may(:manager, db => restack(edit db, "A01", ["high"]))
  expect not role_may(:manager, db => restack(edit db, "A01", []))
  expect not role_may(:manager, db => restack(edit db, "A01", ["high", "low"]))
  expect not role_may(:manager, db => restack(edit db, "A01", ["low", "new", "high"]))
}

test "every change to a stack can be noticed" {
  expect role_may(:manager, db => db.stacks.put("A02", Stack { limit: 2, revision: 1 }))
  expect not role_may(:manager, db => db.stacks.put("A02", Stack { limit: 2 }))
  expect not role_may(:manager, db => db.stacks.remove("A02"))
}

test "only a driver reports a lift" {
  role = each(Role.all)
  may_move = role_may(role, db => {
    restack(edit db, "A01", ["low"])
    restack(edit db, "A02", ["high"])
  })

  expect may_move == (role is :driver | :manager)
}

test "only an inspector marks a container, even one that's moving or arriving" {
  role = each(Role.all)
  var passed = unchecked("high")
  passed.mark.condition = :ready
  marked = Stack { limit: 4, containers: [unchecked("low"), passed], revision: 1 }
  expect role_may(role, db => db.stacks.put("A01", marked)) == (role is :inspector | :manager)

  placed = Container { ..passed, number: each("high", "new") }
  expect not role_may(:driver, db => {
    restack(edit db, "A01", ["low"])
    db.stacks.put("A02", Stack { limit: 4, containers: [placed], revision: 1 })
  })
}

test "a container is in one position" {
  expect not role_may(:manager, db => restack(edit db, "A01", ["low", "high", "low"]))

  var db = State {}
  restack(edit db, "A01", ["low", "high"])
  expect db.stacks.has_conflict("A02", Stack {
    limit: 4,
    containers: [unchecked(each("low", "high"))],
  })
}

test "only a manager adds a stack or sets its limit" {
  (role, code) = (each(Role.all), each("A02", "A03"))
  expect role_may(role, db => db.stacks.put(code, Stack { limit: 2, revision: 1 }))
    == (role is :manager)
}

test "every container belongs to a listed line" {
  expect not role_may(:manager, db => db.lines.remove("NOR"))

  var stray = unchecked("new")
  stray.kind.line = "AZM"
  expect not role_may(:manager, db => db.stacks.put("A02", Stack {
    limit: 4,
    containers: [stray],
    revision: 1,
  }))
}

test "only the clerk checks a truck in, and only they or a driver see it off" {
  role = each(Role.all)
  expect role_may(role, db => db.trucks.put("2", truck)) == (role is :clerk | :manager)
  expect role_may(role, db => db.trucks.remove("1")) == (role is :clerk | :driver | :manager)
}

test "every lift adds to the history, which is never altered" {
  expect not role_may(:manager, db => {
    restack(edit db, "A01", ["low"])
    db.history.remove("2")
  })

  expect not role_may(:manager, db => db.history.remove("1"))
  expect not role_may(:manager, db => record(edit db, "1", "high"))
}
