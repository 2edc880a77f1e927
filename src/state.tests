// These tests break each rule in `State.rules` on purpose. The mutations never do, so nothing else
// would notice if a rule were weakened or removed. history_rules.tests has the rules on the
// history.
import ./events { Happening }

pub const norvik = Kind { line: "NOR", size: :dry_20 }
pub const unwanted = Kind { line: "NOR", size: :high_cube_45 }
pub const truck = Truck { plate: "T1", wants: norvik, since: Moment.epoch() }
pub const booked_truck = Truck { ..truck, order: "bk1" }

pub const booking = Order {
  kind: norvik,
  reference: Private(events.crew, "BK1"),
  quantity: 3,
  loaded: 1,
}

// Returns the first rule that Ann would break by making this edit to a yard where stack A01 has
// "low" under "high", A02 is empty, A03 has "fit" and B01 has "spare". Only the last two are ready.
// Four trucks wait, and none of them wants one like "spare". Orders "bk1" and "bk2" are each for
// three, with one loaded, and truck "booked" waits on the first.
pub fn broken_by(role: Role, make_edit: fn(edit State)) -> Text? {
  var before = State {}
  before.lines.put("NOR", "Norvik Line")
  before.stacks.put("A01", Stack { limit: 4, containers: [unchecked("low"), unchecked("high")] })
  before.stacks.put("A02", Stack { limit: 4 })
  before.stacks.put("A03", Stack { limit: 4, containers: [ready("fit")] })
  spare = Container { ..ready("spare"), kind: unwanted }
  before.stacks.put("B01", Stack { limit: 4, containers: [spare] })
  before.trucks.put("1", truck)
  before.trucks.put("twin", truck)
  before.trucks.put("long", Truck { ..truck, wants: Kind { ..norvik, size: :dry_40 } })
  before.trucks.put("booked", booked_truck)
  before.orders.put("bk1", booking)
  before.orders.put("bk2", Order { ..booking, reference: Private(events.crew, "BK2") })
  record(edit before, event("low", :arrived("A01")), id: "1")
  var after = copy before, tx = saved_state.fake_tx("ann", Moment.epoch(), role.rank())
  make_edit(edit after)
  saved_state.run_rules(before, after, edit tx)
  tx.broken_rule.map(rule => Text("{rule.text()}"))
}

// Whether the edit is allowed. If it isn't, the reason has to be `rule`, and not some other.
fn passes(rule: Str, role: Role, make_edit: fn(edit State)) -> Bool {
  broken = broken_by(role, make_edit)
  expect broken is none or broken == rule
  broken is none
}

pub fn event(number: Str, happening: Happening) -> Event {
  Event { number, kind: norvik, happening, user_id: "ann", at: Moment.epoch() }
}

pub fn record(edit db: State, entry: Event, id: Str = "2") {
  db.history.put(id, Private(events.crew, entry))
}

pub fn unchecked(number: Str) -> Container { Container.arriving(number, norvik, Moment.epoch()) }

pub fn ready(number: Str) -> Container {
  var container = unchecked(number)
  container.mark.condition = :ready
  container
}

pub fn fill(edit db: State, code: Str, containers: [Container]) {
  db.stacks.put(code, Stack { limit: 4, containers, revision: 1 })
}

pub fn restack(edit db: State, code: Str, numbers: [Str]) {
  fill(edit db, code, numbers.map(unchecked))
}

test "only a manager can set someone else's name" {
  rule = "only a manager can set someone else's name"
  expect passes(rule, :viewer, db => db.names.put("ann", "Ann"))
  expect not passes(rule, :viewer, db => db.names.put("bo", "Bo"))
  expect passes(rule, :manager, db => db.names.put("bo", "Bo"))
}

test "only a manager changes the shipping lines" {
  (rule, role) = ("only a manager sets up lines and stacks", each(Role.all))
  expect passes(rule, role, db => db.lines.put("NOR", "Norvik")) == (role is :manager)
}

test "a container leaves only from the top of its stack, and goes only onto the top" {
  rule = "a container leaves only from the top of its stack"
  expect passes(rule, :manager, db => {
    restack(edit db, "A01", ["low"])
    record(edit db, event("high", :left("A01", :repair)))
  })

  expect passes(rule, :manager, db => {
    restack(edit db, "A01", ["low", "high", "new"])
    record(edit db, event("new", :arrived("A01")))
  })

  expect not passes(rule, :manager, db => restack(edit db, "A01", ["high"]))
  expect not passes(rule, :manager, db => restack(edit db, "A01", []))
  expect not passes(rule, :manager, db => restack(edit db, "A01", ["high", "low"]))
  expect not passes(rule, :manager, db => restack(edit db, "A01", ["low", "new", "high"]))
}

test "every change to a stack can be noticed" {
  rule = "every change to a stack can be noticed"
  expect passes(rule, :manager, db => db.stacks.put("A02", Stack { limit: 2, revision: 1 }))
  expect not passes(rule, :manager, db => db.stacks.put("A02", Stack { limit: 2 }))

  // Removing a stack breaks this rule too, but the one before it is tested first.
  expect broken_by(:manager, db => db.stacks.remove("A02"))
    == "a container leaves only from the top of its stack"
}

test "only a driver reports a lift" {
  role = each(Role.all)
  may_move = passes("only a driver reports a lift", role, db => {
    restack(edit db, "A01", ["low"])
    restack(edit db, "A02", ["high"])
    record(edit db, event("high", :moved("A01", "A02")))
  })

  expect may_move == (role is :driver | :manager)
}

test "only an inspector marks a container, even one that's moving or arriving" {
  (rule, role) = ("only an inspector marks or corrects a container", each(Role.all))
  may_mark = passes(rule, role, db => {
    fill(edit db, "A01", [unchecked("low"), ready("high")])
    record(edit db, event("high", :marked(:ready, "")))
  })

  expect may_mark == (role is :inspector | :manager)

  placed = ready(each("high", "new"))
  expect not passes(rule, :driver, db => {
    restack(edit db, "A01", ["low"])
    fill(edit db, "A02", [placed])
  })
}

test "a container is in one position" {
  expect not passes("a container isn't in its stack twice", :manager, db => {
    restack(edit db, "A01", ["low", "high", "low"])
    record(edit db, event("low", :arrived("A01")))
  })

  var db = State {}
  restack(edit db, "A01", ["low", "high"])
  expect db.stacks.has_conflict("A02", Stack {
    limit: 4,
    containers: [unchecked(each("low", "high"))],
  })
}

test "only a manager adds a stack or sets its limit" {
  (rule, role, code) =
    ("only a manager sets up lines and stacks", each(Role.all), each("A02", "A04"))
  expect passes(rule, role, db => db.stacks.put(code, Stack { limit: 2, revision: 1 }))
    == (role is :manager)
}

test "every container belongs to a listed line" {
  rule = "every container belongs to a listed line"
  expect not passes(rule, :manager, db => {
    db.trucks.clear()
    db.lines.remove("NOR")
  })

  kind = Kind { ..norvik, line: "AZM" }
  expect not passes(rule, :manager, db => {
    fill(edit db, "A02", [Container { ..unchecked("new"), kind }])
    record(edit db, Event { ..event("new", :arrived("A02")), kind })
  })
}

test "only the clerk checks a truck in or cancels it, and only a driver sees one off by loading it" {
  (rule, role) = ("only the clerk checks a truck in", each(Role.all))
  expect passes(rule, role, db => db.trucks.put("2", truck)) == (role is :clerk | :manager)
  expect passes(rule, role, db => db.trucks.remove("1")) == (role is :clerk | :manager)
  may_load = passes("only a driver reports a lift", role, db => {
    restack(edit db, "A03", [])
    db.trucks.remove("1")
    record(edit db, event("fit", :loaded("A03", "T1")))
  })

  expect may_load == (role is :driver | :manager)
}

test "a waiting truck isn't edited" {
  edited =
    each(Truck { ..truck, plate: "T2" }, Truck { ..truck, wants: Kind { ..norvik, size: :dry_40 } })
  expect not passes("a waiting truck isn't edited", :clerk, db => db.trucks.put("1", edited))
}
