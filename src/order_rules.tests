// These break each rule on orders on purpose, in the yard that `broken_by` describes.
import server/private_rows { Private }
import ../share/containers { Kind }
import ./events { crew }
import ./roles { Role }
import ./state { Truck, booked_truck, booking, broken_by, event, norvik, record, restack, unwanted }

const unauthorized = "only the clerk enters an order or changes its quantity"
const altered = "an order stays, with its line, size and reference"
const miscounted = "each load counts once, on its own truck's order"
const untrue = "an entry says what happened"
const mismatched = "a truck comes for its order's line and size"
const overdrawn = "an order's loads and waiting trucks don't exceed its quantity"

const new_order = Order { ..booking, reference: Private(crew, "BK9"), loaded: 0 }

fn count_loads(edit db: State, id: Str, more: Int) {
  _ = db.orders.update(id, order => { order.loaded += more })
}

// Loads "fit" onto a truck, with an entry that names `order_id`, but counts nothing.
fn load(edit db: State, truck_id: Str, order_id: Text?) {
  restack(edit db, "A03", [])
  db.trucks.remove(truck_id)
  happening: events.Happening = match order_id {
    some(id) => :loaded_on_order("A03", "T1", id)
    none => :loaded("A03", "T1")
  }

  record(edit db, event("fit", happening))
}

test "only the clerk enters an order or changes its quantity" {
  role = each(Role.all)
  (id, order) = each(("bk9", new_order), ("bk1", Order { ..booking, quantity: 9, revision: 1 }))
  broken = broken_by(role, db => db.orders.put(id, order))
  expect if role is :clerk | :manager { broken is none } else { broken == unauthorized }
}

test "an order stays, with its line, size and reference" {
  expect broken_by(:manager, db => db.orders.remove("bk2")) == altered
  edited =
    each(Order { ..booking, kind: unwanted }, Order { ..booking, reference: new_order.reference })
  expect broken_by(:manager, db => db.orders.put("bk1", edited)) == altered
}

test "no two orders have the same line, size and reference, even if one is finished" {
  var db = State {}
  db.orders.put("bk1", Order { ..booking, loaded: each(1, 3) })
  expect db.orders.has_conflict("other", booking)
  expect not db.orders.has_conflict("other", Order { ..booking, kind: unwanted })
}

test "a load counts once" {
  more = each(-1, 0, 1, 2)
  broken = broken_by(:driver, db => {
    load(edit db, "booked", "bk1")
    count_loads(edit db, "bk1", more)
  })

  expect if more == 1 { broken is none } else { broken == miscounted }
}

test "an entry names its own truck's order, or none if that has none" {
  misreports: List<(Text, Text?)> = [("booked", "bk2"), ("booked", none), ("1", "bk1")]
  (truck_id, order_id) = each(misreports)
  expect untrue == broken_by(:manager, db => {
    load(edit db, truck_id, order_id)
    if order_id is some(id) { count_loads(edit db, id, 1) }
  })
}

test "nothing else changes an order's count of loads" {
  expect broken_by(:manager, db => count_loads(edit db, "bk1", each(-1, 1))) == miscounted
  expect broken_by(:manager, db => db.orders.put("bk9", Order { ..new_order, loaded: 1 }))
    == miscounted
  expect miscounted == broken_by(:manager, db => {
    load(edit db, "1", none)
    count_loads(edit db, "bk1", 1)
  })

  expect miscounted == broken_by(:manager, db => {
    load(edit db, "booked", "bk1")
    for id in ["bk1", "bk2"] { count_loads(edit db, id, 1) }
  })
}

test "a truck comes for its order's line and size" {
  stray = each(Truck { ..booked_truck, wants: unwanted }, Truck { ..booked_truck, order: "bk9" })
  expect broken_by(:clerk, db => db.trucks.put("2", stray)) == mismatched
}

test "an order's loads and waiting trucks don't exceed its quantity" {
  expect broken_by(:clerk, db => db.trucks.put("2", booked_truck)) is none
  expect broken_by(:clerk, db => {
    for id in ["2", "3"] { db.trucks.put(id, booked_truck) }
  }) == overdrawn

  expect broken_by(:clerk, db => db.orders.put("bk1", Order {
    ..booking,
    quantity: 2,
    revision: 1,
  })) is none

  expect broken_by(:clerk, db => db.orders.put("bk1", Order {
    ..booking,
    quantity: 1,
    revision: 1,
  })) == overdrawn
}

test "every change to an order's quantity can be noticed" {
  expect broken_by(:clerk, db => db.orders.put("bk1", Order { ..booking, quantity: 9 }))
    == "every change to an order's quantity can be noticed"
}

test "an unfinished order's line is listed" {
  stray = Order { ..new_order, kind: Kind { ..norvik, line: "AZM" } }
  expect broken_by(:clerk, db => db.orders.put("bk9", stray))
    == "an unfinished order's line is listed"
  expect broken_by(:clerk, db => db.orders.put("bk9", Order { ..stray, quantity: 0 })) is none
}
