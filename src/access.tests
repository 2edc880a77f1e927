import calls { Edit, Seen }
import server/access_test { Customer }
import server/scenarios { TestClient, anonymous }
import server/two_worlds
import ../share/containers { Kind }
import ./account { joined, signed_in }
import ./main { play, play_with }
import ./people { invited }
import ./sample
import ./stack { Mark }
import ./trucks
import ./depot {
  arrive, box, check_in, check_in_on, empty_depot, enter, hired, inspect, load, norvik_20,
  ready_depot, seen, set_quantity, shift,
}
import ./ground
import ./inspections { Marked }
import ./lifts { SeenStack }
import ./lines
import ./orders { Allowance }

// The sample is turned on, so that only a role can be why it's refused.
fn play_with_sample(scene: fn()) { play_with(["SAMPLE_YARD=1"], scene) }

// The crew share one yard, so this tests their roles. It finds each export by itself.
test "each role is refused everything that isn't its job" with scenarios {
  set_time_limit(5m)
  access_test.run(play_with_sample, set_up_users, [:shared("/*")])
}

// This plays a scene twice, changing only a secret, and fails if any route then sends an outsider
// something different.
test "only a manager can tell what someone's email address is" with scenarios {
  set_time_limit(5m)
  two_worlds.run(play, worlds => {
    (admin, (bo, _)) = (signed_in("admin"), invited("bo"))
    _ = worlds.secretly_either(
      owner: admin,
      outsiders: [bo, anonymous()],
      () => admin.post_call(Server.people.invite("Ann", "ann@example.com", :viewer)),
      () => admin.post_call(Server.people.invite("Ann", "amy@example.com", :viewer)),
    )
    for outsider in [bo, anonymous()] { try_everything(outsider) }
  })
}

test "a viewer can't tell who reported a lift" with scenarios {
  set_time_limit(5m)
  two_worlds.run(play, worlds => {
    (manager, dev, wall) = (empty_depot(), hired("dev", :driver), joined("wall"))
    arriving = Server.lifts.put_on(box(1), norvik_20, seen(dev, "A01"))
    _ = worlds.secretly_either(
      owner: manager,
      outsiders: [wall, anonymous()],
      () => manager.post_call(arriving),
      () => dev.post_call(arriving),
    )
    for outsider in [wall, anonymous()] { try_everything(outsider) }
  })
}

test "a viewer can't tell why a container left" with scenarios {
  set_time_limit(5m)
  two_worlds.run(play, worlds => {
    (manager, wall) = (empty_depot(), joined("wall"))
    arrive(manager, 1, "A01")
    from = seen(manager, "A01")
    _ = worlds.secretly_either(
      owner: manager,
      outsiders: [wall, anonymous()],
      () => manager.post_call(Server.lifts.take_off(box(1), from, :repair)),
      () => manager.post_call(Server.lifts.take_off(box(1), from, :mistake)),
    )
    for outsider in [wall, anonymous()] { try_everything(outsider) }
  })
}

test "a viewer can't tell an order's reference" with scenarios {
  set_time_limit(5m)
  two_worlds.run(play, worlds => {
    (manager, wall) = (ready_depot([2]), joined("wall"))
    _ = worlds.secretly_either(
      owner: manager,
      outsiders: [wall, anonymous()],
      () => manager.post_call(Server.orders.enter(norvik_20, "BK77", 3)),
      () => manager.post_call(Server.orders.enter(norvik_20, "ZZ9", 3)),
    )
    id = manager.send(Server.orders.unfinished())[0].id
    load(manager, 2, "A01", check_in_on(manager, id, "T1"))
    _ = check_in_on(manager, id, "T2")
    for outsider in [wall, anonymous()] { try_everything(outsider) }
  })
}

// These calls have arguments that the tests above can't make up.
fn try_everything(outsider: TestClient) {
  marked = Marked {
    number: box(1),
    kind: norvik_20,
    mark: Mark { condition: :ready, note: "", at: Moment.epoch() },
  }

  _ = outsider.post_call(Server.inspections.mark(Seen.of(marked), :damaged, ""))
  _ = outsider.post_call(Server.inspections.correct(box(1), Edit.of(norvik_20, norvik_20)))
  _ = outsider.post_call(Server.trucks.check_in("T1", norvik_20))
  _ = outsider.post_call(Server.trucks.check_in_on_order("bk77", "T1"))
  _ = outsider.post_call(Server.trucks.cancel("t1"))
  _ = outsider.post_call(Server.orders.enter(norvik_20, "BK77", 1))
  allowance = Allowance { quantity: 1, revision: 0 }
  _ = outsider.post_call(Server.orders.set_quantity("bk77", Edit.of(allowance, allowance)))
  _ = outsider.post_call(Server.orders.find("BK77"))
  _ = outsider.post_call(Server.sample.load())
  _ = outsider.post_call(Server.ground.add_stacks("A", 2, 3))
  _ = outsider.post_call(Server.lifts.put_on(box(1), norvik_20, SeenStack {
    code: "A01",
    revision: 0,
  }))
}

// What a role may use is listed after `except`, so an export that's added later is refused too.
const all_but_looking = """
  /_calls/* except /_calls/account/* /_calls/reset/* /_calls/session /_calls/sign_out
  /_calls/lines/list /_calls/yard/stacks /_calls/yard/stack_with /_calls/inspections/to_check
  /_calls/board/rows /_calls/trucks/waiting
  """

const all_but_reading = """
  {all_but_looking} /_calls/history/* /_calls/orders/unfinished /_calls/orders/find
  /_calls/orders/get /_calls/orders/loads
  """

fn set_up_users(name: Str) -> Customer {
  (viewer, signed_out, manager) = (joined(name), joined("old-{name}"), signed_in("admin"))
  (driver, inspector) = (hired("driver-{name}", :driver), hired("inspector-{name}", :inspector))
  clerk = hired("clerk-{name}", :clerk)
  expect signed_out.post("/_calls/sign_out", "").status() == 204
  work_a_shift(manager, name)
  Customer {
    people: [manager, copy driver, copy inspector, copy clerk, copy viewer],
    refused: [
      (signed_out, "/_calls/account/me"),
      (viewer, all_but_looking),
      (driver, "{all_but_reading} /_calls/lifts/*"),
      (inspector, "{all_but_reading} /_calls/inspections/*"),
      (clerk, "{all_but_reading} /_calls/trucks/* /_calls/orders/*"),
    ],
  }
}

// The test copies these calls, since it can't make up a container's number or a stack's revision.
// It sets up two users, so each gets a line, a block and containers of their own.
fn work_a_shift(manager: TestClient, name: Str) {
  (line, block) = (name.first_bytes(3).upper_ascii(), name.first_bytes(1).upper_ascii())
  (first, second, nth) = ("{block}01", "{block}02", Int(block[0]) * 10)
  kind = Kind { line, size: :dry_20 }
  manager.send(Server.lines.add(line, name))
  manager.send(Server.ground.add_stacks(block, 2, 4))
  for more in [2, 1, 0] { arrive(manager, nth + more, first, kind) }
  inspect(manager, nth, :ready)
  shift(manager, nth, first, second)
  manager.send(Server.lifts.take_off(box(nth), seen(manager, second), :repair))
  inspect(manager, nth + 1, :ready)
  order_id = enter(manager, name, 9, kind)
  set_quantity(manager, order_id, 8)
  truck_id = check_in_on(manager, order_id, name)
  manager.send(Server.lifts.load_truck(box(nth + 1), seen(manager, first), truck_id))
  _ = check_in(manager, name, kind)
}
