import tasks
import server/scenarios { TestClient, kill, start }
import ./depot {
  arrive, azul_20, box, change_to, set_quantity, check_in, check_in_on, empty_depot, enter, hired,
  load, norvik_20, norvik_dry_40, ready_depot, inspect, tangled_depot, seen,
}
import ./board
import ./history
import ./lifts
import ./lines
import ./trucks
import ./main { play }

with scenarios

fn listed(client: TestClient) -> List<Text> {
  client.send(Server.orders.unfinished()).map(it => "{it.reference} {it.kind.label()}")
}

// How many are loaded, waiting and left.
fn figures(client: TestClient, reference: Str) -> List<Int> {
  order = client.send(Server.orders.find(reference))[0]
  [order.loaded, order.waiting, order.left]
}

// The lifts and the shortage of each unfinished order.
fn costs(client: TestClient) -> List<(Int, Int)> {
  client.send(Server.orders.unfinished()).map(it => (it.lifts, it.short))
}

fn picks(client: TestClient) -> List<Text> {
  client.send(Server.trucks.waiting()).filter_map(it => it.suggested?.number)
}

// How many of NOR's 20′ dry are on top, buried and promised, their lifts, and how many are short
// and free.
fn norvik_cell(client: TestClient) -> List<Int> {
  cell = client.send(Server.board.rows())[1].tallies[0]
  [
    cell.on_top,
    cell.buried,
    cell.promised,
    cell.outlook.lifts,
    cell.outlook.short,
    cell.outlook.free,
  ]
}

test "a reference is used once for each line and size, however it's typed" {
  play(() => {
    (_, gus) = (empty_depot(), hired("gus", :clerk))
    _ = enter(gus, "BK1", 4)
    expect enter(gus, "b k-1", 1) fails e
      and e.field == "reference"
      and e.message == "NOR 20′ dry already has an order BK1."
    _ = enter(gus, "BK1", 1, norvik_dry_40)
    _ = enter(gus, "bk-10", 1)
    _ = enter(gus, "BK1", 999, azul_20)
    expect listed(gus)
      == ["BK1 NOR 20′ dry", "BK1 NOR 40′ dry", "BK10 NOR 20′ dry", "BK1 AZM 20′ dry"]
    expect gus.send(Server.orders.find("b-k 1")).map(it => (it.kind, Int(it.allowance.quantity)))
      == [(norvik_20, 4), (norvik_dry_40, 1), (azul_20, 999)]
    expect gus.send(Server.orders.find(each("BK", "", "BK/1"))).is_empty()
  })
}

test "an order needs a listed line, a plain reference and a quantity from 1 to 999" {
  play(() => {
    manager = empty_depot()
    for reference in ["--", "BK/2", "ABCDEFGHIJKLMNOPQRSTU"] {
      expect enter(manager, reference, 1) fails e and e.field == "reference"
    }

    expect enter(manager, "BK1", 1, Kind { line: "HAN", size: :dry_20 }) fails e
      and e.field == "line"
    for (quantity, status) in [(0, 400), (1_000, 400), (1, 200)] {
      body = `{"kind":{"line":"NOR","size":"dry_20"},"reference":"BK1","quantity":` + "{quantity}}"
      expect manager.post("/_calls/orders/enter", body).status() == status
    }

    expect listed(manager) == ["BK1 NOR 20′ dry"]
  })
}

test "of two clerks who enter the same order at once, one succeeds" {
  play(() => {
    clerks = [empty_depot(), hired("gus", :clerk)]
    simulate(only: [], () => {
      replies =
        tasks.map_index(2, i => clerks[i].post_call(Server.orders.enter(norvik_20, "BK1", 2)))
      expect replies.map(it => it.status()).sorted() == [200, 400]
      expect listed(clerks[0]) == ["BK1 NOR 20′ dry"]
    })
  })
}

test "an order takes only as many trucks as it's for, and their loads count for good" {
  play(() => {
    (manager, gus) = (ready_depot([3]), hired("gus", :clerk))
    id = enter(gus, "bk-100 a", 2)
    (first, second) = (check_in_on(gus, id, "T1"), check_in_on(gus, id, "T2"))
    expect check_in_on(gus, id, "T3") fails e and e.message.starts_with("None are left")
    gus.send(Server.trucks.cancel(second))
    expect figures(gus, "BK100A") == [0, 1, 1]

    third = check_in_on(gus, id, "T3")
    load(manager, 3, "A01", first)
    expect figures(gus, "BK100A") == [1, 1, 0] and listed(gus) == ["BK100A NOR 20′ dry"]
    load(manager, 2, "A01", third)
    expect gus.send(Server.history.latest(none, none)).entries[..2].map(it => it.what) == [
      "Released from A01 onto truck T3, on order BK100A",
      "Released from A01 onto truck T1, on order BK100A",
    ]

    arrive(manager, 3, "A01")
    kill()
    start([])
    expect figures(gus, "bk100a") == [2, 0, 0] and listed(gus).is_empty()
    expect gus.send(Server.orders.loads(id)).map(it => (it.number, it.plate))
      == [(box(3), "T1"), (box(2), "T3")]
    expect check_in_on(gus, id, "T4") fails e and e.kind is :invalid
    expect enter(gus, "BK100A", 1) fails e and e.field == "reference"

    set_quantity(gus, id, 3)
    expect figures(gus, "BK100A") == [2, 0, 1] and listed(gus) == ["BK100A NOR 20′ dry"]
  })
}

test "a truck with no order, and a release with no truck, count against no order" {
  play(() => {
    manager = ready_depot([2])
    id = enter(manager, "BK1", 1)
    load(manager, 2, "A01", check_in(manager, "T1", norvik_20))
    manager.send(Server.lifts.take_off(box(1), seen(manager, "A01"), :released))
    expect figures(manager, "BK1") == [0, 0, 1] and manager.send(Server.orders.loads(id)).is_empty()
  })
}

test "when two drivers load an order's truck just as the clerk cancels it, it counts at most once" {
  play(() => {
    manager = ready_depot([1, 1])
    id = enter(manager, "BK1", 2)
    truck_id = check_in_on(manager, id, "T1")
    team = [hired("dev", :driver), hired("eli", :driver), hired("gus", :clerk)]
    reports = [
      Server.lifts.load_truck(box(1), seen(manager, "A01"), truck_id),
      Server.lifts.load_truck(box(2), seen(manager, "A02"), truck_id),
      Server.trucks.cancel(truck_id),
    ]

    simulate(only: [], () => {
      statuses = tasks.map_index(3, i => team[i].post_call(reports[i]).status())
      expect statuses.sorted() == [200, 400, 400]
      loaded = [1, 2].filter(nth => statuses[nth - 1] == 200).map(box)
      expect manager.send(Server.orders.loads(id)).map(it => it.number) == loaded
      expect figures(manager, "BK1") == [loaded.size, 0, 2 - loaded.size]
    })
  })
}

test "a quantity stays at or above loaded plus waiting, and two clerks can't both take its last place" {
  play(() => {
    (manager, clerks) = (ready_depot([1]), [hired("gus", :clerk), hired("hal", :clerk)])
    id = enter(manager, "BK1", 5)
    truck_ids = ["T1", "T2", "T3"].map(plate => check_in_on(manager, id, plate))
    load(manager, 1, "A01", truck_ids[0])
    expect set_quantity(clerks[0], id, 2) fails e and e.message.ends_with("can't be less than 3.")
    set_quantity(clerks[0], id, 3)
    expect figures(manager, "BK1") == [1, 2, 0]

    late = change_to(clerks[1], id, 6)
    set_quantity(clerks[0], id, 4)
    expect clerks[1].send(Server.orders.set_quantity(id, late)) fails e
      and e.code == "changed_elsewhere"
    simulate(only: [], () => {
      checking_in = Server.trucks.check_in_on_order(id, "T4")
      expect tasks.map_index(2, i => clerks[i].post_call(checking_in).status()).sorted()
        == [200, 400]
      expect figures(manager, "BK1") == [1, 3, 0]
    })
  })
}

test "a change is refused if the quantity has changed and changed back, but not for a truck or a load" {
  play(() => {
    manager = ready_depot([1])
    id = enter(manager, "BK1", 3)
    late = change_to(manager, id, 6)
    set_quantity(manager, id, 4)
    set_quantity(manager, id, 3)
    expect manager.send(Server.orders.set_quantity(id, late)) fails e
      and e.code == "changed_elsewhere"

    timely = change_to(manager, id, 999)
    load(manager, 1, "A01", check_in_on(manager, id, "T1"))
    set_quantity(manager, id, 3)
    expect manager.send(Server.orders.set_quantity(id, timely)).quantity == 999
  })
}

test "when an order is cut to 0 just as a truck is checked in on it, one of the two succeeds" {
  play(() => {
    (manager, gus) = (empty_depot(), hired("gus", :clerk))
    id = enter(manager, "BK1", 1)
    requests = [
      manager.new_call(Server.orders.set_quantity(id, change_to(manager, id, 0))),
      gus.new_call(Server.trucks.check_in_on_order(id, "T1")),
    ]

    simulate(only: [], () => {
      statuses = tasks.map_index(2, i => requests[i].send().status())
      expect statuses.sorted() == [200, 400]
      expect figures(gus, "BK1") == if statuses[0] == 200 { [0, 0, 0] } else { [0, 1, 0] }
    })
  })
}

test "a line stays listed until its orders are finished, and they can't be reopened without it" {
  play(() => {
    manager = empty_depot()
    id = enter(manager, "BK1", 4, azul_20)
    expect manager.send(Server.lines.remove("AZM")) fails e
      and e.message.ends_with("unfinished order.")
    set_quantity(manager, id, 0)
    manager.send(Server.lines.remove("AZM"))
    expect set_quantity(manager, id, 1) fails e
      and e.message == "AZM is no longer one of the depot's lines."
    expect figures(manager, "BK1") == [0, 0, 0] and listed(manager).is_empty()
  })
}

test "trucks pick before orders, and older orders before newer ones, as the marks now stand" {
  play(() => {
    manager = tangled_depot()
    _ = enter(manager, "BK1", 2)
    id = enter(manager, "BK2", 3)
    _ = check_in(manager, "T1", norvik_20)
    expect picks(manager) == [box(7)] and costs(manager) == [(1, 0), (2, 1)]
    expect norvik_cell(manager) == [2, 3, 6, 3, 1, 0]
    listed_order = manager.send(Server.orders.unfinished())[1]
    expect manager.send(Server.orders.get(id)) == listed_order
    expect manager.send(Server.orders.find("BK2")) == [listed_order]

    inspect(manager, 4, :ready)
    expect picks(manager) == [box(4)] and costs(manager) == [(0, 0), (2, 0)]
    expect norvik_cell(manager) == [3, 3, 6, 2, 0, 0]
  })
}

test "nothing is reserved, for a truck or for an order" {
  play(() => {
    manager = ready_depot([2, 1])
    id = enter(manager, "BK1", 3)
    truck_ids = ["T1", "T2", "T3"].map(plate => check_in_on(manager, id, plate))
    expect picks(manager) == [2, 3, 1].map(box)
    load(manager, 3, "A02", truck_ids[2])
    for truck_id in truck_ids[..2] { manager.send(Server.trucks.cancel(truck_id)) }
    expect figures(manager, "BK1") == [1, 0, 2] and costs(manager) == [(0, 0)]
    manager.send(Server.lifts.take_off(box(2), seen(manager, "A01"), :released))
    expect figures(manager, "BK1") == [1, 0, 2] and costs(manager) == [(0, 1)]
  })
}
