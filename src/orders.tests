import tasks
import server/scenarios { TestClient, kill, start }
import ./depot {
  arrive, azul_20, box, check_in, check_in_on, empty_depot, enter, hired, load, norvik_20,
  norvik_dry_40, ready_depot, seen,
}
import ./history
import ./lifts
import ./trucks
import ./main { play }

with scenarios

fn listed(client: TestClient) -> List<Text> {
  client.send(Server.orders.unfinished()).map(it => "{it.reference} {it.kind.label()}")
}

// How many are loaded, waiting and left.
fn figures(client: TestClient, reference: Str) -> List<Int> {
  order = client.send(Server.orders.find(reference))[0]
  [order.loaded, order.waiting, order.left]
}

test "a reference is used once for each line and size, however it's typed" {
  play(() => {
    (_, gus) = (empty_depot(), hired("gus", :clerk))
    _ = enter(gus, "BK1", 4)
    expect enter(gus, "b k-1", 1) fails e
      and e.field == "reference"
      and e.message == "NOR 20′ dry already has an order BK1."
    _ = enter(gus, "BK1", 1, norvik_dry_40)
    _ = enter(gus, "bk-10", 1)
    _ = enter(gus, "BK1", 999, azul_20)
    expect listed(gus)
      == ["BK1 NOR 20′ dry", "BK1 NOR 40′ dry", "BK10 NOR 20′ dry", "BK1 AZM 20′ dry"]
    expect gus.send(Server.orders.find("b-k 1")).map(it => (it.kind, it.quantity))
      == [(norvik_20, 4), (norvik_dry_40, 1), (azul_20, 999)]
    expect gus.send(Server.orders.find(each("BK", "", "BK/1"))).is_empty()
  })
}

test "an order needs a listed line, a plain reference and a quantity from 1 to 999" {
  play(() => {
    manager = empty_depot()
    for reference in ["--", "BK/2", "ABCDEFGHIJKLMNOPQRSTU"] {
      expect enter(manager, reference, 1) fails e and e.field == "reference"
    }

    expect enter(manager, "BK1", 1, Kind { line: "HAN", size: :dry_20 }) fails e
      and e.field == "line"
    for (quantity, status) in [(0, 400), (1_000, 400), (1, 200)] {
      body = `{"kind":{"line":"NOR","size":"dry_20"},"reference":"BK1","quantity":` + "{quantity}}"
      expect manager.post("/_calls/orders/enter", body).status() == status
    }

    expect listed(manager) == ["BK1 NOR 20′ dry"]
  })
}

test "of two clerks who enter the same order at once, one succeeds" {
  play(() => {
    clerks = [empty_depot(), hired("gus", :clerk)]
    simulate(only: [], () => {
      replies =
        tasks.map_index(2, i => clerks[i].post_call(Server.orders.enter(norvik_20, "BK1", 2)))
      expect replies.map(it => it.status()).sorted() == [200, 400]
      expect listed(clerks[0]) == ["BK1 NOR 20′ dry"]
    })
  })
}

test "an order takes only as many trucks as it's for, and their loads count for good" {
  play(() => {
    (manager, gus) = (ready_depot([3]), hired("gus", :clerk))
    id = enter(gus, "bk-100 a", 2)
    (first, second) = (check_in_on(gus, id, "T1"), check_in_on(gus, id, "T2"))
    expect check_in_on(gus, id, "T3") fails e and e.message.starts_with("None are left")
    gus.send(Server.trucks.cancel(second))
    expect figures(gus, "BK100A") == [0, 1, 1]

    third = check_in_on(gus, id, "T3")
    load(manager, 3, "A01", first)
    expect figures(gus, "BK100A") == [1, 1, 0] and listed(gus) == ["BK100A NOR 20′ dry"]
    load(manager, 2, "A01", third)
    expect gus.send(Server.history.latest(none, none)).entries[..2].map(it => it.what) == [
      "Released from A01 onto truck T3, on order BK100A",
      "Released from A01 onto truck T1, on order BK100A",
    ]

    arrive(manager, 3, "A01")
    kill()
    start([])
    expect figures(gus, "bk100a") == [2, 0, 0] and listed(gus).is_empty()
    expect gus.send(Server.orders.loads(id)).map(it => (it.number, it.plate))
      == [(box(3), "T1"), (box(2), "T3")]
    expect check_in_on(gus, id, "T4") fails e and e.kind is :invalid
    expect enter(gus, "BK100A", 1) fails e and e.field == "reference"
  })
}

test "a truck with no order, and a release with no truck, count against no order" {
  play(() => {
    manager = ready_depot([2])
    id = enter(manager, "BK1", 1)
    load(manager, 2, "A01", check_in(manager, "T1", norvik_20))
    manager.send(Server.lifts.take_off(box(1), seen(manager, "A01"), :released))
    expect figures(manager, "BK1") == [0, 0, 1] and manager.send(Server.orders.loads(id)).is_empty()
  })
}

test "when two drivers load an order's truck just as the clerk cancels it, it counts at most once" {
  play(() => {
    manager = ready_depot([1, 1])
    id = enter(manager, "BK1", 2)
    truck_id = check_in_on(manager, id, "T1")
    team = [hired("dev", :driver), hired("eli", :driver), hired("gus", :clerk)]
    reports = [
      Server.lifts.load_truck(box(1), seen(manager, "A01"), truck_id),
      Server.lifts.load_truck(box(2), seen(manager, "A02"), truck_id),
      Server.trucks.cancel(truck_id),
    ]

    simulate(only: [], () => {
      statuses = tasks.map_index(3, i => team[i].post_call(reports[i]).status())
      expect statuses.sorted() == [200, 400, 400]
      loaded = [1, 2].filter(nth => statuses[nth - 1] == 200).map(box)
      expect manager.send(Server.orders.loads(id)).map(it => it.number) == loaded
      expect figures(manager, "BK1") == [loaded.size, 0, 2 - loaded.size]
    })
  })
}
