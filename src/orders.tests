import tasks
import server/scenarios { TestClient }
import ./depot { azul_20, empty_depot, enter, hired, norvik_20, norvik_dry_40 }
import ./main { play }

with scenarios

fn listed(client: TestClient) -> List<Text> {
  client.send(Server.orders.unfinished()).map(it => "{it.reference} {it.kind.label()}")
}

test "a reference is used once for each line and size, however it's typed" {
  play(() => {
    (_, gus) = (empty_depot(), hired("gus", :clerk))
    _ = enter(gus, "BK1", 4)
    expect enter(gus, "b k-1", 1) fails e
      and e.field == "reference"
      and e.message == "NOR 20′ dry already has an order BK1."
    _ = enter(gus, "BK1", 1, norvik_dry_40)
    _ = enter(gus, "bk-10", 1)
    _ = enter(gus, "BK1", 999, azul_20)
    expect listed(gus)
      == ["BK1 NOR 20′ dry", "BK1 NOR 40′ dry", "BK10 NOR 20′ dry", "BK1 AZM 20′ dry"]
    expect gus.send(Server.orders.find("b-k 1")).map(it => (it.kind, it.quantity))
      == [(norvik_20, 4), (norvik_dry_40, 1), (azul_20, 999)]
    expect gus.send(Server.orders.find(each("BK", "", "BK/1"))).is_empty()
  })
}

test "an order needs a listed line, a plain reference and a quantity from 1 to 999" {
  play(() => {
    manager = empty_depot()
    for reference in ["--", "BK/2", "ABCDEFGHIJKLMNOPQRSTU"] {
      expect enter(manager, reference, 1) fails e and e.field == "reference"
    }

    expect enter(manager, "BK1", 1, Kind { line: "HAN", size: :dry_20 }) fails e
      and e.field == "line"
    for (quantity, status) in [(0, 400), (1_000, 400), (1, 200)] {
      body = `{"kind":{"line":"NOR","size":"dry_20"},"reference":"BK1","quantity":` + "{quantity}}"
      expect manager.post("/_calls/orders/enter", body).status() == status
    }

    expect listed(manager) == ["BK1 NOR 20′ dry"]
  })
}

test "of two clerks who enter the same order at once, one succeeds" {
  play(() => {
    clerks = [empty_depot(), hired("gus", :clerk)]
    simulate(only: [], () => {
      replies =
        tasks.map_index(2, i => clerks[i].post_call(Server.orders.enter(norvik_20, "BK1", 2)))
      expect replies.map(it => it.status()).sorted() == [200, 400]
      expect listed(clerks[0]) == ["BK1 NOR 20′ dry"]
    })
  })
}
