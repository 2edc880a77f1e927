import tasks
import server/scenarios
import ./depot {
  azul_20, box, empty_depot, hired, norvik_20, norvik_high_cube_40, numbers_in, seen, stocked_depot,
}
import ./lifts
import ./main { play }
import ./trucks

with scenarios

test "each truck in turn is matched with the easiest container that's left" {
  play(() => {
    (_, gus) = (stocked_depot(), hired("gus", :clerk))
    for kind in [norvik_20, azul_20, norvik_20, azul_20, norvik_20] {
      _ = depot.check_in(gus, "T1", kind)
    }

    suggested = gus.send(Server.trucks.waiting()).map(it => it.suggested?.number else "none")

    // Once 7 has gone, 5 has one container above it, and 2 still has two.
    expect suggested == [box(7), box(3), box(5), "none", box(2)]
  })
}

test "of two containers that are as easy to reach, the one that has been here longer goes first" {
  play(() => {
    manager = empty_depot()
    for (nth, code) in [(1, "A02"), (2, "A01")] {
      depot.arrive(manager, nth, code)
      depot.inspect(manager, nth, :ready)
      scenarios.wait(1m)
    }

    _ = depot.check_in(manager, "T1", norvik_20)
    expect manager.send(Server.trucks.waiting())[0].suggested?.number == box(1)
  })
}

test "a truck only gets a ready container of the kind that it came for" {
  play(() => {
    manager = stocked_depot()
    other_kind = depot.check_in(manager, "T1", each(azul_20, norvik_high_cube_40))
    expect manager.send(Server.lifts.load_truck(box(7), seen(manager, "A02"), other_kind)) fails e
      and e.message.ends_with("and this is NOR 20′ dry.")

    same_kind = depot.check_in(manager, "T2", norvik_high_cube_40)
    expect manager.send(Server.lifts.load_truck(box(10), seen(manager, "A03"), same_kind)) fails e
      and e.message.ends_with("is damaged, so it can't be released.")
  })
}

test "when two drivers load a truck just as the clerk cancels it, one of the three succeeds" {
  play(() => {
    manager = stocked_depot()
    depot.inspect(manager, 4, :ready)
    id = depot.check_in(manager, "T1", norvik_20)
    crew = [hired("dev", :driver), hired("eli", :driver), hired("gus", :clerk)]
    reports = [
      Server.lifts.load_truck(box(4), seen(manager, "A01"), id),
      Server.lifts.load_truck(box(7), seen(manager, "A02"), id),
      Server.trucks.cancel(id),
    ]

    simulate(only: [], () => {
      replies = tasks.map_index(3, i => crew[i].post_call(reports[i]))
      expect replies.count(it => it.status() == 200) == 1
      expect replies.count(it => it.contains("already been loaded or canceled")) == 2
      left = numbers_in(manager, "A01").size + numbers_in(manager, "A02").size
      expect left == if replies[2].status() == 200 { 7 } else { 6 }
    })
  })
}

test "a line stays listed while a truck is waiting for it" {
  play(() => {
    manager = empty_depot()
    id = depot.check_in(manager, "T1", azul_20)
    expect manager.send(Server.lines.remove("AZM")) fails e and e.kind is :invalid
    manager.send(Server.trucks.cancel(id))
    manager.send(Server.lines.remove("AZM"))
    expect depot.check_in(manager, "T1", azul_20) fails e and e.field == "line"
  })
}
