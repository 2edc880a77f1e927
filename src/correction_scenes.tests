// Inspectors correct a container's line or size, before and after it's marked.
import calls { Edit, Seen }
import server/scenarios { TestClient, wait }
import ../share/containers { Kind }
import ./board
import ./depot {
  arrive, box, check_in, empty_depot, hired, inspect, mark_on, norvik_dry_40, painted, seen,
}
import ./history
import ./inspections
import ./lifts
import ./main { play }
import ./trucks

with scenarios

const reefer = Kind { line: "NOR", size: :reefer_40 }

// A02 holds only container 3, an unchecked NOR 40′ dry. Returns the manager.
fn one_dry_box() -> TestClient {
  manager = empty_depot()
  arrive(manager, 3, "A02", norvik_dry_40)
  manager
}

fn correct(inspector: TestClient, was: Kind, now: Kind) {
  _ = inspector.send(Server.inspections.correct(box(3), Edit.of(was, now)))
}

test "a box that was passed as dry isn't offered as a reefer until it's passed again" {
  play(() => {
    (manager, ines) = (one_dry_box(), hired("ines", :inspector))
    _ = ines.send(Server.inspections.mark(mark_on(ines, 3), :ready, "Swept"))
    truck_id = check_in(manager, "T2", reefer)
    wait(1h)
    correct(ines, norvik_dry_40, reefer)

    tallies = ines.send(Server.board.rows()).flat_map(it => it.tallies)
    cell = tallies.first_where(it => it.kind == reefer) else panic("the board has every size")
    expect (cell.on_top, cell.buried, cell.unchecked) == (0, 0, 1)
    expect ines.send(Server.trucks.waiting())[0].suggested is none
    expect manager.send(Server.lifts.load_truck(box(3), seen(manager, "A02"), truck_id)) fails e
      and e.message == "{painted(3)} is unchecked, so it can't be released."

    entries = ines.send(Server.history.latest(none, none)).entries
    expect entries.map(it => it.what) == [
      "Corrected from NOR 40′ dry, and became unchecked",
      "Marked ready: Swept",
      "Arrived on A02",
    ]
    listed = ines.send(Server.inspections.to_check()).map(it => it.placed)
    expect listed.map(it => (it.number, it.stack, it.mark.note)) == [(box(3), "A02", "Swept")]
    expect listed[0].mark.at == entries[0].at and listed[0].arrived == entries[2].at

    inspect(ines, 3, :ready)
    expect ines.send(Server.trucks.waiting())[0].suggested?.number == box(3)
  })
}

test "a mark that was meant for a dry box is refused once that's been corrected to a reefer" {
  play(() => {
    (manager, ines) = (one_dry_box(), hired("ines", :inspector))
    passing = Server.inspections.mark(mark_on(ines, 3), :ready, "")
    correct(manager, norvik_dry_40, reefer)
    expect ines.send(passing) fails e and e.message.contains("NOR 40′ reefer")
    expect mark_on(ines, 3).value.mark.condition is :unchecked
  })
}

test "a damaged container keeps its mark when it's corrected, and that can no longer be undone" {
  play(() => {
    (manager, ines) = (one_dry_box(), hired("ines", :inspector))
    inspect(ines, 3, :ready)
    saved = ines.send(Server.inspections.mark(mark_on(ines, 3), :damaged, "Hole in the roof"))
    correct(manager, norvik_dry_40, reefer)
    expect ines.send(Server.inspections.mark(Seen.of(saved), :ready, "")) fails e
      and e.message.contains("NOR 40′ reefer")
    expect mark_on(ines, 3).value.mark == saved.mark
  })
}
