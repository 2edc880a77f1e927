// Inspectors correct a container's line or size, before and after it's marked.
import calls { Edit, Seen }
import tasks
import test_tabs { css }
import server/scenarios { TestClient, wait }
import ../share/containers { Condition, Kind }
import ./board
import ./depot {
  arrive, box, check_in, empty_depot, hired, inspect, mark_on, norvik_dry_40, norvik_reefer_40,
  painted, seen,
}
import ./history
import ./inspections
import ./lifts
import ./main { play }
import ./trucks

with scenarios

// A02 holds only container 3, an unchecked NOR 40′ dry. Returns the manager.
fn one_dry_box() -> TestClient {
  manager = empty_depot()
  arrive(manager, 3, "A02", norvik_dry_40)
  manager
}

fn correct(inspector: TestClient, was: Kind, now: Kind) {
  _ = inspector.send(Server.inspections.correct(box(3), Edit.of(was, now)))
}

test "a box that was passed as dry isn't offered as a reefer until it's passed again" {
  play(() => {
    (manager, ines) = (one_dry_box(), hired("ines", :inspector))
    _ = ines.send(Server.inspections.mark(mark_on(ines, 3), :ready, "Swept"))
    truck_id = check_in(manager, "T2", norvik_reefer_40)
    wait(1h)
    correct(ines, norvik_dry_40, norvik_reefer_40)

    tallies = ines.send(Server.board.rows()).flat_map(it => it.tallies)
    cell =
      tallies.first_where(it => it.kind == norvik_reefer_40) else panic("the board has every size")
    expect (cell.on_top, cell.buried, cell.unchecked) == (0, 0, 1)
    expect ines.send(Server.trucks.waiting())[0].suggested is none
    expect manager.send(Server.lifts.load_truck(box(3), seen(manager, "A02"), truck_id)) fails e
      and e.message == "{painted(3)} is unchecked, so it can't be released."

    entries = ines.send(Server.history.latest(none, none)).entries
    expect entries.map(it => it.what) == [
      "Corrected from NOR 40′ dry, and became unchecked",
      "Marked ready: Swept",
      "Arrived on A02",
    ]
    listed = ines.send(Server.inspections.to_check()).map(it => it.placed)
    expect listed.map(it => (it.number, it.stack, it.mark.note)) == [(box(3), "A02", "Swept")]
    expect listed[0].mark.at == entries[0].at and listed[0].arrived == entries[2].at

    inspect(ines, 3, :ready)
    expect ines.send(Server.trucks.waiting())[0].suggested?.number == box(3)
  })
}

test "a mark that was meant for a dry box is refused once that's been corrected to a reefer" {
  play(() => {
    (manager, ines) = (one_dry_box(), hired("ines", :inspector))
    passing = Server.inspections.mark(mark_on(ines, 3), :ready, "")
    correct(manager, norvik_dry_40, norvik_reefer_40)
    expect ines.send(passing) fails e and e.message.contains("NOR 40′ reefer")
    expect mark_on(ines, 3).value.mark.condition is :unchecked
  })
}

test "a damaged container keeps its mark when it's corrected, and that can no longer be undone" {
  play(() => {
    (manager, ines) = (one_dry_box(), hired("ines", :inspector))
    inspect(ines, 3, :ready)
    saved = ines.send(Server.inspections.mark(mark_on(ines, 3), :damaged, "Hole in the roof"))
    correct(manager, norvik_dry_40, norvik_reefer_40)
    expect ines.send(Server.inspections.mark(Seen.of(saved), :ready, "")) fails e
      and e.message.contains("NOR 40′ reefer")
    expect mark_on(ines, 3).value.mark == saved.mark
  })
}

test "a correction that changes nothing does nothing, and correcting back doesn't make it ready" {
  play(() => {
    (manager, azul) = (one_dry_box(), Kind { line: "AZM", size: each(:dry_40, :dry_20) })
    inspect(manager, 3, :ready)
    (passed, stack) = (mark_on(manager, 3).value, seen(manager, "A02"))
    correct(manager, norvik_dry_40, norvik_dry_40)
    expect mark_on(manager, 3).value == passed and seen(manager, "A02") == stack

    for (was, now) in [(norvik_dry_40, azul), (azul, norvik_dry_40)] {
      correct(manager, was, now)
      expect mark_on(manager, 3).value.mark.condition is :unchecked
    }

    expect manager.send(Server.history.latest(none, none)).entries.map(it => it.what) == [
      "Corrected from {azul.label()}",
      "Corrected from NOR 40′ dry, and became unchecked",
      "Marked ready",
      "Arrived on A02",
    ]
  })
}

test "only a ready container's correction form warns that it will become unchecked" with test_tabs {
  play(() => {
    (manager, condition) = (one_dry_box(), each(Condition.all))
    inspect(manager, 3, condition)
    tab = hired("ines", :inspector).open_tab("/containers/{box(3)}")
    tab.click("Wrong line or size?")
    expect tab.has_text(css("details"), "makes it unchecked") == (condition is :ready)
    tab.type("Size", "40′ reefer")
    tab.click("Correct it")
    expect tab.texts(css("dd"))[..2]
      == [if condition is :damaged { "Damaged" } else { "Unchecked" }, "Norvik Line 40′ reefer"]
    expect not tab.has_text(css("details"), "makes it unchecked")
    expect tab.has_text(css("tbody"), "and became unchecked") == (condition is :ready)

    // Their own correction doesn't stop their next mark.
    for step in ["Ready", "Save the mark"] { tab.click(step) }
    expect mark_on(manager, 3).value.mark.condition is :ready
  })
}

test "on every screen, a mark is refused with the new line and size, whether or not that had shown"
    with test_tabs {
  play(() => {
    forms: List<(List<Text>, Text)> = [
      ([], "Mark {painted(3)} ready"),
      (["Mark {painted(3)} damaged"], "Mark damaged"),
      ([painted(3), "Ready"], "Save the mark"),
    ]

    (manager, tab) = (one_dry_box(), hired("ines", :inspector).open_tab("/inspect"))
    ((steps, button), is_on_its_way) = (each(forms), each(true, false))
    for step in steps { tab.click(step) }
    if is_on_its_way {
      tab.set_network(:late_request(2s))
      tab.click(button)
    }

    correct(manager, norvik_dry_40, norvik_reefer_40)
    wait(3s)
    if not is_on_its_way { tab.click(button) }
    expect tab.texts(css("[role=alert]"))
      .any(it => it.contains("wasn't saved") and it.contains("NOR 40′ reefer"))
    expect mark_on(manager, 3).value.mark.condition is :unchecked

    wait(1s)
    tab.click(button)
    expect mark_on(manager, 3).value.mark.condition is not :unchecked
  })
}

test "Undo doesn't bring back a pass from before a correction" with test_tabs {
  play(() => {
    (manager, tab) = (one_dry_box(), hired("ines", :inspector).open_tab("/inspect"))
    tab.click("Mark {painted(3)} damaged")
    expect tab.has_text(css("dialog"), "NOR 40′ dry")
    tab.type("What's wrong with it?", "Hole in the roof")
    inspect(manager, 3, :ready)
    for _ in 0..2 {
      wait(3s)
      tab.click("Mark damaged")
    }

    correct(manager, norvik_dry_40, norvik_reefer_40)
    wait(2s)
    tab.click("Undo")
    expect tab.has_text(css("body"), "has been corrected to NOR 40′ reefer since you saw it")
    kept = mark_on(manager, 3).value.mark
    expect kept.condition is :damaged and kept.note == "Hole in the roof"
  })
}

test "a container that's passed just as it's corrected ends up unchecked, whichever comes first" {
  play(() => {
    (manager, ines) = (one_dry_box(), hired("ines", :inspector))
    passing = Server.inspections.mark(mark_on(ines, 3), :ready, "")
    correcting = Server.inspections.correct(box(3), Edit.of(norvik_dry_40, norvik_reefer_40))
    simulate(only: [], () => {
      statuses = tasks.map_index(2, i => {
        if i == 0 {
          ines.post_call(passing).status()
        } else {
          manager.post_call(correcting).status()
        }
      })

      saved = mark_on(manager, 3).value
      expect saved.kind == norvik_reefer_40 and saved.mark.condition is :unchecked
      newest = manager.send(Server.history.latest(none, none)).entries[0]
      expect statuses
        == if newest.what.ends_with("became unchecked") { [200, 200] } else { [400, 200] }
    })
  })
}
