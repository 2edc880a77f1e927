import tasks
import test_tabs { css }
import server/scenarios { becomes_true, wait }
import ./depot {
  azul_20, box, check_in, empty_depot, enter, hired, inspect, mark_on, norvik_20, painted, seen,
  shift, stocked_depot, tangled_depot,
}
import ./lifts
import ./main { play }
import ./survey { surveyed }

test "a tie goes to the container that's nearer the top" {
  ready = (norvik_20, Condition.ready)
  unchecked = (norvik_20, Condition.unchecked)
  stacks = [
    surveyed("A01", [ready, unchecked, ready]),
    surveyed("A02", [ready, unchecked]),
    surveyed("A03", [ready, ready, unchecked, ready, ready]),
  ]
  expect worst_first(stacks.flat_map(it => candidates_in(it, Set()))).map(it => it.placed.number)
    == ["A03/3", "A02/2", "A01/2"]
}

test "the list begins with what sits above the most ready containers, and follows the lifts"
    with scenarios, test_tabs {
  play(() => {
    (manager, tab) = (stocked_depot(), hired("ines", :inspector).open_tab("/inspect"))
    expect tab.is_visible("3 unchecked, 2 of them above ready containers")
    expect tab.texts(css("td .serial")) == [4, 6, 8].map(painted)
    expect tab.texts(css("td .figure")) == ["3", "1", "0"]
    expect tab.texts(css(".position")) == ["A01, on top", "A02, 1 lift down", "A03, 2 lifts down"]
    expect tab.count(css(".mini-pile > .this.unchecked")) == 3

    shift(manager, 4, "A01", "A04")
    expect becomes_true(2s, () => tab.texts(css("td .serial")) == [6, 4, 8].map(painted))
    expect tab.texts(css("td .figure")) == ["1", "0", "0"]
  })
}

test "an inspector passes one container by mistake, undoes that, and fails another"
    with scenarios, test_tabs {
  play(() => {
    (manager, tab) = (stocked_depot(), hired("ines", :inspector).open_tab("/inspect"))
    tab.click("Mark {painted(4)} ready")
    expect mark_on(manager, 4).value.mark.condition is :ready
    tab.click("Undo")
    wait(1s)
    tab.click("Mark {painted(6)} damaged")
    tab.type("What's wrong with it?", "Hole in the roof")
    tab.click("Mark damaged")
    saved = mark_on(manager, 6).value.mark
    expect saved.condition is :damaged and saved.note == "Hole in the roof"
    expect tab.texts(css("td .serial")) == [4, 8].map(painted)
  })
}

test "a report of damage stays with its container while the list is reordered"
    with scenarios, test_tabs {
  play(() => {
    (manager, tab) = (stocked_depot(), hired("ines", :inspector).open_tab("/inspect"))
    tab.click("Mark {painted(4)} damaged")
    tab.type("What's wrong with it?", "Bent door")
    shift(manager, 4, "A01", "A04")
    wait(3s)
    tab.click("Mark damaged")
    expect mark_on(manager, 4).value.mark.note == "Bent door"
    expect tab.texts(css("td .serial")) == [6, 8].map(painted)
  })
}

test "a report of damage outlasts someone else's passing that container" with scenarios, test_tabs {
  play(() => {
    (manager, tab) = (stocked_depot(), hired("ines", :inspector).open_tab("/inspect"))
    tab.click("Mark {painted(4)} damaged")
    tab.type("What's wrong with it?", "Bent door")
    _ = manager.send(Server.inspections.mark(mark_on(manager, 4), :ready, "Swept out"))
    wait(3s)
    expect tab.texts(css("dialog .mark-note")) == ["Ready Swept out"]
    tab.click("Mark damaged")
    expect mark_on(manager, 4).value.mark.condition is :ready

    wait(1s)
    tab.click("Mark damaged")
    expect mark_on(manager, 4).value.mark.note == "Bent door" and not tab.is_visible("Mark damaged")
  })
}

test "a driver sees the list, but can't mark anything" with scenarios, test_tabs {
  play(() => {
    (_, dev) = (stocked_depot(), hired("dev", :driver))
    tab = dev.open_tab("/inspect")
    expect tab.count(css("td .serial")) == 3 and tab.count(css("td button")) == 0
    expect inspect(dev, 4, :ready) fails e and e.kind is :forbidden
  })
}

test "an empty list says so" with scenarios, test_tabs {
  play(() => {
    expect empty_depot()
      .open_tab("/inspect")
      .is_visible("Every container in the yard has been checked.")
  })
}

test "nobody's mark replaces one that they haven't seen" with scenarios {
  play(() => {
    (manager, ines) = (stocked_depot(), hired("ines", :inspector))
    passing = Server.inspections.mark(mark_on(ines, 4), :ready, "")
    inspect(manager, 4, :damaged)
    expect ines.send(passing) fails e
      and e.message.contains("has been marked damaged since you saw it")
    inspect(manager, 4, :unchecked)
    expect ines.send(passing) fails e and e.code == "changed_elsewhere"
    manager.send(Server.lifts.take_off(box(4), seen(manager, "A01"), :returned))
    expect ines.send(passing) fails e and e.message == "{painted(4)} has left the yard."
  })
}

test "a container that has just been marked damaged isn't released from an older screen"
    with scenarios {
  play(() => {
    manager = stocked_depot()
    releasing = Server.lifts.take_off(box(7), seen(manager, "A02"), :released)
    inspect(manager, 7, :damaged)
    expect manager.send(releasing) fails e and e.code == "stack_changed"
  })
}

test "a mark that's made while an inspector's form is open stops their next press"
    with scenarios, test_tabs {
  play(() => {
    (manager, tab) = (stocked_depot(), hired("ines", :inspector).open_tab("/containers/{box(4)}"))
    tab.click("Ready")
    inspect(manager, 4, :damaged)
    wait(each(0s, 5s))
    tab.click("Save the mark")
    expect mark_on(manager, 4).value.mark.condition is :damaged

    wait(5s)
    tab.click("Save the mark")
    expect mark_on(manager, 4).value.mark.condition is :ready
  })
}

test "Undo doesn't replace a mark that someone else has made since" with scenarios, test_tabs {
  play(() => {
    (manager, tab) = (stocked_depot(), hired("ines", :inspector).open_tab("/inspect"))
    tab.click("Mark {painted(4)} ready")
    inspect(manager, 4, :damaged)
    wait(2s)
    tab.click("Undo")
    expect tab.has_text(css("body"), "has been marked damaged since you saw it")
    expect mark_on(manager, 4).value.mark.condition is :damaged
  })
}

test "the list shows the note that a new mark would replace" with scenarios, test_tabs {
  play(() => {
    (manager, tab) = (stocked_depot(), hired("ines", :inspector).open_tab("/inspect"))
    _ = manager.send(Server.inspections.mark(mark_on(manager, 4), :unchecked, "Smells of solvent"))
    wait(5s)
    tab.click("Mark {painted(4)} ready")
    expect mark_on(manager, 4).value.mark.condition is :unchecked
    expect tab.is_visible("Smells of solvent")
  })
}

test "of three inspectors who mark one container at once, one succeeds, and theirs is the mark"
    with scenarios {
  play(() => {
    (manager, names) = (stocked_depot(), ["ines", "jo", "kim"])
    inspectors = names.map(name => hired(name, :inspector))
    reports = names.map(name => Server.inspections.mark(mark_on(manager, 4), :damaged, name))
    simulate(only: [], () => {
      statuses = tasks.map_index(3, i => inspectors[i].post_call(reports[i]).status())
      expect statuses.sorted() == [200, 400, 400]
      winner = names[statuses.find(200) else panic("one succeeded")]
      expect mark_on(manager, 4).value.mark.note == winner
      entries = manager.send(Server.history.latest(box(4), none)).entries
      expect entries.size == 2 and entries[0].who == winner
    })
  })
}

test "a container that's marked damaged just as it's loaded either stays, or has left unmarked"
    with scenarios {
  play(() => {
    (manager, ines, dev) = (stocked_depot(), hired("ines", :inspector), hired("dev", :driver))
    marking = Server.inspections.mark(mark_on(ines, 7), :damaged, "")
    loading =
      Server.lifts.load_truck(box(7), seen(dev, "A02"), depot.check_in(manager, "T1", norvik_20))
    simulate(only: [], () => {
      statuses = tasks.map_index(2, i => {
        if i == 0 { ines.post_call(marking).status() } else { dev.post_call(loading).status() }
      })

      is_still_here = depot.numbers_in(manager, "A02").has(box(7))
      expect statuses == if is_still_here { [200, 400] } else { [400, 200] }
    })
  })
}

test "the list tags a container whose line and size is short, and keeps its order"
    with scenarios, test_tabs {
  play(() => {
    (manager, tab) = (stocked_depot(), hired("ines", :inspector).open_tab("/inspect"))
    _ = enter(manager, "BK1", 4)
    _ = enter(manager, "BK1", 1, azul_20)
    wait(3s)
    expect tab.count(css("td .badge")) == 0
    _ = check_in(manager, "T1", azul_20)
    wait(3s)
    expect tab.texts(css("td :is(.serial, .badge)"))
      == [painted(4), painted(6), "Short", painted(8)]
  })
}

test "passing a container that's short can make up the shortage" with scenarios, test_tabs {
  play(() => {
    manager = tangled_depot()
    depot.arrive(manager, 9, "A04")
    _ = enter(manager, "BK1", 2)
    _ = enter(manager, "BK2", 3)
    _ = check_in(manager, "T1", norvik_20)
    tab = manager.open_tab("/inspect")
    expect tab.texts(css("td :is(.serial, .badge)")) == [painted(4), "Short", painted(9), "Short"]
    tab.click("Mark {painted(4)} ready")
    expect tab.texts(css("td :is(.serial, .badge)")) == [painted(9)]
  })
}
