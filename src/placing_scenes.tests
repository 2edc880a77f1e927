// What Best places offers a driver, in a depot with the stacks A01 to A05.
import calls { Edit }
import test_tabs { BrowserTab, css }
import server/scenarios { TestClient, becomes_true, wait }
import ../share/containers { Condition, Kind }
import ./depot {
  arrive, azul_20, box, depot_with, inspect, norvik_20, norvik_dry_40, norvik_reefer_20, numbers_in,
  set_limit, shift, take_off,
}
import ./driving { Report, offers }
import ./ground
import ./inspections
import ./lines
import ./main { play }

with scenarios

fn yard_of(stock: [(Text, Kind, Condition)]) -> TestClient { depot_with(stock, more_stacks: 1) }

// Whether those stacks are offered within five seconds, with nothing touched.
fn comes_to_offer(tab: BrowserTab, codes: [Text]) -> Bool {
  becomes_true(5s, () => tab.texts(css(".suggestions button > b")) == codes)
}

// Each of these stacks gets an unchecked NOR 20′ dry.
fn plain_yard(codes: [Text]) -> TestClient {
  yard_of(codes.map(it => (copy it, norvik_20, Condition.unchecked)))
}

test "an arrival is offered its own line's stacks, once its line and size are chosen"
    with test_tabs {
  play(() => {
    manager = yard_of([
      ("A01", azul_20, :unchecked),
      ("A01", azul_20, :unchecked),
      ("A02", norvik_20, :unchecked),
      ("A03", norvik_20, :unchecked),
      ("A03", norvik_20, :unchecked),
      ("A05", norvik_20, :ready),
    ])

    tab = manager.open_tab("/yard/arrival")
    tab.type("Size", "20′ dry")
    expect not tab.is_visible("Best places")
    tab.type("Line", "Norvik Line")
    expect offers(tab) == [
      "A03 buries 0 ready, all alike",
      "A02 buries 0 ready, all alike",
      "A04 buries 0 ready, empty",
    ]
    tab.type("Line", "Azul Mar")
    expect offers(tab) == [
      "A01 buries 0 ready, all alike",
      "A04 buries 0 ready, empty",
      "A02 buries 0 ready, 1 unlike",
    ]
    tab.type(each("Line", "Size"), "Choose…")
    expect not tab.is_visible("Best places")
  })
}

test "fewer unlike comes before fewer ready, and a closed or longer stack isn't offered"
    with test_tabs {
  play(() => {
    manager = yard_of([
      ("A01", azul_20, :ready),
      ("A01", norvik_20, :ready),
      ("A02", norvik_20, :ready),
      ("A02", norvik_20, :ready),
      ("A02", norvik_20, :ready),
      ("A03", norvik_reefer_20, :unchecked),
      ("A04", norvik_dry_40, :unchecked),
    ])

    set_limit(manager, "A05", 0)
    expect offers(Report.arrival.open(20)) == [
      "A02 buries 3 ready, all alike",
      "A03 buries 0 ready, 1 unlike",
      "A01 buries 2 ready, 1 unlike",
    ]
  })
}

test "damaged containers are like each other, and unlike all the rest" with test_tabs {
  play(() => {
    _ = yard_of([
      ("A01", norvik_20, :ready),
      ("A01", norvik_20, :damaged),
      ("A02", azul_20, :damaged),
      ("A02", azul_20, :damaged),
      ("A03", norvik_20, :ready),
      ("A05", norvik_20, :unchecked),
      ("A05", norvik_20, :damaged),
    ])

    expect offers(Report.move.open(2)) == [
      "A02 buries 0 ready, all alike",
      "A04 buries 0 ready, empty",
      "A05 buries 0 ready, 1 unlike",
    ]
    expect offers(Report.arrival.open(20)) == [
      "A04 buries 0 ready, empty",
      "A03 buries 1 ready, all alike",
      "A05 buries 0 ready, 1 unlike",
    ]
  })
}

test "a move isn't offered its own stack, and a driver with no offers can still choose"
    with test_tabs {
  play(() => {
    manager = yard_of(List.filled_by(5, i => ("A0{i + 1}", norvik_dry_40, Condition.unchecked)))
    expect offers(Report.move.open(2))
      == ["A01", "A03", "A04"].map(it => "{it} buries 0 ready, all alike")

    tab = Report.arrival.open(20)
    expect not tab.is_visible("Best places")
    tab.click("Onto A01, which buries 0 ready")
    tab.click("Report the arrival")
    expect numbers_in(manager, "A01") == [box(1), box(20)]
  })
}

test "a stack that fills up leaves an arrival's list, and what was typed stays" with test_tabs {
  play(() => {
    (manager, tab) = (plain_yard(["A01", "A01", "A01"]), Report.arrival.open(20))
    expect comes_to_offer(tab, ["A01", "A02", "A03"])
    arrive(manager, 4, "A01")
    expect comes_to_offer(tab, ["A02", "A03", "A04"])
    expect ["Container number", "Line", "Size"].map(it => tab.value(it))
      == [box(20), "NOR", "dry_20"]
    tab.click("A02 buries 0 ready, empty")
    tab.click("Report the arrival")
    expect numbers_in(manager, "A02") == [box(20)]
  })
}

test "a move's list follows a lift, a mark and a height limit" with test_tabs {
  play(() => {
    (manager, tab) = (plain_yard(["A01", "A01", "A01", "A01", "A05"]), Report.move.open(5))
    expect comes_to_offer(tab, ["A02", "A03", "A04"])
    take_off(manager, 4, "A01", :returned)
    expect comes_to_offer(tab, ["A01", "A02", "A03"])
    inspect(manager, 1, :damaged)
    expect comes_to_offer(tab, ["A02", "A03", "A04"])
    set_limit(manager, "A02", 0)
    expect comes_to_offer(tab, ["A03", "A04", "A01"])
    expect offers(tab)[2] == "A01 buries 0 ready, 1 unlike"
  })
}

test "a chosen stack stays chosen when it leaves the list" with test_tabs {
  play(() => {
    (manager, tab) = (plain_yard([]), Report.arrival.open(20))
    expect comes_to_offer(tab, ["A01", "A02", "A03"])
    tab.click("A03 buries 0 ready, empty")
    arrive(manager, 1, "A04")
    arrive(manager, 2, "A05")
    expect comes_to_offer(tab, ["A04", "A05", "A01"])
    expect tab.is_visible("Onto A03") and tab.count(css(".suggestions [aria-pressed=true]")) == 0
    tab.click("Report the arrival")
    expect numbers_in(manager, "A03") == [box(20)]
  })
}

test "a move's list follows its own container's mark, line and stack" with test_tabs {
  play(() => {
    manager = yard_of([
      ("A01", norvik_20, :unchecked),
      ("A03", norvik_20, :unchecked),
      ("A04", azul_20, :unchecked),
      ("A05", azul_20, :damaged),
    ])

    tab = Report.move.open(1)
    expect comes_to_offer(tab, ["A03", "A02", "A04"])
    _ = manager.send(Server.inspections.correct(box(1), Edit.of(norvik_20, azul_20)))
    expect comes_to_offer(tab, ["A04", "A02", "A03"])
    inspect(manager, 1, :damaged)
    expect comes_to_offer(tab, ["A05", "A02", "A03"])
    shift(manager, 1, "A01", "A05")
    expect comes_to_offer(tab, ["A01", "A02", "A03"])
    take_off(manager, 1, "A05", :returned)
    expect comes_to_offer(tab, [])
  })
}

test "one tap chooses a stack that was full, but the report is still from the old screen"
    with test_tabs {
  play(() => {
    manager = plain_yard(["A01", "A01", "A01", "A01", "A05"])
    (report, nth, choice) = each((Report.move, 5, "A05 → A01"), (Report.arrival, 20, "Onto A01"))
    tab = report.open(nth)
    take_off(manager, 4, "A01", :returned)
    inspect(manager, 3, :ready)
    set_limit(manager, "A02", 0)
    set_limit(manager, "A03", 0)
    wait(5s)
    tab.click("A01 buries 1 ready, all alike")
    expect tab.texts(css(".suggestions [aria-pressed=true] > b")) == ["A01"]
    expect tab.has_text(css(".report-bar"), "{choice}, which buries 1 ready")
    expect tab.is_visible("Stack A01 has changed since this screen was loaded.")
    if each(true, false) {
      tab.click("Show it as it is now")
    } else {
      tab.click(report.button)
      expect tab.has_text(css("body"), "Stack A01 changed after your screen was loaded")
      expect numbers_in(manager, "A01").size == 3
      wait(1s)
    }

    tab.click(report.button)
    expect numbers_in(manager, "A01") == [1, 2, 3, nth].map(box)
  })
}

test "a tap in Best places doesn't hide a change to the stack that a container is leaving"
    with test_tabs {
  play(() => {
    (manager, tab) = (plain_yard(["A01", "A05"]), Report.move.open(2))
    shift(manager, 1, "A01", "A05")
    shift(manager, 1, "A05", "A02")
    expect comes_to_offer(tab, ["A02", "A01", "A03"])
    tab.click("A03 buries 0 ready, empty")
    tab.click("Report the move")
    expect tab.has_text(css("body"), "Stack A05 changed after your screen was loaded")
    expect numbers_in(manager, "A03").is_empty()
  })
}

test "a chosen stack that fills up again stays chosen, until the screen is loaded again"
    with test_tabs {
  play(() => {
    (manager, tab) = (plain_yard(["A01", "A01", "A01", "A01", "A05"]), Report.move.open(5))
    take_off(manager, 4, "A01", :returned)
    expect comes_to_offer(tab, ["A01", "A02", "A03"])
    tab.click("A01 buries 0 ready, all alike")
    arrive(manager, 6, "A01")
    expect comes_to_offer(tab, ["A02", "A03", "A04"])
    expect tab.is_visible("A05 → A01")
    tab.click("Show it as it is now")
    expect tab.is_visible("Tap the stack that it goes on.") and tab.is_disabled("Report the move")
  })
}

test "a choice is dropped if the screen is loaded again with the container on that stack"
    with test_tabs {
  play(() => {
    (manager, tab) = (plain_yard(["A05"]), Report.move.open(1))
    tab.click("A01 buries 0 ready, empty")
    shift(manager, 1, "A05", "A01")
    expect comes_to_offer(tab, ["A02", "A03", "A04"]) and tab.is_visible("A05 → A01")
    tab.click("Report the move")
    expect tab.is_visible("Tap the stack that it goes on.") and tab.is_disabled("Report the move")
  })
}

test "one tap chooses a stack that was added after the screen was loaded" with test_tabs {
  play(() => {
    manager = yard_of(List.filled_by(5, i => ("A0{i + 1}", norvik_dry_40, Condition.unchecked)))
    (tab, has_changed) = (Report.arrival.open(20), each(false, true))
    manager.send(Server.ground.add_stacks("B", 1, 4))
    if has_changed { arrive(manager, 6, "B01") }
    wait(5s)
    tab.click(css(".suggestions button"))
    expect tab.is_visible("Onto B01")
    tab.click("Report the arrival")
    expect tab.has_text(css("body"), "Stack B01 changed after your screen was loaded")
      == has_changed
    expect numbers_in(manager, "B01") == [box(if has_changed { 6 } else { 20 })]
  })
}

test "an arrival's list comes back with its typing, after a reload" with test_tabs {
  play(() => {
    (_, tab) = (plain_yard(["A05"]), Report.arrival.open(20))
    tab.reload()
    expect comes_to_offer(tab, ["A05", "A01", "A02"])
  })
}

test "an arrival whose line is removed has no Best places" with test_tabs {
  play(() => {
    (manager, tab) = (plain_yard([]), Report.arrival.open(20))
    manager.send(Server.lines.remove("NOR"))
    expect comes_to_offer(tab, [])
  })
}
