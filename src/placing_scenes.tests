// What Best places offers a driver. choosing_scenes.tests has what happens when they tap an offer.
import calls { Edit }
import test_tabs
import server/scenarios
import ../share/containers { Condition }
import ./depot {
  arrive, azul_20, box, inspect, norvik_20, norvik_dry_40, norvik_reefer_20, numbers_in,
  plain_depot, set_limit, shift, stocked_depot, take_off, wide_depot,
}
import ./driving { Report, comes_to_offer, offers }
import ./inspections
import ./lines
import ./main { play }

with scenarios, test_tabs

test "an arrival is offered its own line's stacks, once its line and size are chosen" {
  play(() => {
    manager = wide_depot([
      ("A01", azul_20, :unchecked),
      ("A01", azul_20, :unchecked),
      ("A02", norvik_20, :unchecked),
      ("A03", norvik_20, :unchecked),
      ("A03", norvik_20, :unchecked),
      ("A05", norvik_20, :ready),
    ])

    tab = manager.open_tab("/yard/arrival")
    tab.type("Size", "20′ dry")
    expect not tab.is_visible("Best places")
    tab.type("Line", "Norvik Line")
    expect offers(tab) == [
      "A03 buries 0 ready, all alike",
      "A02 buries 0 ready, all alike",
      "A04 buries 0 ready, empty",
    ]
    tab.type("Line", "Azul Mar")
    expect offers(tab) == [
      "A01 buries 0 ready, all alike",
      "A04 buries 0 ready, empty",
      "A02 buries 0 ready, 1 unlike",
    ]
    tab.type(each("Line", "Size"), "Choose…")
    expect not tab.is_visible("Best places")
  })
}

test "fewer unlike comes before fewer ready, and a closed or longer stack isn't offered" {
  play(() => {
    manager = wide_depot([
      ("A01", azul_20, :ready),
      ("A01", norvik_20, :ready),
      ("A02", norvik_20, :ready),
      ("A02", norvik_20, :ready),
      ("A02", norvik_20, :ready),
      ("A03", norvik_reefer_20, :unchecked),
      ("A04", norvik_dry_40, :unchecked),
    ])

    set_limit(manager, "A05", 0)
    expect offers(Report.arrival.open(20)) == [
      "A02 buries 3 ready, all alike",
      "A03 buries 0 ready, 1 unlike",
      "A01 buries 2 ready, 1 unlike",
    ]
  })
}

test "a stack that's all alike is a better place than a mixed one with nothing ready" {
  play(() => {
    manager = stocked_depot()
    for nth in [5, 7] { inspect(manager, nth, :damaged) }
    arrive(manager, 11, "A04")
    inspect(manager, 11, :ready)
    expect offers(Report.arrival.open(12))
      == ["A04 buries 1 ready, all alike", "A02 buries 0 ready, 3 unlike"]
  })
}

test "damaged containers are like each other, and unlike all the rest" {
  play(() => {
    _ = wide_depot([
      ("A01", norvik_20, :ready),
      ("A01", norvik_20, :damaged),
      ("A02", azul_20, :damaged),
      ("A02", azul_20, :damaged),
      ("A03", norvik_20, :ready),
      ("A05", norvik_20, :unchecked),
      ("A05", norvik_20, :damaged),
    ])

    expect offers(Report.move.open(2)) == [
      "A02 buries 0 ready, all alike",
      "A04 buries 0 ready, empty",
      "A05 buries 0 ready, 1 unlike",
    ]
    expect offers(Report.arrival.open(20)) == [
      "A04 buries 0 ready, empty",
      "A03 buries 1 ready, all alike",
      "A05 buries 0 ready, 1 unlike",
    ]
  })
}

test "a move isn't offered its own stack, and a driver with no offers can still choose" {
  play(() => {
    manager = wide_depot(List.filled_by(5, i => ("A0{i + 1}", norvik_dry_40, Condition.unchecked)))
    expect offers(Report.move.open(2))
      == ["A01", "A03", "A04"].map(it => "{it} buries 0 ready, all alike")

    tab = Report.arrival.open(20)
    expect not tab.is_visible("Best places")
    tab.click("Onto A01, which buries 0 ready")
    tab.click("Report the arrival")
    expect numbers_in(manager, "A01") == [box(1), box(20)]
  })
}

test "a stack that fills up leaves an arrival's list, and what was typed stays" {
  play(() => {
    (manager, tab) = (plain_depot(["A01", "A01", "A01"]), Report.arrival.open(20))
    expect comes_to_offer(tab, ["A01", "A02", "A03"])
    arrive(manager, 4, "A01")
    expect comes_to_offer(tab, ["A02", "A03", "A04"])
    expect ["Container number", "Line", "Size"].map(it => tab.value(it))
      == [box(20), "NOR", "dry_20"]
    tab.click("A02 buries 0 ready, empty")
    tab.click("Report the arrival")
    expect numbers_in(manager, "A02") == [box(20)]
  })
}

test "a move's list follows a lift, a mark and a height limit" {
  play(() => {
    (manager, tab) = (plain_depot(["A01", "A01", "A01", "A01", "A05"]), Report.move.open(5))
    expect comes_to_offer(tab, ["A02", "A03", "A04"])
    take_off(manager, 4, "A01", :returned)
    expect comes_to_offer(tab, ["A01", "A02", "A03"])
    inspect(manager, 1, :damaged)
    expect comes_to_offer(tab, ["A02", "A03", "A04"])
    set_limit(manager, "A02", 0)
    expect comes_to_offer(tab, ["A03", "A04", "A01"])
    expect offers(tab)[2] == "A01 buries 0 ready, 1 unlike"
  })
}

test "a move's list follows its own container's mark, line and stack" {
  play(() => {
    manager = wide_depot([
      ("A01", norvik_20, :unchecked),
      ("A03", norvik_20, :unchecked),
      ("A04", azul_20, :unchecked),
      ("A05", azul_20, :damaged),
    ])

    tab = Report.move.open(1)
    expect comes_to_offer(tab, ["A03", "A02", "A04"])
    _ = manager.send(Server.inspections.correct(box(1), Edit.of(norvik_20, azul_20)))
    expect comes_to_offer(tab, ["A04", "A02", "A03"])
    inspect(manager, 1, :damaged)
    expect comes_to_offer(tab, ["A05", "A02", "A03"])
    shift(manager, 1, "A01", "A05")
    expect comes_to_offer(tab, ["A01", "A02", "A03"])
    take_off(manager, 1, "A05", :returned)
    expect comes_to_offer(tab, [])
  })
}

test "an arrival's list comes back with its typing, after a reload" {
  play(() => {
    (_, tab) = (plain_depot(["A05"]), Report.arrival.open(20))
    tab.reload()
    expect comes_to_offer(tab, ["A05", "A01", "A02"])
  })
}

test "an arrival whose line is removed has no Best places" {
  play(() => {
    (manager, tab) = (plain_depot([]), Report.arrival.open(20))
    manager.send(Server.lines.remove("NOR"))
    expect comes_to_offer(tab, [])
  })
}
