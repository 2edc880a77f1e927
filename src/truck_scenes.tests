// The clerk and a driver see a truck through the depot, each on their own page.
import random
import test_tabs { css }
import server/scenarios { becomes_true, wait }
import ./account { joined }
import ./depot {
  arrive, azul_20, box, check_in, check_in_on, empty_depot, enter, hired, inspect, norvik_20,
  numbers_in, painted, ready_depot, stocked_depot,
}
import ./main { play }
import ./orders
import ./people { invited }
import ./roles { Role }

with scenarios

test "the clerk checks a truck in from the board, and a driver digs for it and loads it"
    with test_tabs {
  play(() => {
    manager = stocked_depot()
    (gate, cab) = (hired("gus", :clerk).open_tab("/"), hired("dev", :driver).open_tab("/trucks"))
    gate.click(css("[href='/stock/AZM/dry_20']"))
    gate.type("Truck's plate", "KX 41")
    gate.click("Check it in")
    gate.click("Board")
    expect gate.texts(css(".tally .badge")) == ["1 truck waiting"]
    expect gate.has_text(css("[href='/stock/AZM/dry_20']"), "1 truck waiting")

    wait(2s)
    expect cab.texts(css(".trucks :is(.wants, .serial, .tag)"))
      == ["Azul Mar 20′ dry", painted(3), "1 lift down"]
    expect not cab.is_visible("Check it in") and not cab.is_visible("Cancel KX 41")
    for step in [
      "Dig for KX 41",
      "A04 buries 0 ready, empty",
      "Report the move",
      "Load KX 41",
      "Report it loaded",
    ] {
      wait(1s)
      cab.click(step)
    }

    expect cab.address() == "/trucks" and cab.count(css(".trucks > li")) == 0
    expect numbers_in(manager, "A01") == [box(1), box(2)] and numbers_in(manager, "A04") == [box(4)]
    expect becomes_true(2s, () => gate.texts(css(".totals dd")) == ["2", "3", "3", "1"])
    expect gate.count(css(".tally .badge")) == 0
  })
}

test "both forms for a check-in keep a plate that's refused, and are emptied by one that isn't"
    with test_tabs {
  play(() => {
    (manager, gus) = (ready_depot([2]), hired("gus", :clerk))
    id = enter(manager, "AAA1", 2)
    (on_order, on_trucks) = (gus.open_tab("/orders/{id}"), gus.open_tab("/trucks"))
    on_trucks.type("Line", "Norvik Line")
    on_trucks.type("Size", "20′ dry")
    for (tab, plate) in [(on_order, "T1"), (on_trucks, "T2")] {
      tab.type("Truck's plate", "X".repeat(21))
      tab.click("Check it in")
      expect tab.is_visible("Enter a plate of up to 20 characters.")
      expect tab.value("Truck's plate") == "X".repeat(21)
      tab.type("Truck's plate", plate)
      tab.click("Check it in")
      expect tab.is_visible("The truck is on the drivers' list.")
      expect tab.value("Truck's plate") == ""
    }

    expect on_order.texts(css(".order :is(dt, dd)"))[4..8] == ["Waiting", "1", "Left", "1"]
    expect ["Line", "Size"].map(it => on_trucks.value(it)) == ["", ""]
    expect on_trucks.texts(css(".trucks :is(h2, .reference)")) == ["T1", "AAA1", "T2", "No order"]
  })
}

test "a truck that has no container gets one when the truck ahead of it is canceled"
    with test_tabs {
  play(() => {
    (_, gus) = (stocked_depot(), hired("gus", :clerk))
    for plate in ["T2", "T1"] { _ = check_in(gus, plate, azul_20) }
    gate = gus.open_tab("/trucks")
    expect gate.texts(css(".trucks :is(h2, .serial, .alert)"))
      == ["T2", painted(3), "T1", "No ready container is left for it."]
    expect not gate.is_visible("Dig for T2")
    gate.click("Cancel T2")
    gate.click("Take it off")
    expect gate.texts(css(".trucks :is(h2, .serial, .alert)")) == ["T1", painted(3)]
  })
}

test "a driver can load any truck that came for the container's kind" with test_tabs {
  play(() => {
    manager = stocked_depot()
    for (plate, kind) in [("T1", norvik_20), ("T2", azul_20), ("T3", norvik_20)] {
      _ = check_in(manager, plate, kind)
    }

    cab = manager.open_tab("/trucks")
    cab.click("Load T1")
    expect cab.texts(css(".choices label")) == ["T1 No order", "T3 No order"]
    cab.click("T3 No order")
    _ = check_in(manager, "T4", norvik_20)
    wait(3s)
    cab.click("Report it loaded")
    cab.click("Trucks")
    expect cab.texts(css(".trucks h2")) == ["T1", "T2", "T4"]
  })
}

test "trucks work down one stack, and a driver is sent to load the top one first" with test_tabs {
  play(() => {
    manager = ready_depot([3, 1])
    arrive(manager, 5, "A02", azul_20)
    inspect(manager, 5, :ready)
    for plate in ["T1", "T2", "T3"] { _ = check_in(manager, plate, norvik_20) }
    cab = hired("dev", :driver).open_tab("/trucks")
    expect cab.texts(css(".trucks .serial")) == [3, 2, 1].map(painted)
    expect cab.texts(css(".trucks .tag")) == ["on top", "1 lift down", "2 lifts down"]
    expect cab.texts(css(".trucks .button")) == ["Load", "Load T1 first", "Load T1 first"]

    _ = check_in(manager, "T4", norvik_20)
    wait(3s)
    expect cab.texts(css(".trucks .serial"))[3] == painted(4) and cab.is_visible("Dig for T4")
    _ = check_in(manager, "T5", azul_20)
    wait(3s)
    expect cab.texts(css(".trucks .serial")) == [3, 2, 1, 4, 5].map(painted)
    expect cab.texts(css(".trucks .button"))[3..] == ["Load T5 first", "Load"]

    cab.click(css(".trucks > :nth-child(3) .button"))
    expect cab.is_visible("Lift {painted(3)}") and cab.is_checked("T1 No order")
    cab.click("Report it loaded")
    wait(1s)
    expect cab.texts(css(".trucks h2")) == ["T2", "T3", "T4", "T5"]
    expect cab.texts(css(".trucks .button")) == ["Load", "Load T2 first", "Load T5 first", "Load"]
  })
}

test "three check-ins of one truck are told apart by their orders, except to a viewer"
    with test_tabs {
  play(() => {
    manager = ready_depot([3])
    ids = ["AAA1", "BBB2"].map(it => enter(manager, it, 1))
    for id in ids { _ = check_in_on(manager, id, "KX71") }
    _ = check_in(manager, "KX71", norvik_20)
    (cab, gate) =
      (hired("dev", :driver).open_tab("/trucks"), hired("gus", :clerk).open_tab("/trucks"))
    wall = joined("wall").open_tab("/trucks")
    for tab in [cab, gate] {
      expect tab.texts(css(".trucks :is(h2, .reference)"))
        == ["KX71", "AAA1", "KX71", "BBB2", "KX71", "No order"]
    }

    expect wall.texts(css(".trucks :is(h2, .reference)")) == ["KX71", "KX71", "KX71"]
    cab.click("Load KX71")
    expect cab.texts(css(".choices label")) == ["KX71 AAA1", "KX71 BBB2", "KX71 No order"]

    gate.click(css(".trucks > :nth-child(3) button"))
    expect gate.is_visible("Take KX71 (No order) off the list?")
    gate.click("Keep it")
    wait(1s)
    gate.click(css(".trucks > :nth-child(2) button"))
    expect gate.is_visible("Take KX71 (BBB2) off the list?")
    gate.click("Take it off")
    expect ids.map(it => manager.send(Server.orders.get(it)).left) == [0, 1]
    expect becomes_true(2s, () => wall.count(css(".trucks > li")) == 2)
    for secret in ["AAA1", "BBB2"] { expect not wall.received_text().contains(secret) }
  })
}

test "a clerk who is made a viewer with Trucks open is shown and sent no more references"
    with test_tabs {
  play(() => {
    (manager, (gus, id)) = (empty_depot(), invited("gus", :clerk))
    _ = check_in_on(manager, enter(manager, "AAA1", 1), "T1")
    (tab, cards) = (gus.open_tab("/trucks"), css(".trucks :is(h2, .reference)"))
    expect tab.texts(cards) == ["T1", "AAA1"]
    manager.send(Server.people.set_role(id, :viewer))
    expect becomes_true(5s, () => tab.texts(cards) == ["T1"])

    _ = check_in_on(manager, enter(manager, "BBB2", 1), "T2")
    expect becomes_true(5s, () => tab.texts(cards) == ["T1", "T2"])
    expect not tab.received_text().contains("BBB2")
  })
}

test "wherever a role can act on a truck, it's shown that truck's own order" with test_tabs {
  set_time_limit(2m)
  play(() => {
    (manager, role) = (ready_depot([1]), each(Role.all))
    entered = ["ORDER1", "ORDER2", "ORDER3"].map(it => (enter(manager, it, 9), Text(it)))
    var dice = random.new(each(1, 2)), expected = List<(Text, Text)>()
    for _ in 0..6 {
      plate = ["KX71", "KX72"][dice.below(2)]
      if entered.get(dice.below(4)) is some((id, reference)) {
        _ = check_in_on(manager, id, plate)
        expected.push((plate, reference))
      } else {
        _ = check_in(manager, plate, norvik_20)
        expected.push((plate, "No order"))
      }
    }

    tab = hired("sam", role).open_tab("/trucks")
    expect tab.texts(css(".trucks .reference"))
      == if role is :viewer { [] } else { expected.map(it => it.1) }
    expect tab.received_text().contains("ORDER") == (role is not :viewer)
    if role is :clerk | :manager {
      for index, (plate, order) in expected {
        tab.click(css(".trucks > :nth-child({index + 1}) button"))
        expect tab.is_visible("Take {plate} ({order}) off the list?")
        tab.click("Keep it")
        wait(1s)
      }
    }

    if role is :driver | :manager {
      tab.click(css(".trucks > :first-child .button"))
      expect tab.texts(css(".choices label")) == expected.map(((plate, order)) => "{plate} {order}")
    }
  })
}
