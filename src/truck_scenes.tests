// The clerk and a driver see a truck through the depot, each on their own page.
import test_tabs { css }
import server/scenarios { becomes_true, wait }
import ./depot { azul_20, box, check_in, hired, norvik_20, numbers_in, painted, stocked_depot }
import ./main { play }

with scenarios

test "the clerk checks a truck in from the board, and a driver digs for it and loads it"
    with test_tabs {
  play(() => {
    manager = stocked_depot()
    (gate, cab) = (hired("gus", :clerk).open_tab("/"), hired("dev", :driver).open_tab("/trucks"))
    gate.click(css("[href='/stock/AZM/dry_20']"))
    gate.type("Truck's plate", "KX 41")
    gate.click("Check it in")
    gate.click("Board")
    expect gate.texts(css(".tally .badge")) == ["1 truck waiting"]
    expect gate.has_text(css("[href='/stock/AZM/dry_20']"), "1 truck waiting")

    wait(2s)
    expect cab.texts(css(".trucks :is(.wants, .serial, .tag)"))
      == ["Azul Mar 20′ dry", painted(3), "1 lift down"]
    expect not cab.is_visible("Check it in") and not cab.is_visible("Cancel KX 41")
    for step in [
      "Dig for KX 41", "A04 buries 0 ready", "Report the move", "Load KX 41", "Report it loaded",
    ] {
      wait(1s)
      cab.click(step)
    }

    expect cab.address() == "/trucks" and cab.count(css(".trucks > li")) == 0
    expect numbers_in(manager, "A01") == [box(1), box(2)] and numbers_in(manager, "A04") == [box(4)]
    expect becomes_true(2s, () => gate.texts(css(".totals dd")) == ["2", "3", "3", "1"])
    expect gate.count(css(".tally .badge")) == 0
  })
}

test "a truck that has no container gets one when the truck ahead of it is canceled"
    with test_tabs {
  play(() => {
    (_, gus) = (stocked_depot(), hired("gus", :clerk))
    for plate in ["T2", "T1"] { _ = check_in(gus, plate, azul_20) }
    gate = gus.open_tab("/trucks")
    expect gate.texts(css(".trucks :is(h2, .serial, .alert)"))
      == ["T2", painted(3), "T1", "No ready container is left for it."]
    expect not gate.is_visible("Dig for T2")
    gate.click("Cancel T2")
    gate.click("Take it off")
    expect gate.texts(css(".trucks :is(h2, .serial, .alert)")) == ["T1", painted(3)]
  })
}

test "a driver can load any truck that came for the container's kind" with test_tabs {
  play(() => {
    manager = stocked_depot()
    for (plate, kind) in [("T1", norvik_20), ("T2", azul_20), ("T3", norvik_20)] {
      _ = check_in(manager, plate, kind)
    }

    cab = manager.open_tab("/trucks")
    cab.click("Load T1")
    expect cab.texts(css(".choices label")) == ["T1", "T3"]
    cab.click("T3")
    _ = check_in(manager, "T4", norvik_20)
    wait(3s)
    cab.click("Report it loaded")
    cab.click("Trucks")
    expect cab.texts(css(".trucks h2")) == ["T1", "T2", "T4"]
  })
}
