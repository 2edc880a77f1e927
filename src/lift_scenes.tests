// Drivers report arrivals, moves and departures through the page, and some are refused.
import test_tabs { BrowserTab, css }
import server/scenarios { TestClient, becomes_true, wait }
import ../share/containers { Kind }
import ./depot {
  arrive, azul_20, box, check_in, empty_depot, hired, inspect, norvik_20, numbers_in, painted,
  ready_depot, shift, shown, stocked_depot,
}
import ./driving { Report, fill_in_arrival, offers }
import ./main { play }
import ./people { invited }
import ./trucks

with scenarios, test_tabs

// The driver is about to report that container 7 went from A02 to A04.
fn about_to_move() -> BrowserTab {
  tab = hired("dev", :driver).open_tab("/yard")
  tab.click("Lift from A02")
  tab.click("Onto A04, which buries 0 ready")
  tab
}

test "a driver is steered to a stack that fits and buries little, and their slip is caught" {
  play(() => {
    (manager, tab) = (stocked_depot(), hired("dev", :driver).open_tab("/yard"))
    tab.click("New arrival")
    fill_in_arrival(tab, "csqu 305483 3")
    expect offers(tab) == ["A04 buries 0 ready, empty", "A02 buries 2 ready, 1 unlike"]
    expect tab.texts(css("figcaption > :last-child"))
      == ["Full", "Buries 2", "Buries 1", "Buries 0"]
    expect tab.is_disabled("Report the arrival")

    tab.click("A04 buries 0 ready, empty")
    tab.click("Report the arrival")
    expect tab.has_text(css(".field-error"), "The last digit doesn't fit the rest.")
    tab.type("Container number", "csqu 305438 3")
    tab.click("Report the arrival")
    expect tab.address() == "/yard" and tab.is_visible("CSQU 305438 3 is on A04.")
    expect shown(manager, "A04").containers.map(it => it.kind) == [norvik_20]
  })
}

test "an arrival onto a stack that has changed is refused, and can be sent again as typed" {
  play(() => {
    (manager, tab) = (stocked_depot(), Report.arrival.open(12))
    tab.click("A04 buries 0 ready, empty")
    arrive(manager, 11, "A04")
    wait(2s)
    expect tab.is_visible("Stack A04 has changed since this screen was loaded.")
    tab.click("Report the arrival")
    expect tab.has_text(css("body"), "Stack A04 changed after your screen was loaded")
    expect tab.texts(css("[data-stack=A04] small")) == [painted(11)]
    wait(1s)
    tab.click("Report the arrival")
    expect numbers_in(manager, "A04") == [box(11), box(12)]
  })
}

test "a move is saved once, whatever the network does" {
  play(() => {
    (manager, tab) = (stocked_depot(), about_to_move())
    tab.set_network(each(:ok, :lost_request(1), :lost_reply(1), :repeat(5s)))
    tab.click("Report the move")
    wait(45s)
    expect numbers_in(manager, "A02") == [box(5), box(6)] and numbers_in(manager, "A04") == [box(7)]
    expect tab.address() == "/yard" and not tab.has_text(css("body"), "nothing was saved")
  })
}

test "a move is refused if either stack changed after the screen was loaded" {
  play(() => {
    (manager, tab, changed) = (stocked_depot(), about_to_move(), each("A02", "A04"))
    shift(manager, 4, "A01", changed)
    shift(manager, 4, changed, "A01")

    // The page has the news by now, and a driver who looks away and back refreshes it again.
    wait(5s)
    tab.hide()
    tab.show()
    tab.click("Report the move")
    expect tab.has_text(css("body"), "Stack {changed} changed after your screen was loaded")
    expect numbers_in(manager, "A04").is_empty()

    wait(1s)
    tab.click("Report the move")
    expect numbers_in(manager, "A04") == [box(7)]
  })
}

// Each way to release container 7, what the driver ticks, and what truck T1 can be waiting for.
const releases: List<(Report, Text, Kind)> = [
  (:load, "T1 No order", norvik_20),
  (:exit, "Released", azul_20),
]

test "a departure is refused if its stack changed after the screen was loaded" {
  play(() => {
    (manager, tab) = (stocked_depot(), hired("dev", :driver).open_tab("/yard"))
    ((report, choice, wanted), is_filled_in_first) = (each(releases), each(true, false))
    _ = check_in(manager, "T1", wanted)
    tab.click("Lift from A02")
    if is_filled_in_first {
      for step in [report.tab, choice] { tab.click(step) }
    }

    shift(manager, 4, "A01", "A02")
    shift(manager, 4, "A02", "A01")

    // Neither the news, nor looking away and back, nor opening the form counts as loading it again.
    wait(5s)
    tab.hide()
    tab.show()
    if not is_filled_in_first {
      for step in [report.tab, choice] { tab.click(step) }
    }

    expect tab.is_visible("Stack A02 has changed since this screen was loaded.")
    tab.click(report.button)
    expect tab.has_text(css("body"), "Stack A02 changed after your screen was loaded")
    expect numbers_in(manager, "A02") == [5, 6, 7].map(box)
    expect manager.send(Server.trucks.waiting()).size == 1

    wait(1s)
    tab.click(report.button)
    expect numbers_in(manager, "A02") == [5, 6].map(box)
    expect manager.send(Server.trucks.waiting()).is_empty() == (report is :load)
  })
}

test "a driver who was about to release a container that's now damaged is no longer offered that" {
  play(() => {
    (manager, (report, choice, wanted)) = (stocked_depot(), each(releases))
    _ = check_in(manager, "T1", wanted)
    tab = report.open(7)
    tab.click(choice)
    inspect(manager, 7, :damaged)
    wait(5s)
    tab.click(report.button)
    expect tab.has_text(css("body"), "Stack A02 changed after your screen was loaded")
    expect not tab.is_visible(choice)
    expect numbers_in(manager, "A02") == [5, 6, 7].map(box)
  })
}

test "a driver whose container is buried while their report is on its way is told" {
  play(() => {
    (manager, tab) = (stocked_depot(), about_to_move())
    tab.set_network(:late_request(2s))
    tab.click("Report the move")
    shift(manager, 4, "A01", "A02")
    wait(10s)
    expect tab.has_text(css("body"), "Stack A02 changed after your screen was loaded")
    expect tab.is_visible("Lift {painted(4)} first") and not tab.is_visible("Report the move")
  })
}

// Someone else changes a stack that the report doesn't name.
fn put_a_ready_one_on_a02(manager: TestClient) {
  arrive(manager, 2, "A02")
  inspect(manager, 2, :ready)
}

fn drawn_on_a02(tab: BrowserTab) -> List<Text> { tab.texts(css("[data-stack=A02] small")) }

test "a load that's refused for a canceled truck neither pauses nor loads the screen again" {
  play(() => {
    manager = ready_depot([1])
    ids = ["T1", "T2"].map(it => check_in(manager, it, norvik_20))
    tab = hired("dev", :driver).open_tab("/trucks")
    tab.click("Load T1")
    put_a_ready_one_on_a02(manager)
    tab.set_network(:late_request(2s))
    tab.click("Report it loaded")
    manager.send(Server.trucks.cancel(ids[0]))
    expect becomes_true(5s, () => tab.is_visible("That truck has already been loaded or canceled."))
    tab.set_network(:ok)
    expect tab.is_enabled("Report it loaded")
    wait(3s)
    expect not tab.is_checked("T2 No order")

    tab.click("Onto a stack")
    expect drawn_on_a02(tab).is_empty()
    expect offers(tab)
      == ["A03 buries 0 ready, empty", "A04 buries 0 ready, empty", "A02 buries 1 ready, all alike"]
  })
}

test "a release that's refused for a new truck loads the screen again, but doesn't pause" {
  play(() => {
    (manager, tab) = (ready_depot([1]), Report.exit.open(1))
    tab.click("Released")
    put_a_ready_one_on_a02(manager)
    tab.set_network(:late_request(2s))
    tab.click("Report that it left")
    _ = check_in(manager, "T1", norvik_20)
    expect becomes_true(5s, () => tab.has_text(css("form"), "so nothing was saved"))
    expect tab.is_enabled("Report that it left") and numbers_in(manager, "A01") == [box(1)]

    tab.click("Onto a stack")
    expect drawn_on_a02(tab) == [painted(2)]
    expect tab.texts(css("[data-stack=A02] .pick")) == ["Buries 1"]
  })
}

test "an arrival that's refused for its number neither pauses nor loads the screen again" {
  play(() => {
    (manager, tab) = (empty_depot(), hired("dev", :driver).open_tab("/yard/arrival"))
    fill_in_arrival(tab, "TSTU 000001 5")
    tab.click("Onto A01, which buries 0 ready")
    arrive(manager, 2, "A02")
    wait(3s)
    tab.click("Report the arrival")
    expect tab.has_text(css(".field-error"), "The last digit doesn't fit the rest.")
    expect tab.attribute("Container number", "aria-invalid") == "true"
    expect tab.is_enabled("Report the arrival") and tab.is_visible("Onto A01")
    expect drawn_on_a02(tab).is_empty() and offers(tab)[0] == "A02 buries 0 ready, all alike"
  })
}

test "a driver sends a damaged container for repair, and releases the ready one beneath" {
  play(() => {
    (manager, tab) = (stocked_depot(), hired("dev", :driver).open_tab("/yard"))
    for reason in ["Sent for repair", "Released"] {
      wait(1s)
      tab.click("Lift from A03")
      tab.click("Out of the yard")
      expect tab.is_visible("Released") == (reason == "Released")
      tab.click(reason)
      tab.click("Report that it left")
    }

    expect numbers_in(manager, "A03") == [box(8)]
  })
}

test "an inspector is offered no lifts" {
  play(() => {
    (_, tab) = (stocked_depot(), hired("ines", :inspector).open_tab("/yard"))
    expect not tab.is_visible("Lift from A02") and not tab.is_visible("New arrival")
    tab.visit("/yard/lift/{box(7)}")
    expect tab.is_visible("Only a lift driver can report a lift.")
  })
}

test "a driver who has lost that role can't report from a screen that's still open" {
  play(() => {
    (manager, (dev, id)) = (stocked_depot(), invited("dev", :driver))
    tab = dev.open_tab("/yard/lift/{box(7)}")
    tab.click("Onto A04, which buries 0 ready")
    tab.set_network(:late_request(2s))
    tab.click("Report the move")
    manager.send(Server.people.set_role(id, :clerk))
    wait(10s)
    expect tab.has_text(css("body"), "Only a lift driver can report a lift.")
    expect numbers_in(manager, "A04").is_empty()
  })
}
