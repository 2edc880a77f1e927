// A driver reports arrivals through the page.
import test_tabs { css, role }
import server/scenarios { wait }
import ./depot { arrive, box, hired, inspect, norvik_20, numbers_in, painted, shown, stocked_depot }
import ./driving { Report, fill_in_arrival, offers }
import ./main { play }
import ./ground

with scenarios

test "a driver is steered to a stack that fits and buries little, and their slip is caught"
    with test_tabs {
  play(() => {
    (manager, tab) = (stocked_depot(), hired("dev", :driver).open_tab("/yard"))
    tab.click("New arrival")
    fill_in_arrival(tab, "csqu 305483 3")
    expect offers(tab) == ["A04 buries 0 ready, empty", "A02 buries 2 ready, 1 unlike"]
    expect tab.texts(css("figcaption > :last-child"))
      == ["Full", "Buries 2", "Buries 1", "Buries 0"]
    expect tab.is_disabled("Report the arrival")

    tab.click("A04 buries 0 ready, empty")
    tab.click("Report the arrival")
    expect tab.has_text(css(".field-error"), "The last digit doesn't fit the rest.")
    tab.type("Container number", "csqu 305438 3")
    tab.click("Report the arrival")
    expect tab.address() == "/yard" and tab.is_visible("CSQU 305438 3 is on A04.")
    expect shown(manager, "A04").containers.map(it => it.kind) == [norvik_20]
  })
}

test "a stack that's all alike is a better place than a mixed one with nothing ready"
    with test_tabs {
  play(() => {
    manager = stocked_depot()
    for nth in [5, 7] { inspect(manager, nth, :damaged) }
    arrive(manager, 11, "A04")
    inspect(manager, 11, :ready)
    expect offers(Report.arrival.open(12))
      == ["A04 buries 1 ready, all alike", "A02 buries 0 ready, 3 unlike"]
  })
}

test "an arrival onto a stack that has changed is refused, and can be sent again as typed"
    with test_tabs {
  play(() => {
    (manager, tab) = (stocked_depot(), Report.arrival.open(12))
    tab.click("A04 buries 0 ready, empty")
    arrive(manager, 11, "A04")
    wait(2s)
    expect tab.is_visible("Stack A04 has changed since this screen was loaded.")
    tab.click("Report the arrival")
    expect tab.has_text(css("body"), "Stack A04 changed after your screen was loaded")
    expect tab.texts(css("[data-stack=A04] small")) == [painted(11)]
    wait(1s)
    tab.click("Report the arrival")
    expect numbers_in(manager, "A04") == [box(11), box(12)]
  })
}

test "a large yard is shown a block at a time" with test_tabs {
  play(() => {
    manager = stocked_depot()
    manager.send(Server.ground.add_stacks("B", 57, 2))
    tab = Report.arrival.open(11)
    expect tab.count(css(".pile")) == 4
    tab.click("Onto A04, which buries 0 ready")
    tab.click(role(:tab, "Block B"))
    expect tab.count(css(".pile")) == 57
    tab.click("Onto B57, which buries 0 ready")
    tab.click("Report the arrival")
    expect numbers_in(manager, "B57") == [box(11)]
  })
}
