import calls { Edit }
import test_tabs { css }
import server/backend { fake_user }
import server/scenarios { anonymous, kill, start, wait }
import ./account { joined }
import ./depot {
  arrive, azul_20, box, check_in, empty_depot, hired, inspect, norvik_20, painted, seen, shift,
}
import ./history
import ./inspections
import ./lifts
import ./main { play }
import ./people { invited }

with scenarios

// `describe` ends with an `else` for the loads, so the compiler wouldn't miss a new case there.
test "every kind of entry is put into words" (happening: Happening) {
  // Only the crew are told a reference, so orders.tests has the words for a load on an order.
  if happening.as_load()?.order_id is not none { return }
  expect not describe(State {}, fake_user("ann"), happening).is_blank()
}

test "a container's history says who did what, and outlasts its stay and a restart" with test_tabs {
  play(() => {
    (manager, dev, ines) = (empty_depot(), hired("dev", :driver), hired("ines", :inspector))
    for nth in [2, 1] { arrive(dev, nth, "A01") }
    shift(dev, 1, "A01", "A02")
    expect shift(dev, 1, "A01", "A03") fails _
    _ = ines.send(Server.inspections.correct(box(1), Edit.of(norvik_20, azul_20)))
    inspect(ines, 1, :ready)
    dev.send(Server.lifts.load_truck(box(1), seen(dev, "A02"), check_in(manager, "KX 41", azul_20)))
    dev.send(Server.lifts.take_off(box(2), seen(dev, "A01"), :repair))
    kill()
    start([])

    tab = dev.open_tab("/history")
    expect tab.texts(css("td .serial")) == [2, 1, 1, 1, 1, 1, 2].map(painted)
    expect tab.texts(css("td.wrap"))[0] == "Sent for repair, and taken off A01"
    tab.visit("/containers/{box(1)}")
    expect tab.texts(css("tbody tr > :nth-child(1)")) == [
      "Released from A02 onto truck KX 41",
      "Marked ready",
      "Corrected from NOR 20′ dry",
      "Moved from A01 to A02",
      "Arrived on A01",
    ]
    expect tab.texts(css("tbody tr > :nth-child(2)")) == ["dev", "ines", "ines", "dev", "dev"]
  })
}

test "the older entries start where the newer ones end" with test_tabs {
  play(() => {
    manager = empty_depot()
    arrive(manager, 1, "A01")
    inspect(manager, 1, :damaged)
    for _ in 0..25 { inspect(manager, 1, :ready) }
    tab = manager.open_tab(each("/history", "/containers/{box(1)}"))
    expect tab.texts(css("tbody .wrap")) == List.filled(25, Text("Marked ready"))
    tab.click("Older")
    expect tab.texts(css("tbody .wrap")) == ["Marked damaged", "Arrived on A01"]
  })
}

test "a viewer isn't offered the history, and can't ask for it" with test_tabs {
  play(() => {
    arrive(empty_depot(), 1, "A01")
    (wall, asking) = (joined("wall"), Server.history.latest(none, none))
    tab = wall.open_tab("/containers/{box(1)}")
    expect tab.is_visible("Stack A01, on top")
      and not tab.is_visible("History")
      and not tab.is_visible("Its history")
    expect wall.send(asking) fails e and e.kind is :forbidden
    expect anonymous().send(asking) fails e and e.kind is :signed_out
  })
}

test "an open screen gets no more of the history once its owner is demoted or disabled"
    with test_tabs {
  play(() => {
    (manager, (dev, id)) = (empty_depot(), invited("dev", :driver))
    tab = dev.open_tab("/history")
    arrive(manager, 1, "A01")
    wait(3s)
    manager.send(
      if each(true, false) {
        Server.people.set_disabled(id, true)
      } else {
        Server.people.set_role(id, :viewer)
      }
    )
    arrive(manager, 2, "A01")
    wait(1m)
    expect tab.received_text().contains(box(1)) and not tab.received_text().contains(box(2))
  })
}
