// Drivers release containers without naming a truck, while trucks come and go.
import tasks
import test_tabs { css }
import server/scenarios { wait }
import ../share/containers { Exit }
import ./depot {
  arrive, azul_20, box, check_in, hired, inspect, norvik_20, norvik_dry_40, numbers_in, plates,
  ready_depot, seen, take_off,
}
import ./driving { Report }
import ./history
import ./lifts
import ./main { play }
import ./trucks

with scenarios

const refusal = "A truck is waiting for NOR 20′ dry, so nothing was saved. Choose the truck that you loaded, or have the clerk check it in."

test "while a truck waits for its line and size, a container is released only onto a truck" {
  play(() => {
    (manager, dev) = (ready_depot([2]), hired("dev", :driver))
    truck_id = check_in(manager, "T1", norvik_20)
    entries = dev.send(Server.history.latest(none, none))
    expect take_off(dev, 2, "A01", :released) fails e and e.message == refusal
    expect numbers_in(dev, "A01") == [box(1), box(2)] and plates(dev) == ["T1"]
    expect dev.send(Server.history.latest(none, none)) == entries

    dev.send(Server.lifts.load_truck(box(2), seen(dev, "A01"), truck_id))
    take_off(dev, 1, "A01", :released)
    expect numbers_in(dev, "A01").is_empty() and plates(dev).is_empty()
  })
}

test "trucks for another line or size don't stop a release, and no truck stops another exit" {
  play(() => {
    manager = ready_depot([2])
    _ = check_in(manager, "T2", azul_20)
    _ = check_in(manager, "T3", norvik_dry_40)
    take_off(manager, 2, "A01", :released)
    expect plates(manager) == ["T2", "T3"]

    _ = check_in(manager, "T1", norvik_20)
    exit = each(Exit.returned, :repair, :mistake)
    take_off(manager, 1, "A01", exit)
    expect numbers_in(manager, "A01").is_empty() and plates(manager) == ["T2", "T3", "T1"]
  })
}

test "while a truck waits, the driver is told why there's no release, and is led to the truck"
    with test_tabs {
  play(() => {
    manager = ready_depot([2])
    _ = check_in(manager, "T1", norvik_20)
    tab = Report.exit.open(2)
    expect tab.texts(css(".choices label"))
      == ["Sent for repair", "Returned to its line", "Entered by mistake"]
    expect tab.has_text(css("form"), "A truck is waiting for NOR 20′ dry")
    for step in ["Load a truck", "T1 No order", "Report it loaded"] { tab.click(step) }
    expect numbers_in(manager, "A01") == [box(1)] and plates(manager).is_empty()
  })
}

test "a release that was chosen before a truck came can't be made until that's canceled"
    with test_tabs {
  play(() => {
    (manager, tab) = (ready_depot([2]), Report.exit.open(2))
    tab.click("Released")
    truck_id = check_in(manager, "T1", norvik_20)
    wait(3s)
    tab.click("Report that it left")
    expect not tab.is_visible("Released") and numbers_in(manager, "A01") == [box(1), box(2)]

    manager.send(Server.trucks.cancel(truck_id))
    wait(3s)
    expect not tab.is_visible("Load a truck")
    for step in ["Released", "Report that it left"] { tab.click(step) }
    expect numbers_in(manager, "A01") == [box(1)]
  })
}

test "a release is refused if a truck comes while it's on its way, and the screen is loaded again"
    with test_tabs {
  play(() => {
    (manager, tab) = (ready_depot([2]), Report.exit.open(2))
    tab.click("Released")
    tab.set_network(:late_request(2s))
    tab.click("Report that it left")
    _ = check_in(manager, "T1", norvik_20)
    arrive(manager, 3, "A02")
    inspect(manager, 3, :ready)
    wait(5s)
    expect tab.is_visible(refusal) and numbers_in(manager, "A01") == [box(1), box(2)]
    tab.click("Onto a stack")
    expect tab.is_visible("Onto A02, which buries 1 ready")
  })
}

test "a release that's reported just as the only truck is loaded is accepted only after that" {
  play(() => {
    (manager, dev) = (ready_depot([2]), hired("dev", :driver))
    depot.shift(manager, 2, "A01", "A02")
    drivers = [copy manager, dev]
    reports = [
      Server.lifts.load_truck(box(2), seen(manager, "A02"), check_in(manager, "T1", norvik_20)),
      Server.lifts.take_off(box(1), seen(manager, "A01"), :released),
    ]

    simulate(only: [], () => {
      replies = tasks.map_index(2, i => drivers[i].post_call(reports[i]))
      newest = manager.send(Server.history.latest(none, none)).entries[0]
      expect replies.map(it => it.status())
        == if newest.number == box(1) { [200, 200] } else { [200, 400] }
    })
  })
}
