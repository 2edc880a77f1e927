// The crew work with orders on their own pages, and a viewer is kept from them.
import test_tabs { BrowserTab, css }
import server/scenarios { wait }
import ./account { joined }
import ./depot {
  azul_20, change_to, check_in, check_in_on, empty_depot, enter, hired, load, norvik_20, painted,
  ready_depot, set_quantity, tangled_depot,
}
import ./history
import ./main { play }
import ./orders
import ./trucks

with scenarios, test_tabs

fn fill_in(tab: BrowserTab, reference: Str, quantity: Str) {
  tab.type("Line", "Norvik Line")
  tab.type("Size", "20′ dry")
  tab.type(css("[name=reference]"), reference)
  tab.type(css("[name=quantity]"), quantity)
  tab.click("Enter the order")
}

// The quantity, how many are loaded, waiting and left, the lifts and how many are short.
fn figures(tab: BrowserTab) -> Text { tab.texts(css(".order dd")).join(" ") }

test "the clerk enters an order, checks its trucks in, finds it once it's finished and reopens it" {
  play(() => {
    (manager, gate) = (ready_depot([3]), hired("gus", :clerk).open_tab("/trucks"))
    gate.click("Find its order")
    expect gate.is_visible("No order is unfinished.")
    fill_in(gate, "bk-100 a", "2")
    gate.click("BK100A")
    for plate in ["T1", "T2", "T3"] {
      gate.type("Truck's plate", plate)
      gate.click("Check it in")
      wait(1s)
    }

    expect gate.is_visible("None are left on that order, so the truck wasn't checked in.")
    expect figures(gate) == "2 0 2 0 0 0" and not gate.is_visible("Finished")
    manager.send(Server.trucks.cancel(manager.send(Server.trucks.waiting())[1].id))
    wait(3s)
    expect figures(gate) == "2 0 1 1 0 0"
    gate.click("Check it in")
    for index, truck in manager.send(Server.trucks.waiting()) {
      wait(1h)
      load(manager, 3 - index, "A01", truck.id)
    }

    gate.click("All orders")
    expect gate.is_visible("No order is unfinished.")
    gate.type("Find a reference", "bk100")
    expect gate.has_text(css(".empty"), "No order has that reference.")
    gate.type("Find a reference", "bk100a")
    expect figures(gate) == "2 2 0 0 0 0" and gate.is_visible("Finished")
    expect gate.texts(css(".order td"))
      == [painted(3), "T1", "Mar 1, 2027, 10:00 AM", painted(2), "T3", "Mar 1, 2027, 11:00 AM"]

    gate.type("New quantity", "3")
    gate.click("Change it")
    expect figures(gate) == "3 2 0 1 0 0"
    gate.type("Find a reference", "")
    expect gate.texts(css("td .serial")) == ["BK100A"]
  })
}

test "the form says what's wrong with an order" {
  (reference, quantity, reason) = each(
    ("b k-1", "1", "NOR 20′ dry already has an order BK1."),
    ("BK/2", "1", "Enter 1 to 20 digits or letters A to Z."),
    ("BK2", "0", "Enter a quantity from 1 to 999."),
    ("BK2", "1000", "Enter a quantity from 1 to 999."),
  )
  play(() => {
    tab = empty_depot().open_tab("/orders")
    fill_in(tab, "BK1", "4")
    wait(1s)
    fill_in(tab, reference, quantity)
    expect tab.is_visible(reason) and tab.texts(css("td .serial")) == ["BK1"]
  })
}

test "the list and an order's own screen show its figures, with the oldest order first" {
  play(() => {
    manager = tangled_depot()
    _ = enter(manager, "ZZ1", 2)
    _ = enter(manager, "BK2", 3)
    _ = check_in(manager, "T1", norvik_20)
    azul_id = enter(manager, "AA3", 9, azul_20)
    for plate in ["T2", "T3"] { _ = check_in_on(manager, azul_id, plate) }
    tab = manager.open_tab("/orders")
    expect tab.texts(css("td :is(.serial, small)"))
      == ["ZZ1", "NOR 20′ dry", "BK2", "NOR 20′ dry", "AA3", "AZM 20′ dry"]
    expect tab.texts(css("td:not(:first-child)")).chunks(6).map(it => it.join(" "))
      == ["2 0 0 2 1 0", "3 0 0 3 2 1", "9 0 2 7 0 7"]
    tab.click("BK2")
    expect figures(tab) == "3 0 0 3 2 1" and tab.is_visible("Norvik Line 20′ dry")
  })
}

test "a quantity isn't saved over someone else's change, whether or not that has been shown yet" {
  play(() => {
    (manager, gus) = (empty_depot(), hired("gus", :clerk))
    id = enter(manager, "BK1", 3)
    tab = gus.open_tab("/orders/{id}")
    tab.type("New quantity", "6")
    set_quantity(manager, id, 4)
    wait(each(0s, 3s))
    tab.click("Change it")
    wait(3s)
    expect figures(tab) == "4 0 0 4 0 4" and tab.value("New quantity") == "6"
  })
}

test "a viewer sees an order's truck and what's promised, but is never sent its reference" {
  play(() => {
    (manager, wall) = (ready_depot([3]), joined("wall"))
    tab = wall.open_tab("/")
    id = enter(manager, "BK77", 3)
    load(manager, 3, "A01", check_in_on(manager, id, "T1"))
    _ = check_in_on(manager, id, "T2")
    wait(3s)
    expect tab.texts(css(".promised")) == ["2 promised · 0 lifts · 0 free"]
    expect not tab.is_visible("Orders")
    tab.click("Trucks")
    expect tab.texts(css(".trucks h2")) == ["T2"]
    for address in ["/yard", "/inspect", "/containers/{depot.box(3)}", "/history"] {
      tab.visit(address)
    }

    for address in ["/orders", "/orders/{id}"] {
      tab.visit(address)
      expect tab.is_visible("Only the depot's crew can read the orders.")
    }

    expect not tab.received_text().contains("BK77")
    for reply in [
      wall.post_call(Server.orders.unfinished()),
      wall.post_call(Server.orders.find("BK77")),
      wall.post_call(Server.orders.get(id)),
      wall.post_call(Server.orders.loads(id)),
      wall.post_call(Server.orders.enter(norvik_20, "BK77", 1)),
      wall.post_call(Server.history.latest(none, none)),
    ] {
      expect reply.status() == 403 and not reply.contains("BK77")
    }
  })
}

test "a driver or an inspector can read an order, but can't enter, change or use one" {
  play(() => {
    (manager, reader) = (ready_depot([1]), hired("dev", each(:driver, :inspector)))
    id = enter(manager, "BK77", 3)
    load(manager, 1, "A01", check_in_on(manager, id, "T1"))
    tab = reader.open_tab("/")
    tab.click("Orders")
    expect not tab.is_visible("Enter the order")
    tab.click("BK77")
    expect figures(tab) == "3 1 0 2 0 2" and tab.texts(css(".order .serial")) == [painted(1)]
    expect tab.count(css(".order form")) == 0
    for reply in [
      reader.post_call(Server.orders.enter(norvik_20, "BK78", 1)),
      reader.post_call(Server.orders.set_quantity(id, change_to(reader, id, 4))),
      reader.post_call(Server.trucks.check_in_on_order(id, "T2")),
    ] {
      expect reply.status() == 403
    }
  })
}
