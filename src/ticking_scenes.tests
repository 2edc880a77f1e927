// A driver says which truck they loaded, while trucks come and go.
import random
import test_tabs { BrowserTab, css }
import server/scenarios { TestClient, wait }
import ./depot {
  box, check_in, check_in_on, enter, hired, inspect, norvik_20, numbers_in, painted, plates,
  ready_depot,
}
import ./main { play }
import ./orders
import ./trucks

with scenarios, test_tabs

fn choice(truck_id: Str) -> Text { css("[name=truck_id][value='{truck_id}']") }

// The plates of the waiting trucks that are ticked.
fn ticked(tab: BrowserTab, client: TestClient) -> List<Text> {
  client.send(Server.trucks.waiting())
    .filter(it => tab.is_checked(choice(it.id)))
    .map(it => it.plate)
}

// Each order's reference, and how many it has loaded and waiting.
fn figures(client: TestClient) -> List<(Text, Int, Int)> {
  ["AAA1", "BBB2"]
    .flat_map(it => client.send(Server.orders.find(it)))
    .map(it => (it.reference, it.loaded, it.waiting))
}

// The driver pressed Load on T1's card, and has ticked T2. Returns T2's id too.
fn after_a_change_of_truck() -> (TestClient, BrowserTab, Text) {
  manager = ready_depot([2])
  _ = check_in_on(manager, enter(manager, "AAA1", 1), "T1")
  second = check_in_on(manager, enter(manager, "BBB2", 1), "T2")
  tab = hired("dev", :driver).open_tab("/trucks")
  tab.click("Load T1")
  tab.click(choice(second))
  (manager, tab, second)
}

test "a tick lasts through the tabs, and the load counts on that truck's order" {
  play(() => {
    (manager, tab, _) = after_a_change_of_truck()
    for step in ["Out of the yard", "Load a truck"] { tab.click(step) }
    expect ticked(tab, manager) == ["T2"]
    tab.click("Report it loaded")
    expect tab.is_visible("{painted(2)} has been released onto T2.")
    expect figures(manager) == [("AAA1", 0, 1), ("BBB2", 1, 0)]
  })
}

test "a tick lasts through a new truck and a reload, and ends when its truck is canceled" {
  play(() => {
    (manager, tab, second) = after_a_change_of_truck()
    third = check_in(manager, "T3", norvik_20)
    wait(3s)
    expect ticked(tab, manager) == ["T2"]
    tab.reload()
    expect ticked(tab, manager) == ["T2"]

    manager.send(Server.trucks.cancel(second))
    wait(3s)
    expect ticked(tab, manager).is_empty()
    for step in ["Onto a stack", "Onto a truck"] { tab.click(step) }
    expect ticked(tab, manager).is_empty()
    tab.reload()
    expect ticked(tab, manager).is_empty()
    tab.click("Report it loaded")
    expect plates(manager) == ["T1", "T3"]

    wait(1s)
    tab.click(choice(third))
    tab.click("Report it loaded")
    expect plates(manager) == ["T1"]
  })
}

test "a reload straight after a tick keeps it, and Load on a card chooses afresh" {
  play(() => {
    (manager, tab, _) = after_a_change_of_truck()
    tab.reload()
    expect ticked(tab, manager) == ["T2"]
    for step in ["Trucks", "Load T1"] { tab.click(step) }
    wait(2s)
    expect ticked(tab, manager) == ["T1"]
  })
}

test "where a driver came from decides where they end up, whatever they tick or report" {
  play(() => {
    (manager, tab) = (ready_depot([2]), hired("dev", :driver).open_tab("/yard"))
    ids = ["T1", "T2"].map(it => check_in(manager, it, norvik_20))
    for step in ["Lift from A01", "Onto a truck"] { tab.click(step) }
    expect ticked(tab, manager).is_empty()
    tab.click(choice(ids[1]))
    expect tab.address() == "/yard/lift/{box(2)}?to=truck&ticked={ids[1]}"
    tab.reload()
    tab.click("Report it loaded")
    expect tab.address() == "/yard" and plates(manager) == ["T1"]

    for step in ["Trucks", "Load T1"] { tab.click(step) }
    expect tab.address() == "/yard/lift/{box(1)}?to=truck&truck={ids[0]}"
    for step in ["Onto a stack", "Onto A02, which buries 0 ready", "Report the move"] {
      tab.click(step)
    }

    expect tab.address() == "/trucks" and tab.texts(css(".trucks h2")) == ["T1"]
    expect numbers_in(manager, "A02") == [box(1)]
  })
}

type Step = tick | look_at_a_tab | reload | leave_and_go_back | check_in | cancel | change_the_stack

test "whatever happens, only the truck that the driver last chose is ticked, and it gets the load" {
  set_time_limit(2m)
  play(() => {
    var dice = random.new(each(1..=8))
    (manager, dev) = (ready_depot([2]), hired("dev", :driver))
    for plate in ["T1", "T2", "T3"] { _ = check_in(manager, plate, norvik_20) }
    (screen, links, first_choice): (Text, List<Text>, Text?) =
      each(("/trucks", ["Load T1"], "T1"), ("/yard", ["Lift from A01", "Onto a truck"], none))
    tab = dev.open_tab(screen)
    for link in links { tab.click(link) }

    var chosen = first_choice
    for nth in 4..24 {
      waiting = manager.send(Server.trucks.waiting())
      truck = waiting[dice.below(waiting.size)]
      match Step.all[dice.below(Step.all.size)] {
        :tick => {
          tab.click(choice(truck.id))
          chosen = truck.plate
        }
        :look_at_a_tab => {
          tab.click(["Onto a stack", "Out of the yard"][dice.below(2)])
          tab.click("Onto a truck")
        }
        :reload => tab.reload()
        :leave_and_go_back => {
          tab.click("Board")
          tab.back()
        }
        :check_in => _ = check_in(manager, "T{nth}", norvik_20)
        :cancel => if waiting.size > 1 { manager.send(Server.trucks.cancel(truck.id)) }
        :change_the_stack => {
          inspect(manager, 1, :ready)
          wait(2s)
          tab.click("Show it as it is now")
        }
      }

      wait(2s)
      expect ticked(tab, manager) == plates(manager).filter(it => it == chosen)
    }

    before = plates(manager)
    tab.click("Report it loaded")
    expect plates(manager) == before.filter(it => it != chosen)
    expect (tab.address() == screen) == before.any(it => it == chosen)
  })
}
