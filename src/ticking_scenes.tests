// A driver says which truck they loaded, while trucks come and go.
import test_tabs { BrowserTab, css }
import server/scenarios { TestClient, wait }
import ./depot { check_in, check_in_on, enter, hired, norvik_20, painted, ready_depot }
import ./main { play }
import ./orders
import ./trucks

with scenarios, test_tabs

fn choice(truck_id: Str) -> Text { css("[name=truck_id][value='{truck_id}']") }

// The plates of the waiting trucks that are ticked.
fn ticked(tab: BrowserTab, client: TestClient) -> List<Text> {
  client.send(Server.trucks.waiting())
    .filter(it => tab.is_checked(choice(it.id)))
    .map(it => it.plate)
}

// Each order's reference, and how many it has loaded and waiting.
fn figures(client: TestClient) -> List<(Text, Int, Int)> {
  ["AAA1", "BBB2"]
    .flat_map(it => client.send(Server.orders.find(it)))
    .map(it => (it.reference, it.loaded, it.waiting))
}

// The driver pressed Load on T1's card, and has ticked T2. Returns T2's id too.
fn after_a_change_of_truck() -> (TestClient, BrowserTab, Text) {
  manager = ready_depot([2])
  _ = check_in_on(manager, enter(manager, "AAA1", 1), "T1")
  second = check_in_on(manager, enter(manager, "BBB2", 1), "T2")
  tab = hired("dev", :driver).open_tab("/trucks")
  tab.click("Load T1")
  tab.click(choice(second))
  (manager, tab, second)
}

test "a tick lasts through the tabs, and the load counts on that truck's order" {
  play(() => {
    (manager, tab, _) = after_a_change_of_truck()
    for step in ["Out of the yard", "Load a truck"] { tab.click(step) }
    expect ticked(tab, manager) == ["T2"]
    tab.click("Report it loaded")
    expect tab.is_visible("{painted(2)} has been released onto T2.")
    expect figures(manager) == [("AAA1", 0, 1), ("BBB2", 1, 0)]
  })
}

test "a tick lasts through a new truck and a reload, and ends when its truck is canceled" {
  play(() => {
    (manager, tab, second) = after_a_change_of_truck()
    third = check_in(manager, "T3", norvik_20)
    wait(3s)
    expect ticked(tab, manager) == ["T2"]
    tab.reload()
    expect ticked(tab, manager) == ["T2"]

    manager.send(Server.trucks.cancel(second))
    wait(3s)
    expect ticked(tab, manager).is_empty()
    for step in ["Onto a stack", "Onto a truck"] { tab.click(step) }
    expect ticked(tab, manager).is_empty()
    tab.reload()
    expect ticked(tab, manager).is_empty()
    tab.click("Report it loaded")
    expect manager.send(Server.trucks.waiting()).map(it => it.plate) == ["T1", "T3"]

    wait(1s)
    tab.click(choice(third))
    tab.click("Report it loaded")
    expect manager.send(Server.trucks.waiting()).map(it => it.plate) == ["T1"]
  })
}
