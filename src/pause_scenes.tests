// Buttons do nothing for a second and a half after a change that the person may not have seen.
import test_tabs { BrowserTab, css }
import server/scenarios { TestClient, becomes_true, wait }
import ../share/containers { Condition }
import ./depot {
  arrive, box, depot_with, empty_depot, hired, inspect, norvik_20, numbers_in, painted,
}
import ./main { play }
import ./yard

with scenarios, test_tabs

// Touches a control, whether or not it's disabled.
fn touch(tab: BrowserTab, target: Str) {
  tab.finger_down(target, 10.0, 10.0)
  tab.finger_up()
}

fn passed(client: TestClient) -> List<Text> {
  client.send(Server.yard.stacks())
    .flat_map(it => it.containers)
    .filter(it => it.mark.condition is :ready)
    .map(it => it.number)
}

// An inspector's phone lists containers 1, 2 and 3.
fn three_to_inspect() -> (TestClient, BrowserTab) {
  manager = depot_with(["A01", "A02", "A03"].map(it => (Text(it), norvik_20, Condition.unchecked)))
  tab = hired("ines", :inspector).open_tab("/inspect")
  tab.resize(390, 800)
  (manager, tab)
}

const first_ready = css("tbody tr:first-child .verdict > :first-child")

test "slow taps on one spot pass one container, and none is saved for later" {
  play(() => {
    (manager, tab) = three_to_inspect()
    touch(tab, first_ready)
    for _ in 0..2 {
      wait(600ms)
      touch(tab, first_ready)
    }

    wait(10s)
    expect passed(manager) == [box(1)]
    touch(tab, first_ready)
    expect passed(manager) == [box(1), box(2)]
  })
}

test "a tap just after a colleague's mark works only if its row didn't move" {
  play(() => {
    (manager, tab) = three_to_inspect()
    (damaged, delay, expected): (Int, Duration, List<Text>) =
      each((1, 800ms, []), (3, 0s, [box(1)]))
    inspect(manager, damaged, :damaged)
    expect becomes_true(2s, () => tab.count(css("td .serial")) == 2)
    wait(delay)
    touch(tab, first_ready)
    wait(10s)
    expect passed(manager) == expected
  })
}

test "a slow second tap doesn't get a move past its refusal" {
  play(() => {
    manager = depot_with([("A01", norvik_20, :unchecked)])
    tab = hired("dev", :driver).open_tab("/yard/lift/{box(1)}")
    tab.click("Onto A02, which buries 0 ready")
    arrive(manager, 2, "A02")
    wait(2s)
    touch(tab, "Report the move")
    wait(600ms)
    touch(tab, "Report the move")
    wait(2s)
    expect numbers_in(manager, "A01") == [box(1)]
    expect tab.has_text(css("body"), "Stack A02 changed after your screen was loaded")
    touch(tab, "Report the move")
    expect numbers_in(manager, "A02") == [box(2), box(1)]
  })
}

test "a slow second press doesn't remove a second line" {
  play(() => {
    tab = empty_depot().open_tab("/setup")
    for _ in 0..2 {
      touch(tab, css(".lines li:first-child button"))
      wait(600ms)
    }

    wait(10s)
    expect tab.texts(css(".lines li")) == ["Norvik Line NOR"]
  })
}
