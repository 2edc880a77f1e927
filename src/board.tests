// The figures here are worked out from the drawing above `stocked_depot`.
import test_tabs { BrowserTab, css }
import server/scenarios { becomes_true }
import ../share/containers { Condition }
import ./account { joined }
import ./depot {
  arrive, azul_20, check_in, depot_with, empty_depot, enter, hired, inspect, norvik_20,
  norvik_reefer_40, painted, plates, ready_depot, set_quantity, shift, stocked_depot,
}
import ./main { play }
import ./trucks

with scenarios

fn cell(tab: BrowserTab, kind: Str) -> List<Text> { tab.texts(css("[href='/stock/{kind}'] > *")) }

test "the board counts what's ready on top and what's buried, for each line and size"
    with test_tabs {
  play(() => {
    (_, tab) = (stocked_depot(), joined("wall").open_tab("/"))
    expect tab.texts(css(".totals dd")) == ["1", "5", "3", "1"]
    expect tab.texts(css("thead th")) == ["Shipping line", "20′ dry", "40′ high cube"]
    expect tab.texts(css("tbody b"))
      == ["Azul Mar", "0", "1", "0", "0", "Norvik Line", "1", "3", "0", "1"]
    expect cell(tab, "NOR/dry_20") == ["1 on top", "3 buried", "Nearest is on top · 1 unchecked"]
    expect cell(tab, "NOR/high_cube_40")
      == ["0 on top", "1 buried", "Nearest is 1 lift down · 1 unchecked"]
    expect cell(tab, "AZM/high_cube_40") == ["0 on top", "0 buried", "None ready"]
  })
}

test "the board follows marks and lifts as they're reported" with test_tabs {
  play(() => {
    (manager, tab) = (stocked_depot(), joined("wall").open_tab("/"))
    inspect(manager, 7, :damaged)
    expect becomes_true(
      2s,
      () => cell(tab, "NOR/dry_20")
        == ["0 on top", "3 buried", "Nearest is 2 lifts down · 1 unchecked"],
    )
    shift(manager, 4, "A01", "A04")
    expect becomes_true(2s, () => cell(tab, "AZM/dry_20")[..2] == ["1 on top", "0 buried"])
    expect tab.texts(css(".totals dd")) == ["1", "4", "3", "2"]
  })
}

test "a cell leads to its ready containers, with the easiest first" with test_tabs {
  play(() => {
    tab = stocked_depot().open_tab("/")
    tab.click(css("[href='/stock/NOR/dry_20']"))
    expect tab.texts(css("h1")) == ["Norvik Line 20′ dry"]
    expect tab.texts(css(".stock .serial")) == [7, 2, 5, 1].map(painted)
    expect tab.texts(css(".stock .tag"))
      == ["on top", "2 lifts down", "2 lifts down", "3 lifts down"]
    expect tab.texts(css("figcaption")) == ["A01", "A02"]
    tab.visit("/stock/AZM/high_cube_40")
    expect tab.is_visible("None is ready.")
  })
}

test "a cell's screen lists the easiest 25, and keeps its line and size after a check-in"
    with test_tabs {
  play(() => {
    manager = depot_with(
      List.filled_by(26, i => ("A0{i / 4 + 1}", norvik_20, Condition.ready)),
      more_stacks: 3,
    )
    tab = hired("gus", :clerk).open_tab("/")
    tab.click(css("[href='/stock/NOR/dry_20']"))
    expect tab.is_visible("26 ready, with the easiest to reach first. Only 25 are listed here.")
    depths = [(7, "on top"), (7, "1 lift down"), (6, "2 lifts down"), (5, "3 lifts down")]
    expect tab.texts(css(".stock .tag"))
      == depths.flat_map(((count, depth)) => List.filled(count, Text(depth)))

    tab.type("Truck's plate", "T1")
    tab.click("Check it in")
    expect plates(manager) == ["T1"]
    expect ["Truck's plate", "Line", "Size"].map(it => tab.value(it)) == ["", "NOR", "dry_20"]
  })
}

test "the board of an empty yard says so" with test_tabs {
  play(() => {
    tab = empty_depot().open_tab("/")
    expect tab.texts(css(".totals dd")) == ["0", "0", "0", "0"]
    expect tab.has_text(css(".empty"), "The yard is empty.")
  })
}

test "the board shows a truck that's waiting for a size that has run out" with test_tabs {
  play(() => {
    manager = stocked_depot()
    _ = check_in(manager, "T1", norvik_reefer_40)
    expect cell(manager.open_tab("/"), "NOR/reefer_40")
      == ["0 on top", "0 buried", "None ready", "1 promised · 0 lifts · 1 short", "1 truck waiting"]
  })
}

test "every waiting truck is on the board, under its own line and size, whatever is in stock"
    with test_tabs {
  play(() => {
    manager = if each(true, false) { stocked_depot() } else { empty_depot() }
    tab = manager.open_tab("/")
    for line in ["AZM", "NOR"] {
      for size in ContainerSize.all {
        id = check_in(manager, "T1", Kind { line, size })
        expect becomes_true(3s, () => cell(tab, "{line}/{size.name}").has("1 truck waiting"))
        expect tab.count(css(".tally .badge")) == 1
        manager.send(Server.trucks.cancel(id))
      }
    }
  })
}

test "a cell adds what's promised, what that will cost, and how many are free" with test_tabs {
  play(() => {
    manager = ready_depot([3, 1])
    arrive(manager, 5, "A02", azul_20)
    inspect(manager, 5, :ready)
    for plate in ["T1", "T2", "T3"] { _ = check_in(manager, plate, norvik_20) }
    tab = manager.open_tab("/")
    expect cell(tab, "NOR/dry_20") == [
      "1 on top",
      "3 buried",
      "Nearest is on top",
      "3 promised · 0 lifts · 1 free",
      "3 trucks waiting",
    ]
    expect cell(tab, "AZM/dry_20") == ["1 on top", "0 buried", "Nearest is on top"]

    // AZM's plan takes 5 away, but NOR's still has to move it.
    _ = check_in(manager, "T4", norvik_20)
    _ = check_in(manager, "T5", azul_20)
    expect becomes_true(
      3s,
      () => tab.texts(css(".promised"))
        == ["1 promised · 0 lifts · 0 free", "4 promised · 1 lift · 0 free"],
    )
  })
}

test "a cell whose order needs digging still says that its nearest is on top" with test_tabs {
  play(() => {
    manager = ready_depot([1])
    for (nth, kind) in [(2, azul_20), (3, norvik_20)] { arrive(manager, nth, "A01", kind) }
    inspect(manager, 3, :ready)
    _ = enter(manager, "BK1", 2)
    tab = manager.open_tab("/")
    expect cell(tab, "NOR/dry_20")
      == ["1 on top", "1 buried", "Nearest is on top", "2 promised · 1 lift · 0 free"]
    expect not tab.screen().contains("No digging")
  })
}

test "on a phone, a shortage stays on one line" with test_tabs {
  play(() => {
    manager = stocked_depot()
    _ = enter(manager, "BK1", 13, azul_20)
    tab = manager.open_tab("/")
    one_line = tab.bounding_box(css(".promised > strong", text: "12 short")).height
    for width in [360, 375, 390, 414] {
      tab.resize(width, 800)
      expect tab.bounding_box(css(".promised > strong")).height == one_line
    }
  })
}

test "an order gives its size a column until it's finished" with test_tabs {
  play(() => {
    manager = empty_depot()
    id = enter(manager, "BK1", 4)
    tab = manager.open_tab("/")
    expect tab.texts(css("thead th")) == ["Shipping line", "20′ dry"]
    expect cell(tab, "NOR/dry_20")
      == ["0 on top", "0 buried", "None ready", "4 promised · 0 lifts · 4 short"]
    set_quantity(manager, id, 0)
    expect becomes_true(3s, () => tab.count(css("thead th")) == 0)
  })
}
