// What Best places offers a driver, in a depot with the stacks A01 to A05.
import calls { Edit }
import test_tabs { BrowserTab, css }
import server/scenarios { TestClient }
import ../share/containers { Condition, Kind, Limit }
import ./depot {
  azul_20, box, depot_with, hired, norvik_20, norvik_40, norvik_dry_40, numbers_in, shown,
}
import ./ground
import ./main { play }

with scenarios

fn yard_of(stock: [(Text, Kind, Condition)]) -> TestClient { depot_with(stock, more_stacks: 1) }

fn set_limit(manager: TestClient, code: Str, limit: Limit) {
  _ = manager.send(Server.ground.set_limit(code, Edit.of(Limit(shown(manager, code).limit), limit)))
}

// The driver has filled in container 20, which is a NOR 20′ dry.
fn arrival() -> BrowserTab {
  tab = hired("dev", :driver).open_tab("/yard/arrival")
  tab.type("Container number", box(20))
  tab.type("Line", "Norvik Line")
  tab.type("Size", "20′ dry")
  tab
}

fn move_of(nth: Int) -> BrowserTab { hired("mo", :driver).open_tab("/yard/lift/{box(nth)}") }

fn offers(tab: BrowserTab) -> List<Text> { tab.texts(css(".suggestions button")) }

test "an arrival is offered its own line's stacks, once its line and size are chosen"
    with test_tabs {
  play(() => {
    manager = yard_of([
      ("A01", azul_20, :unchecked),
      ("A01", azul_20, :unchecked),
      ("A02", norvik_20, :unchecked),
      ("A03", norvik_20, :unchecked),
      ("A03", norvik_20, :unchecked),
      ("A05", norvik_20, :ready),
    ])

    tab = manager.open_tab("/yard/arrival")
    tab.type("Size", "20′ dry")
    expect not tab.is_visible("Best places")
    tab.type("Line", "Norvik Line")
    expect offers(tab) == [
      "A03 buries 0 ready, all alike",
      "A02 buries 0 ready, all alike",
      "A04 buries 0 ready, empty",
    ]
    tab.type("Line", "Azul Mar")
    expect offers(tab) == [
      "A01 buries 0 ready, all alike",
      "A04 buries 0 ready, empty",
      "A02 buries 0 ready, 1 unlike",
    ]
    tab.type(each("Line", "Size"), "Choose…")
    expect not tab.is_visible("Best places")
  })
}

test "fewer unlike comes before fewer ready, and a closed or longer stack isn't offered"
    with test_tabs {
  play(() => {
    manager = yard_of([
      ("A01", azul_20, :ready),
      ("A01", norvik_20, :ready),
      ("A02", norvik_20, :ready),
      ("A02", norvik_20, :ready),
      ("A02", norvik_20, :ready),
      ("A03", Kind { line: "NOR", size: :reefer_20 }, :unchecked),
      ("A04", norvik_dry_40, :unchecked),
    ])

    set_limit(manager, "A05", 0)
    expect offers(arrival()) == [
      "A02 buries 3 ready, all alike",
      "A03 buries 0 ready, 1 unlike",
      "A01 buries 2 ready, 1 unlike",
    ]
  })
}

test "damaged containers are like each other, and unlike all the rest" with test_tabs {
  play(() => {
    _ = yard_of([
      ("A01", norvik_20, :ready),
      ("A01", norvik_20, :damaged),
      ("A02", azul_20, :damaged),
      ("A02", azul_20, :damaged),
      ("A03", norvik_20, :ready),
      ("A05", norvik_20, :unchecked),
      ("A05", norvik_20, :damaged),
    ])

    expect offers(move_of(2)) == [
      "A02 buries 0 ready, all alike",
      "A04 buries 0 ready, empty",
      "A05 buries 0 ready, 1 unlike",
    ]
    expect offers(arrival()) == [
      "A04 buries 0 ready, empty",
      "A03 buries 1 ready, all alike",
      "A05 buries 0 ready, 1 unlike",
    ]
  })
}

test "a move isn't offered its own stack, and a driver with no offers can still choose"
    with test_tabs {
  play(() => {
    manager = yard_of(List.filled_by(5, i => ("A0{i + 1}", norvik_dry_40, Condition.unchecked)))
    expect offers(move_of(2)) == ["A01", "A03", "A04"].map(it => "{it} buries 0 ready, all alike")

    tab = arrival()
    expect not tab.is_visible("Best places")
    tab.click("Onto A01, which buries 0 ready")
    tab.click("Report the arrival")
    expect numbers_in(manager, "A01") == [box(1), box(20)]
  })
}
