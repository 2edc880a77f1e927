// An inspector describes damage, on either screen that has a form for it, while the depot works on.
import calls { Edit }
import test_tabs { BrowserTab, css }
import server/scenarios { TestClient, wait }
import ./depot {
  arrive, azul_20, box, empty_depot, hired, inspect, mark_on, norvik_20, painted, seen, shift,
}
import ./ground
import ./inspections
import ./lifts
import ./main { play }

with scenarios

table Screen | field: Str              | button: Str {
  list       | "What's wrong with it?" | "Mark damaged"
  container  | "Note"                  | "Save the mark"
}

fn Screen.describe_damage(self) -> BrowserTab {
  tab = hired("ines", :inspector).open_tab("/inspect")
  match self {
    :list => tab.click("Mark {painted(1)} damaged")
    :container => for step in [painted(1), "Damaged"] { tab.click(step) }
  }

  tab.type(@field, "Bent door")
  tab
}

// All that others can do to container 1, or to its place on the list, while it's in the yard.
table Meanwhile           | stops_a_mark: Bool {
  passed                  | true
  failed                  | true
  noted                   | true
  moved                   | false
  buried                  | false
  corrected               | true
  pushed_to_the_next_page | false
}

fn Meanwhile.carry_out(self, manager: TestClient) {
  match self {
    :passed => inspect(manager, 1, :ready)
    :failed => inspect(manager, 1, :damaged)
    :noted => _ = manager.send(Server.inspections.mark(mark_on(manager, 1), :unchecked, "Smells"))
    :moved => shift(manager, 1, "A01", "A02")
    :buried => arrive(manager, 2, "A01")
    :corrected => _ = manager.send(Server.inspections.correct(box(1), Edit.of(norvik_20, azul_20)))
    :pushed_to_the_next_page => {
      arrive(manager, 2, "A01")
      manager.send(Server.ground.add_stacks("B", 25, 4))
      for nth in 1..=25 { arrive(manager, 100 + nth, "B{nth.zero_pad(2)}") }
    }
  }
}

test "a report of damage is saved as typed, and only someone else's mark or correction makes it take two presses"
    with test_tabs {
  play(() => {
    (manager, screen, meanwhile) = (empty_depot(), each(Screen.all), each(Meanwhile.all))
    arrive(manager, 1, "A01")
    tab = screen.describe_damage()
    meanwhile.carry_out(manager)
    wait(3s)
    if meanwhile.stops_a_mark {
      theirs = mark_on(manager, 1).value
      tab.click(screen.button)
      expect mark_on(manager, 1).value == theirs
      wait(1s)
    }

    tab.click(screen.button)
    saved = mark_on(manager, 1).value.mark
    expect saved.condition is :damaged and saved.note == "Bent door"
  })
}

test "an inspector whose container leaves while they describe it is told so" with test_tabs {
  play(() => {
    (manager, screen) = (empty_depot(), each(Screen.all))
    arrive(manager, 1, "A01")
    tab = screen.describe_damage()
    manager.send(Server.lifts.take_off(box(1), seen(manager, "A01"), :returned))
    wait(3s)
    if screen is :list {
      tab.click(screen.button)
      expect tab.has_text(css("dialog"), "{painted(1)} has left the yard.")
    } else {
      expect tab.is_visible("This container isn't in the yard.")
    }
  })
}
