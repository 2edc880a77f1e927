// How a driver chooses a stack, and how long that choice lasts.
import random
import test_tabs { BrowserTab, css, role }
import server/scenarios { wait }
import ../share/containers { Condition }
import ./depot {
  arrive, box, depot_with, inspect, norvik_20, norvik_dry_40, numbers_in, plain_depot, seen,
  set_limit, shift, shown, stocked_depot, take_off, wide_depot,
}
import ./driving { Report, comes_to_offer }
import ./ground
import ./lifts
import ./main { play }

with scenarios, test_tabs

// Container 1 is on A02, and A03 has room for one more.
const stock = ["A02", "A03", "A03", "A03"].map(it => (Text(it), norvik_20, Condition.unchecked))

// Each report that names a stack, its container, and how its bar begins.
const choosers: List<(Report, Int, Text)> = [(:move, 1, "A02 →"), (:arrival, 20, "Onto")]

fn bar(tab: BrowserTab) -> List<Text> { tab.texts(css(".report-bar > p > b")) }

test "a large yard is shown a block at a time" {
  play(() => {
    manager = stocked_depot()
    manager.send(Server.ground.add_stacks("B", 57, 2))
    tab = Report.arrival.open(11)
    expect tab.count(css(".pile")) == 4
    tab.click("Onto A04, which buries 0 ready")
    tab.click(role(:tab, "Block B"))
    expect tab.count(css(".pile")) == 57
    tab.click("Onto B57, which buries 0 ready")
    tab.click("Report the arrival")
    expect numbers_in(manager, "B57") == [box(11)]
  })
}

test "one tap chooses a stack that was full, but the report is still from the old screen" {
  play(() => {
    manager = plain_depot(["A01", "A01", "A01", "A01", "A05"])
    (report, nth, choice) = each((Report.move, 5, "A05 → A01"), (Report.arrival, 20, "Onto A01"))
    tab = report.open(nth)
    take_off(manager, 4, "A01", :returned)
    inspect(manager, 3, :ready)
    set_limit(manager, "A02", 0)
    set_limit(manager, "A03", 0)
    wait(5s)
    tab.click("A01 buries 1 ready, all alike")
    expect tab.texts(css(".suggestions [aria-pressed=true] > b")) == ["A01"]
    expect tab.has_text(css(".report-bar"), "{choice}, which buries 1 ready")
    expect tab.is_visible("Stack A01 has changed since this screen was loaded.")
    if each(true, false) {
      tab.click("Show it as it is now")
    } else {
      tab.click(report.button)
      expect tab.has_text(css("body"), "Stack A01 changed after your screen was loaded")
      expect numbers_in(manager, "A01").size == 3
      wait(1s)
    }

    tab.click(report.button)
    expect numbers_in(manager, "A01") == [1, 2, 3, nth].map(box)
  })
}

test "one tap chooses a stack that was added after the screen was loaded" {
  play(() => {
    manager = wide_depot(List.filled_by(5, i => ("A0{i + 1}", norvik_dry_40, Condition.unchecked)))
    (tab, has_changed) = (Report.arrival.open(20), each(false, true))
    manager.send(Server.ground.add_stacks("B", 1, 4))
    if has_changed { arrive(manager, 6, "B01") }
    wait(5s)
    tab.click(css(".suggestions button"))
    expect tab.is_visible("Onto B01")
    tab.click("Report the arrival")
    expect tab.has_text(css("body"), "Stack B01 changed after your screen was loaded")
      == has_changed
    expect numbers_in(manager, "B01") == [box(if has_changed { 6 } else { 20 })]
  })
}

test "a tap in Best places doesn't hide a change to the stack that a container is leaving" {
  play(() => {
    (manager, tab) = (plain_depot(["A01", "A05"]), Report.move.open(2))
    shift(manager, 1, "A01", "A05")
    shift(manager, 1, "A05", "A02")
    expect comes_to_offer(tab, ["A02", "A01", "A03"])
    tab.click("A03 buries 0 ready, empty")
    tab.click("Report the move")
    expect tab.has_text(css("body"), "Stack A05 changed after your screen was loaded")
    expect numbers_in(manager, "A03").is_empty()
  })
}

test "a chosen stack stays chosen when it leaves the list" {
  play(() => {
    (manager, tab) = (plain_depot([]), Report.arrival.open(20))
    expect comes_to_offer(tab, ["A01", "A02", "A03"])
    tab.click("A03 buries 0 ready, empty")
    arrive(manager, 1, "A04")
    arrive(manager, 2, "A05")
    expect comes_to_offer(tab, ["A04", "A05", "A01"])
    expect tab.is_visible("Onto A03") and tab.count(css(".suggestions [aria-pressed=true]")) == 0
    tab.click("Report the arrival")
    expect numbers_in(manager, "A03") == [box(20)]
  })
}

test "a chosen stack that fills up again stays chosen, until the screen is loaded again" {
  play(() => {
    (manager, tab) = (plain_depot(["A01", "A01", "A01", "A01", "A05"]), Report.move.open(5))
    take_off(manager, 4, "A01", :returned)
    expect comes_to_offer(tab, ["A01", "A02", "A03"])
    tab.click("A01 buries 0 ready, all alike")
    arrive(manager, 6, "A01")
    expect comes_to_offer(tab, ["A02", "A03", "A04"])
    expect tab.is_visible("A05 → A01")
    tab.click("Show it as it is now")
    expect tab.is_visible("Tap the stack that it goes on.") and tab.is_disabled("Report the move")
  })
}

test "a choice is dropped if the screen is loaded again with the container on that stack" {
  play(() => {
    (manager, tab) = (plain_depot(["A05"]), Report.move.open(1))
    tab.click("A01 buries 0 ready, empty")
    shift(manager, 1, "A05", "A01")
    expect comes_to_offer(tab, ["A02", "A03", "A04"]) and tab.is_visible("A05 → A01")
    tab.click("Report the move")
    expect tab.is_visible("Tap the stack that it goes on.") and tab.is_disabled("Report the move")
  })
}

test "a move's stack lasts through the tabs, and once it's dropped only a tap chooses it again" {
  play(() => {
    (manager, tab) = (depot_with(stock), Report.move.open(1))
    for step in ["Onto A03, which buries 0 ready", "Onto a truck", "Onto a stack"] {
      tab.click(step)
    }

    expect bar(tab) == ["A02 → A03"]

    arrive(manager, 5, "A03")
    wait(2s)
    tab.click("Show it as it is now")
    expect bar(tab).is_empty()

    shift(manager, 5, "A03", "A04")
    inspect(manager, 1, :ready)
    wait(2s)
    tab.click("Show it as it is now")
    expect bar(tab).is_empty() and tab.is_disabled("Report the move")

    for step in ["Onto A03, which buries 0 ready", "Report the move"] { tab.click(step) }
    expect numbers_in(manager, "A03") == [2, 3, 4, 1].map(box)
  })
}

test "a choice that a refusal has dropped doesn't come back" {
  play(() => {
    (manager, (report, nth, _)) = (depot_with(stock), each(choosers))
    tab = report.open(nth)
    tab.click("Onto A03, which buries 0 ready")
    arrive(manager, 5, "A03")
    wait(2s)
    tab.click(report.button)
    shift(manager, 5, "A03", "A04")
    inspect(manager, 1, :ready)
    wait(2s)
    if report is :move { tab.click("Show it as it is now") }
    expect bar(tab).is_empty() and tab.is_disabled(report.button)
  })
}

type Step = tap_the_drawing | tap_an_offer | look_at_a_tab | fill_or_clear | load_again

test "whatever happens, the stack is the last one tapped, unless it was since loaded with no room" {
  set_time_limit(2m)
  play(() => {
    (manager, codes) = (depot_with(stock), ["A01", "A03"])
    (report, reported, lead) = each(choosers)
    set_limit(manager, "A01", 1)
    tab = report.open(reported)
    var dice = random.new(each(1..=6)), chosen: Text? = none
    for nth in 30..70 {
      code = codes[dice.below(2)]
      stack = shown(manager, code)
      step = Step.all[dice.below(Step.all.size)]
      match step {
        :tap_the_drawing | :tap_an_offer => {
          button = if step is :tap_an_offer {
            css(".suggestions b", text: code)
          } else {
            css("[data-stack={code}] .pick")
          }

          if tab.is_visible(button) {
            tab.click(button)
            chosen = code
          }
        }
        :look_at_a_tab => if report is :move {
          for label in ["Onto a truck", "Onto a stack"] { tab.click(label) }
        }
        :fill_or_clear => if stack.containers.size == stack.limit {
          top = stack.containers[stack.limit - 1]
          manager.send(Server.lifts.take_off(top.number, seen(manager, code), :returned))
        } else {
          arrive(manager, nth, code)
        }
        :load_again => {
          if report is :move {
            inspect(manager, 1, :ready)
            wait(2s)
            for label in ["Out of the yard", "Show it as it is now", "Onto a stack"] {
              tab.click(label)
            }
          } else if tab.is_visible("Show it as it is now") {
            tab.click("Show it as it is now")
          } else {
            continue
          }

          if chosen.map(it => shown(manager, it)) is some(now)
              and now.containers.size == now.limit {
            chosen = none
          }
        }
      }

      wait(2s)
      expect bar(tab).first() == chosen.map(it => "{lead} {it}")
    }

    // The first press may be refused, but no press puts the container anywhere else.
    for _ in 0..2 {
      if not bar(tab).is_empty() { tab.click(report.button) }
      wait(2s)
    }

    for code in codes {
      stack = shown(manager, code)
      has_it = stack.containers.any(it => it.number == box(reported))
      expect if code == chosen {
        has_it or stack.containers.size == stack.limit
      } else {
        not has_it
      }
    }
  })
}
