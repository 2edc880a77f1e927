// How long a driver's choice of a stack lasts.
import random
import test_tabs { BrowserTab, css }
import server/scenarios { wait }
import ../share/containers { Condition }
import ./depot {
  arrive, box, depot_with, inspect, norvik_20, numbers_in, seen, set_limit, shift, shown,
}
import ./driving { Report }
import ./lifts
import ./main { play }

with scenarios, test_tabs

// Container 1 is on A02, and A03 has room for one more.
const stock = ["A02", "A03", "A03", "A03"].map(it => (Text(it), norvik_20, Condition.unchecked))

// Each report that names a stack, its container, and how its bar begins.
const choosers: List<(Report, Int, Text)> = [(:move, 1, "A02 →"), (:arrival, 20, "Onto")]

fn bar(tab: BrowserTab) -> List<Text> { tab.texts(css(".report-bar > p > b")) }

test "a move's stack lasts through the tabs, and once it's dropped only a tap chooses it again" {
  play(() => {
    (manager, tab) = (depot_with(stock), Report.move.open(1))
    for step in ["Onto A03, which buries 0 ready", "Onto a truck", "Onto a stack"] {
      tab.click(step)
    }

    expect bar(tab) == ["A02 → A03"]

    arrive(manager, 5, "A03")
    wait(2s)
    tab.click("Show it as it is now")
    expect bar(tab).is_empty()

    shift(manager, 5, "A03", "A04")
    inspect(manager, 1, :ready)
    wait(2s)
    tab.click("Show it as it is now")
    expect bar(tab).is_empty() and tab.is_disabled("Report the move")

    for step in ["Onto A03, which buries 0 ready", "Report the move"] { tab.click(step) }
    expect numbers_in(manager, "A03") == [2, 3, 4, 1].map(box)
  })
}

test "a choice that a refusal has dropped doesn't come back" {
  play(() => {
    (manager, (report, nth, _)) = (depot_with(stock), each(choosers))
    tab = report.open(nth)
    tab.click("Onto A03, which buries 0 ready")
    arrive(manager, 5, "A03")
    wait(2s)
    tab.click(report.button)
    shift(manager, 5, "A03", "A04")
    inspect(manager, 1, :ready)
    wait(2s)
    if report is :move { tab.click("Show it as it is now") }
    expect bar(tab).is_empty() and tab.is_disabled(report.button)
  })
}

type Step = tap_the_drawing | tap_an_offer | look_at_a_tab | fill_or_clear | load_again

test "whatever happens, the stack is the last one tapped, unless it was since loaded with no room" {
  set_time_limit(2m)
  play(() => {
    (manager, codes) = (depot_with(stock), ["A01", "A03"])
    (report, reported, lead) = each(choosers)
    set_limit(manager, "A01", 1)
    tab = report.open(reported)
    var dice = random.new(each(1..=6)), chosen: Text? = none
    for nth in 30..70 {
      code = codes[dice.below(2)]
      stack = shown(manager, code)
      step = Step.all[dice.below(Step.all.size)]
      match step {
        :tap_the_drawing | :tap_an_offer => {
          button = if step is :tap_an_offer {
            css(".suggestions b", text: code)
          } else {
            css("[data-stack={code}] .pick")
          }

          if tab.is_visible(button) {
            tab.click(button)
            chosen = code
          }
        }
        :look_at_a_tab => if report is :move {
          for label in ["Onto a truck", "Onto a stack"] { tab.click(label) }
        }
        :fill_or_clear => if stack.containers.size == stack.limit {
          top = stack.containers[stack.limit - 1]
          manager.send(Server.lifts.take_off(top.number, seen(manager, code), :returned))
        } else {
          arrive(manager, nth, code)
        }
        :load_again => {
          if report is :move {
            inspect(manager, 1, :ready)
            wait(2s)
            for label in ["Out of the yard", "Show it as it is now", "Onto a stack"] {
              tab.click(label)
            }
          } else if tab.is_visible("Show it as it is now") {
            tab.click("Show it as it is now")
          } else {
            continue
          }

          if chosen.map(it => shown(manager, it)) is some(now)
              and now.containers.size == now.limit {
            chosen = none
          }
        }
      }

      wait(2s)
      expect bar(tab).first() == chosen.map(it => "{lead} {it}")
    }

    // The first press may be refused, but no press puts the container anywhere else.
    for _ in 0..2 {
      if not bar(tab).is_empty() { tab.click(report.button) }
      wait(2s)
    }

    for code in codes {
      stack = shown(manager, code)
      has_it = stack.containers.any(it => it.number == box(reported))
      expect if code == chosen {
        has_it or stack.containers.size == stack.limit
      } else {
        not has_it
      }
    }
  })
}
