// How long a driver's choice of a stack lasts.
import test_tabs { BrowserTab, css }
import server/scenarios { wait }
import ../share/containers { Condition }
import ./depot { arrive, box, depot_with, hired, inspect, norvik_20, numbers_in, shift }
import ./main { play }

with scenarios, test_tabs

// Container 1 is on A02, and A03 has room for one more.
const stock = ["A02", "A03", "A03", "A03"].map(it => (Text(it), norvik_20, Condition.unchecked))

// A move is of container 1, and an arrival of container 20.
table Job | nth: Int | from: Str | button: Str {
  move    | 1        | "A02 →"   | "Report the move"
  arrival | 20       | "Onto"    | "Report the arrival"
}

fn Job.open(self) -> BrowserTab {
  dev = hired("dev", :driver)
  if self is :move { return dev.open_tab("/yard/lift/{box(1)}") }
  tab = dev.open_tab("/yard/arrival")
  tab.type("Container number", box(20))
  tab.type("Line", "Norvik Line")
  tab.type("Size", "20′ dry")
  tab
}

fn bar(tab: BrowserTab) -> List<Text> { tab.texts(css(".report-bar > p > b")) }

test "a move's stack lasts through the tabs, and once it's dropped only a tap chooses it again" {
  play(() => {
    (manager, tab) = (depot_with(stock), Job.move.open())
    for step in ["Onto A03, which buries 0 ready", "Onto a truck", "Onto a stack"] {
      tab.click(step)
    }

    expect bar(tab) == ["A02 → A03"]

    arrive(manager, 5, "A03")
    wait(2s)
    tab.click("Show it as it is now")
    expect bar(tab).is_empty()

    shift(manager, 5, "A03", "A04")
    inspect(manager, 1, :ready)
    wait(2s)
    tab.click("Show it as it is now")
    expect bar(tab).is_empty() and tab.is_disabled("Report the move")

    for step in ["Onto A03, which buries 0 ready", "Report the move"] { tab.click(step) }
    expect numbers_in(manager, "A03") == [2, 3, 4, 1].map(box)
  })
}

test "a choice that a refusal has dropped doesn't come back" {
  play(() => {
    (manager, job) = (depot_with(stock), each(Job.all))
    tab = job.open()
    tab.click("Onto A03, which buries 0 ready")
    arrive(manager, 5, "A03")
    wait(2s)
    tab.click(job.button)
    shift(manager, 5, "A03", "A04")
    inspect(manager, 1, :ready)
    wait(2s)
    if job is :move { tab.click("Show it as it is now") }
    expect bar(tab).is_empty() and tab.is_disabled(job.button)
  })
}
