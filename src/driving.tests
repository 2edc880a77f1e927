// What the scenes on a driver's screens share.
import test_tabs { BrowserTab, css }
import server/scenarios { becomes_true }
import ./depot { box, hired }

// An arrival has a screen of its own, and the other reports are tabs of the one for a lift.
pub table Report | tab: Str          | button: Str {
  arrival        | ""                | "Report the arrival"
  move           | "Onto a stack"    | "Report the move"
  load           | "Onto a truck"    | "Report it loaded"
  exit           | "Out of the yard" | "Report that it left"
}

// A new driver begins this report about the nth container, and has yet to say where it goes.
pub fn Report.open(self, nth: Int) -> BrowserTab {
  driver = hired("{@name}-driver", :driver)
  tab = driver.open_tab(if self is :arrival { "/yard/arrival" } else { "/yard/lift/{box(nth)}" })
  match self {
    :arrival => fill_in_arrival(tab, box(nth))
    :move => {}  // The screen opens at this tab.
    :load | :exit => tab.click(@tab)
  }

  tab
}

// The container is a NOR 20′ dry.
pub fn fill_in_arrival(tab: BrowserTab, number: Str) {
  tab.type("Container number", number)
  tab.type("Line", "Norvik Line")
  tab.type("Size", "20′ dry")
}

// The buttons in Best places.
pub fn offers(tab: BrowserTab) -> List<Text> { tab.texts(css(".suggestions button")) }

// Whether those stacks are offered within five seconds, with nothing touched.
pub fn comes_to_offer(tab: BrowserTab, codes: [Text]) -> Bool {
  becomes_true(5s, () => tab.texts(css(".suggestions button > b")) == codes)
}
