// Buttons do nothing for a second and a half after a change that the person may not have seen.
import random
import test_tabs { BrowserTab, css }
import server/scenarios { TestClient, becomes_true, wait }
import ../share/containers { Condition }
import ./depot {
  arrive, box, check_in, depot_with, empty_depot, hired, inspect, mark_on, norvik_20, numbers_in,
  painted, ready_depot,
}
import ./driving { Report, fill_in_arrival }
import ./ground
import ./inspections
import ./lines
import ./main { play }
import ./yard

with scenarios, test_tabs

// Touches the spot where a control is, since `tap` won't try one that's disabled.
fn touch(tab: BrowserTab, target: Str) {
  (spot, body) = (tab.bounding_box(target), tab.bounding_box(css("body")))
  tab.finger_down(css("body"), spot.x - body.x + 10.0, spot.y - body.y + 10.0)
  tab.finger_up()
}

fn passed(client: TestClient) -> List<Text> {
  client.send(Server.yard.stacks())
    .flat_map(it => it.containers)
    .filter(it => it.mark.condition is :ready)
    .map(it => it.number)
}

// An inspector's phone lists this many containers, which came to A01, A02 and so on in turn.
fn to_inspect(count: Size) -> (TestClient, BrowserTab) {
  manager =
    depot_with(List.filled_by(count, i => ("A0{i % 4 + 1}", norvik_20, Condition.unchecked)))
  tab = hired("ines", :inspector).open_tab("/inspect")
  tab.resize(390, 800)
  (manager, tab)
}

const first_ready = css("tbody tr:first-child .verdict > :first-child")

test "slow taps on one spot pass one container, and none is saved for later" {
  play(() => {
    (manager, tab) = to_inspect(3)
    touch(tab, first_ready)
    for _ in 0..2 {
      wait(600ms)
      touch(tab, first_ready)
    }

    wait(10s)
    expect passed(manager) == [box(1)]
    touch(tab, first_ready)
    expect passed(manager) == [box(1), box(2)]
  })
}

test "a second tap on the last row's spot doesn't pass the row that slides down to it" {
  play(() => {
    (manager, tab) = to_inspect(10)
    tab.scroll_by(css("h1"), 0.0, 5000.0)
    wait(1s)
    for _ in 0..2 {
      touch(tab, css("tbody tr:last-child .verdict > :first-child"))
      wait(600ms)
    }

    wait(10s)
    expect passed(manager).size == 1
  })
}

test "a tap just after a colleague's mark works only if its row didn't move" {
  play(() => {
    (manager, tab) = to_inspect(3)
    (damaged, delay, expected): (Int, Duration, List<Text>) =
      each((1, 800ms, []), (3, 0s, [box(1)]))
    inspect(manager, damaged, :damaged)
    expect becomes_true(2s, () => tab.count(css("td .serial")) == 2)
    wait(delay)
    touch(tab, first_ready)
    wait(10s)
    expect passed(manager) == expected
  })
}

test "a row pauses if the inspector's own search moves it, and not if that leaves it in place" {
  play(() => {
    (_, tab) = to_inspect(3)
    (typed, nth, has_moved) = each(("A03", 3, true), ("A01", 1, false))
    buttons = ["ready", "damaged"].map(it => "Mark {painted(nth)} {it}")
    tab.type("Search", typed)
    wait(700ms)
    expect tab.texts(css("td .serial")) == [painted(nth)]
    for button in buttons { expect tab.is_disabled(button) == has_moved }
    wait(2s)
    for button in buttons { expect tab.is_enabled(button) }
  })
}

test "a slow second tap doesn't get a move past its refusal" {
  play(() => {
    manager = depot_with([("A01", norvik_20, :unchecked)])
    tab = hired("dev", :driver).open_tab("/yard/lift/{box(1)}")
    tab.click("Onto A02, which buries 0 ready")
    arrive(manager, 2, "A02")
    wait(2s)
    touch(tab, "Report the move")
    wait(600ms)
    touch(tab, "Report the move")
    wait(2s)
    expect numbers_in(manager, "A01") == [box(1)]
    expect tab.has_text(css("body"), "Stack A02 changed after your screen was loaded")
    touch(tab, "Report the move")
    expect numbers_in(manager, "A02") == [box(2), box(1)]
  })
}

test "a slow second press doesn't remove a second line" {
  play(() => {
    tab = empty_depot().open_tab("/setup")
    for _ in 0..2 {
      touch(tab, css(".lines li:first-child button"))
      wait(600ms)
    }

    wait(10s)
    expect tab.texts(css(".lines li")) == ["Norvik Line NOR"]
  })
}

// A row as it's drawn. `top` is how far down the window its last button is.
data Drawn { name: Text, position: Int, top: F64, disabled_buttons: Int }

table Listing | rows: Str   | name: Str | buttons: Int {
  inspect     | "tbody tr"  | ".serial" | 2
  lines       | ".lines li" | ".badge"  | 1
}

fn Listing.read(self, tab: BrowserTab) -> List<Drawn> {
  names = tab.texts(css("{@rows} {@name}"))
  if names.is_empty() { return [] }
  boxes = tab.bounding_boxes(css("{@rows} button:last-child"))
  disabled = ["first", "last"][..@buttons].flat_map(
    it => tab.texts(css("{@rows}:has(button:{it}-of-type:disabled) {@name}"))
  )
  List.filled_by(names.size, i => Drawn {
    name: names[i],
    position: i,
    top: boxes[i].y,
    disabled_buttons: disabled.count(it => it == names[i]),
  })
}

fn Drawn.is_among(self, earlier: [Drawn]) -> Bool {
  earlier.any(it => it.name == @name and it.position == @position and (it.top - @top).abs() <= 2.0)
}

// `moves` has the two looks between which each row last moved.
data Watch {
  listing: Listing,
  rows: List<Drawn>,
  last_look: Moment,
  moves: Map<Text, (Moment, Moment)> = Map(),
}

fn Watch.new(tab: BrowserTab, listing: Listing) -> Watch {
  Watch { listing, rows: listing.read(tab), last_look: Clock.now() }
}

// A row's buttons have to be disabled for just the second and a half after it moves.
fn Watch.keep(edit self, tab: BrowserTab, looks: Int) {
  for _ in 0..looks {
    wait(200ms)
    (rows, now) = (@listing.read(tab), Clock.now())
    for row in rows {
      if not row.is_among(@rows) { @moves[row.name] = (@last_look, now) }
      (earliest, latest) = @moves.get(row.name) else (Moment.epoch(), Moment.epoch())
      if now < earliest + 1500ms { expect row.disabled_buttons == @listing.buttons }
      if now > latest + 1500ms { expect row.disabled_buttons == 0 }
    }

    (@rows, @last_look) = (rows, now)
  }
}

type Step = arrival | mark_by_another | own_mark | undo | search

test "whatever moves a row on Inspect, it pauses for a second and a half, and the rest don't" {
  set_time_limit(2m)
  play(() => {
    (manager, tab) = to_inspect(3)
    var dice = random.new(each(1..=3)), watch = Watch(tab, :inspect)
    for nth in 4..24 {
      listed = manager.send(Server.inspections.to_check())
      match Step.all[dice.below(Step.all.size)] {
        :arrival => {
          stack = manager.send(Server.yard.stacks())[dice.below(4)]
          if stack.containers.size < stack.limit { arrive(manager, nth, stack.code) }
        }
        :mark_by_another => if not listed.is_empty() {
          number = listed[dice.below(listed.size)].placed.number
          inspect(manager, number[4..10].to_int() else panic("it has digits"), :damaged)
        }
        :own_mark => if watch.rows.first()?.disabled_buttons == 0 { tab.click(first_ready) }
        :undo => if tab.count("Undo") == 1 { tab.click("Undo") }
        // With more keys than one, a row could move and come back between two looks.
        :search => tab.type("Search", ["", "", "3"][dice.below(3)])
      }

      watch.keep(tab, [2, 4, 10][dice.below(3)])
    }
  })
}

test "whatever moves a line in Setup, it pauses for a second and a half, and the rest don't" {
  set_time_limit(2m)
  play(() => {
    (manager, codes) = (empty_depot(), ["AAA", "AZM", "MMM", "NOR", "ZZZ"])
    tab = manager.open_tab("/setup")
    var dice = random.new(each(1..=2)), watch = Watch(tab, :lines)
    for _ in 0..15 {
      code = codes[dice.below(codes.size)]
      if manager.send(Server.lines.list()).any(it => it.code == code) {
        manager.send(Server.lines.remove(code))
      } else {
        manager.send(Server.lines.add(code, "Line {code}"))
      }

      watch.keep(tab, [2, 4, 10][dice.below(3)])
    }
  })
}

test "rows pause if Back shows the old list and then moves them, but not when the screen opens" {
  play(() => {
    (manager, tab) = to_inspect(3)
    tab.click("Board")
    inspect(manager, 2, :damaged)
    wait(3s)
    is_back = each(true, false)
    if is_back { tab.back() } else { tab.click("Inspect") }
    wait(1s)
    expect tab.texts(css("td .serial")) == [1, 3].map(painted)
    expect tab.is_enabled("Mark {painted(1)} ready")
    expect tab.is_disabled("Mark {painted(3)} ready") == is_back
  })
}

// Each of these can shift rows in the window, though they keep their positions in the list.
type Nudge = last_row_goes | middle_row_goes | first_row_gets_a_note | rows_become_short

test "a row that slides under the finger pauses too, however the list is scrolled" {
  set_time_limit(2m)
  play(() => {
    (manager, tab) = to_inspect(10)
    tab.scroll_by(css("h1"), 0.0, each(0.0, 5000.0))
    wait(1s)
    before = Listing.inspect.read(tab)
    nths = before.map(it => it.name[5..11].to_int() else panic("it has digits"))
    match each(Nudge.all) {
      :last_row_goes => inspect(manager, nths[9], :ready)
      :middle_row_goes => inspect(manager, nths[7], :damaged)
      :first_row_gets_a_note => _ = manager.send(
        Server.inspections.mark(mark_on(manager, nths[0]), :unchecked, "Smells. ".repeat(25))
      )
      :rows_become_short => _ = check_in(manager, "T1", norvik_20)
    }

    wait(1s)
    for row in Listing.inspect.read(tab) {
      expect row.disabled_buttons == if row.is_among(before) { 0 } else { 2 }
    }
  })
}

test "on a phone, a line pauses when new stacks push it down" {
  play(() => {
    manager = empty_depot()
    tab = manager.open_tab("/setup")
    tab.resize(390, 2000)
    before = tab.bounding_box("Remove Azul Mar").y
    manager.send(Server.ground.add_stacks("B", 1, 4))
    wait(1s)
    expect tab.bounding_box("Remove Azul Mar").y > before and tab.is_disabled("Remove Azul Mar")
    wait(1s)
    expect tab.is_enabled("Remove Azul Mar")
  })
}

// Each report is about the ready container 1 on A01, or else puts a new one there.
fn about_to_send(report: Report) -> BrowserTab {
  tab = report.open(if report is :arrival { 2 } else { 1 })
  match report {
    :arrival => tab.click("Onto A01, which buries 1 ready")
    :move => tab.click("Onto A02, which buries 0 ready")
    :load => tab.click(css("input[name=truck_id]"))
    :exit => tab.click("Sent for repair")
  }

  tab
}

test "every report pauses for a second and a half after a refusal for a changed stack" {
  play(() => {
    (manager, report) = (ready_depot([1]), each(Report.all))
    _ = check_in(manager, "T1", norvik_20)
    tab = about_to_send(report)
    inspect(manager, 1, :ready)
    wait(2s)
    tab.click(report.button)
    wait(600ms)
    if report is :arrival { tab.press_in("Container number", "enter") }
    wait(800ms)
    expect tab.is_disabled(report.button)
    wait(200ms)
    expect tab.is_enabled(report.button)
    wait(10s)
    expect numbers_in(manager, "A01") == [box(1)]
    expect tab.has_text(css("body"), "Stack A01 changed after your screen was loaded")
    tab.click(report.button)
    expect numbers_in(manager, "A01") != [box(1)]
  })
}

test "the pause covers the other tabs, and doesn't follow other refusals or loading again" {
  play(() => {
    (manager, tab) = (ready_depot([1]), about_to_send(:move))
    inspect(manager, 1, :ready)
    wait(2s)
    is_refused = each(true, false)
    tab.click(if is_refused { "Report the move" } else { "Show it as it is now" })
    tab.click("Out of the yard")
    expect tab.is_disabled("Report that it left") == is_refused

    tab.visit("/yard/arrival")
    fill_in_arrival(tab, box(1))
    for step in ["Onto A02, which buries 0 ready", "Report the arrival"] { tab.click(step) }
    expect tab.is_visible("{painted(1)} is already in stack A01.")
      and tab.is_enabled("Report the arrival")
  })
}
