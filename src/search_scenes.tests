// What the searches find. A table's goes by what its rows show.
import random
import test_tabs { BrowserTab, css }
import server/scenarios { TestClient, wait }
import ../share/container_numbers { compact }
import ../share/containers { Kind }
import ./depot {
  arrive, depot_with, empty_depot, enter, hired, mark_on, norvik_20, norvik_dry_40,
  norvik_high_cube_40, painted, set_limit, stocked_depot,
}
import ./ground
import ./inspections
import ./main { play }
import ./people { invited }
import ./roles { Role }

with scenarios, test_tabs

// `names` selects the part of each row that's returned.
fn found(tab: BrowserTab, typed: Str, names: Str) -> List<Text> {
  tab.type("Search", typed)
  wait(1s)
  tab.texts(css("tbody {names}"))
}

test "Inspect finds a container by its line, size or Short tag, and not by what isn't shown" {
  play(() => {
    (manager, azul_reefer_40) = (empty_depot(), Kind { line: "AZM", size: :reefer_40 })
    arrive(manager, 1, "A01", azul_reefer_40)
    arrive(manager, 3, "A02", norvik_dry_40)
    arrive(manager, 5, "A03", norvik_20)
    _ = enter(manager, "BK1", 1, azul_reefer_40)
    tab = manager.open_tab("/inspect")
    for typed in ["reefer", "AZM 40", "40' reefer", "40′ reefer", "short", "tstu-000001-4"] {
      expect found(tab, typed, ".serial") == [painted(1)]
    }

    expect found(tab, "NOR 40", ".serial") == [painted(3)]
    expect found(tab, "20", ".serial") == [painted(5)]
    expect found(tab, "dry", ".serial") == [painted(3), painted(5)]
    expect found(tab, "NOR reefer", ".serial").is_empty()
      and tab.has_text(css("main"), "No results")
  })
}

test "the search finds a number that's typed with a hyphen" {
  play(() => {
    (tab, pause) = (stocked_depot().open_tab("/inspect"), each(50ms, 1s))
    tab.focus("Search")
    for key in "tstu-000004-0".chars {
      tab.press("{key}")
      wait(pause)
    }

    wait(1s)
    expect tab.texts(css("td .serial")) == [painted(4)]
  })
}

// A number's case, spaces and hyphens don't matter. The last two are what a mail program or a
// spreadsheet makes of a space and a hyphen.
const spellings: List<Text> = [
  "TSTU0000040",
  "tstu0000040",
  " TSTU 000 004 0 ",
  "Tstu-000004-0",
  "TSTU\u{a0}000004\u{2011}0",
  "TSTU\t000\u{2010}004 \u{2013} 0",
]

test "every search and address finds a container, however its number is spelled" {
  play(() => {
    (tab, typed) = (stocked_depot().open_tab("/yard"), each(spellings))
    tab.type("Number", typed)
    expect tab.texts(css("li:not(.faded) > .box small")) == [painted(4)]

    tab.visit("/inspect")
    tab.type("Search", typed)
    wait(1s)
    expect tab.texts(css("td .serial")) == [painted(4)]

    (own, lift, history): (Href, Href, Href) =
      ("/containers/{typed}", "/yard/lift/{typed}", "/history?number={typed}")
    tab.visit("{own}")
    expect tab.is_visible("Stack A01, on top") and tab.is_visible("Arrived on A01")
    tab.visit("{lift}")
    expect tab.is_visible("Lift {painted(4)}") and tab.is_visible("Report the move")
    tab.visit("{history}")
    expect tab.texts(css("td .serial")) == [painted(4)]
  })
}

test "People finds a role as it's shown" {
  play(() => {
    manager = empty_depot()
    for (name, role) in [("dev", Role.driver), ("eli", Role.driver), ("gus", Role.clerk)] {
      _ = hired(name, role)
    }

    expect found(manager.open_tab("/people"), "Lift driver", "tr > :first-child") == ["dev", "eli"]
  })
}

test "Setup finds a limit as it's shown" {
  play(() => {
    manager = empty_depot()
    set_limit(manager, "A04", 0)
    expect found(manager.open_tab("/setup"), "closed", "tr > :first-child") == ["A04"]
  })
}

// `parts` selects what a search has to read in a row, and `name` what tells the rows apart.
table Listing | address: Str | name: Str        | parts: Str {
  inspect     | "/inspect"   | ".serial"        | ":is(.serial, small, .badge, .mark-note, .position b)"
  people      | "/people"    | "> :first-child" | "> *"
  setup       | "/setup"     | "> :first-child" | "> *"
}

// These are in a row's data or its other cells, or are other ways to type what it shows.
const other_words: List<Text> = [
  "2027",
  "mar",
  "top",
  "down",
  "unchecked",
  "dry_20",
  "true",
  "false",
  "norvik",
  "40hc",
  "40'",
  "45\u{2019}",
  "it\u{2032}s",
  "0000020",
  "2",
]

fn varied_depot() -> TestClient {
  manager = depot_with([
    ("A01", norvik_20, :ready),
    ("A01", Kind { line: "AZM", size: :reefer_20 }, :unchecked),
    ("A01", norvik_high_cube_40, :unchecked),
    ("A02", Kind { line: "AZM", size: :high_cube_45 }, :unchecked),
    ("A03", norvik_dry_40, :unchecked),
  ])
  for (nth, note) in [(3, "It's wet"), (4, "It\u{2019}s dry inside")] {
    _ = manager.send(Server.inspections.mark(mark_on(manager, nth), :unchecked, note))
  }

  _ = enter(manager, "BK1", 1, norvik_high_cube_40)
  set_limit(manager, "A04", 0)
  manager.send(Server.ground.add_stacks("B", 1, 7))
  manager.send(Server.people.set_disabled(invited("dev", :driver).1, true))
  manager.send(Server.people.invite("Gus", "gus@example.com", :clerk))
  manager
}

fn plain(text: Str) -> Text {
  text.lower_ascii().replace("′", "'").replace("\u{2019}", "'")
}

test "a row is found exactly when it shows every word of the search" {
  set_time_limit(3m)
  play(() => {
    listing = each(Listing.all)
    tab = varied_depot().open_tab(listing.address)
    names = tab.texts(css("tbody tr {listing.name}"))
    parts =
      List.filled_by(names.size, i => tab.texts(css("tbody tr:nth-child({i + 1}) {listing.parts}")))
    words = Set.of(
      parts.flat_map(it => it.join(" ").words().list().map(word => Text(word))) + other_words
    ).keys()

    // A number is read without its spaces, so that it can be typed with any.
    texts = parts.map(
      row => plain(
        row.map(it => if it.starts_with("TSTU") { compact(it) } else { copy it }).join(" ")
      )
    )
    var dice = random.new(1)
    pairs = List.filled_by(
      15,
      _ => "{words[dice.below(words.size)]} {words[dice.below(words.size)]}".upper_ascii(),
    )
    for typed in words + pairs {
      var expected = List<Text>()
      for index, text in texts {
        if plain(typed).words().list().all(it => text.contains(it)) { expected.push(names[index]) }
      }

      expect (typed, found(tab, typed, "tr:has(> :nth-child(2)) {listing.name}"))
        == (typed, expected)
    }
  })
}
