// A table's search goes by what its rows show.
import calls { Edit }
import test_tabs { BrowserTab, css }
import server/scenarios { wait }
import ../share/containers { Kind }
import ./depot { arrive, empty_depot, enter, hired, norvik_20, norvik_dry_40, painted }
import ./ground
import ./main { play }
import ./roles { Role }

with scenarios, test_tabs

// `names` selects the part of each row that's returned.
fn found(tab: BrowserTab, typed: Str, names: Str) -> List<Text> {
  tab.type("Search", typed)
  wait(1s)
  tab.texts(css("tbody {names}"))
}

test "Inspect finds a container by its line, size or Short tag, and not by what isn't shown" {
  play(() => {
    (manager, reefer) = (empty_depot(), Kind { line: "AZM", size: :reefer_40 })
    arrive(manager, 1, "A01", reefer)
    arrive(manager, 3, "A02", norvik_dry_40)
    arrive(manager, 5, "A03", norvik_20)
    _ = enter(manager, "BK1", 1, reefer)
    tab = manager.open_tab("/inspect")
    for typed in ["reefer", "AZM 40", "40' reefer", "40′ reefer", "short", "tstu-000001-4"] {
      expect found(tab, typed, ".serial") == [painted(1)]
    }

    expect found(tab, "NOR 40", ".serial") == [painted(3)]
    expect found(tab, "20", ".serial") == [painted(5)]
    expect found(tab, "dry", ".serial") == [painted(3), painted(5)]
    expect found(tab, "NOR reefer", ".serial").is_empty()
      and tab.has_text(css("main"), "No results")
  })
}

test "People finds a role as it's shown" {
  play(() => {
    tab = empty_depot().open_tab("/people")
    for (name, role) in [("dev", Role.driver), ("eli", Role.driver), ("gus", Role.clerk)] {
      _ = hired(name, role)
    }

    expect found(tab, "Lift driver", "tr > :first-child") == ["dev", "eli"]
  })
}

test "Setup finds a limit as it's shown" {
  play(() => {
    manager = empty_depot()
    _ = manager.send(Server.ground.set_limit("A04", Edit.of(4, 0)))
    expect found(manager.open_tab("/setup"), "closed", "tr > :first-child") == ["A04"]
  })
}
