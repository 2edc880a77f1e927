import test_tabs { css }
import server/scenarios
import ./account { signed_in }
import ./main { play }

test "a manager adds and removes lines, and no two share a code" with scenarios, test_tabs {
  play(() => {
    tab = signed_in("admin").open_tab("/setup")
    for (name, code) in [("Norvik Line", "nor"), ("Azul Mar", "AZM"), ("Northern", "NOR")] {
      tab.type("Line's name", name)
      tab.type("Short code", code)
      tab.click("Add line")
    }

    expect tab.is_visible("Norvik Line already has that code.")
    expect tab.texts(css(".lines li")) == ["Azul Mar AZM", "Norvik Line NOR"]
    tab.click("Remove Azul Mar")
    expect tab.texts(css(".lines li")) == ["Norvik Line NOR"]
  })
}
