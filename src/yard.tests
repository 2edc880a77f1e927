import test_tabs { BrowserTab, css }
import server/scenarios { becomes_true }
import ./account { joined, signed_in }
import ./main { play }

test "an empty yard offers its manager the sample, which everyone then sees"
    with scenarios, test_tabs {
  play(() => {
    (office, wall) = (signed_in("admin").open_tab("/yard"), joined("wall").open_tab("/yard"))
    expect wall.is_visible("The yard has no stacks yet")
      and not wall.is_visible("Load a sample yard")
    office.click("Load a sample yard")
    office.click("Load it")
    expect becomes_true(2s, () => wall.texts(css("h2")) == ["Block A", "Block B", "Block C"])
    expect wall.count(css(".pile")) == 30 and wall.count(css(".pile li")) == 20 * 5 + 10 * 4
  })
}
