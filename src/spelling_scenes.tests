// A number's case, spaces and hyphens don't matter, wherever a person can enter one.
import test_tabs { css }
import server/scenarios { wait }
import ./depot { painted, stocked_depot }
import ./main { play }

// The last two are what a mail program or a spreadsheet makes of a space and a hyphen.
const spellings: List<Text> = [
  "TSTU0000040",
  "tstu0000040",
  " TSTU 000 004 0 ",
  "Tstu-000004-0",
  "TSTU\u{a0}000004\u{2011}0",
  "TSTU\t000\u{2010}004 \u{2013} 0",
]

test "every search and address finds a container, however its number is spelled"
    with scenarios, test_tabs {
  play(() => {
    (tab, typed) = (stocked_depot().open_tab("/yard"), each(spellings))
    tab.type("Number", typed)
    expect tab.texts(css("li:not(.faded) > .box small")) == [painted(4)]

    tab.visit("/inspect")
    tab.type("Search", typed)
    wait(1s)
    expect tab.texts(css("td .serial")) == [painted(4)]

    (own, lift, history): (Href, Href, Href) =
      ("/containers/{typed}", "/yard/lift/{typed}", "/history?number={typed}")
    tab.visit("{own}")
    expect tab.is_visible("Stack A01, on top") and tab.is_visible("Arrived on A01")
    tab.visit("{lift}")
    expect tab.is_visible("Lift {painted(4)}") and tab.is_visible("Report the move")
    tab.visit("{history}")
    expect tab.texts(css("td .serial")) == [painted(4)]
  })
}
