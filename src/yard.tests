import test_tabs { BrowserTab, css }
import server/scenarios { becomes_true }
import ./account { joined, signed_in }
import ./depot { box, hired, painted, stocked_depot }
import ./main { play, play_with }

test "an empty yard offers its manager the sample, which everyone then sees"
    with scenarios, test_tabs {
  play_with(["SAMPLE_YARD=1"], () => {
    (office, wall) = (signed_in("admin").open_tab("/yard"), joined("wall").open_tab("/yard"))
    expect wall.is_visible("The depot isn't set up yet")
      and not wall.is_visible("Load a sample yard")
    office.click("Load a sample yard")
    office.click("Load it")
    expect becomes_true(2s, () => wall.texts(css("h2")) == ["Block A", "Block B", "Block C"])
    expect wall.count(css(".pile")) == 30 and wall.count(css(".pile li")) == 20 * 5 + 10 * 4
  })
}

fn drawn(tab: BrowserTab, code: Str, part: Str) -> List<Text> {
  tab.texts(css("[data-stack={code}] {part}"))
}

test "each stack is drawn from the top down, with its marks and digging counts"
    with scenarios, test_tabs {
  play(() => {
    tab = stocked_depot().open_tab("/yard")
    expect tab.is_visible("10 containers, in 4 stacks")
    expect drawn(tab, "A01", "small") == [4, 3, 2, 1].map(painted)
    expect drawn(tab, "A01", "b") == ["NOR 20DV", "AZM 20DV", "NOR 20DV", "NOR 20DV"]
    expect drawn(tab, "A01", ".lifts") == ["↓1", "↓2", "↓3"]
    expect drawn(tab, "A03", ".lifts") == ["↓1", "↓2"]
    expect tab.count(css("[data-stack=A03] .gap")) == 1

    expect tab.texts(css(".box.ready:not(.buried) small")) == [painted(7)]
    expect tab.texts(css(".box.ready.buried small")) == [3, 2, 1, 5, 9].map(painted)
    expect tab.texts(css(".box.unchecked small")) == [4, 6, 8].map(painted)
    expect tab.texts(css(".box.damaged small")) == [painted(10)]
  })
}

test "a search lights up what matches, and leaves out the other stacks" with scenarios, test_tabs {
  play(() => {
    (tab, lit) = (stocked_depot().open_tab("/yard"), css("li:not(.faded) > .box small"))
    tab.type("Mark", "Ready")
    tab.type("Line", "Norvik Line")
    expect tab.texts(lit) == [2, 1, 7, 5, 9].map(painted)
    tab.type("Size", "20′ dry")
    expect tab.is_visible("4 of 10 containers, in 2 stacks")
    tab.type("Number", "tstu 000005")
    expect tab.texts(lit) == [painted(5)] and tab.count(css(".box")) == 3
    tab.type("Number", "999")
    expect tab.is_visible("No container in the yard matches.")
  })
}

test "a container's screen says where it lies, and an inspector changes its record there"
    with scenarios, test_tabs {
  play(() => {
    (_, tab) = (stocked_depot(), hired("ines", :inspector).open_tab("/yard"))
    tab.click(css(".box small", text: painted(3)))
    expect tab.texts(css("dd"))[..4] == ["Ready", "Azul Mar 20′ dry", "Stack A01, 1 lift down", "2"]

    tab.click("Damaged")
    tab.type("Note", "Bent door")
    tab.click("Save the mark")
    tab.click("Wrong line or size?")
    tab.type("Line", "Norvik Line")
    tab.type("Size", "20′ reefer")
    tab.click("Correct it")
    expect tab.texts(css("dd"))[..2] == ["Damaged Bent door", "Norvik Line 20′ reefer"]

    expect not hired("dev", :driver).open_tab(tab.address()).is_visible("Save the mark")
    tab.visit("/containers/{box(99)}")
    expect tab.is_visible("This container isn't in the yard.")
  })
}
