import test_tabs { css }
import server/scenarios { start, wait }
import ../share/container_numbers
import ./account { signed_in }
import ./lines
import ./main { play_with }
import ./trucks
import ./yard

test "the sample has real-looking numbers, and only goes into an empty depot" with scenarios {
  play_with(["SAMPLE_YARD=1"], () => {
    manager = signed_in("admin")
    manager.send(Server.sample.load())
    stacks = manager.send(Server.yard.stacks())
    expect stacks.size == 30 and stacks.sum(it => it.containers.size) == 101
    for placed in stacks.flat_map(it => it.containers) {
      expect container_numbers.parse(placed.number) == placed.number
    }

    expect manager.send(Server.sample.load()) fails e and e.kind is :invalid
  })
}

test "the example in README.md goes as it says" with scenarios, test_tabs {
  play_with(["SAMPLE_YARD=1"], () => {
    tab = signed_in("admin").open_tab("/")
    for step in ["Load a sample yard", "Load it"] { tab.click(step) }
    cell = css("[href='/stock/HAN/high_cube_40'] > *")
    expect tab.texts(cell) == [
      "0 on top",
      "2 buried",
      "Nearest is 2 lifts down · 2 unchecked",
      "1 promised · 2 lifts · 1 free",
      "1 truck waiting",
    ]

    tab.click("Trucks")
    card = css(".trucks > :first-child :is(h2, .serial, .tag, figcaption)")
    for (number, onto, depth) in [
      ("KESU 558293 6", "B01", "1 lift down"), ("NORU 140931 0", "B05", "on top"),
    ] {
      tab.click("Dig for KX71 TRD")
      expect tab.is_visible("Lift {number}")
      for step in [css(".suggestions b", text: onto), "Report the move"] { tab.click(step) }
      expect tab.texts(card) == ["KX71 TRD", "HANU 777635 5", depth, "A04"]
      wait(10s)
    }

    for step in ["Load KX71 TRD", "Report it loaded"] { tab.click(step) }
    expect tab.is_visible("HANU 777635 5 has been released onto KX71 TRD.")
    tab.click("Board")
    expect tab.texts(cell) == ["0 on top", "1 buried", "Nearest is 2 lifts down · 2 unchecked"]
  })
}

test "without SAMPLE_YARD=1, not even a manager is offered the sample or can load it"
    with scenarios, test_tabs {
  others: List<List<Str>> = [
    [],
    ["SAMPLE_YARD=0"],
    ["SAMPLE_YARD="],
    ["SAMPLE_YARD=true"],
    ["SAMPLE_YARD=01"],
  ]
  play_with(each(others), () => {
    manager = signed_in("admin")
    for address in ["/", "/yard"] {
      expect manager.open_tab(address).texts(css(".empty :is(p, a, button)"))
        == ["List your shipping lines and lay out your stacks.", "Set up the depot"]
    }

    expect manager.send(Server.sample.load()) fails e and e.message.contains("SAMPLE_YARD=1")
    expect manager.send(Server.lines.list()).is_empty()
    expect manager.send(Server.yard.stacks()).is_empty()
    expect manager.send(Server.trucks.waiting()).is_empty()
  })
}

test "a depot keeps the sample after the setting is turned off" with scenarios {
  play_with(["SAMPLE_YARD=1"], () => {
    manager = signed_in("admin")
    manager.send(Server.sample.load())
    stacks = manager.send(Server.yard.stacks())
    start(["SAMPLE_YARD=0"])
    expect not manager.send(Server.sample.is_offered())
    expect manager.send(Server.yard.stacks()) == stacks
  })
}
