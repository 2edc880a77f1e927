import test_tabs { css }
import server/scenarios { start }
import ../share/container_numbers
import ./account { signed_in }
import ./lines
import ./main { play_with }
import ./trucks
import ./yard

test "the sample has real-looking numbers, and only goes into an empty depot" with scenarios {
  play_with(["SAMPLE_YARD=1"], () => {
    manager = signed_in("admin")
    manager.send(Server.sample.load())
    stacks = manager.send(Server.yard.stacks())
    expect stacks.size == 30 and stacks.sum(it => it.containers.size) == 101
    for placed in stacks.flat_map(it => it.containers) {
      expect container_numbers.parse(placed.number) == placed.number
    }

    expect manager.send(Server.sample.load()) fails e and e.kind is :invalid
  })
}

test "without SAMPLE_YARD=1, not even a manager is offered the sample or can load it"
    with scenarios, test_tabs {
  others: List<List<Str>> = [
    [],
    ["SAMPLE_YARD=0"],
    ["SAMPLE_YARD="],
    ["SAMPLE_YARD=true"],
    ["SAMPLE_YARD=01"],
  ]
  play_with(each(others), () => {
    manager = signed_in("admin")
    for address in ["/", "/yard"] {
      expect manager.open_tab(address).texts(css(".empty :is(p, a, button)"))
        == ["List your shipping lines and lay out your stacks.", "Set up the depot"]
    }

    expect manager.send(Server.sample.load()) fails e and e.message.contains("SAMPLE_YARD=1")
    expect manager.send(Server.lines.list()).is_empty()
    expect manager.send(Server.yard.stacks()).is_empty()
    expect manager.send(Server.trucks.waiting()).is_empty()
  })
}

test "a depot keeps the sample after the setting is turned off" with scenarios {
  play_with(["SAMPLE_YARD=1"], () => {
    manager = signed_in("admin")
    manager.send(Server.sample.load())
    stacks = manager.send(Server.yard.stacks())
    start(["SAMPLE_YARD=0"])
    expect not manager.send(Server.sample.is_offered())
    expect manager.send(Server.yard.stacks()) == stacks
  })
}
