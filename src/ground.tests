import test_tabs { css }
import server/scenarios
import ./account { signed_in }
import ./main { play }

test "a manager adds stacks to two blocks, lengthens one, and closes a stack"
    with scenarios, test_tabs {
  play(() => {
    tab = signed_in("admin").open_tab("/setup")
    expect tab.is_visible("There are no stacks yet.")
    for (block, count, limit) in [
      ("a", "2", "4 high"), ("B", "1", "6 high"), ("A", "1", "3 high"),
    ] {
      tab.type("Block letter", block)
      tab.type("How many stacks", count)
      tab.type("Height limit", limit)
      tab.click("Add stacks")
    }

    tab.click("Change A02")
    tab.type("New limit", "Closed")
    tab.click("Save")
    expect tab.texts(css("tbody tr > :nth-child(1)")) == ["A01", "A02", "A03", "B01"]
    expect tab.texts(css("tbody tr > :nth-child(3)")) == ["4 high", "Closed", "3 high", "6 high"]
  })
}

test "a block holds 99 stacks" with scenarios {
  play(() => {
    manager = signed_in("admin")
    manager.send(Server.ground.add_stacks("A", 98, 5))
    expect manager.send(Server.ground.add_stacks("A", 2, 5)) fails e
      and e.message == "A block holds 99 stacks, and A has 98."
    manager.send(Server.ground.add_stacks("A", 1, 5))
    expect manager.send(Server.ground.plots()).last()?.code == "A99"
  })
}
