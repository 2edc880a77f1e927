import server/scenarios
import ../share/container_numbers
import ./account { signed_in }
import ./main { play }
import ./yard

test "the sample has real-looking numbers, and only goes into an empty depot" with scenarios {
  play(() => {
    manager = signed_in("admin")
    manager.send(Server.sample.load())
    stacks = manager.send(Server.yard.stacks())
    expect stacks.size == 30
    for placed in stacks.flat_map(it => it.containers) {
      expect container_numbers.parse(placed.number) == placed.number
    }

    expect manager.send(Server.sample.load()) fails e and e.kind is :invalid
  })
}
