// These call the server directly, as anyone could.
import calls { Edit }
import tasks
import server/scenarios { kill, start }
import ./depot { arrive, box, empty_depot, hired, norvik_20, numbers_in, seen, shift }
import ./ground
import ./main { play }

with scenarios

test "a container arrives, moves and leaves" {
  play(() => {
    (_, dev) = (empty_depot(), hired("dev", :driver))
    for nth in 1..=2 { arrive(dev, nth, "A01") }
    arrive(dev, 3, "A02")
    shift(dev, 2, "A01", "A02")
    expect numbers_in(dev, "A01") == [box(1)] and numbers_in(dev, "A02") == [box(3), box(2)]
    dev.send(Server.lifts.take_off(box(2), seen(dev, "A02"), :returned))
    expect numbers_in(dev, "A02") == [box(3)]
  })
}

test "a buried container can't be moved or taken off" {
  play(() => {
    dev = empty_depot()
    for nth in 1..=2 { arrive(dev, nth, "A01") }
    (from, onto) = (seen(dev, "A01"), seen(dev, "A02"))
    for call in [
      Server.lifts.move(box(1), from, onto),
      Server.lifts.take_off(box(1), from, :repair),
    ] {
      expect dev.send(call) fails e and e.message == "TSTU 000001 4 isn't on top of stack A01."
    }

    expect dev.send(Server.lifts.move(box(2), from, from)) fails e
      and e.message == "It's already on stack A01."
    expect dev.send(Server.lifts.take_off(box(2), from, :released)) fails e
      and e.message == "TSTU 000002 0 is unchecked, so it can't be released."
  })
}

test "a container can't arrive twice, however it's spelled, or for a line that isn't listed" {
  play(() => {
    dev = empty_depot()
    arrive(dev, 1, "A01")
    for code in ["A01", "A02"] {
      expect dev.send(Server.lifts.put_on("tstu 000001-4", norvik_20, seen(dev, code))) fails e
        and e.message == "TSTU 000001 4 is already in stack A01."
    }

    expect arrive(dev, 2, "A01", Kind { line: "XYZ", size: :dry_20 }) fails e and e.field == "line"
    expect dev.send(Server.lines.remove("NOR")) fails e and e.kind is :invalid
  })
}

test "a container can't arrive again with K for its U, though the check digit is the same" {
  play(() => {
    dev = empty_depot()
    dev.send(Server.lifts.put_on("CSQU 305438 3", norvik_20, seen(dev, "A01")))
    expect dev.send(Server.lifts.put_on("CSQK 305438 3", norvik_20, seen(dev, "A02"))) fails e
      and e.field == "number"
  })
}

test "no stack goes over its limit" {
  play(() => {
    manager = empty_depot()
    for nth in 1..=4 { arrive(manager, nth, "A01") }
    expect arrive(manager, 5, "A01") fails e and e.message == "Stack A01 is full."
    expect manager.send(Server.ground.set_limit("A01", Edit.of(4, 3))) fails e
      and e.message == "Stack A01 is 4 high, so lower it first."
    _ = manager.send(Server.ground.set_limit("A02", Edit.of(4, 0)))
    expect shift(manager, 4, "A01", "A02") fails e and e.message == "Stack A02 is closed."
  })
}

test "a lift is refused if either stack has changed, even if it has changed back and the server has restarted" {
  play(() => {
    (dev, changed) = (empty_depot(), each("A01", "A02"))
    arrive(dev, 1, "A01")
    (from, onto) = (seen(dev, "A01"), seen(dev, "A02"))
    arrive(dev, 2, changed)
    shift(dev, 2, changed, "A03")
    kill()
    start([])

    other_lift = if changed == "A01" {
      Server.lifts.take_off(box(1), from, :repair)
    } else {
      Server.lifts.put_on(box(3), norvik_20, onto)
    }

    for call in [Server.lifts.move(box(1), from, onto), other_lift] {
      expect dev.send(call) fails e and e.message.starts_with("Stack {changed} changed after")
    }

    expect numbers_in(dev, "A01") == [box(1)] and numbers_in(dev, "A02").is_empty()
  })
}

test "a change to some other stack doesn't stop a move" {
  play(() => {
    dev = empty_depot()
    arrive(dev, 1, "A01")
    moving = Server.lifts.move(box(1), seen(dev, "A01"), seen(dev, "A02"))
    arrive(dev, 2, "A03")
    dev.send(moving)
    expect numbers_in(dev, "A02") == [box(1)]
  })
}

test "of three drivers who report the same container at once, one succeeds" {
  play(() => {
    (manager, codes) = (empty_depot(), ["A02", "A03", "A04"])
    drivers = ["dev", "eli", "fay"].map(name => hired(name, :driver))
    arrive(manager, 1, "A01")
    moves = codes.map(code => Server.lifts.move(box(1), seen(manager, "A01"), seen(manager, code)))
    arrivals = codes.map(code => Server.lifts.put_on(box(2), norvik_20, seen(manager, code)))
    reports = if each(true, false) { moves } else { arrivals }
    simulate(only: [], () => {
      replies = tasks.map_index(3, i => drivers[i].post_call(reports[i]))
      expect replies.count(reply => reply.status() == 200) == 1
      expect codes.sum(code => numbers_in(manager, code).size) == 1
    })
  })
}

test "a move is saved once and whole, even if the server crashes or its disk fails" {
  play(() => {
    dev = empty_depot()
    for nth in 1..=2 { arrive(dev, nth, "A01") }
    moving = Server.lifts.move(box(2), seen(dev, "A01"), seen(dev, "A02"))
    same_call = dev.with_header("idempotency-key", "first-move")
    _ = simulate(() => same_call.post_call(moving))
    same_call.send(moving)
    expect numbers_in(dev, "A01") == [box(1)] and numbers_in(dev, "A02") == [box(2)]
  })
}
