// Drivers release containers without naming a truck, while trucks come and go.
import server/scenarios { TestClient }
import ./depot { arrive, box, check_in, empty_depot, hired, inspect, norvik_20, numbers_in, seen }
import ./history
import ./lifts
import ./main { play }
import ./trucks

with scenarios

// A01 holds container 1 under container 2, both ready NOR 20′ dry. Returns the manager.
fn two_ready() -> TestClient {
  manager = empty_depot()
  for nth in 1..=2 {
    arrive(manager, nth, "A01")
    inspect(manager, nth, :ready)
  }

  manager
}

fn release(driver: TestClient, nth: Int) {
  driver.send(Server.lifts.take_off(box(nth), seen(driver, "A01"), :released))
}

fn plates(client: TestClient) -> List<Text> {
  client.send(Server.trucks.waiting()).map(it => it.plate)
}

const refusal = "A truck is waiting for NOR 20′ dry, so nothing was saved. Choose the truck that you loaded, or have the clerk check it in."

test "while a truck waits for its line and size, a container is released only onto a truck" {
  play(() => {
    (manager, dev) = (two_ready(), hired("dev", :driver))
    truck_id = check_in(manager, "T1", norvik_20)
    entries = dev.send(Server.history.latest(none, none))
    expect release(dev, 2) fails e and e.message == refusal
    expect numbers_in(dev, "A01") == [box(1), box(2)] and plates(dev) == ["T1"]
    expect dev.send(Server.history.latest(none, none)) == entries

    dev.send(Server.lifts.load_truck(box(2), seen(dev, "A01"), truck_id))
    release(dev, 1)
    expect numbers_in(dev, "A01").is_empty() and plates(dev).is_empty()
  })
}
