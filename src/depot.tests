// What the scenes share: a small depot, and short ways to work in it.
import server/scenarios { TestClient }
import ../share/container_numbers { with_check_digit }
import ../share/containers { Kind }
import ./account { signed_in }
import ./ground
import ./lifts { SeenStack }
import ./lines
import ./people { invited }
import ./roles { Role }
import ./survey { ShownStack }
import ./yard

pub const norvik_20 = Kind { line: "NOR", size: :dry_20 }

// Sets up two lines, and the empty stacks A01 to A04, which may be four high. Returns the manager.
pub fn empty_depot() -> TestClient {
  manager = signed_in("admin")
  manager.send(Server.lines.add("NOR", "Norvik Line"))
  manager.send(Server.lines.add("AZM", "Azul Mar"))
  manager.send(Server.ground.add_stacks("A", 4, 4))
  manager
}

pub fn hired(name: Str, role: Role) -> TestClient { invited(name, role).0 }

// The number of a scene's nth container.
pub fn box(nth: Int) -> Text { with_check_digit("TSTU{nth.zero_pad(6)}") }

pub fn shown(client: TestClient, code: Str) -> ShownStack {
  client.send(Server.yard.stacks()).first_where(it => it.code == code) else panic("no such stack")
}

// A stack as a screen that was loaded just now would have it.
pub fn seen(client: TestClient, code: Str) -> SeenStack {
  SeenStack { code, revision: shown(client, code).revision }
}

// The numbers in a stack, from the ground up.
pub fn numbers_in(client: TestClient, code: Str) -> List<Text> {
  shown(client, code).containers.map(it => it.number)
}

pub fn arrive(driver: TestClient, nth: Int, code: Str, kind: Kind = norvik_20) {
  driver.send(Server.lifts.put_on(box(nth), kind, seen(driver, code)))
}

pub fn shift(driver: TestClient, nth: Int, from: Str, onto: Str) {
  driver.send(Server.lifts.move(box(nth), seen(driver, from), seen(driver, onto)))
}
