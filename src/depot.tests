// What the scenes share: a small depot, and short ways to work in it.
import calls { Edit, Seen }
import server/scenarios { TestClient }
import ../share/container_numbers { spaced, with_check_digit }
import ../share/containers { Condition, Exit, Kind, Limit }
import ./account { signed_in }
import ./ground
import ./inspections { Marked }
import ./lifts { SeenStack }
import ./lines
import ./orders { Allowance, NewQuantity, Quantity }
import ./people { invited }
import ./roles { Role }
import ./survey { ShownStack }
import ./trucks
import ./yard

// Most scenes use a 20′ dry, so only the other kinds are named in full.
pub const norvik_20 = Kind { line: "NOR", size: :dry_20 }
pub const azul_20 = Kind { line: "AZM", size: :dry_20 }
pub const norvik_dry_40 = Kind { line: "NOR", size: :dry_40 }
pub const norvik_high_cube_40 = Kind { line: "NOR", size: :high_cube_40 }
pub const norvik_reefer_20 = Kind { line: "NOR", size: :reefer_20 }
pub const norvik_reefer_40 = Kind { line: "NOR", size: :reefer_40 }

// Sets up two lines, and the empty stacks A01 to A04, which may be four high. Returns the manager.
pub fn empty_depot() -> TestClient {
  manager = signed_in("admin")
  manager.send(Server.lines.add("NOR", "Norvik Line"))
  manager.send(Server.lines.add("AZM", "Azul Mar"))
  manager.send(Server.ground.add_stacks("A", 4, 4))
  manager
}

pub fn hired(name: Str, role: Role) -> TestClient { invited(name, role).0 }

// The number of a scene's nth container.
pub fn box(nth: Int) -> Text { with_check_digit("TSTU{nth.zero_pad(6)}") }

pub fn painted(nth: Int) -> Text { spaced(box(nth)) }

pub fn shown(client: TestClient, code: Str) -> ShownStack {
  client.send(Server.yard.stacks()).first_where(it => it.code == code) else panic("no such stack")
}

// A stack as a screen that was loaded just now would have it.
pub fn seen(client: TestClient, code: Str) -> SeenStack {
  SeenStack { code, revision: shown(client, code).revision }
}

// The numbers in a stack, from the ground up.
pub fn numbers_in(client: TestClient, code: Str) -> List<Text> {
  shown(client, code).containers.map(it => it.number)
}

pub fn arrive(driver: TestClient, nth: Int, code: Str, kind: Kind = norvik_20) {
  driver.send(Server.lifts.put_on(box(nth), kind, seen(driver, code)))
}

pub fn shift(driver: TestClient, nth: Int, from: Str, onto: Str) {
  driver.send(Server.lifts.move(box(nth), seen(driver, from), seen(driver, onto)))
}

pub fn take_off(driver: TestClient, nth: Int, from: Str, exit: Exit) {
  driver.send(Server.lifts.take_off(box(nth), seen(driver, from), exit))
}

pub fn set_limit(manager: TestClient, code: Str, limit: Limit) {
  _ = manager.send(Server.ground.set_limit(code, Edit.of(Limit(shown(manager, code).limit), limit)))
}

pub fn mark_on(client: TestClient, nth: Int) -> Seen<Marked> {
  stack = client.send(Server.yard.stack_with(box(nth))) else panic("it isn't in the yard")
  placed = stack.containers.first_where(it => it.number == box(nth)) else panic("it's in its stack")
  Seen.of(Marked { number: placed.number, kind: placed.kind, mark: placed.mark })
}

pub fn inspect(inspector: TestClient, nth: Int, condition: Condition) {
  _ = inspector.send(Server.inspections.mark(mark_on(inspector, nth), condition, ""))
}

// Returns the truck's id.
pub fn check_in(clerk: TestClient, plate: Str, wants: Kind) -> Text {
  clerk.send(Server.trucks.check_in(plate, wants))
  clerk.send(Server.trucks.waiting()).last()?.id else panic("it isn't waiting")
}

// Returns the truck's id.
pub fn check_in_on(clerk: TestClient, order_id: Str, plate: Str) -> Text {
  clerk.send(Server.trucks.check_in_on_order(order_id, plate))
  clerk.send(Server.trucks.waiting()).last()?.id else panic("it isn't waiting")
}

// The waiting trucks, in the order that they came.
pub fn plates(client: TestClient) -> List<Text> {
  client.send(Server.trucks.waiting()).map(it => it.plate)
}

pub fn load(driver: TestClient, nth: Int, from: Str, truck_id: Str) {
  driver.send(Server.lifts.load_truck(box(nth), seen(driver, from), truck_id))
}

// Returns the order's id.
pub fn enter(
  clerk: TestClient,
  reference: Str,
  quantity: NewQuantity,
  kind: Kind = norvik_20,
) -> Text {
  clerk.send(Server.orders.enter(kind, reference, quantity))
}

// A change to an order's quantity, from a form that was loaded just now.
pub fn change_to(clerk: TestClient, order_id: Str, quantity: Quantity) -> Edit<Allowance> {
  was = clerk.send(Server.orders.get(order_id)).allowance
  Edit.of(was, Allowance { ..was, quantity })
}

pub fn set_quantity(clerk: TestClient, order_id: Str, quantity: Quantity) {
  _ = clerk.send(Server.orders.set_quantity(order_id, change_to(clerk, order_id, quantity)))
}

// Fills the empty depot with ready NOR 20′ dry containers, this many to each stack from A01 on.
// Returns its manager.
pub fn ready_depot(heights: [Int]) -> TestClient {
  manager = empty_depot()
  for index, height in heights {
    for tier in 1..=height {
      nth = heights[..index].sum() + tier
      arrive(manager, nth, "A0{index + 1}")
      inspect(manager, nth, :ready)
    }
  }

  manager
}

// Fills the empty depot like this, and returns its manager. A04 stays empty.
//
//     4 NOR 20 unchecked
//     3 AZM 20 ready       7 NOR 20 ready       10 NOR 40 damaged
//     2 NOR 20 ready       6 AZM 20 unchecked    9 NOR 40 ready
//     1 NOR 20 ready       5 NOR 20 ready        8 NOR 40 unchecked
//     A01                  A02                  A03
pub fn stocked_depot() -> TestClient {
  depot_with([
    ("A01", norvik_20, :ready),
    ("A01", norvik_20, :ready),
    ("A01", azul_20, :ready),
    ("A01", norvik_20, :unchecked),
    ("A02", norvik_20, :ready),
    ("A02", azul_20, :unchecked),
    ("A02", norvik_20, :ready),
    ("A03", norvik_high_cube_40, :unchecked),
    ("A03", norvik_high_cube_40, :ready),
    ("A03", norvik_high_cube_40, :damaged),
  ])
}

// Fills the empty depot like this, and returns its manager. All but 6 are NOR 20′ dry.
//
//     4 unchecked
//     3 damaged      7 ready
//     2 ready        6 AZM ready
//     1 ready        5 ready        8 ready
//     A01            A02            A03
pub fn tangled_depot() -> TestClient {
  depot_with([
    ("A01", norvik_20, :ready),
    ("A01", norvik_20, :ready),
    ("A01", norvik_20, :damaged),
    ("A01", norvik_20, :unchecked),
    ("A02", norvik_20, :ready),
    ("A02", azul_20, :ready),
    ("A02", norvik_20, :ready),
    ("A03", norvik_20, :ready),
  ])
}

// Like `depot_with`, but the stacks are A01 to A05, so Best places has more to choose from.
pub fn wide_depot(stock: [(Text, Kind, Condition)]) -> TestClient {
  depot_with(stock, more_stacks: 1)
}

// A wide depot in which each of these stacks in turn gets an unchecked NOR 20′ dry.
pub fn plain_depot(codes: [Text]) -> TestClient {
  wide_depot(codes.map(it => (copy it, norvik_20, Condition.unchecked)))
}

// Puts these into the empty depot in turn, as containers 1, 2 and so on. Returns its manager.
pub fn depot_with(stock: [(Text, Kind, Condition)], more_stacks: Int = 0) -> TestClient {
  manager = empty_depot()
  for _ in 0..more_stacks { manager.send(Server.ground.add_stacks("A", 1, 4)) }
  for index, (code, kind, condition) in stock {
    arrive(manager, index + 1, code, kind)
    if condition is not :unchecked { inspect(manager, index + 1, condition) }
  }

  manager
}
