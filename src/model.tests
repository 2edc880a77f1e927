// Plays random shifts against the real server, and against a plain model that gives each container
// a position and counts what's above it. Many of the steps should be refused.
import calls { ExportCall }
import random
import server/scenarios { TestClient }
import ../share/containers { Condition, Kind }
import ./board
import ./depot { azul_20, box, empty_depot, inspect, norvik_20, norvik_40, seen }
import ./inspections
import ./lifts { SeenStack }
import ./main { play }
import ./yard

const codes: List<Text> = ["A01", "A02", "A03"]
const kinds: List<Kind> = [norvik_20, norvik_40, azul_20]

data Spot { nth: Int, stack: Int, tier: Int, condition: Condition = :unchecked }

// `screen` is what the driver last loaded, and `changed` has the stacks that were touched since.
data Model { screen: List<SeenStack>, spots: List<Spot> = [], changed: List<Int> = [] }

fn Model.above(self, spot: Spot) -> Int {
  @spots.count(it => it.stack == spot.stack and it.tier > spot.tier)
}

fn Model.height(self, stack: Int) -> Int { @spots.count(it => it.stack == stack) }
fn Model.can_fill(self, stack: Int) -> Bool { @height(stack) < 4 and not @changed.has(stack) }
fn Model.can_lift(self, spot: Spot) -> Bool { @above(spot) == 0 and not @changed.has(spot.stack) }

fn Model.lift(edit self, spot: Spot) {
  @spots.retain(it => it.nth != spot.nth)
  @changed.push(spot.stack)
}

fn Model.set_down(edit self, spot: Spot) {
  @spots.push(spot)
  @changed.push(spot.stack)
}

fn is_accepted(client: TestClient, call: ExportCall<()>, expected: Bool) -> Bool {
  expect client.post_call(call).status() == if expected { 200 } else { 400 }
  expected
}

fn Model.step(edit self, client: TestClient, edit dice: random.Rng) {
  (nth, stack) = (dice.below(12), dice.below(codes.size))
  if @spots.first_where(it => it.nth == nth) is some(spot) {
    return @handle(client, copy spot, stack, edit dice)
  }

  if is_accepted(
    client,
    Server.lifts.put_on(box(nth), kinds[nth % 3], @screen[stack]),
    @can_fill(stack),
  ) {
    @set_down(Spot { nth, stack, tier: @height(stack) })
  }
}

fn Model.handle(edit self, client: TestClient, spot: Spot, stack: Int, edit dice: random.Rng) {
  (number, from) = (box(spot.nth), copy @screen[spot.stack])
  match dice.below(5) {
    0 | 1 => {
      is_possible = @can_lift(spot) and @can_fill(stack) and stack != spot.stack
      if not is_accepted(client, Server.lifts.move(number, from, @screen[stack]), is_possible) {
        return
      }

      @lift(spot)
      @set_down(Spot { ..spot, stack, tier: @height(stack) })
    }
    2 => {
      is_possible = @can_lift(spot) and spot.condition is :ready
      if is_accepted(client, Server.lifts.take_off(number, from, :released), is_possible) {
        @lift(spot)
      }
    }
    else => {
      condition = [Condition.ready, :ready, :damaged, :unchecked][dice.below(4)]
      inspect(client, spot.nth, condition)
      @lift(spot)
      @set_down(Spot { ..spot, condition })
    }
  }
}

fn Model.compare(self, client: TestClient) {
  drawn = client.send(Server.yard.stacks()).flat_map(it => it.containers)
  expect drawn.map(it => (it.number, it.stack, Int(it.lifts))).sorted()
    == @spots.map(it => (box(it.nth), codes[it.stack], @above(it))).sorted()

  for tally in client.send(Server.board.rows()).flat_map(it => it.tallies) {
    depths = @spots
      .filter(it => kinds[it.nth % 3] == tally.kind and it.condition is :ready)
      .map(it => @above(it))
    expect tally.on_top == depths.count(it => it == 0)
      and tally.buried == depths.count(it => it != 0)
    expect tally.fewest_lifts == depths.min()
  }

  blocked = @spots.filter(it => it.condition is :unchecked).map(spot => {
    @spots.count(it => it.stack == spot.stack and it.tier < spot.tier and it.condition is :ready)
  })

  listed = client.send(Server.inspections.to_check()).map(it => Int(it.placed.ready_below))
  expect listed == blocked.sorted().reversed()
}

test "the server accepts and shows just what a plain model does" with scenarios {
  set_time_limit(2m)
  play(() => {
    manager = empty_depot()
    var dice = random.new(each(1, 2, 3, 4, 5, 6))
    var model = Model { screen: codes.map(code => seen(manager, code)) }
    for _ in 0..120 {
      model.step(manager, edit dice)
      model.compare(manager)
      if dice.below(4) == 0 { continue }
      model.screen = codes.map(code => seen(manager, code))
      model.changed.clear()
    }
  })
}
