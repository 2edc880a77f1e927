// Plays random shifts against the real server, and against a plain model that gives each container
// a position and counts what's above it. Many of the steps should be refused.
import calls { Edit, ExportCall, Seen }
import random
import test_tabs
import server/scenarios { TestClient, kill, start, wait }
import ../share/containers { Condition, Exit, Kind, Limit }
import ./board
import ./depot { azul_20, box, check_in, empty_depot, hired, norvik_20, norvik_high_cube_40 }
import ./driving { offers }
import ./ground
import ./history
import ./inspections { Marked }
import ./lifts { SeenStack }
import ./main { play }
import ./orders { Allowance, NewQuantity, Quantity }
import ./survey { Placed, ShownStack }
import ./trucks
import ./yard

const codes: List<Text> = ["A01", "A02", "A03"]
const kinds: List<Kind> = [norvik_20, norvik_high_cube_40, azul_20]

// `arrived` is the step in which it came.
data Spot {
  number: Text,
  kind: Kind,
  arrived: Int,
  stack: Int,
  tier: Int,
  condition: Condition = :unchecked,
}

// `booking` is the position of its order, if it has one.
data Visit { id: Text, plate: Text, wants: Kind, booking: Int? = none, is_waiting: Bool = true }

// `shown` is what a clerk's form has, and `is_stale` whether the quantity was changed after that.
data Booking {
  id: Text,
  reference: Text,
  kind: Kind,
  quantity: Int,
  loads: List<(Text, Text)> = [],
  shown: Allowance,
  is_stale: Bool = false,
}

data Crew { manager: TestClient, driver: TestClient, inspector: TestClient, clerk: TestClient }

type Job =
  | arrive
  | move
  | take_off
  | load
  | load_on_order
  | mark
  | correct
  | set_limit
  | cancel
  | enter
  | set_quantity
  | check_in

// `screen` is what the crew last loaded, and only fills in their reports. `changed` has the stacks
// that were touched since, and `remarked` the containers that got a new mark.
data Model {
  crew: Crew,
  screen: List<ShownStack> = [],
  changed: List<Int> = [],
  remarked: List<Text> = [],
  spots: List<Spot> = [],
  limits: List<Int> = [4, 4, 4],
  visits: List<Visit> = [],
  bookings: List<Booking> = [],
  // The container, its kind, what happened and who said so.
  log: List<(Text, Kind, Text, Text)> = [],
  steps: Int = 0,
  aim: (Int, Int) = (0, 0),  // The throws that chose the latest container, and its job.
  outcomes: Set<(Job, Bool)> = Set(),
}

fn Model.above(self, spot: Spot) -> Int {
  @spots.count(it => it.stack == spot.stack and it.tier > spot.tier)
}

fn Model.ready_below(self, spot: Spot) -> Int {
  @spots.count(it => it.stack == spot.stack and it.tier < spot.tier and it.condition is :ready)
}

// Each pick and its cost, until no ready container of that kind remains.
fn Model.plan(self, kind: Kind) -> List<(Spot, Int)> {
  var standing = copy @spots, picks = List<(Spot, Int)>()
  loop {
    costed = standing
      .filter(it => it.kind == kind and it.condition is :ready)
      .map(spot => (spot, standing.count(it => it.stack == spot.stack and it.tier > spot.tier)))
    (best, cost) =
      costed.min_by(((spot, lifts)) => (lifts, @above(spot), spot.arrived)) else return picks
    picks.push((best, cost))
    standing.retain(it => it.stack != best.stack or it.tier < best.tier)
  }
}

fn Model.waiting_on(self, nth: Int) -> Int {
  @visits.count(it => it.is_waiting and it.booking == nth)
}

fn Model.left_on(self, nth: Int) -> Int {
  @bookings[nth].quantity - @bookings[nth].loads.size - @waiting_on(nth)
}

// Who gets each pick in turn: none for a truck, or else an order's position.
fn Model.claimants(self, kind: Kind) -> List<Int?> {
  var queue = List<Int?>()
  for visit in @visits {
    if visit.is_waiting and visit.wants == kind { queue.push(none) }
  }

  for nth, booking in @bookings {
    if booking.kind == kind { queue += List<Int?>.filled(@left_on(nth), nth) }
  }

  queue
}

fn Model.height(self, stack: Int) -> Int { @spots.count(it => it.stack == stack) }

// The words on each button. The depot's fourth stack is never touched, so it's empty and has room.
fn Model.best_places(self, kind: Kind, condition: Condition, leaving: Int?) -> List<Text> {
  var ranked = List<(Int, Int, Int, Int)>()
  for stack, limit in @limits + [4] {
    pile = @spots.filter(it => it.stack == stack)
    fits = pile.all(it => @above(it) > 0 or it.kind.size.feet == kind.size.feet)
    if pile.size == limit or not fits or leaving == stack { continue }
    alike = pile.count(it => match (it.condition, condition) {
      (:damaged, :damaged) => true
      (:damaged, _) | (_, :damaged) => false
      else => it.kind == kind
    })

    ranked.push((pile.size - alike, pile.count(it => it.condition is :ready), -pile.size, stack))
  }

  ranked.sorted()[..min(3, ranked.size)].map(((unlike, ready, depth, stack)) => {
    words: Text = if depth == 0 {
      "empty"
    } else if unlike == 0 {
      "all alike"
    } else {
      "{unlike} unlike"
    }

    "A0{stack + 1} buries {ready} ready, {words}"
  })
}

fn Model.can_fill(self, stack: Int) -> Bool {
  @height(stack) < @limits[stack] and not @changed.has(stack)
}

fn Model.can_lift(self, spot: Spot) -> Bool { @above(spot) == 0 and not @changed.has(spot.stack) }

fn Model.lift(edit self, spot: Spot) {
  @spots.retain(it => it.number != spot.number)
  @changed.push(spot.stack)
}

fn Model.set_down(edit self, spot: Spot) {
  @spots.push(spot)
  @changed.push(spot.stack)
}

fn Model.reload(edit self) {
  @screen = @crew.driver.send(Server.lifts.stacks())
  @changed.clear()
  @remarked.clear()
}

fn Model.seen(self, stack: Int) -> SeenStack {
  SeenStack { code: codes[stack], revision: @screen[stack].revision }
}

fn Model.on_screen(self, spot: Spot) -> Placed? {
  @screen.flat_map(it => it.containers).first_where(it => it.number == spot.number)
}

// Has the right person send the call, and returns whether it was accepted.
fn Model.report<T: Owned>(
  edit self,
  job: Job,
  call: ExportCall<T>,
  is_possible: Bool,
  is_outdated: Bool = false,
) -> Bool {
  reply = match job {
    :arrive | :move | :take_off | :load | :load_on_order => @crew.driver.post_call(call)
    :mark | :correct => @crew.inspector.post_call(call)
    :set_limit => @crew.manager.post_call(call)
    :cancel | :enter | :set_quantity | :check_in => @crew.clerk.post_call(call)
  }

  expect reply.status() == if is_possible and not is_outdated { 200 } else { 400 }
  expect reply.contains("changed_elsewhere") == is_outdated
  @outcomes.add((job, reply.status() == 200))
  reply.status() == 200
}

fn Model.step(edit self, edit dice: random.Rng) {
  @steps += 1

  // Two people often do the same job on the same container, the second from an old screen.
  if @changed.is_empty() or dice.below(2) == 0 { @aim = (dice.below(12), dice.below(10)) }
  (number, stack, kind) = (box(@aim.0), dice.below(codes.size), kinds[dice.below(kinds.size)])
  match dice.below(20) {
    0 => @set_limit(stack, [0, 2, 4, 5, 8][dice.below(5)])
    1 => @admit(kind)
    2 => if not @visits.is_empty() { @cancel(dice.below(@visits.size)) }
    3 => @enter("BK{dice.below(4)}", kind, 1 + dice.below(3))
    4 | 5 => if not @bookings.is_empty() {
      @set_quantity(dice.below(@bookings.size), dice.below(5))
    }
    6 => if not @bookings.is_empty() { @admit_on(dice.below(@bookings.size)) }
    else => if @spots.first_where(it => it.number == number) is some(spot) {
      @handle(copy spot, stack, kind, edit dice)
    } else {
      @arrive(Spot { number, kind, arrived: @steps, stack, tier: @height(stack) })
    }
  }
}

fn Model.handle(edit self, spot: Spot, stack: Int, kind: Kind, edit dice: random.Rng) {
  match @aim.1 {
    0 | 1 => @move(spot, stack)
    2 => @take_off(spot, if dice.below(2) == 0 { :released } else { Exit.all[dice.below(4)] })
    3..=5 => {
      // A truck that's picked at random would seldom fit.
      if @visits.is_empty() or dice.below(2) == 0 { @admit(spot.kind) }
      if spot.condition is :ready and dice.below(2) == 0 {
        if @open_booking(spot.kind) is none { @enter("LOT{@steps}", spot.kind, 3) }
        @admit_on(@open_booking(spot.kind) else panic("it was just entered"))
      }

      @load(spot, if dice.below(3) == 0 { dice.below(@visits.size) } else { @visits.size - 1 })
    }
    6 => @correct(spot, kind)
    else => @mark(spot, [Condition.ready, :ready, :ready, :damaged, :unchecked][dice.below(5)])
  }
}

fn Model.arrive(edit self, spot: Spot) {
  call = Server.lifts.put_on(spot.number, spot.kind, @seen(spot.stack))
  if not @report(:arrive, call, @can_fill(spot.stack)) { return }
  @set_down(spot)
  @remarked.push(spot.number)
  @log.push((spot.number, spot.kind, "Arrived on {codes[spot.stack]}", "dev"))
}

fn Model.move(edit self, spot: Spot, stack: Int) {
  call = Server.lifts.move(spot.number, @seen(spot.stack), @seen(stack))
  if not @report(:move, call, @can_lift(spot) and @can_fill(stack) and stack != spot.stack) {
    return
  }

  @lift(spot)
  @set_down(Spot { ..spot, stack, tier: @height(stack) })
  @log.push((spot.number, spot.kind, "Moved from {codes[spot.stack]} to {codes[stack]}", "dev"))
}

fn Model.take_off(edit self, spot: Spot, exit: Exit) {
  call = Server.lifts.take_off(spot.number, @seen(spot.stack), exit)
  is_awaited = @visits.any(it => it.is_waiting and it.wants == spot.kind)
  may_leave = (spot.condition is :ready and not is_awaited) or exit is not :released
  if not @report(:take_off, call, @can_lift(spot) and may_leave) { return }
  @lift(spot)
  @log.push((spot.number, spot.kind, "{exit.label}, and taken off {codes[spot.stack]}", "dev"))
}

fn Model.load(edit self, spot: Spot, nth: Int) {
  Visit { id, plate, wants, booking, is_waiting } = copy @visits[nth]
  call = Server.lifts.load_truck(spot.number, @seen(spot.stack), id)
  fits = is_waiting and wants == spot.kind and spot.condition is :ready
  job: Job = if booking is none { :load } else { :load_on_order }
  if not @report(job, call, @can_lift(spot) and fits) { return }
  @lift(spot)
  @visits[nth].is_waiting = false
  var what: Text = "Released from {codes[spot.stack]} onto truck {plate}"
  if booking is some(position) {
    @bookings[position].loads.push((spot.number, plate))
    what += ", on order {@bookings[position].reference}"
  }

  @log.push((spot.number, spot.kind, what, "dev"))
}

fn Model.mark(edit self, spot: Spot, condition: Condition) {
  shown = @on_screen(spot) else return
  call = Server.inspections.mark(
    Seen.of(Marked { number: spot.number, kind: shown.kind, mark: shown.mark }),
    condition,
    "",
  )
  is_outdated = @remarked.has(spot.number) or shown.kind != spot.kind
  if not @report(:mark, call, true, is_outdated: is_outdated) { return }
  @lift(spot)
  @set_down(Spot { ..spot, condition })
  @remarked.push(spot.number)
  @log.push((spot.number, spot.kind, "Marked {condition.name}", "ines"))
}

fn Model.correct(edit self, spot: Spot, kind: Kind) {
  shown = @on_screen(spot) else return
  call = Server.inspections.correct(spot.number, Edit.of(shown.kind, kind))
  if not @report(:correct, call, true, is_outdated: shown.kind != spot.kind) { return }
  if kind == spot.kind { return }
  @lift(spot)
  var what: Text = "Corrected from {spot.kind.label()}"
  if spot.condition is :ready {
    @set_down(Spot { ..spot, kind, condition: :unchecked })
    @remarked.push(spot.number)
    what += ", and became unchecked"
  } else {
    @set_down(Spot { ..spot, kind })
  }

  @log.push((spot.number, kind, what, "ines"))
}

fn Model.set_limit(edit self, stack: Int, limit: Limit) {
  shown = Limit(@screen[stack].limit)
  call = Server.ground.set_limit(codes[stack], Edit.of(shown, limit))
  if not @report(:set_limit, call, @height(stack) <= limit, is_outdated: shown != @limits[stack]) {
    return
  }

  if limit != shown { @changed.push(stack) }
  @limits[stack] = limit
}

fn Model.admit(edit self, wants: Kind) {
  plate: Text = "T{@visits.size}"
  @visits.push(Visit { id: check_in(@crew.clerk, plate, wants), plate, wants })
}

fn Model.open_booking(self, kind: Kind) -> Int? {
  for nth, booking in @bookings {
    if booking.kind == kind and @left_on(nth) > 0 { return nth }
  }

  none
}

fn Model.admit_on(edit self, nth: Int) {
  plate: Text = "T{@visits.size}"
  call = Server.trucks.check_in_on_order(@bookings[nth].id, plate)
  if not @report(:check_in, call, @left_on(nth) > 0) { return }
  id = @crew.clerk.send(Server.trucks.waiting()).last()?.id else panic("it isn't waiting")
  @visits.push(Visit { id, plate, wants: @bookings[nth].kind, booking: nth })
}

fn Model.enter(edit self, reference: Str, kind: Kind, quantity: NewQuantity) {
  is_new = not @bookings.any(it => it.reference == reference and it.kind == kind)
  if not @report(:enter, Server.orders.enter(kind, reference, quantity), is_new) { return }
  order = @crew.clerk.send(Server.orders.unfinished()).last() else panic("it isn't listed")
  @bookings.push(Booking { id: order.id, reference, kind, quantity, shown: order.allowance })
}

// The form is only loaded again once it has been refused as out of date.
fn Model.set_quantity(edit self, nth: Int, quantity: Quantity) {
  Booking { id, shown, is_stale, .. } = copy @bookings[nth]
  call = Server.orders.set_quantity(id, Edit.of(shown, Allowance { ..shown, quantity }))
  is_enough = quantity >= @bookings[nth].loads.size + @waiting_on(nth)
  if @report(:set_quantity, call, is_enough, is_outdated: is_stale) {
    @bookings[nth].is_stale = quantity != @bookings[nth].quantity
    @bookings[nth].quantity = quantity
  } else if is_stale {
    @bookings[nth].shown = @crew.clerk.send(Server.orders.get(id)).allowance
    @bookings[nth].is_stale = false
  }
}

fn Model.cancel(edit self, nth: Int) {
  _ = @report(:cancel, Server.trucks.cancel(@visits[nth].id), @visits[nth].is_waiting)
  @visits[nth].is_waiting = false
}

fn Model.compare_yard(self) {
  stacks = @crew.manager.send(Server.yard.stacks())
  expect stacks[..codes.size].map(it => it.limit) == @limits
  expect stacks
      .flat_map(it => it.containers)
      .map(it => (it.number, it.kind, it.mark.condition, it.stack, Int(it.lifts)))
    == @spots
      .sorted_by(it => (it.stack, it.tier))
      .map(it => (it.number, it.kind, it.condition, codes[it.stack], @above(it)))
}

fn Model.compare_board(self) {
  tallies = @crew.clerk.send(Server.board.rows()).flat_map(it => it.tallies)
  expect kinds.all(kind => tallies.count(it => it.kind == kind) == 1)
  for tally in tallies {
    own = @spots.filter(it => it.kind == tally.kind)
    depths = own.filter(it => it.condition is :ready).map(it => @above(it))
    expect tally.on_top == depths.count(it => it == 0)
      and tally.buried == depths.count(it => it != 0)
    expect tally.fewest_lifts == depths.min()
    expect tally.unchecked == own.count(it => it.condition is :unchecked)
    expect tally.damaged == own.count(it => it.condition is :damaged)

    promised = @claimants(tally.kind).size
    expect tally.promised == promised
    expect tally.outlook.lifts == @plan(tally.kind)[..min(promised, depths.size)].sum(it => it.1)
    expect tally.outlook.short == max(promised - depths.size, 0)
    expect tally.outlook.free == max(depths.size - promised, 0)
  }
}

fn Model.compare_inspections(self) {
  due = @spots
    .filter(it => it.condition is :unchecked)
    .sorted_by(it => (-@ready_below(it), @above(it), it.arrived))
  listed = @crew.inspector.send(Server.inspections.to_check())
  expect listed.map(it => (it.placed.number, Int(it.placed.ready_below)))
    == due.map(it => (it.number, @ready_below(it)))
  for i, spot in due {
    pile = @spots.filter(it => it.stack == spot.stack).sorted_by(it => it.tier)
    expect listed[i].pile == pile.map(it => it.condition)
    expect listed[i].is_short == (@claimants(spot.kind).size > @plan(spot.kind).size)
  }
}

fn Model.compare_trucks(self) {
  (listed, waiting) =
    (@crew.driver.send(Server.trucks.waiting()), @visits.filter(it => it.is_waiting))
  expect listed.map(it => (it.plate, it.wants)) == waiting.map(it => (it.plate, it.wants))
  for i, truck in listed {
    ahead = waiting[..i].count(it => it.wants == truck.wants)
    best = @plan(truck.wants).get(ahead).map(it => it.0)
    expect truck.suggested.map(it => (it.number, Int(it.lifts)))
      == best.map(it => (it.number, @above(it)))
    expect truck.stack?.code == best.map(it => codes[it.stack])
  }
}

fn Model.compare_orders(self) {
  var expected = List<(Text, Kind, List<Int>)>()
  for nth, booking in @bookings {
    (waiting, left, picks) = (@waiting_on(nth), @left_on(nth), @plan(booking.kind))
    var lifts = 0, short = 0
    for turn, claimant in @claimants(booking.kind) {
      if claimant != nth { continue }
      if picks.get(turn) is some((_, cost)) { lifts += cost } else { short += 1 }
    }

    figures: List<Int> = [booking.quantity, booking.loads.size, waiting, left, lifts, short]
    if waiting + left > 0 { expected.push((booking.reference, booking.kind, figures)) }
  }

  listed = @crew.driver.send(Server.orders.unfinished()).map(it => {
    figures: List<Int> = [it.allowance.quantity, it.loaded, it.waiting, it.left, it.lifts, it.short]
    (it.reference, it.kind, figures)
  })

  expect listed == expected
}

fn Model.compare_loads(self) {
  for booking in @bookings {
    found = @crew.clerk.send(Server.orders.find(booking.reference))
    expect found.filter(it => it.kind == booking.kind).map(it => it.loaded) == [booking.loads.size]
    expect @crew.clerk.send(Server.orders.loads(booking.id)).map(it => (it.number, it.plate))
      == booking.loads
  }
}

fn Model.compare(self) {
  @compare_yard()
  @compare_board()
  @compare_inspections()
  @compare_trucks()
  @compare_orders()
}

fn whole_history(client: TestClient, number: Text?) -> List<(Text, Kind, Text, Text)> {
  var entries = List<history.Entry>(), before: Text? = none
  loop {
    page = client.send(Server.history.latest(number, before))
    entries += page.entries
    before = page.next
    if before is none {
      return entries.reversed().map(it => (it.number, it.kind, it.what, it.who))
    }
  }
}

fn new_crew() -> Crew {
  Crew {
    manager: empty_depot(),
    driver: hired("dev", :driver),
    inspector: hired("ines", :inspector),
    clerk: hired("gus", :clerk),
  }
}

// Returns which jobs were accepted, and which were refused.
fn work_a_shift(seed: u16, steps: Int) -> Set<(Job, Bool)> {
  var model = Model { crew: new_crew() }, dice = random.new(seed)
  model.reload()
  for _ in 0..steps {
    wait(1s)
    model.step(edit dice)
    model.compare()
    if dice.below(3) != 0 { model.reload() }
  }

  kill()
  start([])
  model.compare()
  model.compare_loads()
  expect whole_history(model.crew.clerk, none) == model.log
  expect whole_history(model.crew.clerk, box(1)) == model.log.filter(it => it.0 == box(1))
  model.outcomes
}

test "the server accepts and shows just what a plain model does" with scenarios {
  set_time_limit(2m)
  play(() => { _ = work_a_shift(each(1, 2, 3, 4, 5, 6), 300) })
}

// Otherwise a change to the odds could leave the shifts testing next to nothing.
test "in a long shift, each job is both accepted and refused" with scenarios {
  set_time_limit(5m)
  play(() => {
    outcomes = work_a_shift(7, 750)
    expect Job.all.filter(job => outcomes.has((job, true)) and outcomes.has((job, false)))
      == Job.all
  })
}

test "through a shift, two waiting drivers are offered what the model offers"
    with scenarios, test_tabs {
  set_time_limit(2m)
  play(() => {
    var model = Model { crew: new_crew() }, dice = random.new(each(1, 2, 3))
    model.reload()
    model.arrive(Spot { number: box(0), kind: norvik_20, arrived: 0, stack: 0, tier: 0 })
    mover = hired("mo", :driver).open_tab("/yard/lift/{box(0)}")
    receiver = hired("al", :driver).open_tab("/yard/arrival")
    receiver.type("Line", "Azul Mar")
    receiver.type("Size", "20′ dry")
    receiver.click("Onto A04, which buries 0 ready")
    for _ in 0..120 {
      model.reload()
      model.step(edit dice)
      wait(5s)
      expect offers(receiver) == model.best_places(azul_20, :unchecked, none)
      expect receiver.is_visible("Onto A04")
      moved = model.spots.first_where(it => it.number == box(0))
      expect offers(mover)
        == (moved.map(it => model.best_places(it.kind, it.condition, it.stack)) else [])
    }
  })
}
