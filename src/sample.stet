// A made-up yard, for trying the app.
import calls
import random
import settings { Given }
import server/backend { Tx, User }
import ../share/container_numbers { with_check_digit }
import ../share/containers { ContainerSize, Kind }
import ./access
import ./stack { Container, Mark, Stack, code_for }
import ./state { LineName, Plate, State, Truck }

const sample_lines: List<(Text, LineName)> = [
  ("AZM", "Azul Mar"), ("HAN", "Hanse Container"), ("KES", "Kestrel Ocean"), ("NOR", "Norvik Line"),
  ("TAI", "Taiyo Pacific"),
]

const sample_trucks: List<(Plate, Kind, Duration)> = [
  ("KX71 TRD", Kind { line: "HAN", size: :high_cube_40 }, 14m),
  ("BN23 OLF", Kind { line: "NOR", size: :dry_20 }, 6m),
]

// High cubes are the commonest, so they're listed twice.
const long_sizes: List<ContainerSize> = [:dry_40, :high_cube_40, :high_cube_40, :reefer_40]

const damages: List<Text> = [
  "Hole in the roof",
  "Left door won't seal",
  "Oil on the floor",
  "Corner post is bent",
]

// The sample can't be cleared, so main offers it only if the server was started with SAMPLE_YARD=1.
pub data SampleSetting { is_on: Bool }

fn is_turned_on() -> Bool { Given<SampleSetting>.get().is_on }

export query is_offered(user: User) -> Bool {
  access.permit(user.role, :manage)
  is_turned_on()
}

export mutation load(edit db: State, edit tx: Tx) {
  claim if succeeds { is_turned_on() returned true }

  access.permit(tx.role, :manage)
  if not is_turned_on() {
    fail calls.invalid("The sample is only for a server that was started with SAMPLE_YARD=1.")
  }

  if db.stacks.size() > 0 or db.lines.size() > 0 {
    fail calls.invalid("The sample can only go into a depot that hasn't been set up.")
  }

  for (code, name) in sample_lines { db.lines.insert(code, name) }
  for (code, stack) in made_up_stacks(tx.now) { db.stacks.insert(code, stack) }
  for (plate, wants, waited) in sample_trucks {
    invariant every id: Text {
      (old db).trucks.row(id) is none or db.trucks.row(id) == (old db).trucks.row(id)
    }

    invariant every id: Text { db.waiting_on_spec(id) == (old db).waiting_on_spec(id) }

    db.trucks.insert(tx.new_id(), Truck { plate, wants, since: tx.now - waited })
  }
}

fn made_up_stacks(now: Moment) -> List<(Text, Stack)> {
  var stacks = List<(Text, Stack)>(), dice = random.new(7)
  for (block, limit) in [("A", 5), ("B", 5), ("C", 4)] {
    for number in 1..=10 {
      height = limit - min(dice.below(limit + 1), dice.below(limit + 2))
      containers = List.filled_by(
        height,
        tier => made_up_container(
          edit dice,
          is_long: number > 3,
          about: now - 50h * (height - tier),
        ),
      )
      stacks.push((code_for(block, number), Stack { limit, containers }))
    }
  }

  stacks
}

fn made_up_container(edit dice: random.Rng, is_long: Bool, about: Moment) -> Container {
  line = sample_lines[dice.below(sample_lines.size)].0
  arrived = about + 1m * dice.below(2_400)
  mark = match dice.below(10) {
    0 => Mark { condition: :damaged, note: damages[dice.below(damages.size)], at: arrived + 3h }
    1..=3 => Mark { condition: :unchecked, note: "", at: arrived }
    else => Mark { condition: :ready, note: "", at: arrived + 3h }
  }

  size = if is_long { long_sizes[dice.below(long_sizes.size)] } else { :dry_20 }
  number = with_check_digit("{line}U{100_000 + dice.below(900_000)}")
  Container { number, kind: Kind { line, size }, mark, arrived }
}
