// Nobody can tell whether a tap was meant if it comes just after a change, so the buttons that such
// a tap could hit are disabled for a moment.
import page

const pause = 1500ms

// The pause that follows a refusal.
pub helper report_pause() {
  pub live is_on = start.running

  pub action start() {
    restart if running

    await sleep(pause)
  }
}

// Says which rows have just come to a new place, in their list or in the window. `list` is a
// selector, and each row's buttons are marked with `data-row={id}`. `drawn_from` is all that could
// move a row, such as by making another one taller or the page shorter. Use this in the screen
// itself, so that it measures the rows before any part of a change is drawn.
pub helper moved_rows<T: Owned + Copy + Equal>(list: Text, drawn_from: T) {
  var moves: List<Set<Text>> = []  // The rows that each recent change moved, oldest first.

  pub fn has(id: Str) -> Bool { @moves.any(it => it.has(id)) }

  // This runs just before each change is drawn. The list isn't there yet if its screen is opening,
  // but it is if the screen is starting over, as it may after Back.
  task watch {
    restart on drawn_from

    if page.exists(list) { pause_moved_rows() }
  }

  action pause_moved_rows() {
    overlap if running

    before = places(list)
    await next_draw()
    var moved = Set<Text>()
    for id, place in places(list) {
      if before.get(id)?.is_near(place) != true { moved.add(id) }
    }

    @moves.push(moved)
    await sleep(pause)
    _ = @moves.remove(0)
  }
}

// `top` is how many pixels down the window a row's buttons are.
data Place { position: Int, top: F64 }

// Borders and rounding shift a row by a pixel or so, which nobody would call a move.
fn Place.is_near(self, other: Place) -> Bool {
  @position == other.position and (@top - other.top).abs() <= 2.0
}

fn places(list: Str) -> Map<Text, Place> {
  var found = Map<Text, Place>()
  for position, (id, _) in Window.find("{list} [data-row]", "data-row") {
    box = page.rect("{list} [data-row='{id}']") else panic("it was just found")
    found[id] = Place { position, top: box.y }
  }

  found
}
