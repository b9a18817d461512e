// Grows all of the gardens from 11 to 999, and checks what holds of each and of the whole set.
import codec
import parallel
import sha256
import /src/garden { Garden, Ground }
import /src/grid { Cell }
import /src/level { Level, garden_of }
import /src/nursery

// This covers each garden's plan and walk. If it differs, some number has a new garden or walk,
// which NOTES.md forbids. So mend the code, and leave this alone.
const fingerprint = "751480a69054bbf5061555566ae58382cf0e7cc45d376d41f7f07b9018a794b4"

fn check(holds: Bool, number: Int, rule: Str) {
  if not holds { panic("garden {number} breaks this rule: {rule}") }
}

fn check_level(number: Int, level: Level) {
  plot = garden_of(level.plan)
  grounds = plot.cells().map(cell => plot.ground(cell))
  starts = plot.statues.map(statue => statue.start) + [plot.entrance.cell]
  check(plot.statues.size == if number < 100 { 2 } else { 3 }, number, "the count of statues")
  check(grounds.has(:hedge), number, "it has hedges")
  check(grounds.has(:pool) or grounds.has(:lamp), number, "it has a pool or a lamp")
  check(
    not plot.statues.any(statue => starts.has(statue.pedestal)),
    number,
    "pedestals start empty",
  )
  check(8 <= level.walk.size <= 16, number, "par is 8 to 16")
  check(level.turns == 2 * level.walk.size, number, "dawn is twice par")
  for seed in 0..8 {
    check(is_won_by_walk(level, u32(seed)), number, "the walk wins a real night")
  }
}

fn is_won_by_walk(level: Level, seed: u32) -> Bool {
  var night = level.begin(seed)
  for action in level.walk {
    if not night.act(action).takes_a_turn() { return false }
  }

  night.outcome() == :won
}

// The ground as it lies, and as it would if it were mirrored either way or both.
fn mirror_images(plot: Garden) -> List<List<Ground>> {
  [(false, false), (false, true), (true, false), (true, true)].map(((flips_x, flips_y)) => {
    plot.cells().map(cell => {
      x = if flips_x { plot.width - 1 - cell.x } else { cell.x }
      y = if flips_y { plot.height - 1 - cell.y } else { cell.y }
      plot.ground(Cell { x, y })
    })
  })
}

fn main() {
  numbers = List.filled_by(989, at => 11 + at)
  var layouts = Set<List<Ground>>(), catalog = ""
  for at, level in parallel.map(numbers, number => nursery.grow(number)) {
    check_level(numbers[at], level)
    images = mirror_images(garden_of(level.plan))
    check(not images.any(image => layouts.has(image)), numbers[at], "no two are alike")
    layouts.extend(images)
    catalog.add("{level.plan}{level.walk}\n")
  }

  found = codec.hex(sha256.sha256(catalog))
  if found != fingerprint {
    panic("the gardens have changed, and their fingerprint is {found}")
  }
}
