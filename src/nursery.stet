// Grows the gardens that follow the tour, each from its number alone. It lays one out at random,
// has the gardener wander in it, and puts the pedestals where the statues end up. It keeps the
// first that passes `is_fit`.
//
// Players know a garden by its number, so don't change what's drawn from `rng` here or in a sketch.
// Only `below` and `shuffle` are used, since those stay the same from one Stet release to the next.
import random { Rng }
import ./forecast { Forecast, Position, dusk_in, is_winning_walk, surely_wins }
import ./garden { Figure, Garden }
import ./grid { Cell }
import ./homeward { Homeward }
import ./level { Level, garden_of }
import ./night { Action }
import ./shortcuts { all_actions, fewest_turns }
import ./sketch { Sketch }
import ./tour

pub const first_number = tour.last_number + 1
pub const last_number = 999
const first_with_three_statues = 100
const max_par = 16

// A walk that leaves more positions than this open would seldom narrow down to one again.
const max_open_positions = 4

pub fn grow(number: Size) -> Level {
  require first_number <= number <= last_number

  claim surely_wins(garden_of(result.plan), dusk_in(garden_of(result.plan)), result.walk)
  claim shortcuts.has_none(garden_of(result.plan), result.walk.size, result.turns)
  claim 8 <= result.walk.size <= 16 and result.turns == 2 * result.walk.size

  var rng = random.new(number)
  figures = figures_for(number, edit rng)
  loop {
    sketch = Sketch(edit rng, figures)
    if find_level(sketch, edit rng) is some(level) { return level }
  }
}

// The number picks one of them, so that any four gardens in a row have all four figures.
fn figures_for(number: Size, edit rng: Rng) -> List<Figure> {
  first = Figure.all[number % Figure.all.size]
  var others = Figure.all.filter(figure => figure != first)
  rng.shuffle(edit others)
  [first] + others[..if number < first_with_three_statues { 1 } else { 2 }]
}

// Wanders in the sketch until the statues surely stand where pedestals could go, far from their
// starts. It's none if that never happens, or if the level isn't fit.
fn find_level(sketch: Sketch, edit rng: Rng) -> Level? {
  // Pedestals don't change how anyone moves, so any will do for now.
  var wander = Wander(garden_of(sketch.plan(sketch.bare_cells())))
  while wander.walk.size < max_par and wander.go_on(edit rng) {
    [end] = wander.positions.keys() else continue
    if wander.walk.size < fewest_turns or not end.places.all(cell => sketch.is_bare(cell)) {
      continue
    }

    plan = sketch.plan(end.places)
    plot = garden_of(plan)

    // With every pedestal this near, luck might win too soon. Wandering on may lead farther.
    if Homeward(plot).is_within(dusk_in(plot).places, fewest_turns - 1) { continue }

    level = Level {
      title: "A Wild Garden",
      turns: 2 * wander.walk.size,
      walk: wander.walk,
      advice: "You'll have to turn to make par. If you're stuck, press g for the guide.",
      plan,
    }

    // A sketch gets just one search for shortcuts. That's the slow part of growing, and a longer
    // walk would begin with the same moves, so it's likely to fail in the same way.
    return if is_fit(level, plot) { level } else { none }
  }

  none
}

// `plot` is the garden of the level's plan.
fn is_fit(level: Level, plot: Garden) -> Bool {
  shortcuts.are_ruled_out(plot, level.par(), level.turns) and is_winning_walk(plot, level.walk)
}

// A walk from dusk, and each position in which it may have left them.
type Wander {
  forecast: Forecast,
  walk: List<Action> = [],
  positions: Set<Position>,
  met: Set<List<Cell>>,  // each arrangement that the statues may have been in so far
}

fn Wander.new(garden: Garden) -> Wander {
  dusk = dusk_in(garden)
  Wander { forecast: Forecast(garden), positions: Set.of([dusk]), met: Set.of([dusk.places]) }
}

// Makes a random move that's sure to leave the statues in a new arrangement, if there is one.
fn Wander.go_on(edit self, edit rng: Rng) -> Bool {
  var actions = copy all_actions
  rng.shuffle(edit actions)
  for action in actions {
    next = @forecast.advance(@positions, action) else continue
    if next.size > max_open_positions or next.any(position => @met.has(position.places)) {
      continue
    }

    @met.extend(next.map(position => position.places))
    @positions = next
    @walk.push(action)
    return true
  }

  false
}
