// A slow, plain version of the rules in NOTES.md, for tests to compare the game with. It shares
// only the garden's layout and the compass with the game, so that one slip in a rule can't change
// both.
import ./garden { Figure, Garden, Gardener }
import ./grid { Cell, Direction }
import ./night { Action, Effect, Outcome }

pub data View { direct: Set<Cell> = Set(), reflected: Set<Cell> = Set() }

// The cells that she sees.
pub fn view(plot: Garden, gardener: Gardener, lit_lamps: Set<Cell>) -> View {
  gaze = reach(plot, gardener.cell, gardener.facing)
  lit = lamplight(plot, lit_lamps)
  direct = gaze.direct.filter(cell => {
    whole_cells_apart(cell, gardener.cell) <= 3.0 or lit.has(cell) or plot.ground(cell) == :pool
  })

  View { direct, reflected: gaze.reflected }
}

pub fn lamplight(plot: Garden, lit_lamps: Set<Cell>) -> Set<Cell> {
  var lit = Set<Cell>()
  for lamp in lit_lamps {
    for direction in Direction.all {
      for cell in reach(plot, lamp, direction).direct {
        if whole_cells_apart(cell, lamp) <= 2.0 { lit.add(cell) }
      }
    }
  }

  lit
}

fn whole_cells_apart(a: Cell, b: Cell) -> F64 {
  (F64(a.x - b.x).powi(2) + F64(a.y - b.y).powi(2)).sqrt().round()
}

// Follows a fan of single rays, each from one grid line to the next, whether or not there's light.
pub fn reach(plot: Garden, from: Cell, facing: Direction) -> View {
  var reached = View {}
  for ray in -600..600 {
    // The odd offset keeps every ray off every corner.
    slope = (F64(ray) + 0.4142135) / 600.0
    (dx, dy) = if facing.dx == 0 { (slope, F64(facing.dy)) } else { (F64(facing.dx), slope) }
    cast(plot, edit reached, from, (dx, dy), (0.5 / dx.abs(), 0.5 / dy.abs()), false)
  }

  reached
}

// `due` is when the ray next meets an upright line and a level one.
fn cast(
  plot: Garden,
  edit reached: View,
  cell: Cell,
  speed: (F64, F64),
  due: (F64, F64),
  has_bounced: Bool,
) {
  if has_bounced { reached.reflected.add(cell) } else { reached.direct.add(cell) }
  if plot.ground(cell) == :hedge { return }

  (dx, dy) = speed
  (next, later, mirrored) = if due.0 < due.1 {
    (cell.next(if dx > 0.0 { :east } else { :west }), (due.0 + 1.0 / dx.abs(), due.1), (-dx, dy))
  } else {
    (cell.next(if dy > 0.0 { :south } else { :north }), (due.0, due.1 + 1.0 / dy.abs()), (dx, -dy))
  }

  cast(plot, edit reached, next, speed, later, has_bounced)
  if not has_bounced and plot.ground(next) == :pool and plot.ground(cell) != :pool {
    cast(plot, edit reached, cell, mirrored, later, true)
  }
}

// Where statue number `index` may be after its turn.
pub fn choices(
  plot: Garden,
  places: [Cell],
  index: Size,
  gardener: Cell,
  watched: Set<Cell>,
) -> List<Cell> {
  from = places[index]
  if watched.has(from) { return [from] }

  mover = Mover { plot, figure: plot.statues[index].figure, gardener, places }
  needed = mover.strides_needed(from) else return [from]
  open = mover.strides(from).filter(to => {
    mover.strides_needed(to) == needed - 1
      and not watched.has(to)
      and not watched.any(cell => is_under_leap(cell, from, to))
      and not watched.any(
        cell => is_brushed(cell, from, to) and plot.ground(cell) is :lawn | :pool | :lamp
      )
  })

  if open.is_empty() { [from] } else { open }
}

data Mover { plot: read Garden, figure: Figure, gardener: Cell, places: [Cell] }

// It knows a gait by its stride's length.
fn Mover.strides(self, from: Cell) -> List<Cell> {
  squared_length = match @figure {
    :lion | :cub => 1
    :bishop => 2
    :dancer => 5
  }

  nearby = cells_round(from)
  nearby.filter(to => {
    squared_distance(from, to) == squared_length
      and @plot.ground(to) == :lawn
      and to != @gardener
      and not @places.has(to)
      and not nearby.any(
        cell => is_under_leap(cell, from, to) and @plot.ground(cell) is :hedge | :lamp
      )
  })
}

// It searches forward from the statue, where the game searches back from the gardener.
fn Mover.strides_needed(self, from: Cell) -> Int? {
  var within = Set.of([from]), latest: List<Cell> = [from], strides = 0
  while not latest.any(cell => squared_distance(cell, @gardener) <= 2) {
    latest = Set.of(latest.flat_map(cell => @strides(cell))).difference(within).keys()
    if latest.is_empty() { return none }
    within.extend(latest)
    strides += 1
  }

  strides
}

fn is_under_leap(cell: Cell, from: Cell, to: Cell) -> Bool {
  squared_distance(from, to) == 5 and squared_distance(cell, from) + squared_distance(cell, to) == 3
}

fn is_brushed(cell: Cell, from: Cell, to: Cell) -> Bool {
  squared_distance(cell, from) == 1 and squared_distance(cell, to) == 1
}

fn cells_round(middle: Cell) -> List<Cell> {
  List.filled_by(25, at => Cell { x: middle.x + at % 5 - 2, y: middle.y + at / 5 - 2 })
}

fn squared_distance(a: Cell, b: Cell) -> Int { (a.x - b.x).pow(2) + (a.y - b.y).pow(2) }

// All that there is to know of a night, at one moment.
pub data World {
  plot: Garden,
  gardener: Gardener,
  lit_lamps: Set<Cell>,
  turns_left: Int,
  places: List<Cell>,
}

pub fn World.at_dusk(plot: Garden, turns: Int) -> World {
  World {
    plot,
    gardener: plot.entrance,
    lit_lamps: plot.lit_at_dusk,
    turns_left: turns,
    places: plot.statues.map(statue => statue.start),
  }
}

pub fn World.outcome(self) -> Outcome? {
  var is_won = true
  for index, statue in @plot.statues {
    if @places[index] != statue.pedestal { is_won = false }
  }

  if is_won { :won } else if @turns_left == 0 { :too_late } else { none }
}

pub fn World.watched(self) -> Set<Cell> {
  seen = view(@plot, @gardener, @lit_lamps)
  seen.direct.union(seen.reflected)
}

// Her half of a turn. Returns what came of it, and whether the statues now get their half.
pub fn World.move_gardener(edit self, action: Action) -> (Effect, Bool) {
  if @outcome() is not none { return (:nothing, false) }
  effect: Effect = match action {
    :wait => :waited
    :face(direction) => {
      if direction == @gardener.facing { return (:nothing, false) }
      @gardener.facing = direction
      :turned
    }
    :walk(direction) => {
      to = @gardener.cell.next(direction)
      if @places.find(to) is some(index) { return (:bumped(@plot.statues[index].figure), false) }
      match @plot.ground(to) {
        :hedge | :pool => return (:blocked(@plot.ground(to)), false)
        :lamp if @lit_lamps.has(to) => {
          @lit_lamps.retain(lamp => lamp != to)
          :doused_lamp
        }
        :lamp => {
          @lit_lamps.add(to)
          :lit_lamp
        }
        :lawn => {
          @gardener.cell = to
          :walked
        }
      }
    }
  }

  @turns_left -= 1
  (effect, true)
}

// Each arrangement that the statues' half of a turn could leave, however the ties fall.
pub fn World.creeps(self, watched: Set<Cell>) -> Set<List<Cell>> {
  var arrangements = Set.of([@places])
  for figure in [Figure.lion, :cub, :dancer, :bishop] {
    index = @plot.statues.find_where(statue => statue.figure == figure) else continue
    var after = Set<List<Cell>>()
    for places in arrangements {
      for to in choices(@plot, places, index, @gardener.cell, watched) {
        after.add(places[..index] + [to] + places[index + 1..])
      }
    }

    arrangements = after
  }

  arrangements
}

// All that she can tell from taking an action. `seen` has a cell for each statue that's in view.
pub data Experience { effect: Effect, outcome: Outcome?, seen: List<Cell?> }

pub fn World.experience(self, effect: Effect, watched: Set<Cell>) -> Experience {
  outcome = @outcome()
  is_all_shown = outcome is not none
  seen = @places.map(place => if is_all_shown or watched.has(place) { some(place) } else { none })
  Experience { effect, outcome, seen }
}

// What she can deduce, given the worlds that she thought possible and what her action then showed
// her. It's never told which world is the real one.
pub fn deduce(possible: [World], action: Action, noticed: Experience) -> List<World> {
  var fitting = Map<List<Cell>, World>(), known_view: Set<Cell>? = none
  for before in possible {
    var world = copy before
    (effect, takes_a_turn) = world.move_gardener(action)
    if effect != noticed.effect { continue }

    // The same effect leaves her in the same place, so the slow rays are cast just once.
    watched = known_view else world.watched()
    known_view = watched
    for places in if takes_a_turn { world.creeps(watched) } else { Set.of([world.places]) } {
      after = World { ..world, places }
      if after.experience(effect, watched) == noticed { fitting[places] = after }
    }
  }

  fitting.values()
}
