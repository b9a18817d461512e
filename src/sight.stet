// What the gardener can see. Her gaze is a quarter circle from the middle of her cell, and it
// reaches a cell if any sliver of it does. Only hedges stop it, so statues hide nothing.
import ./garden { Garden, Gardener }
import ./grid { Cell, Direction }

// How far light carries, as a squared distance in cells.
const lantern_reach = 10
const lamp_reach = 5

pub data Sight {
  direct: Set<Cell>,
  reflected: Set<Cell>,
  lamplit: Set<Cell>,  // whether or not she's looking
}

// To see a cell directly she needs light on it. The moon lights the pools and all that they show.
pub fn Sight.new(garden: Garden, gardener: Gardener, lit_lamps: Set<Cell>) -> Sight {
  var gaze = Reach {}
  gaze.sweep(garden, gardener.cell, gardener.facing)
  lamplit = lamplight(garden, lit_lamps)
  direct = gaze.direct.filter(
    cell => cell.squared_distance(gardener.cell) <= lantern_reach
      or lamplit.has(cell)
      or garden.ground(cell) is :pool
  )
  Sight { direct, reflected: gaze.reflected, lamplit }
}

pub fn Sight.sees(self, cell: Cell) -> Bool { @direct.has(cell) or @reflected.has(cell) }

pub fn Sight.watched(self) -> Set<Cell> {
  claim every cell: Cell {
    result.has(cell) == (@direct.has(cell) or @reflected.has(cell))
  }

  @direct.union(@reflected)
}

fn lamplight(garden: Garden, lit_lamps: Set<Cell>) -> Set<Cell> {
  var lit = Set<Cell>()
  for lamp in lit_lamps {
    var light = Reach {}
    for direction in Direction.all { light.sweep(garden, lamp, direction) }
    lit.add_all(light.direct.filter(cell => cell.squared_distance(lamp) <= lamp_reach))
  }

  lit
}

// How far a ray goes aside as it goes ahead. It's a fraction, so that corners are judged exactly.
data Slope { aside: Int, ahead: Int }

fn Slope.is_below(self, other: Slope) -> Bool { @aside * other.ahead < other.aside * @ahead }

// The rays between two slopes, which have all come to `cell` through the same cells.
data Beam {
  cell: Cell,
  ahead: Direction,
  aside: Direction,
  steps_ahead: Int = 0,
  steps_aside: Int = 0,
  low: Slope = Slope { aside: 0, ahead: 1 },
  high: Slope = Slope { aside: 1, ahead: 1 },
  has_bounced: Bool = false,
}

// The cells that some rays have reached, whether lit or not.
type Reach { direct: Set<Cell> = Set(), reflected: Set<Cell> = Set() }

fn Reach.sweep(edit self, garden: Garden, from: Cell, ahead: Direction) {
  for aside in ahead.sides() { @follow(garden, Beam { cell: from, ahead, aside }) }
}

fn Reach.follow(edit self, garden: Garden, beam: Beam) {
  if beam.has_bounced { @reflected.add(beam.cell) } else { @direct.add(beam.cell) }
  if garden.ground(beam.cell) is :hedge { return }

  // The cell's far corner splits the beam into the rays that leave ahead and those that leave
  // aside.
  corner = Slope { aside: 2 * beam.steps_aside + 1, ahead: 2 * beam.steps_ahead + 1 }
  if beam.low.is_below(corner) {
    high = if corner.is_below(beam.high) { corner } else { beam.high }
    @cross(garden, Beam { ..beam, high, steps_ahead: beam.steps_ahead + 1 }, beam.ahead)
  }

  if corner.is_below(beam.high) {
    low = if beam.low.is_below(corner) { corner } else { beam.low }
    @cross(garden, Beam { ..beam, low, steps_aside: beam.steps_aside + 1 }, beam.aside)
  }
}

// Takes a beam over one edge of its cell. At the water's edge it bounces back as well, but only
// once.
fn Reach.cross(edit self, garden: Garden, beam: Beam, edge: Direction) {
  beyond = beam.cell.next(edge)
  @follow(garden, Beam { ..beam, cell: beyond })

  is_shore = garden.ground(beyond) is :pool and garden.ground(beam.cell) is not :pool
  if is_shore and not beam.has_bounced {
    ahead = if edge == beam.ahead { edge.opposite() } else { beam.ahead }
    aside = if edge == beam.aside { edge.opposite() } else { beam.aside }
    @follow(garden, Beam { ..beam, ahead, aside, has_bounced: true })
  }
}
