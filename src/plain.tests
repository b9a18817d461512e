// A slow, plain version of the rules in NOTES.md, for tests to compare the game with. It has its
// own numbers and shares no logic with the game, so that one slip can't change both.
import ./garden { Garden, Gardener }
import ./grid { Cell, Direction }

pub data View { direct: Set<Cell> = Set(), reflected: Set<Cell> = Set() }

// The cells that she sees.
pub fn view(plot: Garden, gardener: Gardener, lit_lamps: Set<Cell>) -> View {
  gaze = reach(plot, gardener.cell, gardener.facing)
  lit = lamplight(plot, lit_lamps)
  direct = gaze.direct.filter(cell => {
    whole_cells_apart(cell, gardener.cell) <= 3.0 or lit.has(cell) or plot.ground(cell) == :pool
  })

  View { direct, reflected: gaze.reflected }
}

pub fn lamplight(plot: Garden, lit_lamps: Set<Cell>) -> Set<Cell> {
  var lit = Set<Cell>()
  for lamp in lit_lamps {
    for direction in Direction.all {
      for cell in reach(plot, lamp, direction).direct {
        if whole_cells_apart(cell, lamp) <= 2.0 { lit.add(cell) }
      }
    }
  }

  lit
}

fn whole_cells_apart(a: Cell, b: Cell) -> F64 {
  (F64(a.x - b.x).powi(2) + F64(a.y - b.y).powi(2)).sqrt().round()
}

// Follows a fan of single rays, each from one grid line to the next, whether or not there's light.
pub fn reach(plot: Garden, from: Cell, facing: Direction) -> View {
  var reached = View {}
  for ray in -600..600 {
    // The odd offset keeps every ray off every corner.
    slope = (F64(ray) + 0.4142135) / 600.0
    (dx, dy) = if facing.dx == 0 { (slope, F64(facing.dy)) } else { (F64(facing.dx), slope) }
    cast(plot, edit reached, from, (dx, dy), (0.5 / dx.abs(), 0.5 / dy.abs()), false)
  }

  reached
}

// `due` is when the ray next meets an upright line and a level one.
fn cast(
  plot: Garden,
  edit reached: View,
  cell: Cell,
  speed: (F64, F64),
  due: (F64, F64),
  has_bounced: Bool,
) {
  if has_bounced { reached.reflected.add(cell) } else { reached.direct.add(cell) }
  if plot.ground(cell) == :hedge { return }

  (dx, dy) = speed
  (next, later, mirrored) = if due.0 < due.1 {
    (cell.next(if dx > 0.0 { :east } else { :west }), (due.0 + 1.0 / dx.abs(), due.1), (-dx, dy))
  } else {
    (cell.next(if dy > 0.0 { :south } else { :north }), (due.0, due.1 + 1.0 / dy.abs()), (dx, -dy))
  }

  cast(plot, edit reached, next, speed, later, has_bounced)
  if not has_bounced and plot.ground(next) == :pool and plot.ground(cell) != :pool {
    cast(plot, edit reached, cell, mirrored, later, true)
  }
}
