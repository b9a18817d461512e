// Why a statue can't get home in fewer turns than its count of strides.
part of homeward

spec fn could_stride(garden: Garden, gait: Gait, from: Cell, to: Cell) -> Bool {
  gait.joins(from, to) and garden.ground(to) is :lawn and every cell: Cell {
    if gait.crosses(from, to, cell) { garden.ground(cell) is :lawn | :pool }
  }
}

spec fn is_at_most(strides: Map<Cell, Int>, cell: Cell, limit: Int) -> Bool {
  strides.get(cell) is some(needed) and needed <= limit
}

// Whether each cell that's one stride before `to` has a count within the limit.
spec fn has_origins(
  garden: Garden,
  gait: Gait,
  strides: Map<Cell, Int>,
  to: Cell,
  limit: Int,
) -> Bool {
  every from: Cell {
    if could_stride(garden, gait, from, to) { is_at_most(strides, from, limit) }
  }
}

spec fn never_overcounts(garden: Garden, gait: Gait, home: Cell, strides: Map<Cell, Int>) -> Bool {
  strides.get(home) == 0
    and every to, needed in strides { has_origins(garden, gait, strides, to, needed + 1) }
}

pub spec fn Homeward.fits(self, garden: Garden) -> Bool {
  @strides.size == garden.statues.size and every index, statue in garden.statues {
    never_overcounts(garden, statue.figure.gait, statue.pedestal, @strides[index])
  }
}

pub spec fn Homeward.allows(self, places: [Cell], turns: Int) -> Bool {
  places.size == @strides.size
    and every index in 0..places.size { is_at_most(@strides[index], places[index], turns) }
}

// This is why a count of strides is also a count of turns.
proof fn one_stride_at_most(garden: Garden, position: Position, action: Action, next: Position) {
  require may_lead(garden, position, action, next)

  claim next.places.size == position.places.size
  claim every index in 0..position.places.size {
    (from, to) = (position.places[index], next.places[index])
    index < garden.statues.size
      and (to == from or could_stride(garden, garden.statues[index].figure.gait, from, to))
  }
}

pub proof fn winners_are_near(homeward: Homeward, garden: Garden, actions: [Action], turns: Int) {
  require homeward.fits(garden), turns >= 0

  claim every position: Position {
    if might_win(garden, position, actions, turns) { homeward.allows(position.places, turns) }
  }

  if turns > 0 { winners_are_near(homeward, garden, actions, turns - 1) }
  prove every position: Position {
    every action in actions {
      every next: Position {
        if may_lead(garden, position, action, next) and homeward.allows(next.places, turns - 1) {
          homeward.allows(position.places, turns)
        }
      }
    }
  } by {
    one_stride_at_most(garden, position, action, next)
  }
}
