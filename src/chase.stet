// How one statue follows the gardener.
part chase_proofs

import ./gait { Gait }
import ./garden { Garden }
import ./grid { Cell }

pub data Chase {
  garden: read Garden,
  gait: Gait,
  gardener: Cell,
  statues: [Cell],  // where all of them stand
}

// The rule for one statue's turn. It takes one stride in its own gait, unseen, along a shortest
// route. It stays where it is only if there's no such stride.
pub spec fn may_go(
  garden: Garden,
  statues: [Cell],
  index: Int,
  gardener: Cell,
  watched: Set<Cell>,
  to: Cell,
) -> Bool {
  if not (0 <= index < statues.size and index < garden.statues.size) { return false }
  chase = Chase { garden, gait: garden.statues[index].figure.gait, gardener, statues }
  from = statues[index]
  if any step: Cell { chase.advances_unseen(from, step, watched) } {
    chase.advances_unseen(from, to, watched)
  } else {
    to == from
  }
}

// Where the garden's statue number `index` may be after its turn.
pub fn choices(
  garden: Garden,
  statues: [Cell],
  index: Size,
  gardener: Cell,
  watched: Set<Cell>,
) -> List<Cell> {
  claim every to: Cell {
    result.has(to) == may_go(garden, statues, index, gardener, watched, to)
  }

  gait = garden.statues[index].figure.gait
  Chase { garden, gait, gardener, statues }.choices(statues[index], watched)
}

// Where the statue at `from` may be after its turn. There's a choice only if routes tie.
pub fn Chase.choices(self, from: Cell, watched: Set<Cell>) -> List<Cell> {
  claim not result.is_empty()

  // No part of it is seen to move, and it lands on free lawn.
  claim every to in result {
    to == from or (@is_vacant(to) and @goes_unseen(from, to, watched))
  }

  // It moves only along a shortest route, and it has to if it can do that unseen.
  claim every to in result { to == from or @begins_shortest_route(from, to) }
  claim every to: Cell {
    if @begins_shortest_route(from, to) and @goes_unseen(from, to, watched) {
      result.has(to) and not result.has(from)
    }
  }

  if watched.has(from) { return [from] }
  unseen = @first_strides(from).filter(to => not @comes_into_view(from, to, watched))
  if unseen.is_empty() { [from] } else { unseen }
}

// A hedge hides a bishop who brushes it, even if she sees the hedge.
fn Chase.comes_into_view(self, from: Cell, to: Cell, watched: Set<Cell>) -> Bool {
  claim if @gait.joins(from, to) and not watched.has(from) {
    result == not @goes_unseen(from, to, watched)
  }

  watched.has(to)
    or @gait.passes_over(from, to).any(cell => watched.has(cell))
    or @gait.corners_cut(from, to).any(cell => watched.has(cell) and @garden.ground(cell) != :hedge)
}

// The first cell of each shortest route to her side. It's empty if the statue is already there, or
// has no route.
fn Chase.first_strides(self, from: Cell) -> List<Cell> {
  claim every to: Cell { result.has(to) == @begins_shortest_route(from, to) }

  if from.is_beside(@gardener) { return [] }
  landings = @gait.landings(from).filter(to => @can_land(from, to))
  prove every to: Cell { landings.has(to) == @can_stride(from, to) }

  // The search spreads out from her, a stride at a time, until it meets one of those landings.
  var rim = @garden.cells().filter(cell => cell.is_beside(@gardener) and @is_free(cell))
  var reached = Set.of(rim)
  var strides = 0  // Only the proof reads this, but its lemmas need a count that fits an Int.
  while not rim.is_empty() {
    invariant strides >= 0 and not @arrives_within(from, strides)
    invariant @has_searched(strides, reached, rim)

    proof nearest_landings(self, from, strides, reached, rim)
    nearest = landings.filter(to => reached.has(to))
    prove every to: Cell {
      nearest.has(to) == (@can_stride(from, to) and reached.has(to))
    }

    prove if not nearest.is_empty() {
      nearest.has(nearest[0]) and @arrives_within(from, strides + 1)
    }

    if not nearest.is_empty() { return nearest }
    spec old_rim = rim
    spec old_reached = reached
    rim = @spread(rim, edit reached)
    proof search_goes_on(self, strides, old_reached, old_rim, reached, rim)
    strides += 1
  }

  proof no_route(self, from, strides, reached)
  []
}

// Adds the free cells that are one stride from the rim to `reached`, and returns those that are
// new.
fn Chase.spread(self, rim: [Cell], edit reached: Set<Cell>) -> List<Cell> {
  claim @spreads(old reached, rim, reached, result)

  var added = List<Cell>()
  for to in rim {
    found = @new_origins(to, reached)
    reached.extend(found)
    added.extend(found)
  }

  added
}

fn Chase.new_origins(self, to: Cell, reached: Set<Cell>) -> List<Cell> {
  claim every from: Cell {
    result.has(from) == (not reached.has(from) and @is_vacant(from) and @can_stride(from, to))
  }

  @gait.landings(to)
    .filter(from => not reached.has(from) and @is_free(from) and @can_land(from, to))
}

// A leap clears a pool or a statue, but hedges and lamps are too tall.
fn Chase.can_land(self, from: Cell, to: Cell) -> Bool {
  claim if @gait.joins(from, to) { result == @can_stride(from, to) }

  @is_free(to) and @gait.passes_over(from, to).all(cell => @garden.ground(cell) is :lawn | :pool)
}

fn Chase.is_free(self, cell: Cell) -> Bool {
  claim result == @is_vacant(cell)

  @garden.ground(cell) is :lawn and cell != @gardener and not @statues.has(cell)
}
