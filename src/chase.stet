// How one statue follows the gardener.
import ./gait { Gait }
import ./garden { Garden }
import ./grid { Cell }

pub data Chase {
  garden: read Garden,
  gait: Gait,
  gardener: Cell,
  statues: [Cell],  // where all of them stand
}

// Where the garden's statue number `index` may be after its turn.
pub fn choices(
  garden: Garden,
  statues: [Cell],
  index: Size,
  gardener: Cell,
  watched: Set<Cell>,
) -> List<Cell> {
  gait = garden.statues[index].figure.gait
  Chase { garden, gait, gardener, statues }.choices(statues[index], watched)
}

// Where the statue at `from` may be after its turn. There's a choice only if routes tie.
pub fn Chase.choices(self, from: Cell, watched: Set<Cell>) -> List<Cell> {
  claim not result.is_empty()

  // It never moves from, over or into a watched cell, and it lands on free lawn.
  claim every to in result {
    to == from
      or (@is_free(to)
        and not watched.has(from)
        and not watched.has(to)
        and every cell in @gait.passes_over(from, to) { not watched.has(cell) })
  }

  if watched.has(from) { return [from] }
  unseen = @first_strides(from).filter(to => {
    not watched.has(to) and not @gait.passes_over(from, to).any(cell => watched.has(cell))
  })

  if unseen.is_empty() { [from] } else { unseen }
}

// The first cell of each shortest route to her side. It's empty if the statue is already there, or
// has no route.
fn Chase.first_strides(self, from: Cell) -> List<Cell> {
  if from.is_beside(@gardener) { return [] }
  landings = @gait.landings(from).filter(to => @can_land(from, to))

  // The search spreads out from her, a stride at a time, until it meets one of those landings.
  var rim = @garden.cells().filter(cell => cell.is_beside(@gardener) and @is_free(cell))
  var reached = Set.of(rim)
  while not rim.is_empty() {
    nearest = landings.filter(to => reached.has(to))
    if not nearest.is_empty() { return nearest }
    rim = @spread(rim, edit reached)
  }

  []
}

// Adds the free cells that are one stride from the rim to `reached`, and returns those that are
// new.
fn Chase.spread(self, rim: [Cell], edit reached: Set<Cell>) -> List<Cell> {
  var added = List<Cell>()
  for to in rim {
    for from in @gait.landings(to) {
      if not reached.has(from) and @is_free(from) and @can_land(from, to) {
        reached.add(from)
        added.push(from)
      }
    }
  }

  added
}

// A leap clears a pool or a statue, but hedges and lamps are too tall.
fn Chase.can_land(self, from: Cell, to: Cell) -> Bool {
  @is_free(to) and @gait.passes_over(from, to).all(cell => @garden.ground(cell) is :lawn | :pool)
}

fn Chase.is_free(self, cell: Cell) -> Bool {
  @garden.ground(cell) is :lawn and cell != @gardener and not @statues.has(cell)
}
