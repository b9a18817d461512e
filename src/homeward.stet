// How far each statue is from home. No play can bring it there sooner, since it takes at most one
// stride in a turn.
part homeward_proofs

import ./forecast { Position, may_lead, might_win }
import ./gait { Gait }
import ./garden { Garden }
import ./grid { Cell }
import ./night { Action }

// For each statue, the fewest strides from a cell to its pedestal, if nobody is in the way.
pub type Homeward { strides: List<Map<Cell, Int>> }

pub fn Homeward.new(garden: Garden) -> Homeward {
  claim result.fits(garden)

  strides = garden.statues.map(statue => strides_to(garden, statue.figure.gait, statue.pedestal))
  Homeward { strides }
}

// Whether each statue is near enough to get home in that many turns.
pub fn Homeward.is_within(self, places: [Cell], turns: Int) -> Bool {
  claim if @allows(places, turns) { result }

  for index, place in places {
    needed = @strides[index].get(place) else return false
    if needed > turns { return false }
  }

  true
}

fn strides_to(garden: Garden, gait: Gait, home: Cell) -> Map<Cell, Int> {
  claim never_overcounts(garden, gait, home, result)

  var strides = Map.of_pairs([(home, 0)]), rim: List<Cell> = [home], count = 0
  while not rim.is_empty() {
    invariant strides.get(home) == 0
    invariant every _, needed in strides { needed <= count }
    invariant every to, needed in strides {
      (needed == count and rim.has(to)) or has_origins(garden, gait, strides, to, needed + 1)
    }

    count += 1
    origins = rim.flat_map(to => origins_of(garden, gait, to))
    prove every to in rim {
      every from: Cell {
        if could_stride(garden, gait, from, to) { origins.has(from) }
      }
    }

    rim = add_new(edit strides, origins, count)
  }

  strides
}

// Gives this count to each of the cells that has none yet, and returns those.
fn add_new(edit strides: Map<Cell, Int>, cells: [Cell], count: Int) -> List<Cell> {
  claim every cell: Cell {
    result.has(cell) == (cells.has(cell) and not (old strides).has(cell))
  }

  claim every cell: Cell {
    strides.get(cell) == if result.has(cell) { some(count) } else { (old strides).get(cell) }
  }

  added = Set.of(cells.filter(cell => not strides.has(cell))).keys()
  for cell in added { strides[cell] = count }
  added
}

fn origins_of(garden: Garden, gait: Gait, to: Cell) -> List<Cell> {
  claim every from: Cell { result.has(from) == could_stride(garden, gait, from, to) }

  if garden.ground(to) is not :lawn { return [] }
  gait.landings(to).filter(from => {
    gait.passes_over(from, to).all(cell => garden.ground(cell) is :lawn | :pool)
  })
}
