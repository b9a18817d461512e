// The gardener's map. It holds every arrangement of the statues that fits all that she has noticed.
// It keeps whole arrangements because statues get in each other's way, so finding one can place
// another.
import ./chase { choices }
import ./garden { Garden }
import ./grid { Cell }
import ./turn { Turn }

// An arrangement has a cell for each statue, in the garden's order.
pub type Chart { pub readonly arrangements: Set<List<Cell>> }

pub fn Chart.new(places: List<Cell>) -> Chart { Chart { arrangements: Set.of([places]) } }

// The cells where a statue could be.
pub fn Chart.shade(self, index: Size) -> Set<Cell> {
  Set.of(@arrangements.map(places => places[index]))
}

// Whether examining these cells would show the same statues in the same places, in both.
pub spec fn look_alike(cells: Set<Cell>, some_places: [Cell], others: [Cell]) -> Bool {
  others.size == some_places.size and every index in 0..others.size {
    if cells.has(some_places[index]) or cells.has(others[index]) {
      others[index] == some_places[index]
    }
  }
}

// What she'd learn by examining these cells: the place of each statue that's in one of them.
pub fn found_in(cells: Set<Cell>, places: [Cell]) -> List<Cell?> {
  places.map(place => if cells.has(place) { some(place) } else { none })
}

pub fn Chart.note_found(edit self, cells: Set<Cell>, found: List<Cell?>) {
  @arrangements.retain(places => found_in(cells, places) == found)
}

// She'd have won if they were all home.
pub fn Chart.note_not_won(edit self, garden: Garden) {
  claim every places: List<Cell> {
    @arrangements.has(places)
      == ((old @arrangements).has(places) and not garden.is_solved_by(places))
  }

  @arrangements.retain(places => not garden.are_all_home(places))
}

// Allows for each stride that one statue may have taken.
pub fn Chart.creep(edit self, garden: Garden, index: Size, gardener: Cell, watched: Set<Cell>) {
  claim every after: List<Cell> {
    @arrangements.has(after) == any before in old @arrangements {
      Turn { garden, gardener, watched }.moves_one(before, after, index)
    }
  }

  spec turn = Turn { garden, gardener, watched }
  var reached = Set<List<Cell>>()
  for statues in @arrangements {
    invariant every after: List<Cell> {
      reached.has(after)
        == any done in @arrangements { not _rest.has(done) and turn.moves_one(done, after, index) }
    }

    spec earlier = reached
    open = choices(garden, statues, index, gardener, watched)
    for at, to in open {
      invariant every after: List<Cell> {
        reached.has(after)
          == (earlier.has(after)
            or (turn.moves_one(statues, after, index) and open[..at].has(after[index])))
      }

      reached.put(moved(statues, index, to))
    }
  }

  @arrangements = reached
}

pub fn moved(places: [Cell], index: Size, to: Cell) -> List<Cell> {
  var after = copy places
  after[index] = to
  after
}
