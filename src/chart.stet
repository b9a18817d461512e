// The gardener's map. It holds every arrangement of the statues that fits all that she has noticed.
// It keeps whole arrangements because statues get in each other's way, so finding one can place
// another.
import ./chase { choices }
import ./garden { Garden }
import ./grid { Cell }

// An arrangement has a cell for each statue, in the garden's order.
pub type Chart { pub readonly arrangements: Set<List<Cell>> }

pub fn Chart.new(places: List<Cell>) -> Chart { Chart { arrangements: Set.of([places]) } }

// The cells where a statue could be.
pub fn Chart.shade(self, index: Size) -> Set<Cell> {
  Set.of(@arrangements.map(places => places[index]))
}

// What she'd learn by examining these cells: the place of each statue that's in one of them.
pub fn found_in(cells: Set<Cell>, places: [Cell]) -> List<Cell?> {
  places.map(place => if cells.has(place) { some(place) } else { none })
}

pub fn Chart.note_found(edit self, cells: Set<Cell>, found: List<Cell?>) {
  @arrangements.retain(places => found_in(cells, places) == found)
}

// She'd have won if they were all home.
pub fn Chart.note_not_won(edit self, garden: Garden) {
  @arrangements.retain(places => not garden.are_all_home(places))
}

// Allows for each stride that one statue may have taken.
pub fn Chart.creep(edit self, garden: Garden, index: Size, gardener: Cell, watched: Set<Cell>) {
  claim every statues in old @arrangements {
    every to in choices(garden, statues, index, gardener, watched) {
      @arrangements.has(moved(statues, index, to))
    }
  }

  var after = Set<List<Cell>>()
  for statues in @arrangements {
    for to in choices(garden, statues, index, gardener, watched) {
      after.put(moved(statues, index, to))
    }
  }

  @arrangements = after
}

pub fn moved(places: [Cell], index: Size, to: Cell) -> List<Cell> {
  var after = copy places
  after[index] = to
  after
}
