// How far each statue is from home. No play can bring it there sooner, since it takes at most one
// stride in a turn.
import ./gait { Gait }
import ./garden { Garden }
import ./grid { Cell }

// For each statue, the fewest strides from a cell to its pedestal, if nobody is in the way.
pub type Homeward { strides: List<Map<Cell, Int>> }

pub fn Homeward.new(garden: Garden) -> Homeward {
  strides = garden.statues.map(statue => strides_to(garden, statue.figure.gait, statue.pedestal))
  Homeward { strides }
}

// Whether each statue is near enough to get home in that many turns.
pub fn Homeward.is_within(self, places: [Cell], turns: Int) -> Bool {
  for index, place in places {
    needed = @strides[index].get(place) else return false
    if needed > turns { return false }
  }

  true
}

fn strides_to(garden: Garden, gait: Gait, home: Cell) -> Map<Cell, Int> {
  var strides = Map.of_pairs([(home, 0)]), rim: List<Cell> = [home], count = 0
  while not rim.is_empty() {
    count += 1
    origins = rim.flat_map(to => origins_of(garden, gait, to))
    rim = Set.of(origins.filter(from => not strides.has(from))).keys()
    for from in rim { strides[from] = count }
  }

  strides
}

fn origins_of(garden: Garden, gait: Gait, to: Cell) -> List<Cell> {
  gait.landings(to).filter(from => {
    garden.ground(from) is :lawn
      and gait.passes_over(from, to).all(cell => garden.ground(cell) is :lawn | :pool)
  })
}
