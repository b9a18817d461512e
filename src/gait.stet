// The shapes of the statues' strides.
import ./grid { Cell }

pub type Gait =
  | prowl  // one cell north, east, south or west
  | leap   // a knight's move
  | glide  // one cell diagonally

const prowls = [(0, -1), (1, 0), (0, 1), (-1, 0)]
const leaps = [(1, -2), (2, -1), (2, 1), (1, 2), (-1, 2), (-2, 1), (-2, -1), (-1, -2)]
const glides = [(1, -1), (1, 1), (-1, 1), (-1, -1)]

// Where one stride could end, on an empty lawn.
pub fn Gait.landings(self, from: Cell) -> List<Cell> {
  offsets: [(Int, Int)] = match self {
    :prowl => prowls
    :leap => leaps
    :glide => glides
  }

  offsets.map(((dx, dy)) => Cell { x: from.x + dx, y: from.y + dy })
}

// The cells that a stride passes over, between its two ends.
pub fn Gait.passes_over(self, from: Cell, to: Cell) -> List<Cell> {
  if self is not :leap { return [] }
  if (to.x - from.x).abs() == 2 {
    x = (from.x + to.x) / 2
    [Cell { x, y: from.y }, Cell { x, y: to.y }]
  } else {
    y = (from.y + to.y) / 2
    [Cell { x: from.x, y }, Cell { x: to.x, y }]
  }
}
