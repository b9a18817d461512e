// The shapes of the statues' strides.
import ./grid { Cell }

pub type Gait =
  | prowl  // one cell north, east, south or west
  | leap   // a knight's move
  | glide  // one cell diagonally

const prowls = [(0, -1), (1, 0), (0, 1), (-1, 0)]
const leaps = [(1, -2), (2, -1), (2, 1), (1, 2), (-1, 2), (-2, 1), (-2, -1), (-1, -2)]
const glides = [(1, -1), (1, 1), (-1, 1), (-1, -1)]

pub spec fn Gait.joins(self, from: Cell, to: Cell) -> Bool {
  across = (to.x - from.x).abs()
  down = (to.y - from.y).abs()
  match self {
    :prowl => across + down == 1
    :leap => (across == 1 and down == 2) or (across == 2 and down == 1)
    :glide => across == 1 and down == 1
  }
}

pub spec fn Gait.crosses(self, from: Cell, to: Cell, cell: Cell) -> Bool {
  self is :leap and cell.touches(from) and cell.touches(to)
}

// A glide brushes the two cells that share a side with both of its ends.
pub spec fn Gait.brushes(self, from: Cell, to: Cell, cell: Cell) -> Bool {
  self is :glide and cell.shares_a_side(from) and cell.shares_a_side(to)
}

// Where one stride could end, on an empty lawn.
pub fn Gait.landings(self, from: Cell) -> List<Cell> {
  claim every to: Cell { result.has(to) == @joins(from, to) }

  offsets: [(Int, Int)] = match self {
    :prowl => prowls
    :leap => leaps
    :glide => glides
  }

  offsets.map(((dx, dy)) => Cell { x: from.x + dx, y: from.y + dy })
}

// The cells that a stride passes over, between its two ends.
pub fn Gait.passes_over(self, from: Cell, to: Cell) -> List<Cell> {
  claim if @joins(from, to) {
    every cell: Cell { result.has(cell) == @crosses(from, to, cell) }
  }

  if self is not :leap { return [] }
  if (to.x - from.x).abs() == 2 {
    x = (from.x + to.x) / 2
    [Cell { x, y: from.y }, Cell { x, y: to.y }]
  } else {
    y = (from.y + to.y) / 2
    [Cell { x: from.x, y }, Cell { x: to.x, y }]
  }
}

// The cells whose corners a stride cuts. Nothing in them is in its way.
pub fn Gait.corners_cut(self, from: Cell, to: Cell) -> List<Cell> {
  claim if @joins(from, to) {
    every cell: Cell { result.has(cell) == @brushes(from, to, cell) }
  }

  if self is not :glide { return [] }
  [Cell { x: to.x, y: from.y }, Cell { x: from.x, y: to.y }]
}
