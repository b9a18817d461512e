// Cells and directions. x grows to the east, and y to the south.

pub data Cell { x: Int, y: Int }

pub table Direction | dx: Int | dy: Int {
  north             | 0       | -1
  east              | 1       | 0
  south             | 0       | 1
  west              | -1      | 0
}

pub fn Direction.opposite(self) -> Direction {
  match self {
    :north => :south
    :east => :west
    :south => :north
    :west => :east
  }
}

// The two directions at right angles to this one.
pub fn Direction.sides(self) -> [Direction; 2] {
  match self {
    :north | :south => [:east, :west]
    :east | :west => [:north, :south]
  }
}

pub fn Cell.next(self, direction: Direction) -> Cell {
  Cell { x: @x + direction.dx, y: @y + direction.dy }
}

pub fn Cell.squared_distance(self, other: Cell) -> Int {
  (@x - other.x).pow(2) + (@y - other.y).pow(2)
}

// Whether the two are the same cell, or touch at a side or a corner.
pub spec fn Cell.touches(self, other: Cell) -> Bool {
  -1 <= @x - other.x <= 1 and -1 <= @y - other.y <= 1
}

pub spec fn Cell.shares_a_side(self, other: Cell) -> Bool {
  (@x - other.x).abs() + (@y - other.y).abs() == 1
}

pub fn Cell.is_beside(self, other: Cell) -> Bool {
  claim result == @touches(other)

  (@x - other.x).abs() <= 1 and (@y - other.y).abs() <= 1
}
