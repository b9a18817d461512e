// Lays out a garden at random.
import random { Rng }
import ./garden { Figure }
import ./grid { Cell, Direction }

const width = 9
const height = 6

// A plan that has no pedestals yet. `figures` is in the order in which the statues move.
pub type Sketch { figures: List<Figure>, marks: Map<Cell, Char> = Map() }

pub fn Sketch.new(edit rng: Rng, figures: [Figure]) -> Sketch {
  var sketch = Sketch { figures: figures.sorted_by(figure => Int(figure)) }
  for _ in 0..4 + rng.below(3) { sketch.add_row('#', 2 + rng.below(3), edit rng) }

  (has_pool, has_lamp) = [(true, false), (false, true), (true, true)][rng.below(3)]
  if has_pool { sketch.add_row('~', 1 + rng.below(3), edit rng) }
  if has_lamp { sketch.add_one(['*', '!'][rng.below(2)], edit rng) }

  sketch.add_one(['^', '>', 'v', '<'][rng.below(4)], edit rng)
  for figure in figures { sketch.add_one(figure.letter, edit rng) }
  sketch
}

// The row is cut short where it meets the edge or another mark, but has at least one cell.
fn Sketch.add_row(edit self, mark: Char, length: Int, edit rng: Rng) {
  var cell = @any_bare_cell(edit rng)
  direction = Direction.all[rng.below(Direction.all.size)]
  for _ in 0..length {
    if not @is_bare(cell) { return }
    @marks[cell] = mark
    cell = cell.next(direction)
  }
}

fn Sketch.add_one(edit self, mark: Char, edit rng: Rng) {
  cell = @any_bare_cell(edit rng)
  @marks[cell] = mark
}

fn Sketch.any_bare_cell(self, edit rng: Rng) -> Cell {
  bare = @bare_cells()
  bare[rng.below(bare.size)]
}

// Whether it's lawn on which nobody starts.
pub fn Sketch.is_bare(self, cell: Cell) -> Bool {
  0 <= cell.x < width and 0 <= cell.y < height and not @marks.has(cell)
}

pub fn Sketch.bare_cells(self) -> List<Cell> { all_cells.filter(cell => @is_bare(cell)) }

const all_cells = List.filled_by(width * height, at => Cell { x: at % width, y: at / width })

// Takes a bare cell for each statue, in the garden's order.
pub fn Sketch.plan(self, pedestals: [Cell]) -> Text {
  var marks = copy @marks, plan = ""
  for index, figure in @figures { marks[pedestals[index]] = figure.letter.lower_ascii() }
  for cell in all_cells {
    plan.push_char(marks.get(cell) else '.')
    plan.push(if cell.x == width - 1 { '\n' } else { ' ' })
  }

  plan
}
