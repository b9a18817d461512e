// A garden as it is at dusk, and the plan that it's read from.
import ./gait { Gait }
import ./grid { Cell, Direction }

pub type Ground = lawn | hedge | pool | lamp

pub table Figure | letter: Char | title: Str | gait: Gait {
  lion           | 'L'          | "Lion"     | :prowl
  cub            | 'C'          | "Cub"      | :prowl
  dancer         | 'D'          | "Dancer"   | :leap
  bishop         | 'B'          | "Bishop"   | :glide
}

pub data Statue { figure: Figure, start: Cell, pedestal: Cell }
pub data Gardener { cell: Cell, facing: Direction }

pub type Garden {
  pub readonly width: Size,
  pub readonly height: Size,
  pub readonly statues: List<Statue>,
  pub readonly entrance: Gardener,
  pub readonly lit_at_dusk: Set<Cell>,
  grounds: Map<Cell, Ground>,
}
  claim @has_room_for(@entrance.cell, @statues.map(statue => statue.start))

pub type BadPlan = ragged | unknown_mark(Char) | not_one_gardener | unpaired(Figure)

// Reads a plan, which has a mark for each cell. Spaces are ignored.
//
//     .  lawn      *  lit lamp       ^ > v <  the gardener, and which way she faces
//     #  hedge     !  unlit lamp     L C D B  a statue
//     ~  pool                        l c d b  its pedestal
pub fn Garden.parse(plan: Str) -> Garden {
  rows = plan.lines().map(line => line.replace(" ", "").char_list())
  width = rows.first()?.size else fail BadPlan.ragged
  if rows.any(row => row.size != width) { fail BadPlan.ragged }

  var marks = Map<Cell, Char>(), grounds = Map<Cell, Ground>()
  for y, row in rows {
    invariant every cell, noted in marks { grounds.get(cell) == ground_of(noted) }

    for x, mark in row {
      invariant every cell, noted in marks { grounds.get(cell) == ground_of(noted) }

      marks[Cell { x, y }] = mark
      grounds[Cell { x, y }] = ground_of(mark) else fail BadPlan.unknown_mark(mark)
    }
  }

  gardeners =
    marks.filter_map((cell, mark) => facing_of(mark).map(facing => Gardener { cell, facing }))
  [entrance] = gardeners else fail BadPlan.not_one_gardener
  lit_at_dusk = Set.of(cells_marked(marks, '*'))
  Garden { width, height: rows.size, statues: statues_in(marks), entrance, lit_at_dusk, grounds }
}

// All that lies outside the plan is hedge.
pub fn Garden.ground(self, cell: Cell) -> Ground { @grounds.get(cell) else :hedge }

pub fn Garden.cells(self) -> List<Cell> { @grounds.keys() }

// Whether the gardener and the statues are all on the lawn, and each in a different cell.
pub spec fn Garden.has_room_for(self, gardener: Cell, places: [Cell]) -> Bool {
  @ground(gardener) is :lawn and every index in 0..places.size {
    @ground(places[index]) is :lawn
      and places[index] != gardener
      and every other in 0..places.size { other == index or places[other] != places[index] }
  }
}

// Whether these places, in the order of `statues`, put each one on its own pedestal.
pub spec fn Garden.is_solved_by(self, places: [Cell]) -> Bool {
  places.size == @statues.size
    and every index in 0..places.size { places[index] == @statues[index].pedestal }
}

pub fn Garden.are_all_home(self, places: [Cell]) -> Bool {
  claim result == @is_solved_by(places)

  places == @statues.map(statue => statue.pedestal)
}

fn ground_of(mark: Char) -> Ground? {
  match mark {
    '#' => :hedge
    '~' => :pool
    '*' | '!' => :lamp
    _ if mark == '.' or facing_of(mark) is not none => :lawn
    _ if Figure.all.any(figure => figure.letter.lower_ascii() == mark.lower_ascii()) => :lawn
    else => none
  }
}

table facing_of(mark: Char) -> Direction? {
  '^'  => :north
  '>'  => :east
  'v'  => :south
  '<'  => :west
  else => none
}

fn statues_in(marks: Map<Cell, Char>) -> List<Statue> {
  claim if succeeds {
    every statue in result { marks.get(statue.start) == statue.figure.letter }
  }

  claim if succeeds {
    every later in 0..result.size {
      every earlier in 0..later { Int(result[earlier].figure) < Int(result[later].figure) }
    }
  }

  var statues = List<Statue>()
  for done, figure in Figure.all {
    invariant every statue in statues { Int(statue.figure) < done }

    match (cells_marked(marks, figure.letter), cells_marked(marks, figure.letter.lower_ascii())) {
      ([], []) => {}
      ([start], [pedestal]) => statues.push(Statue { figure, start, pedestal })
      else => fail BadPlan.unpaired(figure)
    }
  }

  statues
}

fn cells_marked(marks: Map<Cell, Char>, wanted: Char) -> List<Cell> {
  marks.keys().filter(cell => marks[cell] == wanted)
}
