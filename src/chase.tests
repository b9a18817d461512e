import ./plain
import ./samples

// The choices of the plan's first statue, as sorted (x, y) pairs.
fn choices_in(rows: [Str], watched: [(Int, Int)] = []) -> List<(Int, Int)> {
  plot = Garden.parse(rows.join("\n"))
  statues = plot.statues.map(statue => statue.start)
  chase = Chase {
    garden: plot,
    gait: plot.statues[0].figure.gait,
    gardener: plot.entrance.cell,
    statues,
  }

  cells = Set.of(watched.map(((x, y)) => Cell { x, y }))
  chase.choices(statues[0], cells).map(cell => (cell.x, cell.y)).sorted()
}

test "a lion steps straight, either way if two routes tie" {
  expect choices_in(["L...>", "l...."]) == [(1, 0)]
  expect choices_in(["L..", "...", "l.>"]) == [(0, 1), (1, 0)]
}

test "a lion walks away from her if that's the way round a hedge" {
  expect choices_in([".L#.>", ".##..", "l...."]) == [(0, 0)]
}

test "a lion goes round another statue" { expect choices_in(["LB..>", "lb..."]) == [(0, 1)] }

test "a bishop steps diagonally, even between two hedges" {
  expect choices_in(["B#..>", "#...b"]) == [(1, 1)]
}

test "a bishop slips between lamps, pools and statues that she doesn't see" {
  mark = each("!", "*", "~")
  expect choices_in(["B{mark}..>", "{mark}...b"]) == [(1, 1)]

  plot = Garden.parse("BL..>\nC.lcb")
  statues = plot.statues.map(statue => statue.start)
  expect choices(plot, statues, 2, plot.entrance.cell, Set()) == [Cell { x: 1, y: 1 }]
}

test "a bishop doesn't brush a watched lawn, pool or lamp, on either side" {
  mark = each(".", "~", "!", "*")
  (top, bottom) = ("B{mark}..>", "{mark}...b")
  expect choices_in([top, bottom], watched: [each((1, 0), (0, 1))]) == [(0, 0)]
  expect choices_in([top, bottom], watched: [(1, 0), (0, 1)]) == [(0, 0)]
}

test "watched hedges hide a bishop who brushes them" {
  expect choices_in(["B#..>", "#...b"], watched: [(1, 0), (0, 1)]) == [(1, 1)]
}

test "a bishop takes a tied route that brushes nothing watched, but never a longer one" {
  rows = [".....", ".B..>", "b...."]
  expect choices_in(rows, watched: [(1, 0)]) == [(2, 2)]
  expect choices_in(rows, watched: [(2, 1)]) == [(1, 1)]
}

test "a dancer leaps water and statues, but not hedges or lamps" {
  expect choices_in(["D~.>", "d~.."]) == [(2, 1)]
  expect choices_in(["DB.>", "db.."]) == [(2, 1)]
  expect choices_in(["D..>", each("d#..", "d!..")]) == [(0, 0)]
}

test "a statue stays if it's beside her, or has no route" {
  expect choices_in(["L.", "l>"]) == [(0, 0)]
  expect choices_in(["L.l#>"]) == [(0, 0)]
}

test "a statue doesn't move from, over or into a watched cell" {
  expect choices_in(["D..>", "d..."], watched: [each((0, 0), (1, 0), (1, 1), (2, 1))]) == [(0, 0)]
}

test "a statue takes a tied route that's unseen, but never a longer one" {
  expect choices_in(["L..", "...", "l.>"], watched: [(1, 0)]) == [(0, 1)]
  expect choices_in(["L...>", "l...."], watched: [(1, 0)]) == [(0, 0)]
}

test "an unseen statue's choices are all the strides that bring it one stride nearer" (seed: u32) {
  plot = samples.random_garden(seed)
  statues = plot.statues.map(statue => statue.start)
  for index in 0..statues.size {
    expect Set.of(choices(plot, statues, index, plot.entrance.cell, Set()))
      == Set.of(plain.choices(plot, statues, index, plot.entrance.cell, Set()))
  }
}
