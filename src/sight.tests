import ./samples

// Draws o where she sees directly, r where only by reflection, and - elsewhere.
fn seen_in(rows: [Str]) -> List<Text> {
  plot = Garden.parse(rows.join("\n"))
  sight = Sight(plot, plot.entrance, plot.lit_at_dusk)
  marks = plot.cells().map(cell => {
    if sight.direct.has(cell) { "o" } else if sight.reflected.has(cell) { "r" } else { "-" }
  })

  marks.chunks(plot.width).map(row => row.join(""))
}

test "her lantern shows three cells ahead, and nothing beside or behind her" {
  expect seen_in([".>.....", ".......", "......."]) == ["-oooo--", "--ooo--", "---o---"]
}

test "a hedge hides what's behind it, but not a cell that partly shows" {
  expect seen_in([">.#.", "...."]) == ["ooo-", "-ooo"]
}

test "she can't see between two hedges that touch at a corner" {
  expect seen_in([">#.", "#..", "..."]) == ["oo-", "---", "---"]
}

test "a lamp shows what's near it, if it's lit and she looks that way" {
  expect seen_in([">......*..."]) == ["oooo-ooooo-"]
  expect seen_in([">......!..."]) == ["oooo-------"]
  expect seen_in(["<......*..."]) == ["o----------"]
}

test "a hedge stops lamplight" {
  expect seen_in([">.......", "########", "......*."])[0] == "oooo----"
}

test "a pool shows what's behind her, however dark" {
  expect seen_in(["....>.....~"]) == ["rrrroooorro"]
}

test "a pool shows what's round a hedge" {
  expect seen_in(["~~~~~~~", ".......", ">..#..."])[2].ends_with("r")
}

// A plain version, which follows a fan of single rays, each from one grid line to the next.
fn reach_by_rays(plot: Garden) -> Reach {
  var reach = Reach {}
  facing = plot.entrance.facing
  for ray in -600..600 {
    // The odd offset keeps every ray off every corner.
    slope = (F64(ray) + 0.4142135) / 600.0
    (dx, dy) = if facing.dx == 0 { (slope, F64(facing.dy)) } else { (F64(facing.dx), slope) }
    cast(plot, edit reach, plot.entrance.cell, (dx, dy), (0.5 / dx.abs(), 0.5 / dy.abs()), false)
  }

  reach
}

// `due` is when the ray next meets an upright line and a level one.
fn cast(
  plot: Garden,
  edit reach: Reach,
  cell: Cell,
  speed: (F64, F64),
  due: (F64, F64),
  has_bounced: Bool,
) {
  if has_bounced { reach.reflected.add(cell) } else { reach.direct.add(cell) }
  if plot.ground(cell) == :hedge { return }

  (dx, dy) = speed
  (next, later, mirrored) = if due.0 < due.1 {
    (cell.next(if dx > 0.0 { :east } else { :west }), (due.0 + 1.0 / dx.abs(), due.1), (-dx, dy))
  } else {
    (cell.next(if dy > 0.0 { :south } else { :north }), (due.0, due.1 + 1.0 / dy.abs()), (dx, -dy))
  }

  cast(plot, edit reach, next, speed, later, has_bounced)
  if not has_bounced and plot.ground(next) == :pool and plot.ground(cell) != :pool {
    cast(plot, edit reach, cell, mirrored, later, true)
  }
}

test "beams reach exactly the cells that single rays do" (seed: u32) {
  plot = samples.random_garden(seed)
  var reach = Reach {}
  reach.sweep(plot, plot.entrance.cell, plot.entrance.facing)
  expect reach == reach_by_rays(plot)
}
