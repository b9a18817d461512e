import ./plain
import ./samples
import ./tour

// Draws o where she sees directly, r where only by reflection, and - elsewhere.
fn seen_in(rows: [Str]) -> List<Text> {
  plot = Garden.parse(rows.join("\n"))
  sight = Sight(plot, plot.entrance, plot.lit_at_dusk)
  marks = plot.cells().map(cell => {
    if sight.direct.has(cell) { "o" } else if sight.reflected.has(cell) { "r" } else { "-" }
  })

  marks.chunks(plot.width).map(row => row.join(""))
}

test "her lantern shows three cells ahead, and nothing beside or behind her" {
  expect seen_in([".>.....", ".......", "......."]) == ["-oooo--", "--ooo--", "---o---"]
}

test "a hedge hides what's behind it, but not a cell that partly shows" {
  expect seen_in([">.#.", "...."]) == ["ooo-", "-ooo"]
}

test "she can't see between two hedges that touch at a corner" {
  expect seen_in([">#.", "#..", "..."]) == ["oo-", "---", "---"]
}

test "a lamp shows what's near it, if it's lit and she looks that way" {
  expect seen_in([">......*..."]) == ["oooo-ooooo-"]
  expect seen_in([">......!..."]) == ["oooo-------"]
  expect seen_in(["<......*..."]) == ["o----------"]
}

test "a lamp lights two cells each way, but not the corners of that square" {
  dark = "..........."
  expect seen_in([dark, dark, dark, ">......*...", dark, dark, dark]) == [
    "-----------",
    "--o---ooo--",
    "-ooo-ooooo-",
    "oooo-ooooo-",
    "-ooo-ooooo-",
    "--o---ooo--",
    "-----------",
  ]
}

test "a hedge stops lamplight" {
  expect seen_in([">.......", "########", "......*."])[0] == "oooo----"
}

test "a pool shows what's behind her, however dark" {
  expect seen_in(["....>.....~"]) == ["rrrroooorro"]
}

test "a pool shows what's round a hedge" {
  expect seen_in(["~~~~~~~", ".......", ">..#..."])[2].ends_with("r")
}

test "beams reach exactly the cells that single rays do" (seed: u32) {
  plot = samples.random_garden(seed)
  var reach = Reach {}
  reach.sweep(plot, plot.entrance.cell, plot.entrance.facing)
  rays = plain.reach(plot, plot.entrance.cell, plot.entrance.facing)
  expect reach.direct == rays.direct and reach.reflected == rays.reflected
}

fn expect_plain_sight(plot: Garden, gardener: Gardener, lit_lamps: Set<Cell>) {
  sight = Sight(plot, gardener, lit_lamps)
  view = plain.view(plot, gardener, lit_lamps)
  expect sight.direct == view.direct
  expect sight.reflected == view.reflected
  expect sight.lamplit == plain.lamplight(plot, lit_lamps)

  seen = view.direct.union(view.reflected)
  expect sight.watched() == seen
  expect plot.cells().all(cell => sight.sees(cell) == seen.has(cell))
}

fn cells_of(plot: Garden, ground: garden.Ground) -> List<Cell> {
  plot.cells().filter(cell => plot.ground(cell) == ground)
}

test "she sees just what the rays and the light allow, whichever lamps are lit" (seed: u32) {
  plot = samples.random_garden(seed)
  lamps = cells_of(plot, :lamp)
  for count in 0..=lamps.size {
    expect_plain_sight(plot, plot.entrance, Set.of(lamps[..count]))
  }
}

test "she sees just what the rays and the light allow, anywhere on the tour" (
  level: u8,
  place: u8,
  facing: Direction,
) {
  plot = tour.levels[level % tour.levels.size].begin(0).garden
  lawn = cells_of(plot, :lawn)
  gardener = Gardener { cell: lawn[place % lawn.size], facing }
  expect_plain_sight(plot, gardener, Set.of(cells_of(plot, :lamp)))
}
