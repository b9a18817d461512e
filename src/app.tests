import ./garden { Gardener }
import ./grid { Cell }
import ./samples

fn App.position(self) -> (Int, Gardener, Set<Cell>, Set<List<Cell>>) {
  (@night.turns_left, @night.gardener, @night.lit_lamps, @night.chart.arrangements)
}

test "undo takes back a turn, and the same move then has the same result" (seed: u32) {
  var app = App(seed)
  app.begin(levels.size - 1)
  for action in samples.actions_in(samples.solutions[levels.size - 1]) {
    before = app.position()
    app.act(action)
    after = app.position()
    app.undo()
    expect app.position() == before
    app.act(action)
    expect app.position() == after
  }
}

test "undo skips what took no time, and stops at dusk" {
  var app = App(0)
  app.act(:wait)
  app.begin(0)
  dusk = app.position()
  app.act(:wait)
  app.act(:walk(:east))
  expect app.last_effect == :blocked(:hedge)
  for _ in 0..each(1, 2) { app.undo() }
  expect app.position() == dusk
}

test "undo can't go back past the opening of a garden" {
  var app = App(0)
  for _ in 0..2 { app.act(:wait) }
  app.begin(each(0, 1))
  dusk = app.position()
  app.undo()
  expect app.position() == dusk
}

// Waits for dawn by the canal, where ties decide which cell the dancer ends in, and returns that.
fn App.dancer_at_dawn(edit self) -> Cell {
  while @night.outcome() is none { @act(:wait) }
  @night.shade(0).keys()[0]
}

const canal = 3

test "ties fall differently in each new night, and in each sitting" {
  var app = App(0), in_nights = Set<Cell>(), in_sittings = Set<Cell>()
  for seed in 0..16 {
    app.begin(canal)
    in_nights.add(app.dancer_at_dawn())

    var other = App(u32(seed))
    other.begin(canal)
    in_sittings.add(other.dancer_at_dawn())
  }

  expect in_nights.size > 1 and in_sittings.size > 1
}

test "undo doesn't change how the ties that she can't see will fall" (seed: u32, undone: u8) {
  var app = App(seed)
  app.begin(canal)
  first = app.dancer_at_dawn()
  for _ in 0..undone { app.undo() }
  expect app.dancer_at_dawn() == first
}

test "ties fall differently after each restart, even one at dusk" {
  var app = App(0), after_dawn = Set<Cell>(), after_dusk = Set<Cell>()
  app.begin(canal)
  for _ in 0..16 {
    after_dawn.add(app.dancer_at_dawn())
    app.restart()
  }

  for _ in 0..16 {
    app.restart()
    var played = copy app
    after_dusk.add(played.dancer_at_dawn())
  }

  expect after_dawn.size > 1 and after_dusk.size > 1
}

test "taking back a restart brings back the old night's ties" (seed: u32, waits: u8) {
  var app = App(seed)
  app.begin(canal)
  for _ in 0..=waits % 8 { app.act(:wait) }
  var unslipped = copy app
  app.restart()
  app.undo()
  expect app.dancer_at_dawn() == unslipped.dancer_at_dawn()
}

test "a garden is ticked only once it's won, and opening it after the end begins again" {
  var app = App(0)
  is_won = each(true, false)
  walk: Text = if is_won { samples.solutions[0] } else { ".".repeat(levels[0].turns) }
  for action in samples.actions_in(walk) {
    expect app.won_levels.is_empty()
    app.act(action)
  }

  expect app.night.outcome() == if is_won { :won } else { :too_late }
  app.open(0)
  expect app.night.turns_left == levels[0].turns and app.won_levels.has(0) == is_won
}
