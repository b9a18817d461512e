import ./garden { Gardener }
import ./grid { Cell }
import ./samples

fn App.position(self) -> (Int, Gardener, Set<Cell>, Set<List<Cell>>) {
  (@night.turns_left, @night.gardener, @night.lit_lamps, @night.chart.arrangements)
}

test "undo takes back a turn, and the same move then has the same result" (seed: u32) {
  var app = App(seed)
  app.begin(levels.size - 1)
  for action in samples.actions_in(samples.solutions[levels.size - 1]) {
    before = app.position()
    app.act(action)
    after = app.position()
    app.undo()
    expect app.position() == before
    app.act(action)
    expect app.position() == after
  }
}

test "undo skips what took no time, and stops at dusk" {
  var app = App(0)
  app.act(:wait)
  app.begin(0)
  dusk = app.position()
  app.act(:wait)
  app.act(:walk(:east))
  expect app.last_effect == :blocked(:hedge)
  for _ in 0..each(1, 2) { app.undo() }
  expect app.position() == dusk
}
