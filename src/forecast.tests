import ./notation { actions_for }
import ./night { Night }
import ./plain { World }
import ./samples
import ./tour

test "the sequels are just those that the plain rules allow" (seed: u32, actions: [Action; 8]) {
  plot = samples.random_garden(seed)
  var forecast = Forecast(plot), position = dusk_in(plot)
  var world = World.at_dusk(plot, 99)
  for action in actions {
    if world.outcome() is not none { break }
    sequels = forecast.sequels(position, action)
    (_, takes_a_turn) = world.move_gardener(action)
    expect sequels.is_empty() == not takes_a_turn
    if not takes_a_turn { continue }

    expect Set.of(sequels.map(sequel => sequel.places)) == world.creeps(world.watched())
    for sequel in sequels {
      expect sequel.stance.gardener == world.gardener
      expect Set.of(sequel.stance.lit_lamps) == world.lit_lamps
    }

    position = sequels[seed % sequels.size]
    world.places = position.places
  }
}

test "a real night never leaves the forecast" (seed: u32, actions: [Action; 10]) {
  plot = samples.random_garden(seed)
  var real = Night(plot, 99, seed), forecast = Forecast(plot)
  var positions = Set.of([dusk_in(plot)])
  for action in actions {
    if not real.act(action).takes_a_turn() { continue }
    positions = Set.of(positions.keys().flat_map(position => forecast.sequels(position, action)))
    expect Set.of(positions.map(position => position.places)).has_all(real.chart.arrangements)
  }
}

test "each walk of the tour is a winning walk" {
  level = tour.levels[each(0..tour.levels.size)]
  expect is_winning_walk(level.begin(0).garden, level.walk)
}

fn wins(rows: [Str], keys: Str) -> Bool {
  is_winning_walk(Garden.parse(rows.join("\n")), actions_for(keys))
}

test "a winning walk doesn't stop short, go on after the win, or have a move that takes no turn" {
  expect wins(["L.l>"], "..")
  expect not wins(["L.l>"], each("", ".", "...", "d..", ".l."))
}

test "a walk that needs luck isn't a winning walk" {
  expect not wins(["Ll.", "...", "..>"], ".")
  expect wins(["Ll.", "#..", "..>"], ".")
}

test "a lamp holds a far statue only while it's lit" {
  expect wins(["....!#", ">...lL"], ".")
  expect not wins(["....*#", ">...lL"], ".")
}

test "a move can't be counted on if a tie may have put a statue in her way" {
  plot = Garden.parse("L..\n.#.\n..v\nl..")
  var forecast = Forecast(plot), positions = Set.of([dusk_in(plot)])
  for _ in 0..3 {
    positions = forecast.advance(positions, :wait) else panic("she can wait")
  }

  expect positions.any(position => not forecast.sequels(position, :walk(:north)).is_empty())
  expect forecast.advance(positions, :walk(:north)) is none
}
