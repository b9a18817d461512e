import ./notation { actions_for }
import ./plain { World }

test "gardens up to 99 have two statues, the rest have three, and dawn is twice par" {
  (number, statues) = each((11, 2), (99, 2), (100, 3), (437, 3), (999, 3))
  level = grow(number)
  expect garden_of(level.plan).statues.size == statues
  expect 8 <= level.par() <= 16 and level.turns == 2 * level.par()
}

test "all four figures appear among gardens 11 to 20" {
  statues =
    List.filled_by(10, at => 11 + at).flat_map(number => garden_of(grow(number).plan).statues)
  expect Set.of(statues.map(statue => statue.figure)).size == 4
}

test "a number gives the same garden and walk, whatever was grown before" {
  first = grow(437)
  expect grow(12).plan != first.plan and grow(437) == first
}

test "by the plain rules too, each move of a walk takes a turn and the last one wins" {
  level = grow(each(11, 12, 13, 14, 100, 437, 999))
  plot = garden_of(level.plan)
  var worlds: List<World> = [World.at_dusk(plot, level.turns)]
  for action in level.walk {
    var after = Map<List<Cell>, World>()
    for edit world in worlds {
      expect world.move_gardener(action).1
      for places in world.creeps(world.watched()) { after[places] = World { ..world, places } }
    }

    worlds = after.values()
  }

  expect not worlds.is_empty() and worlds.all(world => world.outcome() == :won)
}

// Unlike the search for shortcuts, this skips no position and never gives up.
fn could_win(plot: Garden, keys: Str, turns: Size) -> Bool {
  actions = actions_for(keys)
  var forecast = Forecast(plot), latest: List<Position> = [dusk_in(plot)], met = Set.of(latest)
  for _ in 0..turns {
    next = latest.flat_map(from => actions.flat_map(action => forecast.sequels(from, action)))
    latest = Set.of(next).difference(met).keys()
    met.extend(latest)
  }

  met.any(position => plot.are_all_home(position.places))
}

test "trying every row of moves finds no shortcut" {
  level = grow(each(11, 12, 13, 14, 100, 437))
  plot = garden_of(level.plan)
  expect not could_win(plot, "hjklwasd.", 7)
  expect not could_win(plot, "hjkl.", level.par())
  expect not could_win(plot, ".", level.turns)
}

test "trying every row of moves does find a win in the tour" {
  expect could_win(garden_of(tour.numbered(2).plan), "hjkl.", 9)
}
