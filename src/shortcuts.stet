// Rules out the easy ways to win a garden, even those that need luck.
import ./forecast { Forecast, Position, dusk_in, may_lead, might_win }
import ./garden { Garden }
import ./grid { Direction }
import ./homeward { Homeward, winners_are_near }
import ./night { Action }

pub const fewest_turns = 8

const without_turning: List<Action> = [
  :wait,
  :walk(:north),
  :walk(:east),
  :walk(:south),
  :walk(:west),
]

pub const all_actions: List<Action> =
  [Action.wait] + Direction.all.flat_map(direction => [Action.walk(direction), :face(direction)])

claim every action: Action {
  all_actions.has(action) and without_turning.has(action) == (action is not :face(_))
}

pub spec fn has_none(garden: Garden, par: Int, dawn: Int) -> Bool {
  not might_win(garden, dusk_in(garden), all_actions, 7)
    and not might_win(garden, dusk_in(garden), without_turning, par)
    and not might_win(garden, dusk_in(garden), [:wait], dawn)
}

// Whether it's certain that the garden can't be won in under `fewest_turns`, or within par without
// turning, or by waiting until dawn. It says no if it's in doubt.
pub fn are_ruled_out(garden: Garden, par: Size, dawn: Size) -> Bool {
  claim if result { has_none(garden, par, dawn) }

  homeward = Homeward(garden)
  proof winners_are_near(homeward, garden, all_actions, fewest_turns - 1)
  if homeward.is_within(dusk_in(garden).places, fewest_turns - 1) { return false }

  var search = Search { forecast: Forecast(garden), homeward }
  search.rules_out_win([:wait], dawn) and search.rules_out_win(without_turning, par)
}

// A search gives up once a turn leaves more than `max_positions`, since it's then quicker to grow
// another garden. A limit on time would give a slower machine different gardens.
type Search { forecast: Forecast, homeward: Homeward, max_positions: Size = 400 }

// Follows every row of these actions from dusk, with every way that the ties could fall.
fn Search.rules_out_win(edit self, actions: [Action], turns: Size) -> Bool {
  proved require @homeward.fits(@forecast.garden)

  claim if result {
    not might_win(@forecast.garden, dusk_in(@forecast.garden), actions, turns)
  }

  claim identical(@forecast.garden, old @forecast.garden)

  spec plot = @forecast.garden
  var positions = Set.of([dusk_in(@forecast.garden)])
  for turns_left in reverse 0..turns + 1 {
    invariant identical(@forecast.garden, plot)
    invariant if might_win(plot, dusk_in(plot), actions, turns) {
      turns_left > 0
        and any position in positions { might_win(plot, position, actions, turns_left - 1) }
    }

    proof winners_are_near(@homeward, plot, actions, turns_left)
    if positions.any(position => @forecast.garden.are_all_home(position.places)) { return false }
    positions.retain(position => @homeward.is_within(position.places, turns_left))
    if positions.size > @max_positions { return false }
    positions = @spread(positions, actions)
  }

  true
}

fn Search.spread(edit self, positions: Set<Position>, actions: [Action]) -> Set<Position> {
  claim identical(@forecast.garden, old @forecast.garden)
  claim every position in positions { has_sequels(@forecast.garden, position, actions, result) }

  var reached = Set<Position>()
  for position in positions {
    invariant every done in positions {
      _rest.has(done) or has_sequels(@forecast.garden, done, actions, reached)
    }

    spec earlier = reached
    for at, action in actions {
      invariant reached.has_all(earlier)
        and has_sequels(@forecast.garden, position, actions[..at], reached)

      reached.extend(@forecast.sequels(position, action))
    }
  }

  reached
}

spec fn has_sequels(
  garden: Garden,
  position: Position,
  actions: [Action],
  reached: Set<Position>,
) -> Bool {
  every action in actions {
    every next: Position {
      if may_lead(garden, position, action, next) { reached.has(next) }
    }
  }
}
