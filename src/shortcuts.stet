// Rules out the easy ways to win a garden, even those that need luck.
import ./forecast { Forecast, Position, dusk_in }
import ./garden { Garden }
import ./homeward { Homeward }
import ./night { Action }

pub const fewest_turns = 8

const without_turning: List<Action> = [
  :wait,
  :walk(:north),
  :walk(:east),
  :walk(:south),
  :walk(:west),
]

// Whether it's certain that the garden can't be won in under `fewest_turns`, or within par without
// turning, or by waiting until dawn. It says no if it's in doubt.
pub fn are_ruled_out(garden: Garden, par: Size, dawn: Size) -> Bool {
  homeward = Homeward(garden)
  if homeward.is_within(dusk_in(garden).places, fewest_turns - 1) { return false }

  var search = Search { forecast: Forecast(garden), homeward }
  search.rules_out_win([:wait], dawn) and search.rules_out_win(without_turning, par)
}

// A search gives up once a turn leaves more than `max_positions`, since it's then quicker to grow
// another garden. A limit on time would give a slower machine different gardens.
type Search { forecast: Forecast, homeward: Homeward, max_positions: Size = 400 }

// Follows every row of these actions from dusk, with every way that the ties could fall.
fn Search.rules_out_win(edit self, actions: [Action], turns: Size) -> Bool {
  var positions = Set.of([dusk_in(@forecast.garden)])
  for turns_left in reverse 0..turns + 1 {
    if positions.any(position => @forecast.garden.are_all_home(position.places)) { return false }
    positions.retain(position => @homeward.is_within(position.places, turns_left))
    if positions.size > @max_positions { return false }
    positions = @spread(positions, actions)
  }

  true
}

fn Search.spread(edit self, positions: Set<Position>, actions: [Action]) -> Set<Position> {
  var reached = Set<Position>()
  for position in positions {
    for action in actions { reached.extend(@forecast.sequels(position, action)) }
  }

  reached
}
