// Where her moves could lead, over all the ways that ties could fall. A night follows one way only.
part forecast_terms

import ./chart { Chart }
import ./garden { Garden, Gardener }
import ./grid { Cell }
import ./night { Action }
import ./sight { Sight }
import ./turn { Turn, spread_goes_on }

// All that decides what she sees.
pub data Stance { gardener: Gardener, lit_lamps: List<Cell> }

// All that decides what can happen next, apart from the coming of dawn.
pub data Position { stance: Stance, places: List<Cell> }

pub fn dusk_in(garden: Garden) -> Position {
  Position {
    stance: Stance { gardener: garden.entrance, lit_lamps: garden.lit_at_dusk.keys() },
    places: garden.statues.map(statue => statue.start),
  }
}

pub type Forecast {
  pub readonly garden: Garden,
  views: Map<Stance, Set<Cell>> = Map(),  // a cache, since many positions share a stance
}
  claim every stance, watched in @views { identical(watched, watched_from(@garden, stance)) }

pub fn Forecast.new(garden: Garden) -> Forecast { Forecast { garden } }

// Each position that the action could lead to. There are none if it takes no turn.
pub fn Forecast.sequels(edit self, position: Position, action: Action) -> List<Position> {
  claim every next: Position {
    result.has(next) == may_lead(@garden, position, action, next)
  }

  claim identical(@garden, old @garden)

  stance = stance_after(@garden, position, action) else return []
  if not @views.has(stance) { @views[stance] = watched_from(@garden, stance) }

  creeps(@garden, position.places, stance.gardener.cell, @views[stance])
    .map(places => Position { stance, places })
}

// Where the action could lead from any of these. It's none if, in one of them, it takes no turn.
pub fn Forecast.advance(edit self, positions: Set<Position>, action: Action) -> Set<Position>? {
  claim identical(@garden, old @garden)
  claim if result is some(reached) {
    every position in positions { leads_into(@garden, position, action, reached) }
  }

  var reached = Set<Position>()
  for position in positions {
    invariant identical(@garden, old @garden)
    invariant every done in positions {
      _rest.has(done) or leads_into(@garden, done, action, reached)
    }

    sequels = @sequels(position, action)
    if sequels.is_empty() { return none }
    prove sequels.has(sequels[0])
    reached.extend(sequels)
  }

  reached
}

// Whether, however the ties fall, each move takes a turn and just the last one wins.
pub fn is_winning_walk(garden: Garden, walk: [Action]) -> Bool {
  claim if result { surely_wins(garden, dusk_in(garden), walk) }

  var forecast = Forecast(garden), positions = Set.of([dusk_in(garden)])
  for at, action in walk {
    invariant if every position in positions { surely_wins(garden, position, walk[at..]) } {
      surely_wins(garden, dusk_in(garden), walk)
    }

    if positions.any(position => garden.are_all_home(position.places)) { return false }
    positions = forecast.advance(positions, action) else return false
  }

  positions.all(position => garden.are_all_home(position.places))
}

fn stance_after(garden: Garden, position: Position, action: Action) -> Stance? {
  var stance = position.stance
  match action {
    :wait => {}
    :face(direction) if direction == stance.gardener.facing => return none
    :face(direction) => stance.gardener.facing = direction
    :walk(direction) => {
      to = stance.gardener.cell.next(direction)
      match garden.ground(to) {
        :lamp if stance.lit_lamps.has(to) => stance.lit_lamps.retain(lamp => lamp != to)
        :lamp => stance.lit_lamps.push(to)
        :lawn if not position.places.has(to) => stance.gardener.cell = to
        :lawn | :hedge | :pool => return none
      }
    }
  }

  stance
}

fn watched_from(garden: Garden, stance: Stance) -> Set<Cell> {
  Sight(garden, stance.gardener, Set.of(stance.lit_lamps)).watched()
}

// Each arrangement that the statues' half of a turn could leave.
fn creeps(
  garden: Garden,
  places: List<Cell>,
  gardener: Cell,
  watched: Set<Cell>,
) -> List<List<Cell>> {
  claim every after: List<Cell> {
    result.has(after) == Turn { garden, gardener, watched }.leads(places, after)
  }

  var chart = Chart(places)
  spec rule = Turn { garden, gardener, watched }
  spec starts = chart.arrangements
  for index in 0..places.size {
    invariant rule.spreads(starts, chart.arrangements, index)

    spec reached = chart.arrangements
    chart.creep(garden, index, gardener, watched)
    proof spread_goes_on(rule, starts, reached, chart.arrangements, index)
  }

  chart.arrangements.keys()
}
