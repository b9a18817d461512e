import ./notation { actions_for }
import ./plain { World }
import ./samples
import ./tour

fn night_in(rows: [Str], turns: Size = 99, seed: u32 = 0) -> Night {
  Night(Garden.parse(rows.join("\n")), turns, seed)
}

test "a lion is frozen while she looks, and follows once she turns away" {
  var night = night_in(["lL..<"])
  expect night.act(:wait) == :waited and night.places[0].x == 1
  expect night.act(:face(:east)) == :turned and night.places[0].x == 2
}

test "a statue in the dark comes as far as the edge of her light" {
  var night = night_in(["L......l<"])
  for _ in 0..9 { _ = night.act(:wait) }
  expect night.places[0].x == 4
}

test "she walks without turning" {
  var night = night_in(["lL.<."])
  expect night.act(:walk(:east)) == :walked
  expect night.gardener == Gardener { cell: Cell { x: 4, y: 0 }, facing: :west }
}

test "a pool freezes a statue behind her" {
  var night = night_in(["lL.....>~"])
  expect night.act(:wait) == :waited and night.places[0].x == 1
}

test "walking into a lamp switches it, and takes a turn" {
  var night = night_in([">!Ll"], turns: 5)
  expect night.act(:walk(:east)) == :lit_lamp and night.lit_lamps.size == 1
  expect night.act(:walk(:east)) == :doused_lamp and night.lit_lamps.is_empty()
  expect night.gardener.cell.x == 0 and night.turns_left == 3
}

test "what she can't do takes no time" {
  var night = night_in(["~>Ll"], turns: 5)
  expect night.act(:walk(:west)) == :blocked(:pool)
  expect night.act(:walk(:north)) == :blocked(:hedge)
  expect night.act(:walk(:east)) == :bumped(:lion)
  expect night.act(:face(:east)) == :nothing
  expect night.turns_left == 5 and night.gardener.cell.x == 1
}

test "the last turn before dawn can still win, and nothing happens after the end" {
  turns = each(1, 2, 3)
  var night = night_in(["L.l..>"], turns: turns)
  for _ in 0..2 { _ = night.act(:wait) }
  expect night.act(:wait) == :nothing
  expect night.outcome() == if turns == 1 { :too_late } else { :won }
}

test "each other's pedestals won't do" {
  var night = night_in(["Lc.^.lC"])
  _ = night.act(:wait)
  expect night.places.map(place => place.x) == [1, 5] and night.outcome() is none
}

test "of two statues that want one cell, the earlier of lion, cub, dancer and bishop gets it" {
  // Each plan has one free cell beside her, which both could reach in one stride.
  (rows, winner) = each(
    (["lcL#", "#C.#", "###v"], Figure.lion),
    (["lcC#", "#L.#", "###v"], Figure.lion),
    (["D~cd", "~C.#", "###v"], Figure.cub),
    (["DBbd", "~~.#", "###v"], Figure.dancer),
  )

  var night = night_in(rows)
  dusk = night.places
  _ = night.act(:wait)
  for index, statue in night.garden.statues {
    expect night.places[index]
      == if statue.figure == winner { Cell { x: 2, y: 1 } } else { dusk[index] }
  }
}

test "a statue can take the cell that an earlier one has just left, but not a later one's" {
  var night = night_in([each("CL...>", "LC...>"), "#.lc.."])
  is_lion_ahead = night.places[0].x == 1
  _ = night.act(:wait)
  expect night.places.map(place => place.x) == if is_lion_ahead { [2, 1] } else { [0, 2] }
}

test "nothing is seen to move, the shade is true, and nobody collides" (
  seed: u32,
  actions: List<Action>,
) {
  var night = Night(samples.random_garden(seed), 40, seed)
  for action in actions {
    before = night.places
    _ = night.act(action)
    watched = night.sight().watched()
    for index, place in night.places {
      expect night.chart.shade(index).has(place)
      expect place == before[index] or not (watched.has(place) or watched.has(before[index]))
    }

    everyone = Set.of(night.places + [night.gardener.cell])
    expect everyone.size == 5 and everyone.all(cell => night.garden.ground(cell) == :lawn)
  }
}

// The cells under the corners of a statue that's halfway through a stride.
fn cells_halfway(from: Cell, to: Cell) -> List<Cell> {
  [(0, 0), (0, 1), (1, 0), (1, 1)].map(((east, south)) => {
    Cell { x: (from.x + to.x + east) / 2, y: (from.y + to.y + south) / 2 }
  })
}

test "no part of a statue shows halfway through its stride" (seed: u32, actions: [Action; 12]) {
  var night = Night(samples.random_garden(seed), 40, seed)
  for action in actions {
    before = night.places
    _ = night.act(action)
    sight = night.sight()
    for index, place in night.places {
      if place == before[index] { continue }
      for cell in cells_halfway(before[index], place) {
        expect not sight.sees(cell) or night.garden.ground(cell) == :hedge
      }
    }
  }
}

fn Night.shaded(self) -> List<(Int, Int)> { @chart.shade(0).map(cell => (cell.x, cell.y)).sorted() }

test "the shade spreads where routes tie, and a look shrinks it" {
  var night = night_in(["L....", ".....", ".....", "l..>."], seed: u32(each(0..4)))
  expect night.shaded() == [(0, 0)]
  _ = night.act(:wait)
  expect night.shaded() == [(0, 1), (1, 0)]
  _ = night.act(:wait)
  expect night.shaded() == [(0, 2), (1, 1), (2, 0)]
  _ = night.act(:face(:west))
  expect night.chart.shade(0).keys() == night.places
}

test "she learns by backing into a shaded cell, whether or not the statue is there" {
  var night = night_in(["L..", ".#.", "..v", "l.."], seed: u32(each(0..8)))
  for _ in 0..3 { _ = night.act(:wait) }
  expect night.shaded() == [(1, 2), (2, 1)]
  _ = night.act(:walk(:north))
  expect night.chart.shade(0).keys() == night.places
}

// The night after this walk from dusk, in the garden that the menu gives this number.
fn night_after(garden_number: Int, walk: Str, seed: u32) -> Night {
  var night = tour.numbered(garden_number).begin(seed)
  for action in actions_for(walk) { _ = night.act(action) }
  night
}

// The bishop comes last in a garden's order.
fn Night.bishop(self) -> Cell { @places[@places.size - 1] }

test "a bishop doesn't cut the corner of a cell that she sees, until she looks away" (seed: u32) {
  var night = night_after(10, "kld", seed)
  expect night.sight().sees(Cell { x: 8, y: 5 })
  expect night.bishop() == Cell { x: 8, y: 6 } and not night.sight().sees(night.bishop())
  _ = night.act(:face(:north))
  expect night.bishop() == Cell { x: 7, y: 5 }
}

test "a bishop waits if her gaze bars every shortest route" (seed: u32) {
  expect night_after(5, "h", seed).bishop() == Cell { x: 1, y: 4 }
  night = night_after(5, "hh", seed)
  expect night.sight().sees(Cell { x: 1, y: 3 })
  expect night.bishop() == Cell { x: 1, y: 4 }
}

test "a bishop's shade doesn't spread past the corner of a cell that she sees" (seed: u32) {
  expect night_after(5, "khhjhsk", seed).shade(1)
    == Set.of([Cell { x: 0, y: 3 }, Cell { x: 1, y: 2 }])
}

test "a bishop does cut the corner of a hedge that she sees" (seed: u32) {
  var night = night_after(3, "kkklhh", seed)
  expect night.bishop() == Cell { x: 6, y: 1 }
  _ = night.act(:face(:south))
  expect night.sight().sees(Cell { x: 7, y: 1 })
  expect night.bishop() == Cell { x: 7, y: 0 }
}

// All that she can tell from taking an action.
fn Night.experience(edit self, action: Action) -> (Effect, Outcome?, List<(Int, Cell)>) {
  effect = @act(action)
  watched = @sight().watched()
  var seen = List<(Int, Cell)>()
  for index, place in @places {
    if watched.has(place) { seen.push((index, place)) }
  }

  (effect, @outcome(), seen)
}

// Looks for a night that really ends each way that the map allows, and that she couldn't tell
// apart.
test "all that the map allows could have happened" (seed: u32, actions: [Action; 4]) {
  var night = Night(samples.random_garden(seed), 99, seed)
  for action in actions {
    before = night
    noticed = night.experience(action)
    var happened = Set<List<Cell>>()
    for whim in 0..5000 {
      for places in before.chart.arrangements {
        var other = Night { ..before, places, chart: Chart(places), whim: random.new(whim) }
        if other.experience(action) == noticed { happened.add(other.places) }
      }

      if whim >= 8 and happened.size >= night.chart.arrangements.size { break }
    }

    expect night.chart.arrangements == happened and happened.has(night.places)
  }
}

fn Night.world(self) -> World {
  World {
    plot: @garden,
    gardener: @gardener,
    lit_lamps: @lit_lamps,
    turns_left: @turns_left,
    places: @places,
  }
}

// Takes an action, and expects of it just what the plain rules allow.
fn Night.act_plainly(edit self, action: Action) -> Effect {
  var expected = @world()
  (effect, takes_a_turn) = expected.move_gardener(action)
  expect @act(action) == effect and effect.takes_a_turn() == takes_a_turn
  if takes_a_turn {
    expect expected.creeps(expected.watched()).has(@places)
    expected.places = @places
  }

  expect @world() == expected and @outcome() == expected.outcome()
  effect
}

test "each turn goes as the plain rules say" (seed: u32, actions: [Action; 8]) {
  var night = Night(samples.random_garden(seed), 1 + seed % 9, seed)
  for action in actions { _ = night.act_plainly(action) }
}

// Plays a night, and expects her map always to hold just what she could deduce by the plain rules.
fn Night.play_and_deduce(edit self, actions: [Action]) {
  var possible: List<World> = [@world()]
  for action in actions {
    effect = @act_plainly(action)
    possible = plain.deduce(possible, action, @world().experience(effect, @world().watched()))
    expect @chart.arrangements == Set.of(possible.map(world => world.places))
    for index in 0..@places.size {
      expect @shade(index) == Set.of(possible.map(world => world.places[index]))
    }
  }
}

test "the map holds just what she could deduce" (seed: u32, actions: [Action; 8]) {
  var night = Night(samples.random_garden(seed), 1 + seed % 12, seed)
  night.play_and_deduce(actions)
}

test "the map holds just what she could deduce, all through the tour" {
  number = each(1..=tour.last_number)
  var night = tour.numbered(number).begin(u32(each(0..2)))
  night.play_and_deduce(actions_for(samples.solution(number)))
  expect night.outcome() == :won
}

test "since the night goes on, she knows that they aren't all home" {
  var night = night_in(["Ll.", "...", "..>"], seed: u32(each(0..8)))
  night.play_and_deduce([:wait])
  expect night.shaded() == if night.outcome() == :won { [(1, 0)] } else { [(0, 1)] }
}

// Gives each statue its stride, while she stands and looks as in `night`. The chart is told nothing
// of what she sees, so it lists every way that the ties could fall.
fn Chart.creep_all(edit self, night: Night) {
  watched = night.sight().watched()
  for index in 0..night.places.size { @creep(night.garden, index, night.gardener.cell, watched) }
}

// Follows every way that ties could fall.
fn always_wins(start: Night, actions: [Action]) -> Bool {
  var nights: List<Night> = [start]
  for action in actions {
    var unfinished = Map<List<Cell>, Night>()
    for before in nights {
      var after = copy before, chart = Chart(before.places)
      if not after.act(action).takes_a_turn() { return false }
      chart.creep_all(after)
      chart.note_not_won(after.garden)
      for places in chart.arrangements {
        unfinished[places] = Night { ..after, places, chart: Chart(places) }
      }
    }

    nights = unfinished.values()
  }

  nights.is_empty()
}

test "every garden can be won before dawn, however the ties fall" {
  number = each(1..=tour.last_number)
  expect always_wins(tour.numbered(number).begin(0), actions_for(samples.solution(number)))
}

test "each walk of the tour wins however the ties fall, and only at its last move" {
  level = tour.levels[each(0..tour.levels.size)]
  expect always_wins(level.begin(0), level.walk)

  var night = level.begin(0), chart = copy night.chart
  for action in level.walk {
    expect not chart.arrangements.any(places => night.garden.are_all_home(places))
    _ = night.act(action)
    chart.creep_all(night)
  }
}

test "no garden is won by standing still, however the ties fall" {
  night = tour.levels[each(0..tour.levels.size)].begin(0)
  var chart = copy night.chart
  for _ in 0..night.turns_left {
    chart.creep_all(night)
    expect not chart.arrangements.any(places => night.garden.are_all_home(places))
  }
}
