import ./grid { Cell }
import ./notation { actions_for }
import ./player { Player, known_of }
import ./samples

test "undo takes back a turn, and the same move then has the same result" (seed: u32) {
  var app = App(seed)
  app.open_at_dusk(tour.last_number)
  for action in actions_for(samples.solution(tour.last_number)) {
    before = known_of(app.current.night)
    app.act(action)
    after = known_of(app.current.night)
    app.undo()
    expect known_of(app.current.night) == before
    app.act(action)
    expect known_of(app.current.night) == after
  }
}

test "undo skips what took no time, and stops at dusk" {
  var app = App(0)
  app.open_at_dusk(1)
  dusk = known_of(app.current.night)
  app.act(:wait)
  app.act(:walk(:east))
  expect app.current.news == :effect(:blocked(:hedge))
  for _ in 0..each(1, 2) { app.undo() }
  expect known_of(app.current.night) == dusk
}

test "undo can't go back past the opening of a garden after a win" {
  var app = App(0)
  for action in actions_for(samples.solution(1)) { app.act(action) }
  app.open_at_dusk(each(1, 2))
  dusk = known_of(app.current.night)
  app.undo()
  expect known_of(app.current.night) == dusk
}

// Waits for dawn by the canal, where ties decide which cell the dancer ends in, and returns that.
fn App.dancer_at_dawn(edit self) -> Cell {
  while @current.night.outcome() is none { @act(:wait) }
  @current.night.shade(0).keys()[0]
}

const canal = 4

test "ties fall differently in each new night, and in each sitting" {
  var app = App(0), in_nights = Set<Cell>(), in_sittings = Set<Cell>()
  for seed in 0..16 {
    app.open_at_dusk(canal)
    in_nights.add(app.dancer_at_dawn())

    var other = App(u32(seed))
    other.open_at_dusk(canal)
    in_sittings.add(other.dancer_at_dawn())
  }

  expect in_nights.size > 1 and in_sittings.size > 1
}

test "undo doesn't change how the ties that she can't see will fall" (seed: u32, undone: u8) {
  var app = App(seed)
  app.open_at_dusk(canal)
  first = app.dancer_at_dawn()
  for _ in 0..undone { app.undo() }
  expect app.dancer_at_dawn() == first
}

test "ties fall differently after each restart, even one at dusk" {
  var app = App(0), after_dawn = Set<Cell>(), after_dusk = Set<Cell>()
  app.open_at_dusk(canal)
  for _ in 0..16 {
    after_dawn.add(app.dancer_at_dawn())
    app.restart()
  }

  for _ in 0..16 {
    app.restart()
    var played = copy app
    after_dusk.add(played.dancer_at_dawn())
  }

  expect after_dawn.size > 1 and after_dusk.size > 1
}

test "taking back a restart brings back the old night's ties" (seed: u32, waits: u8) {
  var app = App(seed)
  app.open_at_dusk(canal)
  for _ in 0..=waits % 8 { app.act(:wait) }
  var unslipped = copy app
  app.restart()
  app.undo()
  expect app.dancer_at_dawn() == unslipped.dancer_at_dawn()
}

test "ties fall differently each time that a garden is leafed to" {
  var app = App(0), ends = Set<Cell>()
  app.open_at_dusk(canal)
  for _ in 0..16 {
    app.leaf(:next)
    app.leaf(:previous)
    ends.add(app.dancer_at_dawn())
  }

  expect ends.size > 1
}

test "a garden is ticked only once it's won, and only then does opening it begin again" {
  var app = App(0)
  is_won = each(true, false)
  walk: Text = if is_won { samples.solution(1) } else { ".".repeat(tour.numbered(1).turns) }
  for action in actions_for(walk) {
    expect app.ticks.is_empty()
    app.act(action)
  }

  expect app.current.night.outcome() == if is_won { :won } else { :too_late }
  app.resume_or_open(1)
  expect app.current.night.turns_left == if is_won { tour.numbered(1).turns } else { 0 }
  expect app.ticks.has(1) == is_won
}

test "off the walk, the guide restarts with the ties and the undos that r would leave" (seed: u32) {
  var guided = App(seed)
  guided.open_at_dusk(canal)
  guided.act(:wait)
  var restarted = copy guided
  guided.ask_guide()
  restarted.restart()
  expect guided.past.size == restarted.past.size
  expect guided.dancer_at_dawn() == restarted.dancer_at_dawn()
}

// To `finish` is to make the rest of the walk's moves by hand.
type Step = guide | act(Action) | finish | undo | restart

// A plain account of one night: each turn's action, and whether the guide made it.
type Diary = List<(Action, Bool)>

test "the guide and the ticks go by the turns that still stand" (seed: u32, steps: [Step; 20]) {
  number = 1 + seed % tour.last_number
  walk = tour.numbered(number).walk
  var app = App(seed), diary: Diary = [], earlier = List<Diary>(), is_ticked = false
  app.open_at_dusk(number)
  for step in steps {
    is_on_walk = diary.map(turn => turn.0) == walk.first_items(diary.size)
    var actions = List<Action>(), expected = copy app.current.night, restarts = false
    match step {
      :guide if app.current.night.outcome() == :won => {}
      :guide if is_on_walk => actions.push(walk[diary.size])
      :guide | :restart => restarts = true
      :act(action) => actions.push(action)
      :finish => if is_on_walk { actions.extend(walk[diary.size..]) }
      :undo => diary = earlier.pop() else diary
    }

    if restarts and not diary.is_empty() { earlier.push(replace(edit diary, [])) }
    for action in actions {
      if not expected.act(action).takes_a_turn() { continue }
      earlier.push(diary)
      diary.push((action, step == :guide))
      if expected.outcome() == :won and not diary.any(turn => turn.1) { is_ticked = true }
    }

    match step {
      :guide => app.ask_guide()
      :act(_) | :finish => for action in actions { app.act(action) }
      :undo => app.undo()
      :restart => app.restart()
    }

    expect app.current.night.turns_left == tour.numbered(number).turns - diary.size
    expect app.current.moves.map(move => (move.action, move.is_guided)) == diary
    expect app.ticks.has(number) == is_ticked
  }
}

test "only the tour's ten ticks put every garden in order, and only the others are counted" {
  (first, last, is_tour_won, grown) =
    each((1, 10, true, 0), (2, 11, false, 1), (11, 20, false, 10), (1, 999, true, 989))
  var app = App(0)
  for number in first..=last { app.ticks.add(number) }
  expect app.is_tour_won() == is_tour_won and app.grown_ticks() == grown

  var player = Player()
  player.app = app
  menu = player.screen()
  expect menu.contains("More gardens, {grown} ticked") and not menu.contains("…")
  expect menu.contains("Every garden is in order") == is_tour_won
}

test "an empty answer finds the one grown garden without a tick, or else 11" {
  (unticked, suggested) = each((11, 11), (12, 12), (999, 999), (3, 11))
  var app = App(0)
  for number in 1..=999 {
    if number != unticked { app.ticks.add(number) }
  }

  expect app.suggested_number() == suggested
}
