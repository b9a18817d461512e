// The state of a sitting: which garden is open, and how the night there has gone.
import random
import ./answer { Answer }
import ./catalog { GardenNumber, is_in_tour, level_for }
import ./level { Level }
import ./night { Action, Effect, Night }
import ./nursery
import ./tour

// The menu has a row for each garden of the tour, and then "More gardens".
pub type MenuRow = garden(GardenNumber) | more_gardens

pub type Screen =
  | menu(selected: MenuRow)
  | garden_question(Answer)
  | garden
  | quit_question  // the garden, with that question in place of the news

// When Esc was pressed, and on which screen.
pub data Escape { time: Duration, screen: Screen }

pub type News = effect(Effect) | guide_restarted | no_such_garden | night_kept(GardenNumber)

// Which way to leaf through the gardens.
pub type Way = next | previous

// An action that took a turn.
data Move { action: Action, is_guided: Bool }

// What an undo brings back.
data Snapshot {
  number: GardenNumber,
  level: Level,
  night: Night,
  moves: List<Move>,
  news: News = :effect(:nothing),
}

pub type App {
  pub screen: Screen = :menu(:garden(1)),
  pub last_escape: Escape? = none,  // until the next key
  pub readonly ticks: Set<GardenNumber> = Set(),
  pub readonly number: GardenNumber = 1,
  pub readonly level: Level,  // kept, so that a restart needn't grow it again
  pub readonly night: Night,
  pub readonly news: News = :effect(:nothing),
  moves: List<Move> = [],             // since this night's dusk
  past: List<Frozen<Snapshot>> = [],  // back through restarts and other gardens
  seeds: random.Rng,
}
  // There's a move for each turn that has passed, in this night and in each that undo has kept.
  claim @moves.size == @level.turns - @night.turns_left
  claim every kept in @past { kept.moves.size == kept.level.turns - kept.night.turns_left }

  // The open garden is one of 1 to 999, and is the one that its number gives, even after an undo.
  claim 1 <= @number <= 999 and identical(@level, level_for(@number))
  claim every kept in @past {
    1 <= kept.number <= 999 and identical(kept.level, level_for(kept.number))
  }

  // Unless the night is won, only an undo costs a turn. Anything else keeps all that there was to
  // undo, and either leaves the night's turns standing or adds the night to that.
  claim every pub method except [undo] {
    if (old @night).outcome() != :won {
      if identical(@past, old @past) {
        (old @moves).is_empty() or (@number == old @number and @moves == old @moves)
      } else {
        @past.last() is some(kept)
          and (kept.number, kept.moves) == (old @number, old @moves)
          and identical(kept.night, old @night)
          and identical(@past[..@past.size - 1], (old @past)[..])
      }
    }
  }

pub fn App.new(seed: u32) -> App {
  level = level_for(1)
  App { level, night: level.begin(seed), seeds: random.new(seed) }
}

// Opens a garden at dusk. Undo keeps the old night, except that after a win it keeps nothing.
pub fn App.begin(edit self, number: GardenNumber) {
  claim @moves.is_empty() and identical(@ticks, old @ticks)
  claim if (old @night).outcome() == :won {
    @past.is_empty()
  } else if (old @moves).is_empty() {
    identical(@past, old @past)
  } else {
    @undoes_to(old self)
  }

  was_won = @is_won()
  @begin_with_undo(number, level_for(number))
  if was_won { @past.clear() }
  if @past.last() is some(kept) { @news = :night_kept(kept.number) }
  @screen = :garden
}

pub fn App.restart(edit self) {
  // Undo loses nothing, and gains the night as it stood, unless that had only just begun.
  claim if (old self).is_dusk() { identical(@past, old @past) } else { @undoes_to(old self) }
  claim @moves.is_empty() and @number == old @number

  @begin_with_undo(@number, @level)
}

fn App.begin_with_undo(edit self, number: GardenNumber, take level: Level) {
  proved require identical(level, level_for(number))

  dusk = level.begin(@fresh_seed())
  was_dusk = @is_dusk()
  before = Snapshot {
    number: replace(edit @number, number),
    level: replace(edit @level, level),
    night: replace(edit @night, dusk),
    moves: replace(edit @moves, []),
    news: replace(edit @news, :effect(:nothing)),
  }

  if not was_dusk { @past.push(Frozen.of(before)) }
}

fn App.fresh_seed(edit self) -> u32 { u32(@seeds.below(1 << 32)) }

fn App.is_dusk(self) -> Bool { @moves.is_empty() }

fn App.is_won(self) -> Bool { @night.outcome() == :won }

pub fn App.turns_taken(self) -> Size { @moves.size }

pub fn App.has_had_help(self) -> Bool { @moves.any(move => move.is_guided) }

// Goes back to the open garden's night unless it's won, and otherwise begins one.
pub fn App.open(edit self, number: GardenNumber) {
  if number == @number and not @is_won() { @screen = :garden } else { @begin(number) }
}

pub fn App.choose_row(edit self, row: MenuRow) {
  claim if row == :garden(old @number) { @resumes_unless_won(old self) }

  match row {
    :garden(number) => @open(number)
    :more_gardens => @screen = :garden_question(Answer())
  }
}

pub fn App.submit(edit self, typed: Answer) {
  // The open garden's number leads back to its night, and in a grown garden so does no number.
  claim if typed.number() == old @number { @resumes_unless_won(old self) }
  claim if typed.number() is none and old @number > 10 { @resumes_unless_won(old self) }

  wanted = typed.number() else @unfinished_number() else @suggested_number()
  match GardenNumber.of(wanted) {
    some(number) => @open(number)
    none => @screen = :garden_question(Answer(follows_refusal: true))
  }
}

// The open garden's number, if it's a grown one whose night isn't won.
pub fn App.unfinished_number(self) -> GardenNumber? {
  if not is_in_tour(@number) and not @is_won() { @number } else { none }
}

// The lowest grown garden without a tick, or the first if they all have one.
pub fn App.suggested_number(self) -> GardenNumber {
  for number in nursery.first_number..=nursery.last_number {
    if not @ticks.has(number) { return number }
  }

  nursery.first_number
}

pub fn App.is_tour_won(self) -> Bool { @ticks.count(is_in_tour) == tour.last_number }

pub fn App.grown_ticks(self) -> Size { @ticks.count(number => not is_in_tour(number)) }

pub fn App.show_menu(edit self) {
  @screen = :menu(if is_in_tour(@number) { :garden(@number) } else { :more_gardens })
}

pub fn App.go_on(edit self) {
  if @number == tour.last_number or @number == nursery.last_number {
    @show_menu()
  } else {
    @begin(@number + 1)
  }
}

// Opens the neighboring garden.
pub fn App.leaf(edit self, way: Way) {
  // It goes to the dusk of the very next number. Past either end, it only says that there's none.
  claim if way is :next and old @number < 999 {
    @number == old @number + 1 and @moves.is_empty()
  } else if way is :previous and old @number > 1 {
    @number == old @number - 1 and @moves.is_empty()
  } else {
    identical(self, App { ..old self, news: :no_such_garden })
  }

  claim identical(@ticks, old @ticks)

  // It never costs a night that isn't won, even if the key repeats.
  claim if @number != old @number and (old @night).outcome() != :won {
    if (old @moves).is_empty() { identical(@past, old @past) } else { @undoes_to(old self) }
  }

  match GardenNumber.of(if way is :next { @number + 1 } else { @number - 1 }) {
    some(neighbor) => @begin(neighbor)
    none => @news = :no_such_garden
  }
}

pub fn App.act(edit self, action: Action) {
  // The player's own moves don't wipe out the guide's, or earn a tick after them.
  claim if (old self).was_guided() { @was_guided() and @ticks == old @ticks }

  @play(Move { action, is_guided: false })
}

// Makes the walk's next move, or restarts if the night has left the walk.
pub fn App.ask_guide(edit self) {
  // It never earns a tick or removes one, and any turn that it takes counts as help.
  claim identical(@ticks, old @ticks)
  claim if @news != :guide_restarted and @night.turns_left != old @night.turns_left {
    @was_guided()
  }

  // It never costs a night. Either nobody moves and no time passes, or one undo takes it back.
  claim @stands_as(old self) or @keeps_night_of(old self)

  claim if (old @night).outcome() == :won { identical(self, old self) }

  if @is_won() { return }
  if @next_in_walk() is some(action) {
    @play(Move { action, is_guided: true })
  } else {
    @restart()
    @news = :guide_restarted
  }
}

fn App.next_in_walk(self) -> Action? {
  claim result
    == if every at in 0..@moves.size { @level.walk.get(at) == @moves[at].action } {
      @level.walk.get(@moves.size)
    } else {
      none
    }

  walk = @level.walk
  next = try walk.get(@moves.size)
  if @moves.map(move => move.action) == walk[..@moves.size] { next } else { none }
}

fn App.play(edit self, move: Move) {
  claim if @night.turns_left == old @night.turns_left {
    @stands_as(old self)
  } else {
    @keeps_night_of(old self) and @moves == old @moves + [move]
  }

  // Just a win without help ticks the garden.
  claim every number: GardenNumber {
    @ticks.has(number)
      == ((old @ticks).has(number)
        or (number == @number
          and (old @night).outcome() is none
          and @night.outcome() == :won
          and not @was_guided()))
  }

  claim if @was_guided() { identical(@ticks, old @ticks) }

  before = Frozen.of(Snapshot { number: @number, level: @level, night: @night, moves: @moves })
  effect = @night.act(move.action)
  @news = :effect(effect)
  if not effect.takes_a_turn() { return }

  @past.push(before)
  @moves.push(move)
  if @is_won() and not @has_had_help() { @ticks.add(@number) }
}

// The statues' whims are taken back too, so the same move has the same result again.
pub fn App.undo(edit self) {
  claim if (old @past).is_empty() { identical(self, old self) } else { (old self).undoes_to(self) }

  before = @past.pop() else return
  @number = before.number
  @level = before.level
  @night = before.night
  @moves = before.moves
  @news = before.news
}

spec fn App.was_guided(self) -> Bool {
  any move in @moves { move.is_guided }
}

// Whether it shows the map with all else as it was in `earlier`, or else that night was won.
spec fn App.resumes_unless_won(self, earlier: App) -> Bool {
  earlier.night.outcome() == :won or identical(self, App { ..earlier, screen: :garden })
}

// Whether no turn has passed since `earlier`, and there's the same to undo.
spec fn App.stands_as(self, earlier: App) -> Bool {
  @night.turns_left == earlier.night.turns_left
    and @night.gardener == earlier.night.gardener
    and @moves == earlier.moves
    and identical(@past, earlier.past)
}

spec fn App.undoes_to(self, earlier: App) -> Bool {
  @keeps_night_of(earlier) and @past.last()?.news == earlier.news
}

// Whether the latest snapshot is of `earlier`, and the others are those that it had.
spec fn App.keeps_night_of(self, earlier: App) -> Bool {
  latest = @past.last() else return false
  latest.number == earlier.number
    and identical(latest.level, earlier.level)
    and identical(latest.night, earlier.night)
    and latest.moves == earlier.moves
    and identical(@past[..@past.size - 1], earlier.past[..])
}
