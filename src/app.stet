// The state of a sitting: the screen, the ticks, the open night and all that there is to undo.
import random
import ./answer { Answer }
import ./attempt { Attempt, Move, no_news }
import ./catalog { GardenNumber, is_in_tour }
import ./night { Action }
import ./nursery
import ./tour

// The menu has a row for each garden of the tour, and then "More gardens".
pub type MenuRow = garden(GardenNumber) | more_gardens

pub type Screen =
  | menu(selected: MenuRow)
  | garden_question(Answer)
  | garden
  | quit_question  // the garden, with that question in place of the news

// Which way to leaf through the gardens.
pub type Way = next | previous

pub type App {
  pub screen: Screen = :menu(:garden(1)),
  pub readonly ticks: Set<GardenNumber> = Set(),  // the gardens that were won without help
  pub readonly current: Attempt,
  past: List<Frozen<Attempt>> = [],  // for undo, back through turns, restarts and other gardens
  seeds: random.Rng,
}
  // Unless the night is won, only an undo costs a turn. Anything else keeps all that there was to
  // undo, and either leaves the night's turns standing or adds the night to that.
  claim every pub method except [undo] {
    if (old @current).night.outcome() != :won {
      if identical(@past, old @past) {
        (old @current).moves.is_empty()
          or (@current.number == old @current.number and @current.moves == old @current.moves)
      } else {
        adds_night(@past, old @past, old @current)
      }
    }
  }

pub fn App.new(seed: u32) -> App { App { current: Attempt(1, seed), seeds: random.new(seed) } }

// Begins a new night in that garden, and shows it. Undo keeps the old night, except that after a
// win it keeps nothing.
pub fn App.open_at_dusk(edit self, number: GardenNumber) {
  claim @current.moves.is_empty() and identical(@ticks, old @ticks)
  claim @has_left_night(old self)

  was_won = @current.is_won()
  @set_aside_for(Attempt(number, @fresh_seed()))
  if was_won { @past.clear() }
  if @past.last() is some(kept) { @current.news = :night_kept(kept.number) }
  @screen = :garden
}

// Goes back to the night in that garden, if that's the open one and it isn't won.
pub fn App.resume_or_open(edit self, number: GardenNumber) {
  if number == @current.number and not @current.is_won() {
    @screen = :garden
  } else {
    @open_at_dusk(number)
  }
}

pub fn App.restart(edit self) {
  claim @has_set_aside(old self)
  claim @current.moves.is_empty() and @current.number == old @current.number

  seed = @fresh_seed()
  @set_aside_for(@current.afresh(seed))
}

// Puts `next` in place of the open night, which undo keeps unless it had only just begun.
fn App.set_aside_for(edit self, take next: Attempt) {
  before = replace(edit @current, next)
  if not before.is_dusk() { @past.push(Frozen.of(before)) }
}

fn App.fresh_seed(edit self) -> u32 { u32(@seeds.below(1 << 32)) }

pub fn App.choose_row(edit self, row: MenuRow) {
  claim if row == :garden(old @current.number) { @resumes_unless_won(old self) }

  match row {
    :garden(number) => @resume_or_open(number)
    :more_gardens => @screen = :garden_question(Answer())
  }
}

pub fn App.submit(edit self, typed: Answer) {
  // The open garden's number leads back to its night, and in a grown garden so does no number.
  claim if typed.number() == old @current.number { @resumes_unless_won(old self) }
  claim if typed.number() is none and old @current.number > 10 { @resumes_unless_won(old self) }

  wanted = typed.number() else @unfinished_number() else @suggested_number()
  match GardenNumber.of(wanted) {
    some(number) => @resume_or_open(number)
    none => @screen = :garden_question(Answer(follows_refusal: true))
  }
}

// The open garden's number, if it's a grown one whose night isn't won.
pub fn App.unfinished_number(self) -> GardenNumber? {
  if not is_in_tour(@current.number) and not @current.is_won() { @current.number } else { none }
}

// The lowest grown garden without a tick, or the first if they all have one.
pub fn App.suggested_number(self) -> GardenNumber {
  for number in nursery.first_number..=nursery.last_number {
    if not @ticks.has(number) { return number }
  }

  nursery.first_number
}

pub fn App.is_tour_won(self) -> Bool { @ticks.count(is_in_tour) == tour.last_number }

pub fn App.grown_ticks(self) -> Size { @ticks.count(number => not is_in_tour(number)) }

pub fn App.show_menu(edit self) {
  number = @current.number
  @screen = :menu(if is_in_tour(number) { :garden(number) } else { :more_gardens })
}

pub fn App.go_on(edit self) {
  number = @current.number
  if number == tour.last_number or number == nursery.last_number {
    @show_menu()
  } else {
    @open_at_dusk(number + 1)
  }
}

// Opens the neighboring garden.
pub fn App.leaf(edit self, way: Way) {
  // It goes to the dusk of the very next number. Past either end, it only says that there's none.
  claim if way is :next and old @current.number < 999 {
    @current.number == old @current.number + 1 and @current.moves.is_empty()
  } else if way is :previous and old @current.number > 1 {
    @current.number == old @current.number - 1 and @current.moves.is_empty()
  } else {
    @current.news == :no_such_garden
      and @current.is_same_but_for_news(old @current)
      and identical(self, App { ..old self, current: @current })
  }

  claim identical(@ticks, old @ticks)

  // It never costs a night that isn't won, even if the key repeats.
  claim if @current.number != old @current.number { @has_left_night(old self) }

  match GardenNumber.of(if way is :next { @current.number + 1 } else { @current.number - 1 }) {
    some(neighbor) => @open_at_dusk(neighbor)
    none => @current.news = :no_such_garden
  }
}

pub fn App.act(edit self, action: Action) {
  // The player's own moves don't wipe out the guide's, or earn a tick after them.
  claim if (old @current).was_guided() { @current.was_guided() and @ticks == old @ticks }

  @play(Move { action, is_guided: false })
}

// Makes the walk's next move, or restarts if the night has left the walk.
pub fn App.ask_guide(edit self) {
  // It never earns a tick or removes one, and any turn that it takes counts as help.
  claim identical(@ticks, old @ticks)
  claim if @current.news != :guide_restarted
      and @current.night.turns_left != old @current.night.turns_left {
    @current.was_guided()
  }

  // It never costs a night. Either nobody moves and no time passes, or one undo takes it back.
  claim @stands_as(old self) or @keeps_night_of(old self)

  claim if (old @current).night.outcome() == :won { identical(self, old self) }

  if @current.is_won() { return }
  if @current.next_in_walk() is some(action) {
    @play(Move { action, is_guided: true })
  } else {
    @restart()
    @current.news = :guide_restarted
  }
}

fn App.play(edit self, move: Move) {
  claim if @current.night.turns_left == old @current.night.turns_left {
    @stands_as(old self)
  } else {
    @keeps_night_of(old self) and @current.moves == old @current.moves + [move]
  }

  // Just a win without help ticks the garden.
  claim every number: GardenNumber {
    @ticks.has(number)
      == ((old @ticks).has(number)
        or (number == @current.number
          and (old @current).night.outcome() is none
          and @current.night.outcome() == :won
          and not @current.was_guided()))
  }

  claim if @current.was_guided() { identical(@ticks, old @ticks) }

  var before = copy @current
  if not @current.play(move).takes_a_turn() { return }

  // Undoing a turn clears the news, where undoing a restart or an opening brings it back.
  before.news = no_news
  @past.push(Frozen.of(before))
  if @current.is_won() and not @current.has_had_help() { @ticks.add(@current.number) }
}

// The statues' whims are taken back too, so the same move has the same result again.
pub fn App.undo(edit self) {
  claim if (old @past).is_empty() { identical(self, old self) } else { (old self).undoes_to(self) }

  before = @past.pop() else return
  @current = before.value
}

// Whether it shows the map with all else as it was in `earlier`, or else that night was won.
spec fn App.resumes_unless_won(self, earlier: App) -> Bool {
  earlier.current.night.outcome() == :won or identical(self, App { ..earlier, screen: :garden })
}

// Whether no turn has passed since `earlier`, and there's the same to undo.
spec fn App.stands_as(self, earlier: App) -> Bool {
  @current.night.turns_left == earlier.current.night.turns_left
    and @current.night.gardener == earlier.current.night.gardener
    and @current.moves == earlier.current.moves
    and identical(@past, earlier.past)
}

// Whether `past` is `earlier` and then that night, whatever its news.
spec fn adds_night(past: [Frozen<Attempt>], earlier: [Frozen<Attempt>], night: Attempt) -> Bool {
  latest = past.last() else return false
  latest.is_same_but_for_news(night) and identical(past[..past.size - 1], earlier)
}

spec fn App.keeps_night_of(self, earlier: App) -> Bool {
  adds_night(@past, earlier.past, earlier.current)
}

// Whether undo has gained `earlier`'s night, with its news.
spec fn App.undoes_to(self, earlier: App) -> Bool {
  @keeps_night_of(earlier) and @past.last()?.news == earlier.current.news
}

// Whether undo lost nothing, and gained `earlier`'s night as it stood, unless that was at dusk.
spec fn App.has_set_aside(self, earlier: App) -> Bool {
  if earlier.current.moves.is_empty() {
    identical(@past, earlier.past)
  } else {
    @undoes_to(earlier)
  }
}

// Whether `earlier`'s night was set aside, or else it was won and there's nothing to undo.
spec fn App.has_left_night(self, earlier: App) -> Bool {
  if earlier.current.night.outcome() == :won { @past.is_empty() } else { @has_set_aside(earlier) }
}
