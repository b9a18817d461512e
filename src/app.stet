// The state of a sitting: which garden is open, and how the night there has gone.
import random
import ./night { Action, Effect, Night }
import ./tour { Level, levels }

pub type Screen =
  | menu(selected: Size)
  | garden
  | quit_question  // the garden, with that question in place of the news

// What an undo brings back.
data Snapshot { night: Night, last_effect: Effect = :nothing }

pub type App {
  pub screen: Screen = :menu(0),
  pub readonly won_levels: Set<Size> = Set(),
  pub readonly level_index: Size = 0,
  pub readonly night: Night,
  pub readonly last_effect: Effect = :nothing,
  past: List<Frozen<Snapshot>> = [],  // all in this garden, and back through any restarts
  seeds: random.Rng,
}

pub fn App.new(seed: u32) -> App {
  App { night: levels[0].begin(seed), seeds: random.new(seed) }
}

pub fn App.level(self) -> Level { levels[@level_index] }

pub fn App.begin(edit self, level_index: Size) {
  require level_index < levels.size

  claim @past.is_empty()

  @screen = :garden
  @level_index = level_index
  @past.clear()
  @start_night()
}

pub fn App.restart(edit self) {
  // Undo loses nothing, and gains the night as it stood, unless that had only just begun.
  claim if (old self).is_dusk() { identical(@past, old @past) } else { @undoes_to(old self) }

  if not @is_dusk() {
    @past.push(Frozen.of(Snapshot { night: @night, last_effect: @last_effect }))
  }

  @start_night()
}

fn App.start_night(edit self) {
  @night = @level().begin(u32(@seeds.below(1 << 32)))
  @last_effect = :nothing
}

fn App.is_dusk(self) -> Bool { @night.turns_left == @level().turns }

// Goes back to the night in that garden if one is under way, and otherwise begins one.
pub fn App.open(edit self, level_index: Size) {
  is_under_way = level_index == @level_index and @night.outcome() is none
  if is_under_way { @screen = :garden } else { @begin(level_index) }
}

pub fn App.show_menu(edit self) { @screen = :menu(@level_index) }

pub fn App.go_on(edit self) {
  if @level_index + 1 < levels.size { @begin(@level_index + 1) } else { @show_menu() }
}

pub fn App.act(edit self, action: Action) {
  before = Frozen.of(Snapshot { night: @night })
  @last_effect = @night.act(action)
  if @last_effect.takes_a_turn() { @past.push(before) }
  if @night.outcome() == :won { @won_levels.add(@level_index) }
}

// The statues' whims are taken back too, so the same move has the same result again.
pub fn App.undo(edit self) {
  claim if (old @past).is_empty() { identical(self, old self) } else { (old self).undoes_to(self) }

  before = @past.pop() else return
  @night = before.night
  @last_effect = before.last_effect
}

// Whether the latest snapshot is of `earlier`, and the others are those that it had.
spec fn App.undoes_to(self, earlier: App) -> Bool {
  latest = @past.last() else return false
  identical(latest.night, earlier.night)
    and latest.last_effect == earlier.last_effect
    and identical(@past[..@past.size - 1], earlier.past[..])
}
