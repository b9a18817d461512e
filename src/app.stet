// The state of a sitting: which garden is open, and how the night there has gone.
import random
import ./night { Action, Effect, Night }
import ./tour { Level, levels }

pub type Screen =
  | menu(selected: Size)
  | garden
  | quit_question  // the garden, with that question in place of the news

pub type App {
  pub screen: Screen = :menu(0),
  pub readonly won_levels: Set<Size> = Set(),
  pub readonly level_index: Size = 0,
  pub readonly night: Night,
  pub readonly last_effect: Effect = :nothing,
  past: List<Frozen<Night>> = [],
  seeds: random.Rng,
}

pub fn App.new(seed: u32) -> App {
  App { night: levels[0].begin(seed), seeds: random.new(seed) }
}

pub fn App.level(self) -> Level { levels[@level_index] }

pub fn App.begin(edit self, level_index: Size) {
  require level_index < levels.size

  @screen = :garden
  @level_index = level_index
  @night = levels[level_index].begin(u32(@seeds.below(1 << 32)))
  @last_effect = :nothing
  @past.clear()
}

// Goes back to the night in that garden if one is under way, and otherwise begins one.
pub fn App.open(edit self, level_index: Size) {
  is_under_way = level_index == @level_index and @night.outcome() is none
  if is_under_way { @screen = :garden } else { @begin(level_index) }
}

pub fn App.show_menu(edit self) { @screen = :menu(@level_index) }

pub fn App.go_on(edit self) {
  if @level_index + 1 < levels.size { @begin(@level_index + 1) } else { @show_menu() }
}

pub fn App.act(edit self, action: Action) {
  before = Frozen.of(@night)
  @last_effect = @night.act(action)
  if @last_effect.takes_a_turn() { @past.push(before) }
  if @night.outcome() == :won { @won_levels.add(@level_index) }
}

// The statues' whims are taken back too, so the same move has the same result again.
pub fn App.undo(edit self) {
  before = @past.pop() else return
  @night = before
  @last_effect = :nothing
}
