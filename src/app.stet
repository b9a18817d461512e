// The state of a sitting: which garden is open, and how the night there has gone.
import random
import ./night { Action, Effect, Night }
import ./tour { Level, levels }

pub type App {
  pub readonly level_index: Size = 0,
  pub readonly night: Night,
  pub readonly last_effect: Effect = :nothing,
  past: List<Frozen<Night>> = [],
  seeds: random.Rng,
}

pub fn App.new(seed: u32) -> App {
  App { night: levels[0].begin(seed), seeds: random.new(seed) }
}

pub fn App.level(self) -> Level { levels[@level_index] }

pub fn App.begin(edit self, level_index: Size) {
  require level_index < levels.size

  @level_index = level_index
  @night = levels[level_index].begin(u32(@seeds.below(1 << 32)))
  @last_effect = :nothing
  @past.clear()
}

pub fn App.act(edit self, action: Action) {
  before = Frozen.of(@night)
  @last_effect = @night.act(action)
  if @last_effect.takes_a_turn() { @past.push(before) }
}

// The statues' whims are taken back too, so the same move has the same result again.
pub fn App.undo(edit self) {
  before = @past.pop() else return
  @night = before
  @last_effect = :nothing
}
