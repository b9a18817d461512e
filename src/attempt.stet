// A night in progress. The screen shows one of these, and undo keeps the earlier ones.
import ./catalog { GardenNumber, level_for }
import ./level { Level }
import ./night { Action, Effect, Night }

// What the line under the map says, until the night ends.
pub type News = effect(Effect) | guide_restarted | no_such_garden | night_kept(GardenNumber)

pub const no_news = News.effect(:nothing)

// An action, and whether the guide chose it.
pub data Move { action: Action, is_guided: Bool }

pub type Attempt {
  pub readonly number: GardenNumber,
  pub readonly level: Level,  // kept, so that a restart needn't grow it again
  pub readonly night: Night,
  pub readonly moves: List<Move> = [],  // each that has taken a turn since dusk
  pub news: News = no_news,
}
  // There's a move for each turn that has passed.
  claim @moves.size == @level.turns - @night.turns_left

  // The garden is one of 1 to 999, and is the one that its number gives.
  claim 1 <= @number <= 999 and identical(@level, level_for(@number))

// Starts at dusk. The seed decides how ties fall.
pub fn Attempt.new(number: GardenNumber, seed: u32) -> Attempt {
  level = level_for(number)
  Attempt { number, level, night: level.begin(seed) }
}

// A new attempt at the same garden.
pub fn Attempt.afresh(self, seed: u32) -> Attempt {
  Attempt { number: @number, level: @level, night: @level.begin(seed) }
}

pub fn Attempt.is_dusk(self) -> Bool { @moves.is_empty() }

pub fn Attempt.is_won(self) -> Bool { @night.outcome() == :won }

pub fn Attempt.turns_taken(self) -> Size { @moves.size }

pub fn Attempt.has_had_help(self) -> Bool { @moves.any(move => move.is_guided) }

// Makes the move, and reports what came of it in the news.
pub fn Attempt.play(edit self, move: Move) -> Effect {
  effect = @night.act(move.action)
  @news = :effect(effect)
  if effect.takes_a_turn() { @moves.push(move) }
  effect
}

// The walk's next move, if the moves so far are the start of the walk.
pub fn Attempt.next_in_walk(self) -> Action? {
  claim result
    == if every at in 0..@moves.size { @level.walk.get(at) == @moves[at].action } {
      @level.walk.get(@moves.size)
    } else {
      none
    }

  walk = @level.walk
  next = try walk.get(@moves.size)
  if @moves.map(move => move.action) == walk[..@moves.size] { next } else { none }
}

pub spec fn Attempt.was_guided(self) -> Bool {
  any move in @moves { move.is_guided }
}

pub spec fn Attempt.is_same_but_for_news(self, other: Attempt) -> Bool {
  identical(self, Attempt { ..other, news: @news })
}
