// The rule for the statues' half of a turn. Only claims use it.
import ./chase { may_go }
import ./garden { Garden }
import ./grid { Cell }

// What stays the same while the statues move.
pub spec data Turn { garden: Garden, gardener: Cell, watched: Set<Cell> }

// Whether the statues can get from `before` to `after` if each has one turn, in the garden's order.
pub spec fn Turn.leads(self, before: [Cell], after: [Cell]) -> Bool {
  @leads_partway(before, after, before.size)
}

// The same, when just the first `count` of them have had their turns. Each finds the earlier ones
// already moved, and the later ones not yet.
pub spec fn Turn.leads_partway(self, before: [Cell], after: [Cell], count: Int) -> Bool {
  after.size == before.size and every index in 0..before.size {
    if index < count {
      may_go(@garden, after[..index] + before[index..], index, @gardener, @watched, after[index])
    } else {
      after[index] == before[index]
    }
  }
}

// `after` is `between` with one more statue's turn taken, so that's all that is left to judge.
pub proof fn one_more_turn(turn: Turn, before: [Cell], between: [Cell], after: [Cell], index: Int) {
  require 0 <= index < before.size, between.size == before.size, after.size == before.size
  require between[index] == before[index]
  require every other in 0..before.size { other == index or after[other] == between[other] }

  claim turn.leads_partway(before, after, index + 1)
    == (turn.leads_partway(before, between, index)
      and may_go(turn.garden, between, index, turn.gardener, turn.watched, after[index]))

  prove every earlier in 0..=index { after[..earlier] == between[..earlier] }
  prove if every later in index..before.size { between[later] == before[later] } {
    after[..index] + before[index..] == between
  }
}
