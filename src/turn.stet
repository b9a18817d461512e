// The rule for the statues' half of a turn, and why moving them one by one keeps it. Only claims
// and proofs use this.
import ./chase { may_go }
import ./garden { Garden }
import ./grid { Cell }

// What stays the same while the statues move.
pub spec data Turn { garden: Garden, gardener: Cell, watched: Set<Cell> }

// Whether the statues can get from `before` to `after` if each has one turn, in the garden's order.
pub spec fn Turn.leads(self, before: [Cell], after: [Cell]) -> Bool {
  @leads_partway(before, after, before.size)
}

// The same, when just the first `count` of them have had their turns. Each finds the earlier ones
// already moved, and the later ones not yet.
pub spec fn Turn.leads_partway(self, before: [Cell], after: [Cell], count: Int) -> Bool {
  after.size == before.size and every index in 0..before.size {
    if index < count {
      may_go(@garden, after[..index] + before[index..], index, @gardener, @watched, after[index])
    } else {
      after[index] == before[index]
    }
  }
}

// Whether one statue's turn can get them from `before` to `after`.
pub spec fn Turn.moves_one(self, before: [Cell], after: [Cell], index: Int) -> Bool {
  0 <= index < before.size
    and after.size == before.size
    and (every other in 0..before.size { other == index or after[other] == before[other] })
    and may_go(@garden, before, index, @gardener, @watched, after[index])
}

// Whether `reached` has just what the first `count` statues' turns can make of one of `starts`.
pub spec fn Turn.spreads(
  self,
  starts: Set<List<Cell>>,
  reached: Set<List<Cell>>,
  count: Int,
) -> Bool {
  every after: List<Cell> {
    reached.has(after) == any before in starts { @leads_partway(before, after, count) }
  }
}

pub proof fn one_more_turn(turn: Turn, before: [Cell], between: [Cell], after: [Cell], index: Int) {
  require turn.leads_partway(before, between, index), turn.moves_one(between, after, index)

  claim turn.leads_partway(before, after, index + 1)
}

proof fn one_turn_fewer(turn: Turn, before: [Cell], after: [Cell], index: Int) {
  require 0 <= index < before.size, turn.leads_partway(before, after, index + 1)

  claim turn.leads_partway(before, after[..index] + before[index..], index)
  claim turn.moves_one(after[..index] + before[index..], after, index)

  // Taking back this statue's stride changes nothing that the earlier ones found.
  spec between = after[..index] + before[index..]
  prove every earlier in 0..=index { after[..earlier] == between[..earlier] }
}

pub proof fn spread_goes_on(
  turn: Turn,
  starts: Set<List<Cell>>,
  reached: Set<List<Cell>>,
  wider: Set<List<Cell>>,
  index: Int,
) {
  require every before in starts { 0 <= index < before.size }
  require turn.spreads(starts, reached, index)
  require every after: List<Cell> {
    wider.has(after) == any between in reached { turn.moves_one(between, after, index) }
  }

  claim turn.spreads(starts, wider, index + 1)

  prove every before in starts {
    every between in reached {
      every after in wider {
        if turn.leads_partway(before, between, index) and turn.moves_one(between, after, index) {
          turn.leads_partway(before, after, index + 1)
        }
      }
    }
  } by {
    one_more_turn(turn, before, between, after, index)
  }

  prove every before in starts {
    every after: List<Cell> {
      if turn.leads_partway(before, after, index + 1) { wider.has(after) }
    }
  } by {
    one_turn_fewer(turn, before, after, index)
    prove reached.has(after[..index] + before[index..])
  }
}
