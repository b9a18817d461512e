// The terms in which the claims about walks and shortcuts are stated. The statues go by the same
// rule as in a night's claims. That her own moves go as they do in a night is only tested.
part of forecast

// Whether the action takes a turn, which may end in `next`.
pub spec fn may_lead(garden: Garden, position: Position, action: Action, next: Position) -> Bool {
  opaque
  stance_after(garden, position, action) == next.stance
    and Turn {
      garden,
      gardener: next.stance.gardener.cell,
      watched: watched_from(garden, next.stance),
    }.leads(position.places, next.places)
}

// Whether, however the ties fall, each move takes a turn and just the last one wins.
pub spec fn surely_wins(garden: Garden, position: Position, walk: [Action]) -> Bool {
  action = walk.first() else return garden.is_solved_by(position.places)
  not garden.is_solved_by(position.places)
    and (any next: Position { may_lead(garden, position, action, next) })
    and every next: Position {
      if may_lead(garden, position, action, next) { surely_wins(garden, next, walk[1..]) }
    }
}

// Whether some row of these actions wins within that many turns, if the ties fall her way.
pub spec fn might_win(garden: Garden, position: Position, actions: [Action], turns: Int) -> Bool {
  if garden.is_solved_by(position.places) { return true }
  turns > 0 and any action in actions {
    any next: Position {
      may_lead(garden, position, action, next) and might_win(garden, next, actions, turns - 1)
    }
  }
}

// Whether the action takes a turn, and `reached` has each position that it may end in.
spec fn leads_into(
  garden: Garden,
  position: Position,
  action: Action,
  reached: Set<Position>,
) -> Bool {
  (any next: Position { may_lead(garden, position, action, next) }) and every next: Position {
    if may_lead(garden, position, action, next) { reached.has(next) }
  }
}
