// How a row of moves is written, in the tour and in tests. Each move is the letter that plays it.
import ./night { Action }

pub table action_for(letter: Char) -> Action? {
  'k'        => :walk(:north)
  'l'        => :walk(:east)
  'j'        => :walk(:south)
  'h'        => :walk(:west)
  'w'        => :face(:north)
  'd'        => :face(:east)
  's'        => :face(:south)
  'a'        => :face(:west)
  ' ' or '.' => :wait
  else       => none
}

pub fn actions_for(keys: Str) -> List<Action> {
  keys.char_list().map(key => action_for(key) else panic("that key isn't a move"))
}
