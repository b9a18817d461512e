// The keys that move the gardener.
import extra/tui { Key }
import ./night { Action }

pub table action_for(key: Key) -> Action? {
  :up or :char('k')        => :walk(:north)
  :right or :char('l')     => :walk(:east)
  :down or :char('j')      => :walk(:south)
  :left or :char('h')      => :walk(:west)
  :char('w')               => :face(:north)
  :char('d')               => :face(:east)
  :char('s')               => :face(:south)
  :char('a')               => :face(:west)
  :char(' ') or :char('.') => :wait
  else                     => none
}

// Reads a row of moves that's written as a player would type it.
pub fn actions_for(keys: Str) -> List<Action> {
  keys.char_list().map(key => action_for(:char(key)) else panic("that key isn't a move"))
}
