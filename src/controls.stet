// The keys that move the gardener.
import extra/tui { Key }
import ./night { Action }
import ./notation

pub table action_for(key: Key) -> Action? {
  :up           => :walk(:north)
  :right        => :walk(:east)
  :down         => :walk(:south)
  :left         => :walk(:west)
  :char(letter) => notation.action_for(letter)
  else          => none
}
