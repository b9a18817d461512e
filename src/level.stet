// A level is a garden set as a puzzle. A `Garden` is just the place: its ground, its lamps, and
// where everyone stands at dusk. A `Level` adds a title, advice, the turns until dawn and a walk
// that wins. The tour and the nursery both make levels, though the screen calls them gardens.
import ./garden { Garden }
import ./night { Action, Night }

pub data Level {
  title: Text,
  turns: Size,         // from dusk to dawn
  walk: List<Action>,  // Each move takes a turn, and they win however the ties fall.
  advice: Text,
  plan: Text,  // the garden, in the form that `Garden.parse` reads
} where not walk.is_empty()

pub fn Level.par(self) -> Size { @walk.size }

pub fn Level.begin(self, seed: u32) -> Night { Night(garden_of(@plan), @turns, seed) }

// Reads a plan that the game itself supplied, so a bad one is a bug.
pub fn garden_of(plan: Str) -> Garden {
  Garden.parse(plan) catch _ { panic("one of the game's own gardens has a bad plan") }
}
