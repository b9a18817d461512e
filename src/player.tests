// A player at a pretend terminal, for the tests that type keys and read the screen.
import extra/term_ui as ui
import extra/tui { Frame }
import ./app { App }
import ./catalog { GardenNumber }
import ./controls { Controls }
import ./garden { Gardener }
import ./grid { Cell }
import ./night { Night }
import ./view

pub type Player {
  pub app: App,
  pub terminal_size: (Int, Int) = (80, 24),
  controls: Controls = Controls(),
  clock: Duration = 0s,
}

// A fresh run, which shows the menu.
pub fn Player.new(seed: u32 = 0) -> Player { Player { app: App(seed) } }

// A fresh run, at dusk in the garden with that number.
pub fn Player.in_garden(number: GardenNumber, seed: u32 = 0) -> Player {
  var player = Player(seed)
  player.app.open_at_dusk(number)
  player
}

// Pauses, types these keys all at once, and returns the screen. So an Esc at the end of `keys` is
// pressed by itself, and one before another key is Alt.
pub fn Player.type_in(edit self, keys: Str) -> Text { @send(keys).frame.text() }

pub fn Player.is_ended_by(edit self, keys: Str) -> Bool { @send(keys).has_quit }

pub fn Player.screen(edit self) -> Text { @type_in("") }

// The screen with its colors.
pub fn Player.frame(edit self) -> Frame { @send("").frame }

data Reply { frame: Frame, has_quit: Bool }

// Each call has a new session, since one that Ctrl-Z has suspended would ignore all later keys.
fn Player.send(edit self, keys: Str) -> Reply {
  var session = ui.Session.new(@terminal_size)
  @clock += 1s
  session.advance(@clock)
  session.send_keys(keys)
  frame = session.render((edit provider) => with ui.View = edit provider {
    view.show(edit @app, edit @controls)
  })

  Reply { frame, has_quit: session.has_quit() }
}

// The screen of a fresh run, once these keys are typed at dusk in that garden.
pub fn screen_after(keys: Str, garden: GardenNumber = 1) -> Text {
  var player = Player.in_garden(garden)
  player.type_in(keys)
}

// All that a player can know of a night. It leaves out where the statues really are.
pub fn known_of(night: Night) -> (Int, Gardener, Set<Cell>, Set<List<Cell>>) {
  (night.turns_left, night.gardener, night.lit_lamps, night.chart.arrangements)
}
