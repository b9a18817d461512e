import ./samples
import ./tour { levels }

// Returns the text on the screen after these keys are typed.
fn App.type_in(edit self, keys: Str, size: (Int, Int) = (80, 24)) -> Text {
  var session = ui.Session.new(size)
  session.send_keys(keys, uses_alt: false)
  session.render((edit provider) => with ui.View = edit provider { show(edit self) }).text()
}

fn screen_after(keys: Str, level_index: Size = 0) -> Text {
  var app = App(0)
  app.begin(level_index)
  app.type_in(keys)
}

test "the sidebar says what she knows of each statue" {
  expect screen_after("").contains("frozen")
  expect screen_after("d").contains("unseen")
  expect screen_after(" ", level_index: 2).contains("in one of 2 cells")
  expect screen_after("wa", level_index: 5).contains("home, frozen")
}

test "arrows and hjkl both walk" {
  expect screen_after("\x1b[A\x1b[D\x1b[B\x1b[B\x1b[C") == screen_after("khjjl")
  expect screen_after("khjjl").contains("Dawn in 25 turns")
  expect screen_after("l").contains("A hedge is in the way.")
}

test "dawn ends the night, and u and r go back" {
  all_night = " ".repeat(40)
  expect screen_after(all_night).contains("Dawn breaks")
  expect screen_after("{all_night}u").contains("Dawn in 1 turn")
  expect screen_after("{all_night}r") == screen_after("")
}

test "every garden fits 80 by 24" {
  index = each(0..levels.size)
  screen = screen_after("", level_index: index)
  expect screen.contains(levels[index].advice) and screen.contains("q quit")
  expect not screen.contains("…")
}

test "a terminal that's too small says so, and no turn passes" {
  var app = App(0)
  app.begin(0)
  expect app.type_in(" ", size: each((79, 24), (80, 23))).contains("enlarge")
  expect app.night.turns_left == levels[0].turns
}

const escape = "\x1b"

test "the menu opens the garden that's chosen" {
  var app = App(0)
  menu = app.type_in("")
  expect menu.contains("The Grand Parterre") and menu.contains("Bishop:") and not menu.contains("…")
  expect app.type_in("\x1b[B\r").contains(levels[1].advice)
}

test "reading the rules doesn't lose the night, and enter doesn't skip it" {
  expect screen_after("j{each(escape, "?")}\r\r", level_index: 3)
    == screen_after("j", level_index: 3)
}

fn keys_for(walk: Str) -> Text {
  var keys = ""
  for action in samples.actions_in(walk) {
    key = "hjklwasd ".char_list().first_where(letter => action_for(:char(letter)) == action)
    keys.push_char(key else panic("every action has a key"))
  }

  keys
}

test "the whole tour can be played from the keyboard" {
  var app = App(u32(each(0..3)))
  for walk in samples.solutions {
    expect app.type_in("\r{keys_for(walk)}").contains("Every statue is home")
  }

  menu = app.type_in("\r")
  expect menu.count("✓") == levels.size and menu.contains("Every garden is in order")
}

test "no keys break the screen" (seed: u32, choices: [u8; 30]) {
  keys = ["h", "j", "k", "l", "w", "a", "s", "d", " ", "u", "r", "\r", "?", "\x1b[B"]
  var app = App(seed)
  app.begin(seed % levels.size)
  screen = app.type_in(choices.map(choice => keys[choice % keys.size]).join(""))
  expect screen.contains("q quit") and not screen.contains("…")
}
