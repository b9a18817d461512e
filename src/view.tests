import ./tour { levels }

// Returns the text on the screen after these keys are typed.
fn App.type_in(edit self, keys: Str, size: (Int, Int) = (80, 24)) -> Text {
  var session = ui.Session.new(size)
  session.send_keys(keys, uses_alt: false)
  session.render((edit provider) => with ui.View = edit provider { show(edit self) }).text()
}

fn screen_after(keys: Str, level_index: Size = 0) -> Text {
  var app = App(0)
  app.begin(level_index)
  app.type_in(keys)
}

test "the sidebar says what she knows of each statue" {
  expect screen_after("").contains("frozen")
  expect screen_after("d").contains("unseen")
  expect screen_after(" ", level_index: 2).contains("in one of 2 cells")
  expect screen_after("wa", level_index: 5).contains("home, frozen")
}

test "arrows and hjkl both walk" {
  expect screen_after("\x1b[A\x1b[D\x1b[B\x1b[B\x1b[C") == screen_after("khjjl")
  expect screen_after("khjjl").contains("Dawn in 25 turns")
  expect screen_after("l").contains("A hedge is in the way.")
}

test "dawn ends the night, and u and r go back" {
  all_night = " ".repeat(40)
  expect screen_after(all_night).contains("Dawn breaks")
  expect screen_after("{all_night}u").contains("Dawn in 1 turn")
  expect screen_after("{all_night}r") == screen_after("")
}

test "every garden fits 80 by 24" {
  index = each(0..levels.size)
  screen = screen_after("", level_index: index)
  expect screen.contains(levels[index].advice) and screen.contains("q quit")
  expect not screen.contains("…")
}

test "a terminal that's too small says so, and no turn passes" {
  var app = App(0)
  app.begin(0)
  expect app.type_in(" ", size: each((79, 24), (80, 23))).contains("enlarge")
  expect app.night.turns_left == levels[0].turns
}
