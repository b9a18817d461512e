import ./night { Action }
import ./player { Player, screen_after }
import ./samples { alt, down, left, right, up, win_garden_1 }
import ./screens { news_row, quit_question }
import ./tour

// Moves

test "arrows and hjkl both walk" {
  expect screen_after("{up}{left}{down}{down}{right}") == screen_after("khjjl")
  expect screen_after("khjjl").contains("Dawn in 25 turns")
  expect screen_after("l").contains("A hedge is in the way.")
}

test "each key does what README.md says" {
  (key, action) = each(
    ("k", Action.walk(:north)),
    ("l", Action.walk(:east)),
    ("j", Action.walk(:south)),
    ("h", Action.walk(:west)),
    ("w", Action.face(:north)),
    ("d", Action.face(:east)),
    ("s", Action.face(:south)),
    ("a", Action.face(:west)),
    (" ", Action.wait),
    (".", Action.wait),
  )

  var player = Player.in_garden(3)  // Here she can walk every way.
  player.app.act(action)
  expect screen_after(key, garden: 3) == player.screen()
}

test "an arrow that's held with Ctrl isn't a move" {
  expect screen_after("\x1b[1;5A") == screen_after("")
}

test "enter doesn't go on from a night that was lost" {
  all_night = " ".repeat(40)
  expect screen_after("{all_night}\r") == screen_after(all_night)
}

test "the whole tour can be played from the keyboard" {
  var player = Player(u32(each(0..3)))
  for number in 1..=tour.last_number {
    expect player.type_in("\r{samples.solution(number)}").contains("Every statue is home")
  }

  menu = player.type_in("\r")
  expect menu.count("✓") == tour.last_number and menu.contains("Every garden is in order")
}

test "no keys break the screen" (seed: u32, choices: [u8; 30]) {
  keys = ["h", "j", "k", "l", "w", "a", "s", "d", " ", "u", "r", "g", "n", "p", "\r", "?", down]
  var player = Player.in_garden(1 + seed % tour.last_number, seed)
  screen = player.type_in(choices.map(choice => keys[choice % keys.size]).join(""))
  expect screen.contains("q quit") and not screen.contains("…")
}

// Quitting

test "q asks first, and only y quits" {
  var player = Player()
  asking = player.type_in("\rdjq")
  expect asking.contains(quit_question) and asking.contains("Dawn in 28 turns")
  for keys in ["j", "qq", "y"] {
    expect not player.is_ended_by(keys)
    expect player.screen() == screen_after("dj")
  }

  expect player.is_ended_by("qy")
}

test "the question covers nothing but the news, even when the night has ended" {
  number = each(1..=tour.last_number)
  keys = " ".repeat(each(1, tour.numbered(number).turns))
  var expected = screen_after(keys, garden: number).lines().map(line => "{line}")
  asking = screen_after("{keys}q", garden: number).lines().map(line => "{line}")
  expect asking[news_row].trim() == quit_question
  expected[news_row] = asking[news_row]
  expect asking == expected
}

test "any other key only dismisses the question" {
  keys = each(Text("dj"), "l", win_garden_1)  // no news, a hedge in the way, and a win
  var player = Player()
  before = player.type_in("\r{keys}")
  for key in samples.keyboard().filter(key => key != "y") {
    expect not player.is_ended_by("q{key}")
    expect player.screen() == before
  }
}

test "q quits at once in the menu, or when the terminal is too small" {
  var player = Player()
  (keys, size) = each(("", (80, 24)), ("\rdj?", (80, 24)), ("\rdj", (79, 24)), ("\rdjq", (80, 23)))
  expect not player.is_ended_by(keys)
  player.terminal_size = size
  expect not player.is_ended_by("y")
  expect player.is_ended_by("q")
}

// A terminal that's too small

test "a terminal that's too small says so, and no turn passes" {
  var player = Player.in_garden(1)
  player.terminal_size = each((79, 24), (80, 23))
  expect player.type_in(" ").contains("enlarge")
  expect player.app.current.night.turns_left == tour.numbered(1).turns
}

test "the question before quitting waits while the terminal is too small" {
  var player = Player.in_garden(1)
  asking = player.type_in("djq")
  player.terminal_size = (79, 24)
  expect player.screen().contains("enlarge") and not player.is_ended_by("y")
  player.terminal_size = (80, 24)
  expect player.screen() == asking and player.is_ended_by("y")
}

test "a key held with Alt does nothing while the terminal is too small" {
  var player = Player()
  before = player.type_in(each("", "\rdj", "\rdjq"))
  for key in samples.keyboard() {
    player.terminal_size = (79, 24)
    expect not player.is_ended_by(alt(key))
    player.terminal_size = (80, 24)
    expect player.screen() == before
  }
}
