import ./garden { Garden }
import ./night { Action }
import ./notation { actions_for }
import ./plain
import ./player { Player, screen_after }
import ./samples { alt, down, left, right, up, win_garden_1 }
import ./screens { keys_row, news_row, quit_question }
import ./tour { levels }

test "the sidebar says what she knows of each statue" {
  expect screen_after("").contains("frozen")
  expect screen_after("d").contains("unseen")
  expect screen_after(" ", garden: 3).contains("in one of 2 cells")
  expect screen_after("wa", garden: 6).contains("home, frozen")
}

test "a statue that she sees only in a pool is frozen" {
  expect whereabouts(Night(Garden.parse("Ll>~"), 9, 0), 0) == "frozen"
  expect whereabouts(Night(Garden.parse("Ll>."), 9, 0), 0) == "unseen"
}

test "the sidebar calls a statue frozen just when she sees it, and home just when she knows it is" (
  seed: u32,
  walk: [Action; 6],
) {
  var night = Night(samples.random_garden(seed), 99, seed)
  for action in walk {
    _ = night.act(action)
    view = plain.view(night.garden, night.gardener, night.lit_lamps)
    for index, statue in night.garden.statues {
      shade = night.shade(index)
      words = whereabouts(night, index)
      expect words.contains("frozen")
        == (shade.has_any(view.direct) or shade.has_any(view.reflected))
      expect words.contains("unseen") == (shade.size == 1 and not words.contains("frozen"))
      expect words.contains("home") == (shade.keys() == [statue.pedestal])
      if shade.size > 1 { expect words == "in one of {shade.size} cells" }
    }
  }
}

test "the screen shows the whole map, and each statue's whereabouts under its name" {
  number = each(1..=levels.size)
  var player = Player.in_garden(number)
  for action in actions_for(samples.solution(number)) {
    player.app.act(action)
    night = player.app.night
    lines = player.screen().lines().map(line => "{line}")

    var map = tui.Frame((night.garden.width * 5, night.garden.height * 2))
    picture.draw(edit map, night)
    top = lines.find_where(line => line.contains("│")) else panic("the map has a border")
    for row, marks in map.text().lines() {
      expect lines[top + row].contains("│{marks.pad_end(map.columns)}│")
    }

    for at, statue in night.garden.statues {
      name =
        lines.find_where(line => line.contains("{statue.figure.title}, ")) else panic("no name")
      expect lines[name + 1].ends_with("    {whereabouts(night, at)}")
    }
  }
}

test "arrows and hjkl both walk" {
  expect screen_after("{up}{left}{down}{down}{right}") == screen_after("khjjl")
  expect screen_after("khjjl").contains("Dawn in 25 turns")
  expect screen_after("l").contains("A hedge is in the way.")
}

test "each key does what README.md says" {
  (key, action) = each(
    ("k", Action.walk(:north)),
    ("l", Action.walk(:east)),
    ("j", Action.walk(:south)),
    ("h", Action.walk(:west)),
    ("w", Action.face(:north)),
    ("d", Action.face(:east)),
    ("s", Action.face(:south)),
    ("a", Action.face(:west)),
    (" ", Action.wait),
    (".", Action.wait),
  )

  var player = Player.in_garden(3)  // Here she can walk every way.
  player.app.act(action)
  expect screen_after(key, garden: 3) == player.screen()
}

test "an arrow that's held with Ctrl isn't a move" {
  expect screen_after("\x1b[1;5A") == screen_after("")
}

test "the news says what she bumped into or switched, until she takes it back" {
  expect screen_after("hhh").contains("Cold stone. The lion is in the way.")
  expect screen_after("hk", garden: 6).contains("You light the lamp.")
  expect screen_after("hkk", garden: 6).contains("You put out the lamp.")
  expect screen_after("hku", garden: 6) == screen_after("h", garden: 6)
}

test "the sidebar names each statue's gait" {
  screen = screen_after("", garden: 10)
  for line in ["Lion, straight", "Cub, straight", "Dancer, leaping", "Bishop, diagonal"] {
    expect screen.contains(line)
  }
}

test "the key shows each mark in the colors that it has on the map" {
  var player = Player.in_garden(10)  // At dusk, this garden has every kind of ground.
  screen = player.frame()
  var map = tui.Frame((80, 24))
  picture.draw(edit map, player.app.night)

  (mark, meaning) = each(
    ("·", "in sight"),
    ("°", "seen in a pool"),
    (",", "lit but unseen"),
    ("░", "could be here"),
  )

  line = screen.text().lines().find_where(text => text.ends_with(meaning)) else panic("no key")
  in_key = screen.runs()[line].last_where(run => run.text.contains(mark))?.style
  on_map = map.runs().flat_map(runs => runs.filter(run => run.text.contains(mark)))
  expect not on_map.is_empty() and on_map.all(run => in_key == run.style)
}

test "enter doesn't go on from a night that was lost" {
  all_night = " ".repeat(40)
  expect screen_after("{all_night}\r") == screen_after(all_night)
}

test "every garden fits 80 by 24" {
  number = each(1..=levels.size)
  screen = screen_after("", garden: number)
  expect screen.contains(levels[number - 1].advice) and screen.contains("q quit")
  expect screen.contains("g guide")
  expect not screen.contains("…")
}

test "a terminal that's too small says so, and no turn passes" {
  var player = Player.in_garden(1)
  player.terminal_size = each((79, 24), (80, 23))
  expect player.type_in(" ").contains("enlarge")
  expect player.app.night.turns_left == levels[0].turns
}

test "the whole tour can be played from the keyboard" {
  var player = Player(u32(each(0..3)))
  for number in 1..=levels.size {
    expect player.type_in("\r{samples.solution(number)}").contains("Every statue is home")
  }

  menu = player.type_in("\r")
  expect menu.count("✓") == levels.size and menu.contains("Every garden is in order")
}

test "no keys break the screen" (seed: u32, choices: [u8; 30]) {
  keys = ["h", "j", "k", "l", "w", "a", "s", "d", " ", "u", "r", "g", "n", "p", "\r", "?", down]
  var player = Player.in_garden(1 + seed % levels.size, seed)
  screen = player.type_in(choices.map(choice => keys[choice % keys.size]).join(""))
  expect screen.contains("q quit") and not screen.contains("…")
}

test "q asks first, and only y quits" {
  var player = Player()
  asking = player.type_in("\rdjq")
  expect asking.contains(quit_question) and asking.contains("Dawn in 28 turns")
  for keys in ["j", "qq", "y"] {
    expect not player.is_ended_by(keys)
    expect player.screen() == screen_after("dj")
  }

  expect player.is_ended_by("qy")
}

test "the question covers nothing but the news, even when the night has ended" {
  number = each(1..=levels.size)
  keys = " ".repeat(each(1, levels[number - 1].turns))
  var expected = screen_after(keys, garden: number).lines().map(line => "{line}")
  asking = screen_after("{keys}q", garden: number).lines().map(line => "{line}")
  expect asking[news_row].trim() == quit_question
  expected[news_row] = asking[news_row]
  expect asking == expected
}

test "any other key only dismisses the question" {
  keys = each(Text("dj"), "l", win_garden_1)  // no news, a hedge in the way, and a win
  var player = Player()
  before = player.type_in("\r{keys}")
  for key in samples.keyboard().filter(key => key != "y") {
    expect not player.is_ended_by("q{key}")
    expect player.screen() == before
  }
}

test "q quits at once in the menu, or when the terminal is too small" {
  var player = Player()
  (keys, size) = each(("", (80, 24)), ("\rdj?", (80, 24)), ("\rdj", (79, 24)), ("\rdjq", (80, 23)))
  expect not player.is_ended_by(keys)
  player.terminal_size = size
  expect not player.is_ended_by("y")
  expect player.is_ended_by("q")
}

test "a key held with Alt does nothing while the terminal is too small" {
  var player = Player()
  before = player.type_in(each("", "\rdj", "\rdjq"))
  for key in samples.keyboard() {
    player.terminal_size = (79, 24)
    expect not player.is_ended_by(alt(key))
    player.terminal_size = (80, 24)
    expect player.screen() == before
  }
}

test "the walks that the tests write out are the game's own" {
  number = each(1, 2, 3, 4, 5, 6, 7, 8, 9, 10, 11, 437, 998, 999)
  (keys, par) = samples.walk(number)
  level = Player.in_garden(number).app.level
  expect level.walk == actions_for(keys) and level.par() == par
}

test "the sidebar shows the par, and the walk wins in that many turns" {
  number = each(1..=levels.size)
  (walk, par) = samples.walk(number)
  expect screen_after("", garden: number).lines().any(line => line.ends_with(" Par {par}"))
  expect screen_after(walk, garden: number).contains("home in {par} turns (par {par})!")
}

test "a win counts its turns, but not those that were undone or keys that took none" {
  screen = screen_after(each("...u{win_garden_1}", "dkr..aldjjru{win_garden_1[3..]}jj"))
  expect screen.contains("Every statue is home in 14 turns (par 12)! Press enter to go on.")
}

test "the garden's screen names every key, and fits 80 by 24" {
  screen = screen_after("", garden: each(1, 2, 3, 4, 5, 6, 7, 8, 9, 10, 11, 100, 999))
  lines = screen.lines()
  expect lines[keys_row]
    == "arrows walk  wasd look  space wait  u undo  r restart  g guide  esc menu  q quit"
  for words in ["╘═╛ pedestal", "n next garden", "p previous garden"] {
    expect lines.any(line => line.ends_with(" {words}"))
  }

  expect not screen.contains("…")
}
