import ./garden { Garden }
import ./night { Action }
import ./notation { actions_for }
import ./plain
import ./player { Player, screen_after }
import ./samples { win_garden_1 }
import ./screens { keys_row }
import ./tour

// The whole screen

test "the screen shows the whole map, and each statue's whereabouts under its name" {
  number = each(1..=tour.last_number)
  var player = Player.in_garden(number)
  for action in actions_for(samples.solution(number)) {
    player.app.act(action)
    night = player.app.current.night
    lines = player.screen().lines().map(line => "{line}")

    var map = tui.Frame((night.garden.width * 5, night.garden.height * 2))
    picture.draw(edit map, night)
    top = lines.find_where(line => line.contains("│")) else panic("the map has a border")
    for row, marks in map.text().lines() {
      expect lines[top + row].contains("│{marks.pad_end(map.columns)}│")
    }

    for at, statue in night.garden.statues {
      name =
        lines.find_where(line => line.contains("{statue.figure.title}, ")) else panic("no name")
      expect lines[name + 1].ends_with("    {whereabouts(night, at)}")
    }
  }
}

test "every garden fits 80 by 24" {
  number = each(1..=tour.last_number)
  screen = screen_after("", garden: number)
  expect screen.contains(tour.numbered(number).advice) and screen.contains("q quit")
  expect screen.contains("g guide")
  expect not screen.contains("…")
}

test "the garden's screen names every key, and fits 80 by 24" {
  screen = screen_after("", garden: each(1, 2, 3, 4, 5, 6, 7, 8, 9, 10, 11, 100, 999))
  lines = screen.lines()
  expect lines[keys_row]
    == "arrows walk  wasd look  space wait  u undo  r restart  g guide  esc menu  q quit"
  for words in ["╘═╛ pedestal", "n next garden", "p previous garden"] {
    expect lines.any(line => line.ends_with(" {words}"))
  }

  expect not screen.contains("…")
}

// The sidebar

test "the sidebar says what she knows of each statue" {
  expect screen_after("").contains("frozen")
  expect screen_after("d").contains("unseen")
  expect screen_after(" ", garden: 3).contains("in one of 2 cells")
  expect screen_after("wa", garden: 6).contains("home, frozen")
}

test "a statue that she sees only in a pool is frozen" {
  expect whereabouts(Night(Garden.parse("Ll>~"), 9, 0), 0) == "frozen"
  expect whereabouts(Night(Garden.parse("Ll>."), 9, 0), 0) == "unseen"
}

test "the sidebar calls a statue frozen just when she sees it, and home just when she knows it is" (
  seed: u32,
  walk: [Action; 6],
) {
  var night = Night(samples.random_garden(seed), 99, seed)
  for action in walk {
    _ = night.act(action)
    view = plain.view(night.garden, night.gardener, night.lit_lamps)
    for index, statue in night.garden.statues {
      shade = night.shade(index)
      words = whereabouts(night, index)
      expect words.contains("frozen")
        == (shade.has_any(view.direct) or shade.has_any(view.reflected))
      expect words.contains("unseen") == (shade.size == 1 and not words.contains("frozen"))
      expect words.contains("home") == (shade.keys() == [statue.pedestal])
      if shade.size > 1 { expect words == "in one of {shade.size} cells" }
    }
  }
}

test "the sidebar names each statue's gait" {
  screen = screen_after("", garden: 10)
  for line in ["Lion, straight", "Cub, straight", "Dancer, leaping", "Bishop, diagonal"] {
    expect screen.contains(line)
  }
}

test "the key shows each mark in the colors that it has on the map" {
  var player = Player.in_garden(10)  // At dusk, this garden has every kind of ground.
  screen = player.frame()
  var map = tui.Frame((80, 24))
  picture.draw(edit map, player.app.current.night)

  (mark, meaning) = each(
    ("·", "in sight"),
    ("°", "seen in a pool"),
    (",", "lit but unseen"),
    ("░", "could be here"),
  )

  line = screen.text().lines().find_where(text => text.ends_with(meaning)) else panic("no key")
  in_key = screen.runs()[line].last_where(run => run.text.contains(mark))?.style
  on_map = map.runs().flat_map(runs => runs.filter(run => run.text.contains(mark)))
  expect not on_map.is_empty() and on_map.all(run => in_key == run.style)
}

test "the sidebar shows the par, and the walk wins in that many turns" {
  number = each(1..=tour.last_number)
  (walk, par) = samples.walk(number)
  expect screen_after("", garden: number).lines().any(line => line.ends_with(" Par {par}"))
  expect screen_after(walk, garden: number).contains("home in {par} turns (par {par})!")
}

// The news

test "the news says what she bumped into or switched, until she takes it back" {
  expect screen_after("hhh").contains("Cold stone. The lion is in the way.")
  expect screen_after("hk", garden: 6).contains("You light the lamp.")
  expect screen_after("hkk", garden: 6).contains("You put out the lamp.")
  expect screen_after("hku", garden: 6) == screen_after("h", garden: 6)
}

test "a win counts its turns, but not those that were undone or keys that took none" {
  screen = screen_after(each("...u{win_garden_1}", "dkr..aldjjru{win_garden_1[3..]}jj"))
  expect screen.contains("Every statue is home in 14 turns (par 12)! Press enter to go on.")
}
