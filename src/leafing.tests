// What n and p do. Getting a night back afterward is tested in src/undo.tests.
import ./app { MenuRow }
import ./player { Player, screen_after }
import ./samples { down, escape, more_gardens, paste, thirty_waits, win_garden_1 }
import ./screens { above_news, helped_win, no_such_garden, shows_dusk, shows_garden }

// Where they lead

test "n and p open the next and the previous garden, as the menu would" {
  var player = Player.in_garden(1)
  second = player.type_in("n")
  expect shows_garden(second, "2. The Gateposts", par: 9, dawn: 30)
  expect second == screen_after("?{down}\r")
  expect shows_garden(player.type_in("p"), "1. The Lion's Walk", par: 12, dawn: 30)
}

test "the tour and the grown gardens are one row, and the menu follows" {
  (from, key, title, par, dawn, row) = each(
    (10, "n", "11. A Wild Garden", 11, 22, MenuRow.more_gardens),
    (11, "p", "10. The Grand Parterre", 14, 72, MenuRow.garden(10)),
  )

  var player = Player.in_garden(from)
  expect shows_garden(player.type_in(key), title, par, dawn)
  expect player.type_in(escape).contains("More gardens") and player.app.screen == :menu(row)
}

test "a garden that's leafed to has its own statues, par and walk" {
  var player = Player.in_garden(98)
  hundredth = player.type_in("nn")
  expect shows_garden(hundredth, "100. A Wild Garden", par: 15, dawn: 30)
  expect hundredth == screen_after("", garden: 100)
    and player.app.current.night.garden.statues.size == 3
  expect shows_garden(player.type_in("p"), "99. A Wild Garden", par: 10, dawn: 20)
  expect player.app.current.night.garden.statues.size == 2
  expect player.type_in("g".repeat(10)).contains(helped_win)
  expect player.type_in(escape).contains("More gardens, 0 ticked")
    and player.app.screen == :menu(:more_gardens)
}

test "in mid-night n and p open a garden at dusk, even the one that was just left" {
  (keys, number) = each(("n", 3), ("p", 1), ("np", 2), ("pn", 2))
  expect shows_dusk(screen_after("kk{keys}", garden: 2), number, kept: 2)
}

// The ends of the row

test "the row doesn't wrap round, and a refusal takes no turn and adds no step to undo" {
  (number, key, dawn) = each((1, "p", 30), (999, "n", 18))
  var player = Player.in_garden(number)
  dusk = player.screen()
  refused = player.type_in(key)
  expect refused.contains(no_such_garden) and refused.contains("Dawn in {dawn} turns")
  expect above_news(refused) == above_news(dusk)

  after_one = player.type_in("g")
  expect above_news(player.type_in(key)) == above_news(after_one)
  expect player.type_in("u") == dusk
}

test "a refusal is news, which gives way to a move or to the night's end" {
  var player = Player.in_garden(1)
  expect player.type_in("pd") == screen_after("d")
  won = player.type_in(win_garden_1[1..])
  expect won.contains("home in 12 turns") and player.type_in("p") == won
  lost = player.type_in("r{thirty_waits}")
  expect lost.contains("Dawn breaks") and player.type_in("p") == lost
}

// Ticks

test "leafing from a win and back leaves just its tick" {
  var player = Player.in_garden(1)
  expect player.type_in("{win_garden_1}n") == screen_after("", garden: 2)
  expect player.type_in("p") == screen_after("")
  menu = player.type_in(escape)
  expect menu.contains("✓  1. ") and menu.count("✓") == 1 and menu.contains("0 ticked")
}

test "n goes on from a lost night, without a tick" {
  var player = Player.in_garden(2)
  expect player.type_in(thirty_waits).contains("Dawn breaks")
  third = player.type_in("n")
  expect shows_dusk(third, 3, kept: 2) and player.app.ticks.is_empty()
  expect third.contains("3. The Bishop's Lawn") and third.contains("Par 8")
}

test "n goes on from a win with help in garden 10, without a tick" {
  var player = Player.in_garden(10)
  expect player.type_in("g".repeat(14)).contains(helped_win)
  expect player.type_in("n") == screen_after("", garden: 11) and player.app.ticks.is_empty()
}

// Where they do nothing

test "n and p don't leaf as capitals, with Ctrl, in a paste or at the question before quitting" {
  number = each(1, 2)
  var player = Player.in_garden(number)
  keys = each(Text("N"), "P", "\x0e", "\x10", paste("n"), "qn", "qp")
  expect player.type_in(keys) == screen_after("", garden: number)
}

test "n and p do nothing in the menu, at Which garden, or while the terminal is too small" {
  key = each("n", "p")
  var player = Player.in_garden(2)
  player.terminal_size = each((79, 24), (80, 23))
  expect player.type_in(key).contains("enlarge")
  player.terminal_size = (80, 24)
  expect player.screen() == screen_after("", garden: 2)

  menu = player.type_in(escape)
  expect player.type_in(key) == menu
    and player.app.screen == :menu(:garden(2))
    and player.app.current.number == 2
  expect player.type_in("{more_gardens}1n2p\r") == screen_after("", garden: 12)
}
