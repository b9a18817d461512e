// What g does, and when a win counts as helped.
import ./player { Player, screen_after }
import ./samples { more_gardens, thirty_waits, win_garden_1 }
import ./screens { above_news, guide_restart, helped_win, shows_dusk }
import ./tour

// The guide's moves

test "the guide makes each walk's moves, and wins without a tick" {
  number = each(1..=tour.last_number)
  (walk, par) = samples.walk(number)
  var guided = Player.in_garden(number)
  var unaided = copy guided
  for key in walk.chars {
    expect above_news(guided.type_in("g")) == above_news(unaided.type_in("{key}"))
  }

  won = guided.screen()
  expect won.contains(helped_win) and guided.app.current.turns_taken() == par
  expect guided.type_in("g") == won and guided.type_in("k ") == won
  expect not guided.type_in("?").contains("✓")
}

test "off the walk, the guide starts from dusk, and u goes back" {
  // She strays, strays and returns, has news to lose, and waits until dawn.
  keys = each(Text("dk"), "dkj", "hhh", thirty_waits)
  dusk = screen_after("{keys}g")
  expect dusk.contains(guide_restart) and dusk.contains("Dawn in 30 turns")
  expect above_news(dusk) == above_news(screen_after(""))
  expect screen_after("{keys}gu") == screen_after(keys)
  expect screen_after("{keys}gg") == screen_after("d")
  expect screen_after("{keys}gg").contains("Dawn in 29 turns")
  expect screen_after("{keys}gguu") == screen_after(keys)
}

test "keys that took no turn, or were undone, don't leave the walk" {
  expect screen_after(each("dlg", "addg", "dkug", "dkguug")) == screen_after("dj")
}

// Help and ticks

test "a win with help removes no tick, and g leaves a win without help alone" {
  var player = Player()
  won = player.type_in("\r...u{win_garden_1}")
  expect player.type_in("g") == won and player.app.ticks.has(1)
  expect player.type_in("r{"g".repeat(12)}").contains(helped_win)
  expect player.type_in("?").contains("✓  1. ")
}

test "one turn of the guide's is help, even across a restart that's taken back" {
  expect screen_after("djg") == screen_after("djj")
  expect screen_after("djg").contains("Dawn in 27 turns")
  rest = win_garden_1[3..]
  keys = "djg{each("{rest}", "ru{rest}", "{rest}uk", "{rest}ruk", "kguu{rest}")}"
  expect screen_after(keys).contains(helped_win)
  expect not screen_after("{keys}?").contains("✓")
}

test "one turn of the guide's is help, even after a visit to another garden" {
  var player = Player.in_garden(1)
  expect shows_dusk(player.type_in("djg?{more_gardens}437\r"), 437, kept: 1)
  expect player.type_in("u{win_garden_1[3..]}").contains(helped_win)
  menu = player.type_in("?")
  expect not menu.contains("✓") and menu.contains("More gardens, 0 ticked")
}

test "help doesn't count once it's undone or restarted, and the guide's restart is none" {
  keys = "{each("djgu", "gggrdj", "gkgdj")}{win_garden_1[2..]}"
  expect screen_after(keys).contains("Every statue is home in 12 turns (par 12)!")
  expect screen_after("{keys}?").contains("✓  1. ")
}

test "enter goes on from a win with help" {
  expect screen_after("{"g".repeat(12)}\r") == screen_after("", garden: 2)
}
