// The gardens that come with the game, easiest first.
import ./level { Level }
import ./notation { actions_for }

pub const last_number = levels.size

// The first is number 1.
pub fn numbered(number: Int) -> read Level { levels[number - 1] }

// A plan of up to 11 by 9 cells fits a terminal of 80 by 24.
pub const levels: List<Level> = [
  Level {
    title: "The Lion's Walk",
    turns: 30,
    walk: actions_for("djjlljllkkak"),
    advice: "Press d to turn your back, and the lion will follow. Lead it to its pedestal.",
    plan: """
      . . . . # . . . .
      L . . < # . . . .
      . . . . # . # l #
      . . . . . . # . #
      . . . . # . . . .
      """,
  },
  Level {
    title: "The Gateposts",
    turns: 30,
    walk: actions_for("kkjkjljkj"),
    advice: "Both must be home at once. Watch the early one while the other catches up.",
    plan: """
      . . . # # . # # . . C
      . # . # . . . # . # #
      . # . l . ^ . c . . .
      . # # # . . . # # # .
      L . . # # . # # . . .
      """,
  },
  Level {
    title: "The Bishop's Lawn",
    turns: 30,
    walk: actions_for("kkklhljk"),
    advice: "A bishop may zig or zag. The shading shows where he could be.",
    plan: """
      . . . . . . . . . . .
      . . . . . . . # b . .
      . . . . . . . # . . .
      B . . . . . . . . > .
      . . . # . . . . . . .
      . . . # . . . . . . .
      . . . . . . . . . . .
      """,
  },
  Level {
    title: "The Canal",
    turns: 30,
    walk: actions_for("jjjhshhllwd"),
    advice: "A dancer leaps over water, but never over a hedge or through your gaze.",
    plan: """
      D . . . ~ . . . . . .
      . . . . ~ . . # # . .
      . . . . ~ . . . . . .
      . . . . ~ . . . . > .
      . . . . ~ . . . . . .
      . . . . ~ . . # # . .
      . . . . ~ . . d . . .
      """,
  },
  Level {
    title: "The Yew Screen",
    turns: 36,
    walk: actions_for("llkhhjhhh"),
    advice: "Keep the lion in view, and let the hedge hide the bishop.",
    plan: """
      L . . . . . . . .
      . . . l . . . . .
      . . . . . . < b .
      . . # # # # # . .
      . . . . . . . . .
      B . . . . . . . .
      """,
  },
  Level {
    title: "The Lamplighter",
    turns: 36,
    walk: actions_for("khllllllljw"),
    advice: "Walk into the lamp to light it. Then you can watch the lion from afar.",
    plan: """
      C . . . . . . . . . .
      . # # # # . # # # # .
      . . ! . . . . c . . .
      L l . < . . . . . . .
      . . . . . . . . . . .
      """,
  },
  Level {
    title: "The Looking Glass",
    turns: 24,
    walk: actions_for("kljdhlhlhh"),
    advice: "A pool shows what's behind you, and needs no lamp.",
    plan: """
      # # # # # . . . . . #
      L . . l . . . . ^ . ~
      # # # # # . . . . . #
      C . . . # # # # c # #
      . . # . . . . . . . .
      """,
  },
  Level {
    title: "The Long Water",
    turns: 42,
    walk: actions_for("khdadwlkla"),
    advice: "Seen at a slant, the water shows what lies round the hedge.",
    plan: """
      . . ~ ~ ~ ~ ~ ~ ~ . .
      . . . . . . . . . . .
      . . . . . # . . . . .
      . . l . ^ # . d . . .
      . . . . . # . . . . .
      . . . . . # . . . . .
      . . L . . # . . . . D
      """,
  },
  Level {
    title: "Pas de Trois",
    turns: 60,
    walk: actions_for("hadlhskkkk.jkk"),
    advice: "Settle one at a time, and keep the settled ones in sight.",
    plan: """
      D . . . . # . . . . B
      . . . . . . . . . . .
      . . # . . d . . # . .
      . . . . . ! . b . . .
      L . . l . . . . . . .
      . . # . . v . . # . .
      . . . . . . . . . . .
      . . . . # . # . . . .
      . . . . . . . . . . .
      """,
  },
  Level {
    title: "The Grand Parterre",
    turns: 72,
    walk: actions_for("wljdhksjjhljwl"),
    advice: "Everyone is out tonight. You'll want all that you have learned.",
    plan: """
      L . . . . # . . . . .
      # # # # . * . # # # C
      . . . . l . c . . . .
      . # . . . . . . . # .
      . . . . . v . . . . .
      . ! . . . . . b . ! .
      . . . . . . . . . . .
      . . . # . d . # . . .
      D . . . . ~ . . . . B
      """,
  },
]
