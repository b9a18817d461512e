// What the screen says, and how tests read it at 80 by 24.
import ./player { screen_after }

pub const quit_question = "Quit? Press y to quit, or any other key to play on."
pub const helped_win = "Every statue is home, with help. Press enter to go on."
pub const guide_restart = "The guide starts from dusk. Press g again, or u to go back."
pub const which_garden = "Which garden (1 to 999)?"
pub const no_such_garden = "There's no such garden."

pub fn way_back(number: Int) -> Text { "Press u to go back to your night in garden {number}." }

// A garden's screen ends with the news, and then a line that lists the keys.
pub const news_row = 22
pub const keys_row = 23

pub fn news_in(screen: Str) -> Text { screen.lines()[news_row].trim() }

pub fn above_news(screen: Str) -> Text { screen.lines()[..news_row].join("\n") }

pub fn shows_garden(screen: Str, title: Str, par: Int, dawn: Int) -> Bool {
  lines = screen.lines()
  lines[0].trim() == title
    and lines.any(line => line.ends_with(" Par {par}"))
    and screen.contains("Dawn in {dawn} turns")
}

// Whether it's that garden's dusk, with the news that u goes back to a night in garden `kept`.
pub fn shows_dusk(screen: Str, number: Int, kept: Int) -> Bool {
  above_news(screen) == above_news(screen_after("", garden: number))
    and news_in(screen) == way_back(kept)
}
