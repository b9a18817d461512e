// What each screen shows. src/controls.stet says what the keys do.
import extra/term_ui as ui
import extra/tui { Run, Style }
import ./answer { Answer }
import ./app { App, MenuRow }
import ./attempt { Attempt, News }
import ./controls { Controls }
import ./gait { Gait }
import ./garden { Figure }
import ./night { Effect, Night }
import ./nursery { last_number }
import ./picture
import ./tour

const muted = Style { color: :numbered(246) }
const strong = Style { bold: true }
const good_news = Style { color: :numbered(120), bold: true }
const bad_news = Style { color: :numbered(209), bold: true }
const night_sky = Style { color: :numbered(253), background: :numbered(16) }

const min_columns = 80
const min_rows = 24
const sidebar_columns = 22

const garden_refusal = "There's no such garden."

// This runs several times for each key, so leave any change of state to `controls`.
pub fn show(edit app: App, edit controls: Controls) {
  ui.column(height: :fill, style: night_sky, () => ui.with_size((columns, rows) => {
    // A map that was cut off could hide some of the shading.
    is_too_small = columns < min_columns or rows < min_rows
    controls.listen(edit app, is_too_small)
    match app.screen {
      _ if is_too_small =>
        ui.text("Please enlarge the terminal to {min_columns} by {min_rows}, or press q to quit.")
      :menu(selected) => menu_screen(edit app, selected)
      :garden_question(typed) => question_screen(app, typed)
      :garden | :quit_question => garden_screen(app)
    }
  }))
}

const rules: List<Text> = [
  "Get every statue onto its own pedestal, all at the same moment, by dawn.",
  "After each move of yours, each statue that you can't see takes one stride, by a shortest route, until it's beside you. It never steps into view, and a bishop won't cut the corner of a lawn, pool or lamp that you see.",
  "You see only what's ahead and lit, by your lantern or a lamp. Hedges hide things. Your gaze bounces off a pool's edge, and then needs no light.",
]

fn menu_screen(edit app: App, selected: MenuRow) {
  ui.spacer()
  ui.label("P U T T I N G   B A C K   T H E   S T A T U E S", style: strong, align: :center)
  if app.is_tour_won() {
    ui.label("Every garden is in order. Nobody will ever know.", style: good_news, align: :center)
  } else {
    ui.label("They follow you, but only while you aren't looking.", style: muted, align: :center)
  }

  ui.row(padding: (0, 1), () => {
    ui.spacer()
    ui.panel("Gardens", width: :fixed(29), padding: (0, 1), () => garden_list(edit app, selected))
    ui.column(width: :fixed(50), gap: 1, padding: (2, 0), () => how_to_play())
    ui.spacer()
  })

  ui.spacer()
  ui.label("↑↓ choose  enter play  q quit", style: muted, align: :center)
}

const menu_rows: List<MenuRow> =
  List.filled_by(tour.last_number, at => MenuRow.garden(at + 1)) + [:more_gardens]

// The list moves its own selection, which is the one change that isn't made by `controls`.
fn garden_list(edit app: App, selected: MenuRow) {
  position = menu_rows.find(selected) else panic("the menu has no such row")
  chosen = ui.list("gardens", menu_rows.size, position, height: :fixed(menu_rows.size), at => {
    ui.label(describe_row(app, menu_rows[at]))
  })

  app.screen = :menu(menu_rows[chosen])
}

fn describe_row(app: App, row: MenuRow) -> Text {
  match row {
    :garden(number) => {
      tick = if app.ticks.has(number) { "✓" } else { " " }
      "{tick} {"{number}".pad_start(2)}. {tour.numbered(number).title}"
    }
    :more_gardens => "  More gardens, {app.grown_ticks()} ticked"
  }
}

fn how_to_play() {
  for rule in rules { ui.text(rule) }
  ui.column(() => {
    for figure in Figure.all {
      figure_line(figure, "{figure.title}: {gait_rule(figure.gait)}")
    }
  })
}

table gait_rule(gait: Gait) -> Str {
  :prowl => "one cell, straight"
  :leap  => "a knight's move, even over water"
  :glide => "one cell, diagonally"
}

fn question_screen(app: App, typed: Answer) {
  ui.spacer()
  ui.label(
    "Which garden (1 to {last_number})? {typed.digits.pad_end(answer.max_digits, '_')}",
    style: strong,
    align: :center,
  )
  ui.label(describe_empty_answer(app), style: muted, align: :center)
  refusal = if typed.follows_refusal { garden_refusal } else { "" }
  ui.label(refusal, style: bad_news, align: :center)
  ui.spacer()
  ui.label("0-9 type  backspace erase  enter play  esc menu  q quit", style: muted, align: :center)
}

fn describe_empty_answer(app: App) -> Text {
  match app.unfinished_number() {
    some(number) => "An empty answer goes back to garden {number}."
    none => "An empty answer opens garden {app.suggested_number()}."
  }
}

fn garden_screen(app: App) {
  ui.label("{app.current.number}. {app.current.level.title}", style: strong, align: :center)
  ui.label(app.current.level.advice, style: muted, align: :center)
  ui.spacer()
  map_and_sidebar(app.current.night, app.current.level.par())
  ui.spacer()
  news_line(app)
  ui.label(
    "arrows walk  wasd look  space wait  u undo  r restart  g guide  esc menu  q quit",
    style: muted,
    align: :center,
  )
}

fn map_and_sidebar(night: Night, par: Size) {
  columns = night.garden.width * picture.cell_columns + 2
  rows = night.garden.height * picture.cell_rows + 2
  border_style = Style { color: picture.hedge_green }
  ui.row(() => {
    ui.spacer()
    ui.row(width: :fixed(columns + 1 + sidebar_columns), gap: 1, () => {
      ui.panel("", width: :fixed(columns), height: :fixed(rows), border_style: border_style, () => {
        ui.canvas((edit frame) => picture.draw(edit frame, night))
      })

      ui.column(width: :fixed(sidebar_columns), () => sidebar(night, par))
    })

    ui.spacer()
  })
}

fn sidebar(night: Night, par: Size) {
  ui.label(
    "Dawn in {night.turns_left.with_noun("turn", "turns")}",
    style: if night.turns_left <= 5 { bad_news } else { strong },
  )
  ui.label("Par {par}", style: muted)
  ui.label("")
  for index, statue in night.garden.statues {
    figure = statue.figure
    figure_line(figure, "{figure.title}, {gait_name(figure.gait)}")
    ui.label("    {whereabouts(night, index)}", style: muted)
  }

  ui.label("")
  key_line(" · ", picture.seen_style, "in sight")
  key_line(" ° ", picture.reflected_style, "seen in a pool")
  key_line(" , ", picture.lamplit_style, "lit but unseen")
  key_line("░░░", picture.shade_style, "could be here")
  key_line("╘═╛", strong, "pedestal")

  // The line of keys under the map has no room for these.
  ui.label("")
  ui.label("n next garden", style: muted)
  ui.label("p previous garden", style: muted)
}

fn figure_line(figure: Figure, text: Str) {
  key_line(picture.sprite_of(figure), Style { color: picture.color_of(figure), bold: true }, text)
}

fn key_line(mark: Str, style: Style, meaning: Str) {
  ui.styled_text([Run { text: mark, style }, Run { text: " {meaning}" }], wraps: false)
}

table gait_name(gait: Gait) -> Str {
  :prowl => "straight"
  :leap  => "leaping"
  :glide => "diagonal"
}

fn whereabouts(night: Night, index: Size) -> Text {
  shade = night.shade(index).keys()
  [cell] = shade else return "in one of {shade.size} cells"
  state = if night.sight().sees(cell) { "frozen" } else { "unseen" }
  if cell == night.garden.statues[index].pedestal { "home, {state}" } else { state }
}

fn news_line(app: App) {
  (news, style) = match app.current.night.outcome() {
    _ if app.screen is :quit_question =>
      (Text("Quit? Press y to quit, or any other key to play on."), strong)
    some(:won) => (describe_win(app.current), good_news)
    some(:too_late) =>
      (Text("Dawn breaks on an empty pedestal. Press u to undo, or r to restart."), bad_news)
    none => (describe_news(app.current.news), Style {})
  }

  ui.label(news, style: style, align: :center)
}

fn describe_win(won: Attempt) -> Text {
  if won.has_had_help() {
    return "Every statue is home, with help. Press enter to go on."
  }

  turns = won.turns_taken().with_noun("turn", "turns")
  "Every statue is home in {turns} (par {won.level.par()})! Press enter to go on."
}

fn describe_news(news: News) -> Text {
  match news {
    :effect(effect) => describe(effect)
    :guide_restarted => "The guide starts from dusk. Press g again, or u to go back."
    :no_such_garden => garden_refusal
    :night_kept(number) => "Press u to go back to your night in garden {number}."
  }
}

fn describe(effect: Effect) -> Text {
  match effect {
    :walked | :turned | :waited | :nothing => ""
    :lit_lamp => "You light the lamp."
    :doused_lamp => "You put out the lamp."
    :blocked(ground) => "A {ground.name} is in the way."
    :bumped(figure) => "Cold stone. The {figure.name} is in the way."
  }
}
