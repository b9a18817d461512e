// What each key does, on each screen.
//
// Each handler returns whether it took the key. The terminal library gets those that are left: it
// quits at Ctrl-C, suspends at Ctrl-Z and redraws at Ctrl-L.
import extra/term_ui as ui
import extra/tui { Event }
import ./app { App, MenuRow, Screen }
import ./notation

pub type Controls { last_escape: Escape? = none }

pub fn Controls.new() -> Controls { Controls {} }

// Acts on the key that was just pressed, if there is one.
pub fn Controls.listen(edit self, edit app: App, is_too_small: Bool) {
  ui.intercept_keys(event => {
    if is_too_small { return while_too_small(event) }
    if @takes_alt(edit app, event) { return true }
    match app.screen {
      :menu(selected) => in_menu(edit app, selected, event)
      :garden_question(_) => at_garden_question(edit app, event)
      :garden => in_garden(edit app, event)
      :quit_question => at_quit_question(edit app, event)
    }
  })
}

fn in_garden(edit app: App, event: Event) -> Bool {
  :key(key, :plain) = event else return false
  match key {
    :up => app.act(:walk(:north))
    :right => app.act(:walk(:east))
    :down => app.act(:walk(:south))
    :left => app.act(:walk(:west))
    :char('u') => app.undo()
    :char('r') => app.restart()
    :char('g') => app.ask_guide()
    :char('n') => app.leaf(:next)
    :char('p') => app.leaf(:previous)
    :char('q') => app.screen = :quit_question
    :escape | :char('?') => app.show_menu()
    :enter if app.current.is_won() => app.go_on()
    // As in a written walk, h j k l walk, w a s d look, and a space or a dot waits.
    :char(letter) => app.act(notation.action_for(letter) else return false)
    else => return false
  }

  true
}

fn at_quit_question(edit app: App, event: Event) -> Bool {
  match event {
    :key(:char('c'), :ctrl) => return false  // It goes on to interrupt the program.
    :key(:char('y'), :plain) => ui.quit()
    else => app.screen = :garden
  }

  true
}

fn in_menu(edit app: App, selected: MenuRow, event: Event) -> Bool {
  match event {
    :key(:enter, :plain) => app.choose_row(selected)
    :key(:char('q'), :plain) => ui.quit()
    // The menu's list moves its own selection, by Up, Down, Page Up, Page Down, Home and End.
    else => return false
  }

  true
}

fn at_garden_question(edit app: App, event: Event) -> Bool {
  :garden_question(typed) = edit app.screen else return false
  match event {
    :key(:char('q'), :plain) => ui.quit()
    :key(:char(letter), :plain) => typed.add(letter)
    :paste(text) => for letter in text.chars { typed.add(letter) }
    // Some terminals send Ctrl-H for Backspace.
    :key(:backspace, _) | :key(:char('h'), :ctrl) => typed.backspace()
    :key(:enter, :plain) => app.submit(typed)
    :key(:escape, :plain) => app.screen = :menu(:more_gardens)
    else => return false
  }

  true
}

fn while_too_small(event: Event) -> Bool {
  if event is not :key(:char('q'), :plain) { return false }
  ui.quit()
  true
}

// When Esc was pressed, and on which screen.
data Escape { time: Duration, screen: Screen }

// Takes each key that's held with Alt, which does nothing but dismiss "Quit?".
//
// A terminal sends Alt as an Esc before the key. The library marks most such keys with `has_alt`,
// but reads Alt-Esc as two plain Escs that arrive at the same instant. By the second, the first has
// already acted, so each Esc is remembered until the next key, which may take it back. Esc only
// ever changes the screen, so that's all there is to put back.
fn Controls.takes_alt(edit self, edit app: App, event: Event) -> Bool {
  previous = @last_escape.take()
  :key(key, mods) = event else return false
  if previous is some(escape) and escape.time == ui.elapsed() {
    app.screen = escape.screen
  } else if not mods.has_alt {
    if key is :escape {
      @last_escape = Escape { time: ui.elapsed(), screen: app.screen }
    }

    return false
  }

  if app.screen is :quit_question { app.screen = :garden }
  true
}
