// What each key does.
import extra/tui { Key }
import ./app { App }

// Returns the step east and south for an arrow key, or for h, j, k or l.
table direction(key: Key) -> (Int, Int)? {
  :left or :char('h')  => (-1, 0)
  :right or :char('l') => (1, 0)
  :up or :char('k')    => (0, -1)
  :down or :char('j')  => (0, 1)
  else                 => none
}

pub fn press(edit app: App, key: Key) {
  app.notice.clear()
  match app.screen {
    :site => on_site(edit app, key)
    :staking(from) => {
      if direction(key) is some((east, south)) { app.move_on_plan(east, south) }
      if key is :enter | :char('t') { app.finish_trench(from) }
      if key is :escape { app.screen = :site }
    }
    :confirming_season => if key == :char('y') { app.end_season() } else { app.screen = :site }
    :finds(selected) => {
      if direction(key) is some((_, down)) { app.select_find(selected + down) }
      if key is :escape | :char('x') { app.screen = :site }
    }
  }
}

fn on_site(edit app: App, key: Key) {
  if direction(key) is some((right, down)) {
    match app.focus {
      :plan => app.move_on_plan(right, down)
      :wall => app.move_on_wall(right, down)
    }
  }

  match key {
    :tab => app.switch_focus()
    :escape => app.focus = :plan
    :char('n') => app.next_trench()
    :char('t') => app.start_trench()
    :char('d') => app.dig_here()
    :char('D') | :char(' ') => app.dig_across()
    :char('x') => app.examine()
    :char('s') => app.send_sample()
    :char('e') => app.ask_to_end_season()
    else => {}
  }
}

// Lists the keys for the bottom row, each with what it does.
pub fn hints(app: App) -> List<(Str, Str)> {
  match app.screen {
    :site => match app.focus {
      :plan => [("t", "trench"), ("n", "next"), ("Tab", "wall"), ("e", "end season"), ("q", "quit")]
      :wall => [("d/D", "dig"), ("x", "finds"), ("s", "sample"), ("Tab", "plan")]
    }
    :staking(_) => [("arrows", "stretch the line"), ("Enter", "open it"), ("Esc", "cancel")]
    :confirming_season => [("y", "yes"), ("n", "no")]
    :finds(_) => [("↑↓", "choose a find"), ("Esc", "back")]
  }
}
