// What each key does.
import extra/tui { Key }
import ./app { App, Page }
import ./town { Kind }

// Returns the step east and south for an arrow key, or for h, j, k or l.
table direction(key: Key) -> (Int, Int)? {
  :left or :char('h')  => (-1, 0)
  :right or :char('l') => (1, 0)
  :up or :char('k')    => (0, -1)
  :down or :char('j')  => (0, 1)
  else                 => none
}

pub fn press(edit app: App, key: Key) {
  claim identical(app.dig.town, old app.dig.town)
  claim if (old app).is_fair() { app.is_fair() }

  // Submitting has to be confirmed, and then nothing can change the timeline, the dig or the
  // matches.
  claim app.is_submitted
    == (old app.is_submitted
      or (old app.screen is :confirming_submission(_)
        and old app.handbook is none
        and key == :char('y')))
  claim if (old app).is_fair() and old app.is_submitted {
    identical(app.timeline, old app.timeline)
      and identical(app.dig, old app.dig)
      and identical(app.matches, old app.matches)
  }

  app.notice.clear()
  if app.handbook is some(page) { return in_handbook(edit app, key, page) }
  if key is :char('?') {
    app.handbook = :keys
    return
  }

  match app.screen {
    :site => on_site(edit app, key)
    :staking(from) => {
      if direction(key) is some((east, south)) { app.move_on_plan(east, south) }
      if key is :enter | :char('t') { app.finish_trench(from) }
      if key is :escape { app.screen = :site }
    }
    :confirming_season => if key == :char('y') { app.end_season() } else { app.screen = :site }
    :finds(selected) => {
      if direction(key) is some((_, down)) { app.select_find(selected + down) }
      if key is :escape | :char('x') { app.screen = :site }
    }
    :matching(selected) => {
      if direction(key) is some((_, down)) { app.select_look_alike(selected + down) }
      if key is :enter { app.toggle_match(selected) }
      if key is :escape | :char('m') { app.screen = :site }
    }
    :naming(context) => {
      if key is :char(digit)
          and digit.to_digit(10) is some(number)
          and Kind.all.get(Int(number) - 1) is some(kind) {
        app.name_event(context, kind)
      }

      if key is :escape { app.cancel_naming(context) }
    }
    :timeline(selected) => on_timeline(edit app, key, selected)
    :confirming_submission(selected) => {
      if key == :char('y') { app.submit() } else { app.screen = :timeline(selected) }
    }
    :results(selected) => {
      if direction(key) is some((_, down)) { app.select_result(selected + down) }
      if key is :char('r') { app.show_event(0, is_playing: true) }
      if key is :enter {
        app.show_event(app.result_event(selected), is_playing: false)
      }

      if key is :escape | :char('v') { app.screen = :site }
    }
    :replay(event, is_playing) => {
      if direction(key) is some((right, _)) { app.show_event(event + right, is_playing: false) }
      if key is :char(' ') { app.show_event(event, not is_playing) }
      if key is :char('r') { app.show_event(0, is_playing: true) }
      if key is :char('n') and app.trench is not none { app.next_trench() }
      if key is :escape | :char('v') { app.screen = :results(0) }
    }
  }
}

fn in_handbook(edit app: App, key: Key, page: Page) {
  if direction(key) is some((right, _)) {
    app.handbook = Page.all[(Int(page) + right).floor_mod(Page.all.size)]
  }

  if key is :escape | :char('?') { app.handbook = none }
}

fn on_timeline(edit app: App, key: Key, selected: Size) {
  if key is :escape | :char('v') { app.screen = :site }
  if key is :char('S') { app.screen = :confirming_submission(selected) }
  entry = app.timeline.entries.get(selected) else return
  match key {
    :up | :char('k') => app.select_entry(selected - 1)
    :down | :char('j') => app.select_entry(selected + 1)
    :char('K') => app.move_entry(selected, selected - 1)
    :char('J') => app.move_entry(selected, selected + 1)
    :left | :char('h') => app.shift_date(selected, -5)
    :right | :char('l') => app.shift_date(selected, 5)
    :char('H') => app.shift_date(selected, -50)
    :char('L') => app.shift_date(selected, 50)
    :char('-') => app.widen_date(selected, -1)
    :char('+') | :char('=') => app.widen_date(selected, 1)
    :char('u') => app.timeline.set_date(selected, none)
    :char('o') => app.sort_timeline(selected)
    :char('w') => app.reorder_timeline(selected)
    :char('c') => app.screen = :naming(entry.context)
    :char('r') | :delete => app.remove_entry(selected)
    :enter => app.visit_entry(selected)
    else => {}
  }
}

fn on_site(edit app: App, key: Key) {
  if direction(key) is some((right, down)) {
    match app.focus {
      :plan => app.move_on_plan(right, down)
      :wall => app.move_on_wall(right, down)
    }
  }

  match key {
    :tab => app.switch_focus()
    :escape => app.focus = :plan
    :char('n') => app.next_trench()
    :char('t') => app.start_trench()
    :char('d') => app.dig_here()
    :char('D') | :char(' ') => app.dig_across()
    :char('x') => app.examine()
    :char('m') => app.open_matches()
    :char('a') => app.add_to_timeline()
    :char('v') => app.open_timeline()
    :char('s') => app.send_sample()
    :char('e') => app.ask_to_end_season()
    else => {}
  }
}

// Lists the keys for the bottom row, each with what it does.
pub fn hints(app: App) -> List<(Str, Str)> {
  if app.handbook is not none { return [("←→", "turn the page"), ("Esc", "close")] }
  match app.screen {
    :site => match app.focus {
      :plan => [
        ("t", "trench"),
        ("n", "next"),
        ("Tab", "wall"),
        ("v", "timeline"),
        ("e", "end season"),
        ("?", "help"),
        ("q", "quit"),
      ]
      :wall => [
        ("d/D", "dig"),
        ("x", "finds"),
        ("s", "sample"),
        ("m", "match"),
        ("a", "add event"),
        ("v", "timeline"),
        ("Tab", "plan"),
        ("?", "help"),
      ]
    }
    :staking(_) => [("arrows", "stretch the line"), ("Enter", "open it"), ("Esc", "cancel")]
    :confirming_season | :confirming_submission(_) => [("y", "yes"), ("n", "no")]
    :finds(_) => [("↑↓", "choose a find"), ("Esc", "back")]
    :matching(_) if app.is_submitted => [("↑↓", "choose a layer"), ("Esc", "back")]
    :matching(_) => [("↑↓", "choose a layer"), ("Enter", "match or unmatch it"), ("Esc", "back")]
    :results(_) => [
      ("r", "watch the replay"),
      ("↑↓", "choose"),
      ("Enter", "see it happen"),
      ("Esc", "the site"),
      ("q", "quit"),
    ]
    :replay(_, is_playing) => [
      ("Space", if is_playing { "pause" } else { "play" }),
      ("←→", "step"),
      ("r", "restart"),
      ("n", "next trench"),
      ("Esc", "the score"),
    ]
    :naming(_) => [("1-9", "choose"), ("Esc", "cancel")]
    :timeline(_) => [
      ("+/-", "margin"),
      ("u", "undate"),
      ("o", "sort"),
      ("c", "change"),
      ("r", "remove"),
      ("S", "submit"),
      ("?", "help"),
      ("Esc", "back"),
    ]
  }
}
