// Draws whichever screen is showing, between the title bar and the two rows at the bottom.
import extra/tui { Frame, Style }
import /src/app { App }
import /src/controls
import /src/dig
import /src/score
import /src/town { Town }
import ./chronicle
import ./finds
import ./handbook
import ./look
import ./look_alikes
import ./notebook
import ./plan
import ./replay
import ./results
import ./wall

pub const min_columns = 80
pub const min_rows = 24

pub fn draw(edit frame: Frame, app: App, warning: Text?) {
  // Until the timeline is in, nothing works out the score, the replay, a find's story or whether a
  // match is right.
  claim if app.is_fair() and not app.is_submitted {
    score.shown_by never called
      and score.is_same_layer never called
      and Town.events_with_evidence never called
      and Town.ground_after never called
      and Town.moves never called
  }

  if app.handbook is some(page) {
    handbook.draw(edit frame, app, page)
  } else {
    draw_screen(edit frame, app)
  }

  draw_title(edit frame, app, warning)
  draw_footer(edit frame, app)
}

fn draw_screen(edit frame: Frame, app: App) {
  match app.screen {
    :site | :staking(_) | :confirming_season => {
      plan.draw(edit frame, app)
      notebook.draw(edit frame, app)
      left = plan.width(frame) + 2
      if app.trench is some(trench) {
        wall.draw(edit frame, left, app, trench)
      } else {
        handbook.draw_letter(edit frame, left, app)
      }
    }
    :finds(selected) => finds.draw(edit frame, app, selected)
    :matching(selected) => look_alikes.draw(edit frame, app, selected)
    :naming(context) => chronicle.draw_naming(edit frame, app, context)
    :timeline(selected) | :confirming_submission(selected) =>
      chronicle.draw(edit frame, app, selected)
    :results(selected) => results.draw(edit frame, app, selected)
    :replay(event, _) => replay.draw(edit frame, app, event)
  }
}

fn draw_title(edit frame: Frame, app: App, warning: Text?) {
  status = if app.is_submitted {
    "Town {app.dig.seed}, submitted"
  } else if app.dig.is_over() {
    "Writing up"
  } else {
    "Season {app.dig.season} of {dig.seasons}   {app.dig.funds.with_noun("crown", "crowns")}"
  }

  title = warning else "The lost town of {app.dig.town.culture.town_name}"
  style = if warning is none { look.bar } else { look.alarm }
  status_left = frame.columns - status.size - 1
  frame.put(0, 0, " ".repeat(frame.columns), style)
  frame.put(1, 0, tui.truncate(title, status_left - 3), style)
  frame.put(status_left, 0, status, style)
}

fn draw_footer(edit frame: Frame, app: App) {
  top = look.footer_top(frame)
  frame.put(0, top, tui.truncate(message(app), frame.columns), Style { bold: true })
  frame.put(0, top + 1, "", look.plain)
  for (key, action) in controls.hints(app) {
    frame.append(key, look.heading)
    frame.append(" {action}  ", look.faint)
  }
}

fn message(app: App) -> Text {
  if app.handbook is not none { return "" }
  if not app.notice.is_empty() { return app.notice }
  match app.screen {
    :staking(from) => {
      length = app.staked_line(from).squares().size.with_noun("square", "squares")
      "A trench of {length}. It costs {dig.trench_cost} crowns to open, and {dig.spit_cost} for each spit."
    }
    :confirming_season => {
      lapsed = app.dig.funds.with_noun("crown", "crowns")
      "End season {app.dig.season} of {dig.seasons}, and give back the {lapsed} that you have left?"
    }
    :timeline(_) if not app.timeline.entries.is_empty() => {
      "K/J moves it up or down. ←/→ shifts its date by 5 years, and H/L by 50."
    }
    :confirming_submission(_) => "Submit this timeline? That ends the dig, and can't be undone."
    :replay(event, _) => replay.verdict(app, event)
    else => ""
  }
}
