// losttown [FOLDER] [--seed N]
//
// Runs the game on the terminal, and keeps it saved in FOLDER as it changes.
import cli
import io
import screen_io { ScreenIo }
import terminal
import extra/term_ui as ui
import ./app { App }
import ./dig_file { DigFile }
import ./home { Home }
import ./view

// Digs up a lost town. The dig is kept in FOLDER, which is ./lost-town unless you name another. To
// dig a new town, name a new folder.
data Options {
  folder: cli.File?,
  seed: Int?,  // start with town number N, and not a random one
}

Options is cli.Cli { folder as "FOLDER", seed as "--seed N" }

// How long the program has to finish after a signal such as SIGTERM.
const time_to_stop = 5s
const save_interval = 250ms
const random_seeds = 1_000_000

type Failure { message: LogLine }

type State { app: App, file: DigFile, is_saved: Bool = true, save_problem: Text? = none }

// A dig is saved only under the lock, and only by a DigFile, which replaces nothing but its own.
claim never uses files except [
  files.read,
  io.make_folders,
  io.Folder.open_to_edit,
  io.Folder.lock,
  DigFile.write,
]

claim before DigFile.write(_, _, _) { home.open returned _ }

// Opens the saved dig, or starts one if there's none.
fn open_game(folder: Path, seed: Int?) -> State {
  claim if succeeds {
    every DigFile.open(_, _) returned opened { opened == result.app }
  }

  var file = DigFile.new()
  opened = file.open(folder) catch e {
    if e.reason is not :missing { fail Failure { message: "can't read the dig: {e}" } }
    app = App.new(seed else Random.below(random_seeds))
    file.write(folder, app) catch problem {
      fail Failure { message: "can't save the dig: {problem}" }
    }

    return State { app, file }
  }

  app = opened
    else fail Failure { message: "the dig in that folder is damaged, so it's been left alone" }
  if seed is some(wanted) and wanted != app.dig.seed {
    fail Failure {
      message: "that folder holds town {app.dig.seed}, so name a new one for town {wanted}",
    }
  }

  State { app, file }
}

// Whether Ctrl-Z has just been pressed. The key is passed on, so it still suspends the game.
fn is_about_to_suspend() -> Bool {
  var is_pressed = false
  ui.intercept_keys(event => {
    if event is :key(:char('z'), :ctrl) { is_pressed = true }
    false
  })

  is_pressed
}

// Play goes on if a save fails, with a warning, and it's tried again.
fn autosave(folder: Path, edit state: State, at_once: Bool) {
  claim identical(state.app, old state.app)
  claim if state.is_saved and not old state.is_saved {
    any DigFile.write(_, _, saved) returned _ { identical(saved, state.app) }
  }

  if not state.is_saved and (at_once or ui.every("save", save_interval)) {
    state.file.write(folder, state.app) catch e {
      reason = if e.reason is :busy { "another window has the folder open" } else { "{e.reason}" }
      state.save_problem = "Not saved: {reason}"
      return
    }

    (state.is_saved, state.save_problem) = (true, none)
  }
}

// Two copies of the game would each save over the other's work.
fn lock_and_play(folder: Path, seed: Int?) -> ui.Ending {
  lock = home.open(folder) catch e {
    if e.reason is :busy {
      fail Failure { message: "that dig is already open in another window" }
    }

    fail Failure { message: "can't use the folder: {e}" }
  }

  with Home = take lock { play(folder, seed) }
}

fn play(folder: Path, seed: Int?) -> ui.Ending {
  var state = open_game(folder, seed)
  options = ui.Options { uses_mouse: false, uses_alt: false }
  outcome = terminal.full_screen(time_to_stop, screen => with ScreenIo = screen.io() {
    ui.run(edit state, options, (edit draft, edit provider) => with ui.View = edit provider {
      if view.show(edit draft.app, draft.save_problem) { draft.is_saved = false }

      // No timer runs while the game is suspended, so that save can't wait.
      autosave(folder, edit draft, at_once: is_about_to_suspend())
    })
  }) catch e {
    save_last_changes(folder, edit state)
    fail Failure { message: "can't use the terminal: {e}" }
  }

  // If a signal stopped the program, it exits by that signal once main has returned.
  (ending, received) = outcome
  if received is some(signal) { Signals.exit_with_signal(signal) }
  save_last_changes(folder, edit state)
  ending
}

fn save_last_changes(folder: Path, edit state: State) {
  claim identical(state.app, old state.app)
  claim if succeeds and not old state.is_saved {
    any DigFile.write(_, _, saved) returned _ { identical(saved, state.app) }
  }

  if state.is_saved { return }
  state.file.write(folder, state.app) catch e {
    fail Failure { message: "your last moves aren't saved: {e}" }
  }
}

fn main() -> u8 {
  options = cli.read<Options>("losttown") catch e { return cli.report(e) }
  folder: Path = options.folder?.path() else "lost-town"
  ending = lock_and_play(folder, options.seed) catch e {
    return io.report(1, "losttown: {e.message}")
  }

  match ending {
    :quit => 0
    :interrupted => 130  // as a shell reports Ctrl-C
  }
}
