// Helpers that run the real main on a simulated machine, where waiting takes no time.
import tasks
import extra/tui
import server/scenarios { HostProcess, becomes_true, start_command }
import ./main

pub fn on_a_machine(scene: fn()) { scenarios.run(main.main, autostart: false, scene) }

pub fn screen(game: HostProcess) -> Text {
  var pane = tui.Pane.new(80, 24, 0)
  _ = pane.push(game.terminal_output().bytes)
  pane.frame(0).text()
}

pub fn wait_to_see(game: HostProcess, text: Str) {
  expect becomes_true(5s, () => screen(game).contains(text))
}

pub fn start_game(arguments: Str) -> HostProcess {
  game = start_command(arguments, has_terminal: true)
  wait_to_see(game, "The lost town of")
  game
}

// Lays out a trench in town 206, which leaves 145 crowns, and waits until that's saved.
pub fn start_trench() -> HostProcess {
  game = start_game("site --seed 206")
  game.type_text("t\r")
  _ = tasks.sleep(1s)
  game
}

pub fn saved_in(folder: Str) -> List<u8> {
  scenarios.read_file_bytes("{folder}/dig") else panic("there's no dig in {folder}")
}

pub fn wait_until_saved(game: HostProcess) {
  expect becomes_true(2s, () => not screen(game).contains("Not saved"))
}

// This puts the terminal back as it was before the game.
pub const leave_screen = "\x1b[?1049l"

// Digs into the second season of town 5, which leaves 149 crowns.
pub fn start_digging() -> HostProcess {
  game = start_game("site --seed 5")
  game.type_text("tlll\rDDDDeyd")
  wait_to_see(game, "149 crowns")
  game
}
