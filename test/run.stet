// Types into the built program, PROGRAM, on a terminal of its own, and checks what it draws.
import exec
import net
import settings
import tasks
import extra/tui

// Plays the program's output on `screen`, which is a terminal emulator, until that shows `text`.
fn wait_for(terminal: net.Conn, edit screen: tui.Pane, text: Str) {
  while not screen.frame(0).text().contains(text) {
    output = tasks.limit_waits(10s, () => terminal.next()) catch _ { none }
    _ = screen.push(output else panic("it didn't show {text}, but {screen.frame(0).text()}"))
  }
}

// Types each step's keys and waits for its text, and then types the keys that end the command.
fn play(command: exec.Command, steps: [(Str, Str)], last_keys: Str) {
  options = exec.Start {
    input: :terminal,
    output: :terminal,
    error: :terminal,
    rows: 24,
    columns: 80,
    input_permit: exec.any_input(),
  }

  :started(child) = exec.start(command, options) else panic("it didn't start")
  terminal = Exec.stream(child, :input) else panic("it has no terminal")
  var screen = tui.Pane.new(80, 24, 0)
  for (keys, expected) in steps {
    terminal.add(keys.bytes)
    wait_for(terminal, edit screen, expected)
  }

  terminal.add(last_keys.bytes)

  // Read to the end, since it can't end while the terminal's buffer is full.
  while tasks.limit_waits(10s, () => terminal.next()) is not none {}
  if not exec.wait_for_end(child) is :exited(0) { panic("it didn't end cleanly") }
}

// Starts the game, types the keys, waits for the text, and quits.
fn sitting(keys: Str, expected: Str, is_second_dig: Bool = false) {
  program = settings.program("PROGRAM") else panic("PROGRAM isn't set")
  command: exec.Command = if is_second_dig { "{program} second" } else { program }
  play(command, [("", "The lost town of"), (keys, expected)], "q")
}

// Digs and at once presses Ctrl-Z, in two sittings. The first is killed, and the second resumed.
fn suspend_under_a_shell() {
  shell: exec.Command = "bash --norc +o history -i"
  start = "\"$PROGRAM\" suspended --seed 206\r"
  kill = "kill -9 %1; while kill -0 %1; do sleep 0.1; done; exit 0\r"
  play(shell, [(start, "150 crowns"), ("t\rddd", "142 crowns"), ("\x1a", "Stopped")], kill)
  play(
    shell,
    [
      (start, "142 crowns"),
      ("d\x1a", "Stopped"),
      ("fg; exit\r", "141 crowns"),
      ("d", "140 crowns"),
    ],
    "q",
  )
}

// README.md shows this game, a row for each step.
fn play_the_short_game() {
  shell: exec.Command = "bash --norc +o history -i"
  play(
    shell,
    [
      ("\"$PROGRAM\" first --seed 206; exit\r", "The lost town of"),
      ("t\r", "Trench A is laid out."),
      ("d".repeat(13), "New: A11, natural gravel."),
      ("kk", "A9 dark silt"),
      ("s", "A sample is off to the lab."),
      ("ey", "From the lab: A9 c. 167."),
      ("a4", "1 Flood"),
      ("l-", "165 ±25"),
      ("vkkkkk", "A6 pale silt"),
      ("a4", "2 Flood"),
      ("Sy", "47 POINTS OUT OF 660"),
      ("", "Events +20   Order +20   Dates +7"),
    ],
    "q",
  )
}

fn main() {
  play_the_short_game()
  suspend_under_a_shell()

  sitting("tlll\rDDDDeyd", "149 crowns")
  sitting("d", "148 crowns")

  // This spends all the other grants on trenches of one square, to have as many as there can be.
  row = "t\r\x1bl".repeat(18) + "h".repeat(18) + "j"
  sitting("\t" + "hk".repeat(18) + (row + row + "ey").repeat(3), "Writing up")
  sitting("vSy", "POINTS OUT OF")
  sitting("r" + "l".repeat(150), "Year 1400")

  // This spends all the grants on deep trenches of one square, and what's left on samples, so that
  // the years order them too. It matches every topsoil, names every layer, lists each trench's from
  // the top down, and has w turn them round.
  pit = "t\r" + "d".repeat(16)
  season = (pit + "\tl").repeat(6) + pit + "kks".repeat(6) + "\t" + "h".repeat(6) + "jey"
  sitting("h".repeat(9) + season.repeat(4), "Writing up", is_second_dig: true)
  sitting("n\t" + "k".repeat(16) + "m" + "\rj".repeat(27), "27 of 27", is_second_dig: true)
  trench = "k".repeat(16) + "a4vj".repeat(16) + "n"
  sitting("m" + trench.repeat(28) + "v", "Press w", is_second_dig: true)
  sitting("wSy", "POINTS OUT OF", is_second_dig: true)
}
