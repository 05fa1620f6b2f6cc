// Suspends the real main at any moment, on any screen, and whatever state the disk is in.
import random
import tasks
import server/scenarios { DiskFault, HostProcess }
import ./app { App }
import ./keyboard { moves, play }
import ./machine {
  leave_screen, on_a_machine, saved_in, screen, start_game, start_trench, wait_to_see,
  wait_until_saved,
}
import ./save

// Presses Ctrl-Z. On this machine the game would carry on by itself, so it's stopped as soon as it
// has given the terminal back. test/run.stet suspends it under a real shell.
fn suspend(game: HostProcess) {
  before = game.terminal_output().count(leave_screen)
  game.type_text("\x1a")
  for _ in 0..10_000 {
    if game.terminal_output().count(leave_screen) > before { break }
    _ = tasks.sleep(1ms)
  }

  expect game.terminal_output().ends_with(leave_screen)
  game.signal(:stop)
}

test "moves made just before Ctrl-Z outlast a kill while the game is suspended" with scenarios {
  on_a_machine(() => {
    game = start_trench()
    game.type_text("ddd")
    _ = tasks.sleep(100ms)
    suspend(game)
    _ = tasks.sleep(2s)

    game.signal(:kill)
    _ = game.wait_for_exit(10s)
    wait_to_see(start_game("site"), "142 crowns")
    app = save.decode(saved_in("site")) else panic("it has just reopened")
    expect app.dig.depth(app.cursor.square) == 3
  })
}

test "a suspended game has saved all that was played, or else warns once it's resumed"
    with scenarios {
  set_time_limit(120s)
  var rng = random.new(each(0..8)), expected = App.new(206)
  _ = play(edit expected, "t\r")
  on_a_machine(() => {
    game = start_trench()
    for _ in 0..6 {
      disk = [DiskFault.ok, DiskFault.slow(200ms), DiskFault.full][rng.below(3)]
      scenarios.set_disk_fault(disk, optional: true)

      // The last key may come with Ctrl-Z, or long enough before it for a save to have begun.
      keys = "d" + rng.sample(moves, 2).join("")
      _ = play(edit expected, keys)
      game.type_text(keys)
      if rng.below(3) > 0 { _ = tasks.sleep(Duration.from_ms(rng.below(400))) }
      suspend(game)
      is_saved = save.decode(saved_in("site")) == expected
      expect is_saved or disk is :full

      // The warning is in the first frame, and not only after the next try.
      shown = game.terminal_output().count("crowns")
      game.signal(:cont)
      while game.terminal_output().count("crowns") == shown { _ = tasks.sleep(1ms) }
      expect is_saved or screen(game).contains("Not saved")

      scenarios.set_disk_fault(:ok)
      wait_until_saved(game)
      expect screen(game) == play(edit expected, "") and save.decode(saved_in("site")) == expected
    }
  })
}

test "Ctrl-Z saves in a window that has become too small to play in" with scenarios {
  on_a_machine(() => {
    game = start_trench()
    game.type_text("d")
    _ = tasks.sleep(50ms)
    game.resize(40, 10)
    _ = tasks.sleep(50ms)
    suspend(game)
    expect save.decode(saved_in("site"))?.dig.funds == 144
  })
}
