// Starting, ending and reopening the game, and saving it to a file that changes or a disk that
// fails.
import file_details
import system { FakeDisk }
import tasks
import server/scenarios { becomes_true, run_command }
import ./machine {
  leave_screen, on_a_machine, saved_in, screen, start_digging, start_game, start_trench,
  wait_to_see,
}
import ./sample_dig
import ./save

type Exit = quit | control_c | terminated | killed | power_cut

test "however the game ends, it reopens on the same screen" with scenarios {
  exit = each(Exit.all)
  on_a_machine(() => {
    game = start_digging()
    left = screen(game)
    if exit is :killed | :power_cut { _ = tasks.sleep(1s) }
    match exit {
      :quit => game.type_text("q")
      :control_c => game.type_text("\x03")
      :terminated => game.signal(:term)
      :killed => game.signal(:kill)
      :power_cut => scenarios.power_loss()
    }

    code = game.wait_for_exit(10s)
    if exit == :quit { expect code == 0 }
    if exit == :control_c { expect code == 130 }
    if exit is not :killed | :power_cut { expect game.terminal_output().contains(leave_screen) }
    expect screen(start_game("site")) == left
  })
}

test "a game that's left in the list of matches reopens just so" with scenarios {
  on_a_machine(() => {
    game = start_game("site --seed 206")
    game.type_text(sample_dig.dig_three_trenches + "n" + "k".repeat(7) + "m\rj\r")
    wait_to_see(game, "Matched with B6, C5.")
    left = screen(game)
    game.type_text("q")
    expect game.wait_for_exit(10s) == 0
    expect screen(start_game("site")) == left
  })
}

test "a window that was left open doesn't save over another town's dig" with scenarios {
  on_a_machine(() => {
    forgotten = start_digging()
    _ = tasks.sleep(1s)
    other_town = save.encode(App.new(6))
    scenarios.write_file("site/dig", other_town)

    forgotten.type_text("dq")
    code = forgotten.wait_for_exit(10s)
    expect scenarios.read_file_bytes("site/dig") == other_town
    expect code == 1
  })
}

type Replacement = another_town | backup | not_a_dig | empty_file

fn Replacement.contents(self) -> List<u8> {
  match self {
    :another_town => save.encode(App.new(6))
    :backup => save.encode(App.new(5))
    :not_a_dig => copy "shopping list".bytes
    :empty_file => []
  }
}

// A save syncs the file, renames it and syncs the folder. So it can fail and still be written.
type Syncs = Int where 0 <= it <= 1
type Step = dig | pause | replace(Replacement) | remove | fail_a_save(after: Syncs)
type Steps = List<Step> where it.size <= 6

test "the game saves over its own work, and over nothing else" (steps: Steps, is_signaled: Bool)
    with scenarios {
  set_time_limit(120s)
  on_a_machine(() => {
    game = start_digging()
    _ = tasks.sleep(1s)
    var funds = 149, put_there: List<u8>? = none
    for step in steps + [:dig] {
      if step is :fail_a_save(syncs) {
        scenarios.set_disk_fault(:error_after(syncs), optional: true)
      }

      if step is :dig | :fail_a_save(_) {
        game.type_text("d")
        funds -= 1
        wait_to_see(game, "{funds} crowns")
      }

      if step is :pause | :fail_a_save(_) {
        _ = tasks.sleep(1s)
        scenarios.set_disk_fault(:ok)
      }

      if step is :replace(replacement) {
        scenarios.write_file("site/dig", replacement.contents())
        put_there = replacement.contents()
      }

      if step is :remove {
        scenarios.remove_file("site/dig")
        put_there = none
      }
    }

    if is_signaled { game.signal(:term) } else { game.type_text("q") }
    code = game.wait_for_exit(10s)
    if not is_signaled {
      expect code == if put_there is none { 0 } else { 1 }
    }

    if put_there is none {
      wait_to_see(start_game("site"), "{funds} crowns")
    } else {
      expect scenarios.read_file_bytes("site/dig") == put_there
    }
  })
}

test "a game that's stopped in the middle of a slow save still knows that save as its own"
    with scenarios {
  delay = Duration.from_ms(each(200, 300, 500, 700, 900))
  is_signaled = each(false, true)
  on_a_machine(() => {
    game = start_digging()
    _ = tasks.sleep(1s)
    scenarios.set_disk_fault(:slow(300ms))
    game.type_text("d")
    _ = tasks.sleep(delay)
    if is_signaled { game.signal(:term) } else { game.type_text("\x03") }
    _ = game.wait_for_exit(10s)
    expect not game.terminal_output().contains("aren't saved")

    scenarios.set_disk_fault(:ok)
    wait_to_see(start_game("site"), "148 crowns")
  })
}

test "a seed that isn't a number is refused" with scenarios {
  on_a_machine(() => {
    result = run_command("site --seed x")
    expect result.exit_code == 2 and result.stderr.contains("--seed has to be an integer")
  })
}

test "a plain file can't be the folder, and is left alone" with scenarios {
  scenarios.run(main, autostart: false, files: [("site", "shopping list")], () => {
    result = run_command("site --seed 206")
    expect result.exit_code == 1 and result.stderr.contains("can't use the folder")
    expect scenarios.read_file("site") == "shopping list"
  })
}

test "a file that isn't a dig is left alone" with scenarios {
  scenarios.run(main, autostart: false, files: [("site/dig", "shopping list")], () => {
    result = run_command("site")
    expect result.exit_code == 1 and result.stderr.contains("damaged")
    expect scenarios.read_file("site/dig") == "shopping list"
  })
}

test "a dig that can't be read just now isn't replaced"
    with Fs, Disk, FileInfo, FileControl = FakeDisk.new() {
  with Home = home.open("site") {
    app = open_game("site", 5).app
    Fs.read.answer_next(:failed(:denied))
    expect open_game("site", none) fails Failure { .. }
    expect open_game("site", none).app == app
  }
}

test "a power cut in the middle of a save leaves the old dig or the new one"
    with Fs, Disk, FileInfo, FileControl = FakeDisk.new() {
  with Home = home.open("site") {
    var state = open_game("site", 5)
    before = state.app
    var after = copy before
    after.end_season()

    Disk.power_loss_after = each(0..8)
    var is_saved = true
    state.file.write("site", after) catch _ { is_saved = false }
    Disk.restart(each(0..4))
    reopened = open_game("site", none).app
    expect reopened == after or (reopened == before and not is_saved)
  }
}

test "asking for another town doesn't replace the saved one" with scenarios {
  on_a_machine(() => {
    game = start_digging()
    game.type_text("q")
    expect game.wait_for_exit(10s) == 0
    expect run_command("site --seed 6").stderr.contains("holds town 5")
    wait_to_see(start_game("site --seed 5"), "149 crowns")
  })
}

test "a full disk is reported, and the save is tried again" with scenarios {
  on_a_machine(() => {
    game = start_digging()
    scenarios.set_disk_fault(:full)
    game.type_text("d")
    wait_to_see(game, "Not saved")

    scenarios.set_disk_fault(:ok)
    expect becomes_true(5s, () => not screen(game).contains("Not saved"))
    game.signal(:kill)
    _ = game.wait_for_exit(10s)
    wait_to_see(start_game("site"), "148 crowns")
  })
}

test "the question before submitting is still asked while saves are failing" with scenarios {
  on_a_machine(() => {
    game = start_digging()
    scenarios.set_disk_fault(:full)
    game.type_text("d")
    wait_to_see(game, "Not saved")
    game.type_text("vS")
    wait_to_see(game, "y yes")
    expect screen(game).contains("Submit this timeline?") and screen(game).contains("Not saved")
  })
}

test "quitting on a full disk is a failure, and the last save is still whole" with scenarios {
  on_a_machine(() => {
    game = start_digging()
    _ = tasks.sleep(1s)
    scenarios.set_disk_fault(:full)
    game.type_text("dq")
    expect game.wait_for_exit(10s) == 1

    scenarios.set_disk_fault(:ok)
    wait_to_see(start_game("site"), "149 crowns")
  })
}

test "it says so if there's no terminal" with scenarios {
  on_a_machine(() => {
    result = run_command("")
    expect result.exit_code == 1 and result.stderr.contains("can't use the terminal")
  })
}

test "whichever steps of two saves fail, the next one goes ahead"
    with Fs, Disk, FileInfo, FileControl = FakeDisk.new() {
  with Home = home.open("site") {
    var state = open_game("site", 5)
    for step in [each(0..6), each(0..6)] {
      state.app.end_season()
      Fs.failing_changes = [step]
      state.file.write("site", state.app) catch _ {}
    }

    Fs.failing_changes = []
    state.file.write("site", state.app)
    expect save.decode(io.read("site/dig")) == state.app and io.list_names("site") == ["dig"]
  }
}

test "a dig that's put there during a slow save is left alone" with scenarios {
  on_a_machine(() => {
    game = start_trench()
    other_town = save.encode(App.new(12))
    scenarios.set_disk_fault(:slow(1s))
    game.type_text("d")
    _ = tasks.sleep(750ms)
    scenarios.write_file("site/dig", other_town)
    wait_to_see(game, "Not saved")
    expect saved_in("site") == other_town
  })
}

test "a save that's a link stays one, even if what it leads to is deleted"
    with Fs, Disk, FileInfo, FileControl = FakeDisk.new() {
  with Home = home.open("site") {
    io.save("site/first", save.encode(App.new(5)))
    file_details.make_symlink("first", "site/dig")
    var state = open_game("site", none)
    if each(false, true) { io.remove("site/first") }
    state.app.end_season()
    state.file.write("site", state.app)
    expect file_details.link_target("site/dig") == "first".bytes
    expect save.decode(io.read("site/first")) == state.app
  }
}

test "a dig is saved on a disk that can't sync a folder"
    with Fs, Disk, FileInfo, FileControl = FakeDisk.new() {
  Fs.can_sync_folders = false
  with Home = home.open("site") {
    app = open_game("site", 5).app
    expect save.decode(io.read("site/dig")) == app
  }
}
