// Plays the real main while its folder is moved or replaced and its disk fails, in any order, and
// in several windows at once.
import io
import random
import tasks
import server/scenarios { DiskFault, HostProcess, run_command, start_command }
import ./app { App }
import ./machine {
  on_a_machine, saved_in, screen, start_digging, start_game, start_trench, wait_to_see,
  wait_until_saved,
}
import ./save

fn move_folder(from: Path, to: Path) {
  scenarios.main_host().run_function(() => io.rename(from, to, durable: false))
}

// Moves the folder away, and gives its name to a new one, which may hold a copy of the dig.
fn reuse_name(moved_to: Path, has_copy: Bool) {
  saved = scenarios.read_file_bytes("site/dig")
  move_folder("site", moved_to)
  scenarios.main_host().run_function(() => io.make_folders("site", durable: false))
  if has_copy and saved is some(contents) { scenarios.write_file("site/dig", contents) }
}

fn is_refused(folder: Str) -> Bool {
  second = run_command(folder)
  second.exit_code == 1 and second.stderr.contains("that dig is already open in another window")
}

test "a second copy is kept out of a dig that's open" with scenarios {
  on_a_machine(() => {
    first = start_digging()
    second = run_command("site")
    expect second.exit_code == 1 and second.stderr.contains("already open")
    first.type_text("d")
    wait_to_see(first, "148 crowns")
  })
}

test "saving resumes once a folder that was moved is put back" with scenarios {
  on_a_machine(() => {
    game = start_trench()
    move_folder("site", "away")
    game.type_text("d")
    wait_to_see(game, "Not saved")
    _ = tasks.sleep(3s)
    move_folder("away", "site")
    wait_until_saved(game)

    game.type_text("dddddeyq")
    expect game.wait_for_exit(10s) == 0
    wait_to_see(start_game("site"), "Season 2")
    app = save.decode(saved_in("site")) else panic("it has just reopened")
    expect app.dig.depth(app.cursor.square) == 6
  })
}

test "saving resumes once the last save is put back in place of another town's" with scenarios {
  on_a_machine(() => {
    game = start_trench()
    move_folder("site", "away")
    game.type_text("d")
    wait_to_see(game, "Not saved")
    (kept, other_town) = (saved_in("away"), save.encode(App.new(12)))
    scenarios.write_file("away/dig", other_town)
    move_folder("away", "site")
    _ = tasks.sleep(2s)
    expect screen(game).contains("Not saved") and saved_in("site") == other_town

    scenarios.write_file("site/dig", kept)
    wait_until_saved(game)
    game.type_text("q")
    expect game.wait_for_exit(10s) == 0
    wait_to_see(start_game("site"), "144 crowns")
  })
}

test "a window that has saved into a new folder of the same name keeps others out" with scenarios {
  has_copy = each(true, false)
  on_a_machine(() => {
    game = start_trench()
    reuse_name("away", has_copy)
    game.type_text("d")
    expect scenarios.consistently(1s, () => not screen(game).contains("Not saved"))
    expect is_refused("site")

    game.type_text("dq")
    expect game.wait_for_exit(10s) == 0
    wait_to_see(start_game("site"), "143 crowns")
    wait_to_see(start_game("away"), "145 crowns")
  })
}

test "a window doesn't save into a copy of its folder that another has open" with scenarios {
  on_a_machine(() => {
    first = start_trench()
    reuse_name("away", has_copy: true)
    second = start_game("site")
    first.type_text("d")
    wait_to_see(first, "Not saved: another window has the folder open")
    expect saved_in("site") == saved_in("away")

    second.type_text("ddq")
    expect second.wait_for_exit(10s) == 0
    expect scenarios.consistently(2s, () => screen(first).contains("Not saved"))
    first.type_text("q")
    expect first.wait_for_exit(10s) == 1
    wait_to_see(start_game("site"), "143 crowns")
  })
}

test "a save that's under way stays out of a copy that another window opens meanwhile"
    with scenarios {
  fault = each(DiskFault.slow(2s), DiskFault.stalled("site/dig"))
  on_a_machine(() => {
    first = start_trench()
    copied = saved_in("site")
    scenarios.set_disk_fault(fault)
    first.type_text("d")
    _ = tasks.sleep(500ms)
    reuse_name("away", has_copy: true)
    second = start_command("site", has_terminal: true)
    _ = tasks.sleep(500ms)
    scenarios.set_disk_fault(:ok)

    wait_to_see(second, "145 crowns")
    expect scenarios.consistently(5s, () => saved_in("site") == copied)
  })
}

// The last of these fails a save that's already in place.
table DiskState     | fault: DiskFault {
  working           | :ok
  full              | :full
  broken            | :error
  fails_first_sync  | :error_after(0)
  fails_second_sync | :error_after(1)
}

// What has the folder's name while that's away.
type StandIn = nothing | plain_file | folder_with_no_dig | another_town

data Trouble { stand_in: StandIn?, disk: DiskState }
type Troubles = List<Trouble> where it.size <= 5

fn dig_during(game: HostProcess, trouble: Trouble, turn: Int) {
  if trouble.stand_in is some(stand_in) {
    move_folder("site", "away-{turn}")
    match stand_in {
      :nothing => {}
      :plain_file => scenarios.write_file("site", "shopping list")
      :folder_with_no_dig => scenarios.write_file("site/notes", "shopping list")
      :another_town => scenarios.write_file("site/dig", save.encode(App.new(12)))
    }
  }

  scenarios.set_disk_fault(trouble.disk.fault, optional: true)
  game.type_text("d")
  _ = tasks.sleep(600ms)
  scenarios.set_disk_fault(:ok)

  // A folder that the game has saved into is the dig's own from then on.
  has_moved_in =
    trouble.stand_in == :folder_with_no_dig and scenarios.read_file_bytes("site/dig") is not none
  if trouble.stand_in is none or has_moved_in { return }
  if trouble.stand_in != :nothing { move_folder("site", "stand-in-{turn}") }
  move_folder("away-{turn}", "site")
}

test "whatever made saves fail, they resume by themselves once it's undone" (troubles: Troubles)
    with scenarios {
  set_time_limit(120s)
  on_a_machine(() => {
    game = start_trench()
    for turn, trouble in troubles { dig_during(game, trouble, turn) }
    wait_until_saved(game)
    left = screen(game)
    expect left.contains("{145 - troubles.size} crowns")

    game.signal(:kill)
    _ = game.wait_for_exit(10s)
    expect screen(start_game("site")) == left
  })
}

type Step = open | close | dig | dig_in_all | copy_folder | empty_folder | put_back

// `home` is the folder that the window opened or last saved into, and `own` is what it left there.
data Window { game: HostProcess, home: Size, own: List<u8>, is_saved: Bool = true }

// What each folder should hold. The one that's `named` is at "site", and the rest are set aside.
data Desk { folders: List<List<u8>?> = [none], named: Size = 0, windows: List<Window> = [] }

fn Desk.add_window(edit self, game: HostProcess) {
  @windows.push(Window { game, home: @named, own: saved_in("site") })
  @folders[@named] = @folders[@named] else saved_in("site")
}

fn Desk.is_open(self) -> Bool { @windows.any(window => window.home == @named) }

fn Desk.may_save(self, window: Window) -> Bool {
  (window.home == @named or not @is_open())
    and (@folders[@named] is none or @folders[@named] == window.own)
}

fn Window.dig(edit self) {
  @game.type_text("d")
  @is_saved = false
}

// `pick` chooses the window or the folder.
fn Desk.apply(edit self, step: Step, pick: Size) {
  match step {
    :open if @is_open() => expect is_refused("site")
    :open => @add_window(start_game("site --seed 206"))
    :close | :dig if @windows.is_empty() => {}
    :close => @windows.remove(pick % @windows.size).game.signal(:kill)
    :dig => @windows[pick % @windows.size].dig()
    :dig_in_all => for edit window in @windows { window.dig() }
    :copy_folder | :empty_folder => {
      reuse_name("folder-{@named}", has_copy: step == :copy_folder)
      @folders.push(if step == :copy_folder { @folders[@named] } else { none })
      @named = @folders.size - 1
    }
    :put_back => {
      move_folder("site", "folder-{@named}")
      @named = pick % @folders.size
      move_folder("folder-{@named}", "site")
    }
  }
}

// If any window with unsaved play may save it, just one of them does, and the others warn.
fn Desk.check_saves(edit self) {
  _ = tasks.sleep(600ms)
  savers =
    @windows.filter(window => not window.is_saved and not screen(window.game).contains("Not saved"))
  is_due = @windows.any(window => not window.is_saved and @may_save(window))
  expect savers.size == (if is_due { 1 } else { 0 }) and savers.all(window => @may_save(window))

  for edit window in @windows {
    if not savers.has(window) { continue }
    window = Window { game: window.game, home: @named, own: saved_in("site") }
    @folders[@named] = window.own
    app = save.decode(window.own) else panic("the save is damaged")
    expect screen(window.game).contains("{app.dig.funds} crowns")
  }

  for index, contents in @folders {
    name = if index == @named { "site" } else { "folder-{index}" }
    expect scenarios.read_file_bytes("{name}/dig") == contents
  }
}

fn check_windows(steps: [(Step, Size)]) {
  on_a_machine(() => {
    var desk = Desk {}
    desk.add_window(start_trench())
    for (step, pick) in steps {
      desk.apply(step, pick)
      desk.check_saves()
    }
  })
}

test "a window saves just when the folder is free, and holds its own dig or none" with scenarios {
  set_time_limit(120s)
  var rng = random.new(each(0..16))
  check_windows(List.filled_by(20, _ => (Step.all[rng.below(Step.all.size)], rng.below(60))))
}

test "of three windows that would save into a new folder at once, just one does" with scenarios {
  last = each(Step.copy_folder, Step.empty_folder)
  steps: List<Step> = [:copy_folder, :open, :copy_folder, :open, last, :dig_in_all, :open]
  check_windows(steps.map(step => (step, 0)))
}
