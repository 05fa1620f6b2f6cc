// Plays the real main while its folder is moved or replaced and its disk fails, in any order.
import tasks
import server/scenarios { DiskFault }
import ./app { App }
import ./main { move_folder, on_a_machine, screen, start_game, start_trench, wait_until_saved }
import ./save

// The last of these fails a save that's already in place.
table DiskState     | fault: DiskFault {
  working           | :ok
  full              | :full
  broken            | :error
  fails_first_sync  | :error_after(0)
  fails_second_sync | :error_after(1)
}

// What has the folder's name while that's away.
type StandIn = nothing | plain_file | folder_with_no_dig | another_town

data Trouble { stand_in: StandIn?, disk: DiskState }
type Troubles = List<Trouble> where it.size <= 5

fn dig_during(game: scenarios.HostProcess, trouble: Trouble, turn: Int) {
  if trouble.stand_in is some(stand_in) {
    move_folder("site", "away-{turn}")
    match stand_in {
      :nothing => {}
      :plain_file => scenarios.write_file("site", "shopping list")
      :folder_with_no_dig => scenarios.write_file("site/notes", "shopping list")
      :another_town => scenarios.write_file("site/dig", save.encode(App.new(12)))
    }
  }

  scenarios.set_disk_fault(trouble.disk.fault, optional: true)
  game.type_text("d")
  _ = tasks.sleep(600ms)
  scenarios.set_disk_fault(:ok)

  // A folder that the game has saved into is the dig's own from then on.
  has_moved_in =
    trouble.stand_in == :folder_with_no_dig and scenarios.read_file_bytes("site/dig") is not none
  if trouble.stand_in is none or has_moved_in { return }
  if trouble.stand_in != :nothing { move_folder("site", "stand-in-{turn}") }
  move_folder("away-{turn}", "site")
}

test "whatever made saves fail, they resume by themselves once it's undone" (troubles: Troubles)
    with scenarios {
  set_time_limit(120s)
  on_a_machine(() => {
    game = start_trench()
    for turn, trouble in troubles { dig_during(game, trouble, turn) }
    wait_until_saved(game)
    left = screen(game)
    expect left.contains("{145 - troubles.size} crowns")

    game.signal(:kill)
    _ = game.wait_for_exit(10s)
    expect screen(start_game("site")) == left
  })
}
