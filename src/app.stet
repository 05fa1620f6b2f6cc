// Where the player is looking. This module knows nothing about keys or drawing.
import ./site { Square }

pub data App { cursor: Square }

pub fn App.new() -> App {
  App { cursor: Square { x: site.width / 2, y: site.height / 2 } }
}

pub fn App.move_on_plan(edit self, east: Int, south: Int) {
  @cursor = @cursor.moved(east, south) else return
}
