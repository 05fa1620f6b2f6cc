// What each key does.
import extra/tui { Key }
import ./app { App }

// Returns the step east and south for an arrow key, or for h, j, k or l.
table direction(key: Key) -> (Int, Int)? {
  :left or :char('h')  => (-1, 0)
  :right or :char('l') => (1, 0)
  :up or :char('k')    => (0, -1)
  :down or :char('j')  => (0, 1)
  else                 => none
}

pub fn press(edit app: App, key: Key) {
  if direction(key) is some((east, south)) { app.move_on_plan(east, south) }
}
