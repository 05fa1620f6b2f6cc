// A saved game is the whole App, with the town's history and ground, so a later change to the
// simulation can't alter a dig that's under way. A checksum comes first.
import bytes
import crc
import ./app { App }

const checksum_size = 4

pub fn encode(app: App) -> List<u8> {
  body = bytes.encode(app)
  var saved = List<u8>()
  saved.put_be32(crc.crc32(0, body))
  saved.extend(body)
  saved
}

// Returns none for anything but a whole, undamaged save.
pub fn decode(saved: [u8]) -> App? {
  checksum = try saved.be32(0)
  body = saved[checksum_size..]
  if crc.crc32(0, body) != checksum { return none }
  bytes.try_decode<App>(body)
}

pub proof fn reopens_as_it_was_left(app: App) { claim decode(encode(app)) == app }

test "a save that's damaged or cut short is refused" (position: u32, flip: u8) {
  var saved = encode(App.new(3))
  expect decode(saved) == App.new(3)

  at = Int(position) % saved.size
  if flip == 0 { saved.truncate(at) } else { saved[at] ^= flip }
  expect decode(saved) is none
}

// saved/ records the body's layout, but not what's around it, which older saves need too.
test "a save is a big-endian CRC-32, and then the game" {
  app = App.new(3)
  body = bytes.encode(app)
  expect decode(concat([crc.crc32(0, body).be_bytes(), body])) == app
}
