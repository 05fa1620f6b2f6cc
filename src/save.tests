import bytes { Bytes }
import ./app { Focus, Page, Screen }
import ./dig { Dig, TrenchId }
import ./ground { Spot }
import ./sample_dig
import ./timeline { Timeline }

// This is App as it was saved before there were matches.
data EarlierApp {
  dig: Dig,
  timeline: Timeline,
  is_submitted: Bool,
  screen: Screen,
  handbook: Page?,
  focus: Focus,
  cursor: Spot,
  trench: TrenchId?,
  notice: Text,
}

EarlierApp is Bytes

test "a dig that was saved before there were matches opens with none" {
  var game = sample_dig.three_trenches()
  _ = sample_dig.on(edit game, "A6", "a4l")
  App { dig, timeline, is_submitted, screen, handbook, focus, cursor, trench, notice, .. } =
    copy game
  body = bytes.encode(EarlierApp {
    dig,
    timeline,
    is_submitted,
    screen,
    handbook,
    focus,
    cursor,
    trench,
    notice,
  })

  expect decode(concat([crc.crc32(0, body).be_bytes(), body])) == game
  expect game.matches.groups.is_empty()
}
