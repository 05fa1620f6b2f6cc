// Submitting the timeline, and looking back over the dig afterward.
part of app

// This ends the fieldwork too, since the answers are about to be shown.
pub fn App.submit(edit self) {
  @dig.close()
  @is_submitted = true
  @screen = :results(0)
}

pub fn App.score(self) -> Score { score.judge(@dig.town, @timeline.entries) }

pub fn App.select_result(edit self, index: Int) {
  result = @score()
  if 0 <= index < result.marks.size + result.missed.size { @screen = :results(index) }
}
