// Submitting the timeline, and looking back over the dig afterward.
part of app

// This ends the fieldwork too, since the answers are about to be shown.
pub fn App.submit(edit self) {
  @dig.close()
  @is_submitted = true
  @screen = :results(0)
}

pub fn App.score(self) -> Score { score.judge(@dig.town, @timeline.entries) }

pub fn App.select_result(edit self, index: Int) {
  result = @score()
  if 0 <= index < result.outcomes.size + result.missed.size { @screen = :results(index) }
}

// Shows an event of the replay, which stops playing when it reaches the last one.
pub fn App.show_event(edit self, event: Int, is_playing: Bool) {
  last = @dig.town.events.size - 1
  if 0 <= event <= last { @screen = :replay(event, is_playing and event < last) }
}

// Returns the event behind a line of the results. For a layer that's evidence of nothing, it's
// whatever laid that layer.
pub fn App.result_event(self, line: Size) -> EventId {
  @score().fact_at(line)?.event else @dig.layer(@timeline.entries[line].context).laid_by
}
