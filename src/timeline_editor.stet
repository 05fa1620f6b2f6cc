// What the player can do to the timeline.
part of app

const first_guess = 300

pub fn App.add_to_timeline(edit self) {
  if @is_submitted {
    return @notice.add("Your timeline is in. Press v to see how it was marked.")
  }

  @screen = :naming(@context() else return @refuse(:not_dug))
}

// Returns the position of the entry that a layer shares with those that it's matched with.
pub fn App.entry_for(self, context: Context) -> Size? {
  group = @matches.group(context)
  @timeline.entries.find_where(entry => group.has(entry.context))
}

pub fn App.name_event(edit self, context: Context, kind: Kind) {
  cited = if @entry_for(context) is some(index) {
    @timeline.entries[index].context
  } else {
    context
  }

  @screen = :timeline(@timeline.name(cited, kind))
}

pub fn App.cancel_naming(edit self, context: Context) {
  @screen = if @entry_for(context) is some(index) { :timeline(index) } else { :site }
}

pub fn App.open_timeline(edit self) {
  index = if @context() is some(context) { @entry_for(context) else 0 } else { 0 }
  @screen = if @is_submitted { :results(index) } else { :timeline(index) }
}

pub fn App.select_entry(edit self, index: Int) {
  if 0 <= index < @timeline.entries.size { @screen = :timeline(index) }
}

pub fn App.move_entry(edit self, index: Size, to: Int) {
  if not 0 <= to < @timeline.entries.size { return }
  @timeline.swap(index, to)
  @screen = :timeline(to)
}

pub fn App.remove_entry(edit self, index: Size) {
  @timeline.remove(index)
  @screen = :timeline(max(min(index, @timeline.entries.size - 1), 0))
}

pub fn App.sort_timeline(edit self, index: Size) {
  context = @timeline.entries[index].context
  @timeline.sort_by_date()
  @screen = :timeline(@timeline.position(context) else panic("sorting loses nothing"))
}

pub fn App.reorder_timeline(edit self, index: Size) {
  context = @timeline.entries[index].context
  @timeline.reorder(@chronology())
  @screen = :timeline(@timeline.position(context) else panic("reordering loses nothing"))
}

// Where a date starts out: at the lab's result, or else in the middle of the newest find's years.
// From there it moves to the nearest year that the layer could have been laid in.
fn App.suggested_date(self, context: Context) -> Date {
  year = if @dig.lab_report(context) is :dated(reading) {
    reading
  } else if @dig.newest_style(context) is some(style) {
    (style.from + style.to) / 2
  } else {
    first_guess
  }

  var start = on_scale(year / 5 * 5)
  if @chronology().years.of_layer(context) is some(span) and not span.is_contradictory() {
    start = span.nearest(start)
  }

  Date { year: start, margin: :loose }
}

fn on_scale(year: Int) -> GuessedYear { year.clamp(0, culture.last_year) }

pub fn App.shift_date(edit self, index: Size, years: Int) {
  entry = @timeline.entries[index]
  date = entry.date else return @timeline.set_date(index, @suggested_date(entry.context))
  @timeline.set_date(index, Date { ..date, year: on_scale(date.year + years) })
}

// Steps to a wider margin, or with -1 to a narrower one.
pub fn App.widen_date(edit self, index: Size, steps: Int) {
  entry = @timeline.entries[index]
  date = entry.date else return @timeline.set_date(index, @suggested_date(entry.context))
  margin = Margin.all.get(Int(date.margin) + steps) else return
  @timeline.set_date(index, Date { ..date, margin })
}

// Goes back to the trench wall, at the layer that an entry cites.
pub fn App.visit_entry(edit self, index: Size) {
  spot = @dig.spots(@timeline.entries[index].context)[0]
  @go_to(spot.square, spot.level)
  (@screen, @focus) = (:site, :wall)
}
