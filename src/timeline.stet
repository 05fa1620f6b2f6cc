// The player's account of what happened, oldest first. The order is the player's own, and needn't
// agree with the dates.
part order

import bytes { Bytes }
import ./chronology { Chronology }
import ./culture { Year }
import ./dig { Context }
import ./score
import ./town { EventId, Kind, Town }

// How far out a date may be. A bolder one earns more if it's right.
pub table Margin | years: Int | points: Int {
  close          | 10         | 10
  fair           | 25         | 7
  loose          | 50         | 4
  vague          | 100        | 2
}

pub type GuessedYear = Int where 0 <= it <= culture.last_year

pub data Date { year: GuessedYear, margin: Margin }

pub fn Date.covers(self, year: Year) -> Bool {
  @year - @margin.years <= year <= @year + @margin.years
}

pub fn date_text(date: Date?) -> Text {
  if date is some(known) { "{known.year} ±{known.margin.years}" } else { "undated" }
}

// Says that a layer is evidence of this kind of event.
pub data Entry { context: Context, kind: Kind, date: Date? = none }

pub type Timeline { pub readonly entries: List<Entry> = [] }

pub Timeline is Bytes

pub fn Timeline.new() -> Timeline { Timeline {} }

pub fn Timeline.position(self, context: Context) -> Size? {
  @entries.find_where(entry => entry.context == context)
}

// Adds an entry at the end, or changes the one that the context has. Returns its position.
pub fn Timeline.name(edit self, context: Context, kind: Kind) -> Size {
  if @position(context) is some(index) {
    @entries[index].kind = kind
    return index
  }

  @entries.push(Entry { context, kind })
  @entries.size - 1
}

pub fn Timeline.set_date(edit self, index: Size, date: Date?) { @entries[index].date = date }

pub fn Timeline.remove(edit self, index: Size) { @entries.remove(index) }

pub fn Timeline.swap(edit self, one: Size, other: Size) { @entries.swap(one, other) }

// Puts the dated entries in order, and leaves the undated ones where they are.
pub fn Timeline.sort_by_date(edit self) {
  dated = @entries.filter_map(entry => entry.date.map(date => (date.year, entry)))
  in_order = dated.sorted_by(((year, _)) => year)
  var next = 0
  for edit entry in @entries {
    if entry.date is none { continue }
    entry = in_order[next].1
    next += 1
  }
}

test "a context has one entry, whose kind can be changed" {
  var timeline = Timeline.new()
  expect timeline.name(Context { trench: 0, layer: 4 }, :fire) == 0
  expect timeline.name(Context { trench: 1, layer: 4 }, :fire) == 1
  expect timeline.name(Context { trench: 0, layer: 4 }, :flood) == 0
  expect timeline.entries.map(entry => entry.kind) == [:flood, :fire]
}

test "sorting orders the dated entries, and moves or loses no other" (entries: List<Entry>) {
  var timeline = Timeline { entries }
  timeline.sort_by_date()
  expect timeline.entries.filter_map(entry => entry.date?.year).is_sorted()
  for index, entry in entries {
    if entry.date is none { expect timeline.entries[index] == entry }
    expect timeline.entries.count(other => other == entry) == entries.count(other => other == entry)
  }
}
