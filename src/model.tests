// Digs at random, and works out the true timeline, and what follows from the matches, in the
// slowest and plainest way.
import random { Rng }
import ./app { App }
import ./dig { Context, Dig }
import ./ground { Spot }
import ./matches { Matches }
import ./site { Area, Square }
import ./timeline { Date, Entry, Margin }
import ./town { Town }

// Opens up to six trenches, digs them unevenly, and samples some of their layers. The last samples
// are still at the lab.
pub fn random_dig(seed: Int) -> App {
  var app = App.new(seed), rng = random.new(seed)
  for turn in 0..6 {
    first = Square { x: rng.below(site.width - 2), y: rng.below(site.height) }
    area = Area { first, last: Square { ..first, x: first.x + rng.below(3) } }
    if turn > 0 and turn % 2 == 0 { app.dig.end_season() }
    _ = app.dig.open_trench(area) catch _ { continue }
    for square in area.squares() {
      for _ in 0..rng.between(6, 24) {
        spot = app.dig.dig_spit(square) catch _ { break }
        if rng.below(6) == 0 {
          app.dig.send_sample(spot) catch _ {}
        }
      }
    }
  }

  app
}

// Makes each right match with a chance of one in `odds`.
pub fn match_rightly(edit app: App, edit rng: Rng, odds: Int) {
  for context in app.dig.contexts() {
    for other in app.dig.look_alikes(context) {
      if other.layer == context.layer and rng.below(odds) == 0 {
        try_match(edit app, context, other)
      }
    }
  }
}

// Makes up to that many wrong matches, and then some right ones.
pub fn match_carelessly(edit app: App, edit rng: Rng, mistakes: Int) {
  pairs = app.dig.contexts().flat_map(context => {
    others = app.dig.look_alikes(context).filter(other => other.layer != context.layer)
    others.map(other => (context, other))
  })

  for (one, other) in rng.sample(pairs, min(mistakes, pairs.size)) {
    try_match(edit app, one, other)
  }

  match_rightly(edit app, edit rng, odds: 12)
}

fn try_match(edit app: App, one: Context, other: Context) {
  if app.matches.shared_trench(one, other) is none { app.matches.join(one, other) }
}

// `under` has each pair of a lower layer and an upper one. `noted` has the years that are in a
// layer's notes.
pub data Model {
  matches: Matches,
  under: Set<(Context, Context)>,
  looped: Context?,
  noted: Map<Context, (Int, Int)> = Map(),
}

pub fn Model.new(app: App) -> Model {
  var model = from_walls(app)
  for context in app.dig.contexts() {
    (first, last) = model.years(app.dig, context) else continue
    if first <= last { model.noted[context] = (first, last) }
  }

  model
}

fn from_walls(app: App) -> Model {
  under = all_chains(app.dig, app.matches)
  matched = app.matches.groups.flat_map(group => group)
  looped = matched
    .filter(context => under.has((context, context)))
    .min_by(context => (context.trench, app.dig.number(context)))
  if looped is none { return Model { matches: app.matches, under, looped } }
  Model { matches: Matches.new(), under: all_chains(app.dig, Matches.new()), looped }
}

fn all_chains(dig: Dig, matches: Matches) -> Set<(Context, Context)> {
  var under = Set<(Context, Context)>()
  for square in site.whole.squares() {
    column = List
      .filled_by(dig.town.ground.height(square), level => Spot { square, level })
      .filter_map(spot => dig.context_at(spot))
    for level, upper in column {
      for lower in column[..level].filter(lower => lower != upper) {
        for one in matches.group(lower) {
          for other in matches.group(upper) { _ = under.add((one, other)) }
        }
      }
    }
  }

  contexts = dig.contexts()
  for middle in contexts {
    for lower in contexts.filter(lower => under.has((lower, middle))) {
      for upper in contexts {
        if under.has((middle, upper)) { _ = under.add((lower, upper)) }
      }
    }
  }

  under
}

pub fn Model.must_follow(self, dig: Dig, entry: Entry, other: Entry) -> Bool {
  match (dig.layer(entry.context).material, entry.kind) {
    (:rubble, _) | (:ash, :pottery) => false
    else => @under.has((other.context, entry.context)) or @ends_before(other.context, entry.context)
  }
}

// Lists the entries that the one at `index` must follow, and is listed before.
pub fn Model.overtaken_by(self, app: App, index: Size) -> List<Entry> {
  entries = app.timeline.entries
  entries[index..].filter(other => @must_follow(app.dig, entries[index], other))
}

// Names those as the entry's note should.
pub fn Model.must_follow_labels(self, app: App, index: Size) -> List<Text> {
  @overtaken_by(app, index).map(other => {
    is_under = @under.has((other.context, app.timeline.entries[index].context))
    app.dig.label(other.context) + if is_under { "" } else { " (years)" }
  })
}

pub fn Model.ends_before(self, one: Context, other: Context) -> Bool {
  @noted.get(one) is some((_, last)) and @noted.get(other) is some((first, _)) and last < first
}

// Returns the first year and the last.
pub fn Model.years(self, dig: Dig, context: Context) -> (Int, Int)? {
  if ["natural gravel", "topsoil"].has(dig.layer(context).name()) { return none }
  below = @matches.group(context) + dig.contexts().filter(other => @under.has((other, context)))
  above = @matches.group(context) + dig.contexts().filter(other => @under.has((context, other)))

  var firsts: List<Int> = [0], lasts: List<Int> = [600]
  for other in below {
    if dig.lab_report(other) is :dated(year) { firsts.push(year - 30) }
    for (find, spot) in dig.finds(other) {
      style = dig.town.finds[find].style else continue
      if dig.seen(spot)?.is_burrowed == false { firsts.push(style.from) }
    }
  }

  for other in above.filter(other => dig.layer(other).material != :ash) {
    if dig.lab_report(other) is :dated(year) { lasts.push(year + 30) }
  }

  (try firsts.max(), try lasts.min())
}

// Names each event that these layers show, rightly and in the true order. It cites the first such
// layer, or with `has_repeats` all of them. With no margin, the entries are undated.
pub fn true_timeline(
  town: Town,
  contexts: [Context],
  margin: Margin? = none,
  has_repeats: Bool = false,
) -> List<Entry> {
  var entries = List<Entry>()
  for id, event in town.events {
    for context in contexts.filter(context => town.layers[context.layer].evidence_of == id) {
      kind = event.kind else panic("it left evidence")
      date = margin.map(size => Date { year: event.year, margin: size })
      entries.push(Entry { context, kind, date })
      if not has_repeats { break }
    }
  }

  entries
}
