// Words the note that says why an entry of the timeline is marked.
import /src/app { App }
import /src/chronology { Chronology }

const max_lines = 3

// Returns the lines of the note for the entry at `index`. There are none if it isn't marked.
pub fn note(app: App, chronology: Chronology, index: Size, width: Size) -> List<Text> {
  context = app.timeline.entries[index].context
  labels = app.timeline.overtaken_by(index, chronology).map(older => {
    label = app.dig.label(older.context)
    if chronology.why_older(older.context, context) == :years { "{label} (years)" } else { label }
  })

  wrap(labels, width)
}

// Lines break only between labels.
fn wrap(labels: [Text], width: Size) -> List<Text> {
  var lines = List<Text>(), done = 0
  while done < labels.size {
    start = if lines.is_empty() { "Must follow " } else { "" }
    rest = labels[done..]
    is_last = lines.size + 1 == max_lines
    count = how_many_fit(rest, width - start.size, is_last)
    lines.push(start + rest[..count].join(", ") + ending(rest.size - count, is_last))
    if is_last { break }
    done += count
  }

  lines
}

// Returns the most labels that fit on a line together with its ending, which is at least one.
fn how_many_fit(labels: [Text], width: Int, is_last: Bool) -> Size {
  var most = 1, size = labels[0].size
  for count in 2..=labels.size {
    size += ", ".size + labels[count - 1].size
    if size > width { break }
    if size + ending(labels.size - count, is_last).size <= width { most = count }
  }

  most
}

// The last line counts the labels that are left out.
fn ending(left: Size, is_last: Bool) -> Text {
  if left == 0 { "." } else if is_last { " and {left} more." } else { "," }
}
