// The picture of the beam, with its loads above it, its couples and hinges on it, and its supports
// and reactions below.
import extra/tui { Frame, Style }
import ./app { App }
import ./beam { Amount, Beam, Part }
import ./drawing { Scale, faint, plain, selection, strong }
import ./figures { given }
import ./label_row
import ./marks { Mark, column_of, couple_glyph }
import ./wording

const load_style = Style { color: :red }

// `lanes` is the number of rows for labels on each side of the beam.
pub fn height(lanes: Size) -> Int { 2 * lanes + 3 }

// Returns how many parts had no room for a label.
pub fn draw(edit frame: Frame, app: App, scale: Scale, top: Int, lanes: Size) -> Int {
  beam_row = top + lanes + 1
  if app.earlier is some(earlier) {
    draw_line(edit frame, earlier.beam, scale, beam_row, "┄", faint)
  }

  draw_line(edit frame, app.current.beam, scale, beam_row, "━", strong)
  cursor_column = scale.column(app.cursor.to_float())
  frame.put(cursor_column, beam_row, "╋", drawing.cursor)
  if app.earlier is some(earlier) { draw_earlier(edit frame, earlier.beam, scale, beam_row) }

  var all = marks.of(app.current.beam, scale, app.selected)
  var above = List<Label>(), below = List<Label>()
  for mark in all {
    label = Label {
      index: mark.index,
      part: mark.part,
      text: caption(app, mark.part),
      first: mark.first,
      last: mark.last,
      style: if mark.is_selected { selection } else { style_of(mark.part) },
      is_selected: mark.is_selected,
      is_hidden: mark.is_hidden_among(all),
    }

    if mark.part is :support(_) | :hinge(_) { below.push(label) } else { above.push(label) }
  }

  upper_rows = put_labels(edit frame, above, List.filled_by(lanes, lane => beam_row - 2 - lane))
  lower_rows = put_labels(edit frame, below, List.filled_by(lanes, lane => beam_row + 2 + lane))
  for index, row in upper_rows { all[index].label_row = row }
  for index, row in lower_rows { all[index].label_row = row }

  for mark in all.sorted_by(each => each.layer()) {
    draw_mark(edit frame, mark, beam_row, cursor_column)
  }

  all.count(mark => mark.label_row is none)
}

fn draw_line(edit frame: Frame, beam: Beam, scale: Scale, row: Int, glyph: Str, style: Style) {
  for column in column_of(scale, 0)..=column_of(scale, beam.length) {
    frame.put(column, row, glyph, style)
  }
}

fn draw_earlier(edit frame: Frame, beam: Beam, scale: Scale, beam_row: Int) {
  for mark in marks.of(beam, scale, selected: none).sorted_by(each => each.layer()) {
    for column in mark.first..=mark.last {
      frame.put(column, mark.row(beam_row), mark.hollow_glyph(), faint)
    }
  }
}

fn draw_mark(edit frame: Frame, mark: Mark, beam_row: Int, cursor_column: Int) {
  style = if mark.is_selected {
    highlighted(mark.part)
  } else if mark.is_on_beam() and mark.first == cursor_column {
    drawing.cursor  // It covers the cursor's own mark.
  } else {
    style_of(mark.part)
  }

  for column in mark.first..=mark.last {
    frame.put(column, mark.row(beam_row), mark.glyph(column), style)
  }
}

fn style_of(part: Part) -> Style {
  if part is :support(_) | :hinge(_) { plain } else { load_style }
}

// In reverse video, a fixed support's block would vanish and a spread load would be a slab.
fn highlighted(part: Part) -> Style {
  Style { ..selection, reverse: part is not :support(_) | :spread(_) }
}

fn pushes_up(part: Part) -> Bool {
  match part {
    :point(load) => load.force < 0
    :spread(load) => load.intensity < 0 or load.end_intensity < 0
    :support(_) | :couple(_) | :hinge(_) => false
  }
}

// One load's arrow can hide another's, so once any load pushes up, each label has its own arrow.
fn load_caption(beam: Beam, down: Amount, unit: Str) -> Text {
  arrow = if not beam.parts.any(part => pushes_up(part)) {
    ""
  } else if down < 0 {
    "↑"
  } else {
    "↓"
  }

  "{arrow}{given(down.abs())} {unit}"
}

fn end_caption(down: Amount) -> Text {
  if down == 0 { return "0" }
  "{if down < 0 { "↑" } else { "↓" }}{given(down.abs())}"
}

fn caption(app: App, part: Part) -> Text {
  match part {
    :point(load) => load_caption(app.current.beam, load.force, "kN")
    :spread(load) if load.is_uniform() => load_caption(app.current.beam, load.intensity, "kN/m")
    :spread(load) => "{end_caption(load.intensity)} to {end_caption(load.end_intensity)} kN/m"
    :couple(load) => "{couple_glyph(load.moment)} {given(load.moment.abs())} kN·m"
    :hinge(_) => "hinge"
    :support(support) => {
      :held(results) = app.current.outcome else return "{support.hold}"
      reaction = results.reactions.first_where(each => each.support == support)
      wording.reaction(reaction else panic("every support has a reaction"))
    }
  }
}

// `index` is its part's position in the beam's parts, and `first` and `last` are that part's
// columns.
data Label {
  index: Size,
  part: Part,
  text: Text,
  first: Int,
  last: Int,
  style: Style,
  is_selected: Bool,
  // It isn't drawn, but another label could still be taken for it.
  is_hidden: Bool,
}

// Whether a reader could take its text for the other part's, if it reached that far.
fn Label.is_rival_of(self, other: Label) -> Bool {
  (@part is :spread(_)) == (other.part is :spread(_))
    and (@part is :couple(_) | :hinge(_)) == (other.part is :couple(_) | :hinge(_))
    and (@part.start() != other.part.start() or @part.end() != other.part.end())
}

fn Label.text_with_place(self) -> Text {
  to = if @part is :spread(load) { "–{given(load.to)}" } else { "" }
  "{@text} @{given(@part.start())}{to} m"
}

// Puts each label on one of the rows. One that can't keep clear of the other parts of its kind says
// where its own is. The selected one goes first, and then those with the least choice. A label
// below the beam that finds no room under its part then joins the first row whose labels can move
// aside for it. Any other is left out. Returns the row of each that it drew, by its part's index.
fn put_labels(edit frame: Frame, labels: [Label], rows: [Int]) -> Map<Int, Int> {
  ranked = labels
    .filter(each => not each.is_hidden)
    .sorted_by(each => (not each.is_selected, each.last - each.first, each.first))
  requests = ranked.map(label => label.request(labels, frame.columns))
  var taken = List<Spot>()

  // A hinge's mark already says what it is, so its label waits until the reactions have theirs.
  for is_second_round in [false, true] {
    var crowded_out = List<Size>()
    for owner, label in ranked {
      if (label.part is :hinge(_) and not label.is_selected) != is_second_round { continue }
      placed = label.text_with_place()
      choices = spots(owner, label.text, requests[owner].bare_starts, rows)
        + spots(owner, placed, label.starts(placed, frame.columns), rows)
      if choices.first_where(each => not taken.any(other => each.touches(other))) is some(spot) {
        taken.push(spot)
      } else if label.part is :support(_) | :hinge(_) {
        crowded_out.push(owner)
      }
    }

    for newcomer in crowded_out {
      for row in rows {
        owners = taken.filter(spot => spot.row == row).map(spot => spot.owner) + [newcomer]
        moved = spread_out(owners, row, ranked, requests, frame.columns) else continue
        taken.retain(spot => spot.row != row)
        taken.append(moved)
        break
      }
    }
  }

  for spot in taken {
    frame.put(spot.start, spot.row, spot.text, ranked[spot.owner].style)
  }

  Map.of(taken, spot => (ranked[spot.owner].index, spot.row))
}

// Spots for all these owners on one row, in the order of their parts, if there's room.
fn spread_out(
  owners: [Size],
  row: Int,
  labels: [Label],
  requests: [label_row.Request],
  columns: Size,
) -> List<Spot>? {
  ordered = owners.sorted_by(owner => labels[owner].part.start())
  slots = try label_row.arrange(ordered.map(owner => requests[owner]), 0, columns)
  List.filled_by(ordered.size, i => {
    (owner, slot) = (ordered[i], slots[i])
    text = if slot.gives_place { labels[owner].text_with_place() } else { labels[owner].text }
    Spot { owner, text, row, start: slot.start, end: slot.end }
  })
}

// It can go without its place only where it overlaps its own part's columns, and no rival's.
fn Label.request(self, labels: [Label], columns: Size) -> label_row.Request {
  rivals = labels.filter(other => @is_rival_of(other))
  width = tui.display_width(@text)
  label_row.Request {
    column: @first,
    bare_starts: @starts(@text, columns)
      .filter(start => rivals.all(rival => start + width <= rival.first or rival.last < start)),
    bare_width: width,
    placed_width: tui.display_width(@text_with_place()),
  }
}

// Everywhere that the text would overlap its part's columns, with the most nearly centered first.
fn Label.starts(self, text: Str, columns: Size) -> List<Int> {
  width = tui.display_width(text)
  List
    .filled_by(@last - @first + width, offset => @last - offset)
    .filter(start => 0 <= start <= columns - width)
    .sorted_by(start => (start + width / 2 - (@first + @last) / 2).abs())
}

// `owner` is its label's position in a list.
data Spot { owner: Size, text: Text, row: Int, start: Int, end: Int }

fn Spot.touches(self, other: Spot) -> Bool {
  @row == other.row and other.start <= @end and @start <= other.end
}

fn spots(owner: Size, text: Str, starts: [Int], rows: [Int]) -> List<Spot> {
  width = tui.display_width(text)
  rows.flat_map(row => starts.map(start => Spot { owner, text, row, start, end: start + width }))
}
