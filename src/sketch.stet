// The picture of the beam, with its loads above it, its couples and hinges on it, and its supports
// and reactions below. marks.stet chooses the marks, and labels.stet finds room for their labels.
import extra/tui { Frame, Style }
import ./app { App }
import ./beam { Beam, Part }
import ./drawing { Scale, faint, plain, selection, strong }
import ./labels
import ./marks { Mark, column_of }

const load_style = Style { color: :red }

// `lanes` is the number of rows for labels on each side of the beam.
pub fn height(lanes: Size) -> Int { 2 * lanes + 3 }

// Returns how many parts had no room for a label.
pub fn draw(edit frame: Frame, app: App, scale: Scale, top: Int, lanes: Size) -> Int {
  beam_row = top + lanes + 1
  if app.earlier is some(earlier) {
    draw_line(edit frame, earlier.beam, scale, beam_row, "┄", faint)
  }

  draw_line(edit frame, app.current.beam, scale, beam_row, "━", strong)
  cursor_column = scale.column(app.cursor.at.to_float())
  frame.put(cursor_column, beam_row, "╋", drawing.cursor)
  if app.earlier is some(earlier) { draw_earlier(edit frame, earlier.beam, scale, beam_row) }

  var all = marks.of(app.current.beam, scale, app.selected)
  above = List.filled_by(lanes, lane => beam_row - 2 - lane)
  below = List.filled_by(lanes, lane => beam_row + 2 + lane)
  for spot in labels.fit(app.current, all, above, below, frame.columns) {
    mark = spot.mark()
    style = if mark.is_selected { selection } else { style_of(mark.part) }
    frame.put(spot.start, spot.row, spot.text, style)
    all[mark.index].label_row = spot.row
  }

  for mark in all.sorted_by(each => each.layer()) {
    draw_mark(edit frame, mark, beam_row, cursor_column)
  }

  all.count(mark => mark.label_row is none)
}

fn draw_line(edit frame: Frame, beam: Beam, scale: Scale, row: Int, glyph: Str, style: Style) {
  for column in column_of(scale, 0)..=column_of(scale, beam.length) {
    frame.put(column, row, glyph, style)
  }
}

fn draw_earlier(edit frame: Frame, beam: Beam, scale: Scale, beam_row: Int) {
  for mark in marks.of(beam, scale, selected: none).sorted_by(each => each.layer()) {
    for column in mark.first..=mark.last {
      frame.put(column, mark.row(beam_row), mark.hollow_glyph(), faint)
    }
  }
}

fn draw_mark(edit frame: Frame, mark: Mark, beam_row: Int, cursor_column: Int) {
  style = if mark.is_selected {
    highlighted(mark.part)
  } else if mark.is_on_beam() and mark.first == cursor_column {
    drawing.cursor  // It covers the cursor's own mark.
  } else {
    style_of(mark.part)
  }

  for column in mark.first..=mark.last {
    frame.put(column, mark.row(beam_row), mark.glyph(column), style)
  }
}

fn style_of(part: Part) -> Style {
  if part is :support(_) | :hinge(_) { plain } else { load_style }
}

// In reverse video, a fixed support's block would vanish and a spread load would be a slab.
fn highlighted(part: Part) -> Style {
  Style { ..selection, reverse: part is not :support(_) | :spread(_) }
}
