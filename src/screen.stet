// Lays out the main screen: a heading, the beam, and its results.
import extra/tui { Frame, Run, Style }
import ./app { App }
import ./diagram { Quantity }
import ./drawing { Line, Scale, alarm, faint, flow, plain, put_lines, strong }
import ./figures { given }
import ./fraction { exact }
import ./place { Place }
import ./plot
import ./sketch
import ./stability { Mechanism }
import ./study { Study }
import ./wording

const min_plot_rows = 1  // With every line of numbers wrapped, 80 by 24 has no room for more.
const ample_plot_rows = 4
const name_width = 26

// Returns how many parts it drew without a label.
pub fn draw(edit frame: Frame, app: App) -> Int {
  try_draw(edit frame, app) else {
    drawing.ask_for_room(edit frame)
    0
  }
}

// Returns none if the frame is too small.
fn try_draw(edit frame: Frame, app: App) -> Int? {
  if frame.columns < drawing.min_columns { return none }
  length = max(app.current.beam.length, app.earlier?.beam.length else 0)
  scale = Scale { length: exact(length).to_float(), columns: frame.columns }
  lanes = if frame.rows < 28 { 1 } else if frame.rows < 44 { 2 } else { 3 }
  sketch_top = put_lines(edit frame, 0, heading(app, frame.columns))
  unlabeled = sketch.draw(edit frame, app, scale, sketch_top, lanes)
  top = sketch_top + sketch.height(lanes)
  fits = match app.current.outcome {
    :held(_) => draw_diagrams(edit frame, app, scale, top)
    :falls(mechanism) => explain(edit frame, app, mechanism, top)
  }

  if fits { unlabeled } else { none }
}

fn heading(app: App, columns: Size) -> List<Line> {
  beam = app.current.beam
  flow(
    [
      Run { text: "Beam {given(beam.length)} m", style: strong },
      Run { text: "EI {given(beam.stiffness)} kN·m²" },
      Run { text: wording.determinacy(app.current), style: faint },
      Run { text: "step {given(app.step.distance)} m", style: faint },
    ],
    columns,
  )
}

// Returns false if there's no room for them.
fn draw_diagrams(edit frame: Frame, app: App, scale: Scale, top: Int) -> Bool {
  readings = readout(app, frame.columns)
  space = frame.rows - top - readings.size

  // The earlier peaks are left out if they'd squeeze the plots.
  full = Quantity.all.map(quantity => title(app, quantity, frame.columns, shows_earlier: true))
  brief = Quantity.all.map(quantity => title(app, quantity, frame.columns, shows_earlier: false))
  has_room = height(full) == height(brief) or space - height(full) >= ample_plot_rows * full.size
  titles = if has_room { full } else { brief }
  room = space - height(titles)
  if room < min_plot_rows * titles.size { return false }

  var row = top
  for quantity in Quantity.all {
    rows = plot_rows(quantity, room)
    row = put_lines(edit frame, row, titles[Int(quantity)])
    plot.draw(edit frame, app, quantity, scale, row, rows)
    row += rows
  }

  _ = put_lines(edit frame, row, readings)
  true
}

// Shear tends to go as far below its axis as above, which suits an odd number of rows.
fn plot_rows(quantity: Quantity, room: Int) -> Int {
  third = room / 3
  shear = if third % 2 == 0 and third > 2 { third - 1 } else { third }
  match quantity {
    :shear => shear
    :moment => (room - shear).ceil_div(2)
    :deflection => (room - shear) / 2
  }
}

fn height(titles: [List<Line>]) -> Int { titles.sum(lines => lines.size) }

fn title(app: App, quantity: Quantity, columns: Size, shows_earlier: Bool) -> List<Line> {
  name = Run {
    text: wording.heading(quantity).pad_end(name_width),
    style: Style { ..plot.style_of(quantity), bold: true },
  }

  now = [name] + peaks(app.current, quantity, plain)
  earlier = app.earlier else return flow(now, columns)
  if not shows_earlier { return flow(now, columns) }

  before = peaks(earlier, quantity, faint)
  side_by_side = flow(now + [Run { text: "was", style: faint }] + before, columns)
  if side_by_side.size == 1 { return side_by_side }
  flow(now, columns)
    + flow([Run { text: "was".pad_start(name_width), style: faint }] + before, columns)
}

fn peaks(study: Study, quantity: Quantity, style: Style) -> List<Run> {
  diagram = study.diagram(quantity) else panic("only a held beam has peaks")
  [
    Run { text: "max {wording.peak(diagram.highest)}", style },
    Run { text: "min {wording.peak(diagram.lowest)}", style },
  ]
}

fn cursor_place(app: App) -> Run {
  Run { text: "Cursor {figures.rounded(app.cursor.at)} m", style: drawing.cursor }
}

// The values at the cursor, and under them the earlier arrangement's.
fn readout(app: App, columns: Size) -> List<Line> {
  label = cursor_place(app)
  now = flow([label] + values(app.current, app.cursor), columns)
  earlier = app.earlier else return now

  was = [Run { text: "was".pad_start(label.text.size) }] + values(earlier, app.cursor)
  now + flow(was.map(run => Run { ..run, style: faint }), columns)
}

fn values(study: Study, at: Place) -> List<Run> {
  var phrases = List<Run>()
  for quantity in Quantity.all {
    reading = study.read(quantity, at) else return [Run { text: "past the end" }]
    phrases.push(Run {
      text: "{quantity.symbol} {wording.reading(reading)} {quantity.unit}",
      style: plot.style_of(quantity),
    })
  }

  phrases
}

fn explain(edit frame: Frame, app: App, mechanism: Mechanism, top: Int) -> Bool {
  width = min(frame.columns - 4, 68)
  var lines: List<Line> = [[Run { text: "The supports can't hold this beam.", style: alarm }]]
  for paragraph in wording.explanation(app.current.beam, mechanism) {
    lines.push([])
    lines.append(tui.wrap([Run { text: paragraph }], width))
  }

  _ = put_lines(edit frame, frame.rows - 1, flow([cursor_place(app)], frame.columns))
  spare = frame.rows - 1 - top - lines.size
  for index, line in lines {
    frame.put_row((frame.columns - width) / 2, top + spare / 3 + index, line)
  }

  spare >= 0
}
