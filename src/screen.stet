// Lays out the main screen: a heading, the beam, and its results.
import extra/tui { Frame, Run }
import ./app { App }
import ./diagram { Quantity }
import ./drawing { Line, Scale, alarm, faint, flow, put_lines, strong }
import ./figures { given }
import ./fraction { exact }
import ./plot
import ./sketch
import ./stability { Mechanism }
import ./wording

const min_columns = 50
const min_plot_rows = 2

pub fn draw(edit frame: Frame, app: App) {
  if frame.columns >= min_columns and try_draw(edit frame, app) { return }

  // A number that's cut off or has lost its unit would mislead, so none is shown.
  frame = Frame.new((frame.columns, frame.rows))
  _ = put_lines(
    edit frame,
    0,
    tui.wrap([Run { text: "Make the terminal larger. 80 by 24 is enough." }], frame.columns),
  )
}

// Returns false if the frame is too short.
fn try_draw(edit frame: Frame, app: App) -> Bool {
  scale = Scale { length: exact(app.current.beam.length).to_float(), columns: frame.columns }
  lanes = if frame.rows < 28 { 1 } else if frame.rows < 44 { 2 } else { 3 }
  sketch_top = put_lines(edit frame, 0, heading(app, frame.columns))
  _ = sketch.draw(edit frame, app, scale, sketch_top, lanes)
  top = sketch_top + sketch.height(lanes)
  match app.current.outcome {
    :held(_) => draw_diagrams(edit frame, app, scale, top)
    :falls(mechanism) => explain(edit frame, app, mechanism, top)
  }
}

fn heading(app: App, columns: Size) -> List<Line> {
  beam = app.current.beam
  flow(
    [
      Run { text: "Beam {given(beam.length)} m", style: strong },
      Run { text: "EI {given(beam.stiffness)} kN·m²" },
      Run { text: wording.determinacy(beam), style: faint },
      Run { text: "step {given(app.step.distance)} m", style: faint },
    ],
    columns,
  )
}

// Returns false if there's no room for them.
fn draw_diagrams(edit frame: Frame, app: App, scale: Scale, top: Int) -> Bool {
  titles = Quantity.all.map(quantity => title(app, quantity, frame.columns))
  readings = readout(app, frame.columns)
  room = frame.rows - top - titles.sum(lines => lines.size) - readings.size
  if room < min_plot_rows * titles.size { return false }

  var row = top
  for quantity in Quantity.all {
    rows = plot_rows(quantity, room)
    row = put_lines(edit frame, row, titles[Int(quantity)])
    plot.draw(edit frame, app, quantity, scale, row, rows)
    row += rows
  }

  _ = put_lines(edit frame, row, readings)
  true
}

// Shear tends to go as far below its axis as above, which suits an odd number of rows.
fn plot_rows(quantity: Quantity, room: Int) -> Int {
  third = room / 3
  shear = if third % 2 == 0 and third > min_plot_rows { third - 1 } else { third }
  match quantity {
    :shear => shear
    :moment => (room - shear).ceil_div(2)
    :deflection => (room - shear) / 2
  }
}

fn title(app: App, quantity: Quantity, columns: Size) -> List<Line> {
  diagram = app.current.diagram(quantity) else panic("only a held beam has titles")
  name = "{quantity.title} {quantity.symbol} {quantity.unit}, {quantity.convention}"
  flow(
    [
      Run { text: name.pad_end(26), style: tui.Style { ..plot.style_of(quantity), bold: true } },
      Run { text: "max {wording.peak(diagram.highest)}" },
      Run { text: "min {wording.peak(diagram.lowest)}" },
    ],
    columns,
  )
}

fn readout(app: App, columns: Size) -> List<Line> {
  var phrases: List<Run> = [
    Run { text: "Cursor {figures.rounded(app.cursor)} m", style: drawing.cursor },
  ]
  for quantity in Quantity.all {
    reading =
      app.current.diagram(quantity)?.read(app.cursor) else panic("the cursor is on a held beam")
    phrases.push(Run {
      text: "{quantity.symbol} {wording.reading(reading)} {quantity.unit}",
      style: plot.style_of(quantity),
    })
  }

  flow(phrases, columns)
}

fn explain(edit frame: Frame, app: App, mechanism: Mechanism, top: Int) -> Bool {
  width = min(frame.columns - 4, 68)
  var lines: List<Line> = [[Run { text: "The supports can't hold this beam.", style: alarm }]]
  for paragraph in wording.explanation(app.current.beam, mechanism) {
    lines.push([])
    lines.append(tui.wrap([Run { text: paragraph }], width))
  }

  spare = frame.rows - top - lines.size
  for index, line in lines {
    frame.put_row((frame.columns - width) / 2, top + spare / 3 + index, line)
  }

  spare >= 0
}
