// Lays out the main screen: a heading, the beam, and its results.
import extra/tui { Frame, Run }
import ./app { App }
import ./drawing { Line, Scale, alarm, faint, flow, put_lines, strong }
import ./figures { given }
import ./fraction { exact }
import ./sketch
import ./stability { Mechanism }
import ./wording

const min_columns = 50

pub fn draw(edit frame: Frame, app: App) {
  if frame.columns >= min_columns and try_draw(edit frame, app) { return }

  // A number that's cut off or has lost its unit would mislead, so none is shown.
  frame = Frame.new((frame.columns, frame.rows))
  _ = put_lines(
    edit frame,
    0,
    tui.wrap([Run { text: "Make the terminal larger. 80 by 24 is enough." }], frame.columns),
  )
}

// Returns false if the frame is too short.
fn try_draw(edit frame: Frame, app: App) -> Bool {
  scale = Scale { length: exact(app.current.beam.length).to_float(), columns: frame.columns }
  lanes = if frame.rows < 28 { 1 } else if frame.rows < 44 { 2 } else { 3 }
  sketch_top = put_lines(edit frame, 0, heading(app, frame.columns))
  _ = sketch.draw(edit frame, app, scale, sketch_top, lanes)
  top = sketch_top + sketch.height(lanes)
  match app.current.outcome {
    :held(_) => top <= frame.rows
    :falls(mechanism) => explain(edit frame, app, mechanism, top)
  }
}

fn heading(app: App, columns: Size) -> List<Line> {
  beam = app.current.beam
  flow(
    [
      Run { text: "Beam {given(beam.length)} m", style: strong },
      Run { text: "EI {given(beam.stiffness)} kN·m²" },
      Run { text: wording.determinacy(beam), style: faint },
    ],
    columns,
  )
}

fn explain(edit frame: Frame, app: App, mechanism: Mechanism, top: Int) -> Bool {
  width = min(frame.columns - 4, 68)
  var lines: List<Line> = [[Run { text: "The supports can't hold this beam.", style: alarm }]]
  for paragraph in wording.explanation(app.current.beam, mechanism) {
    lines.push([])
    lines.append(tui.wrap([Run { text: paragraph }], width))
  }

  spare = frame.rows - top - lines.size
  for index, line in lines {
    frame.put_row((frame.columns - width) / 2, top + spare / 3 + index, line)
  }

  spare >= 0
}
