// The explorer's state, and what the user can do to it. This knows nothing about the screen.
import ./beam { Amount, Beam, Position }
import ./examples { Example }
import ./fraction { Fraction, exact }
import ./study { Study }

// How far one key moves something, in m, and how much it changes a load, in kN or kN/m. Neither
// depends on the terminal's width.
pub table Step | distance: Amount | weight: Amount {
  coarse       | 1                | 10
  usual        | 0.1              | 1
  fine         | 0.01             | 0.1
  finest       | 0.001            | 0.01
}

pub type Direction = left | right

pub type App {
  pub readonly current: Frozen<Study>,
  // A position in the beam's parts. It's 0 if there are none.
  pub readonly selected: Size = 0,
  // It can rest between millimeters, so that it can read a peak exactly.
  pub readonly cursor: Fraction,
  pub readonly step: Step = :usual,
  // What the last key did, if that needs saying.
  pub notice: Text = "",
  example: Example? = none,
}

pub fn App.new(take beam: Beam) -> App {
  App { cursor: exact(beam.length.div(4, :down)), current: Frozen.of(Study(beam)) }
}

pub fn App.with_first_example() -> App {
  App { ..App(Example.two_spans.beam()), example: :two_spans }
}

fn App.change(edit self, take beam: Beam, selected: Size) {
  if exact(beam.length).is_below(@cursor) { @cursor = exact(beam.length) }
  @current = Frozen.of(Study(beam))
  @selected = selected
}

pub fn App.next_example(edit self) {
  example = if @example is some(last) { last.next() } else { Example.two_spans }
  @change(example.beam(), 0)
  @example = example
  @notice = "Example: {example.title}"
}

pub fn App.next_step(edit self) { @step = Step.all[(Int(@step) + 1) % Step.all.size] }

// The cursor's place, to the nearest millimeter.
fn App.cursor_position(self) -> Position {
  Amount.units(@cursor.shifted(3).rounded().to_int() else panic("the cursor is on the beam"))
}

// `steps` is negative to go left. The cursor stops at the ends.
pub fn App.move_cursor(edit self, steps: Int) {
  @cursor = exact((@cursor_position() + @step.distance * steps).clamp(0, @current.beam.length))
}

// Goes to the next end, support, edge of a load, turn of the moment or peak of the deflection.
pub fn App.jump_cursor(edit self, direction: Direction) {
  :held(results) = @current.outcome else return
  stops = results.moment.landmarks() + [results.deflection.highest.at, results.deflection.lowest.at]
  ahead = stops.filter(stop => match direction {
    :left => stop.is_below(@cursor)
    :right => @cursor.is_below(stop)
  })

  @cursor = ahead.min_by(stop => stop.minus(@cursor).abs().to_float()) else return
}
