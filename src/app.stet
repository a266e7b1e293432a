// The explorer's state, and what the user can do to it. This knows nothing about the screen.
import ./beam { Beam }
import ./examples { Example }
import ./study { Study }

pub type App {
  pub readonly current: Frozen<Study>,
  // A position in the beam's parts. It's 0 if there are none.
  pub readonly selected: Size = 0,
  // What the last key did, if that needs saying.
  pub notice: Text = "",
  example: Example? = none,
}

pub fn App.new(take beam: Beam) -> App { App { current: Frozen.of(Study(beam)) } }

pub fn App.with_first_example() -> App {
  App { ..App(Example.two_spans.beam()), example: :two_spans }
}

fn App.change(edit self, take beam: Beam, selected: Size) {
  @current = Frozen.of(Study(beam))
  @selected = selected
}

pub fn App.next_example(edit self) {
  example = if @example is some(last) { last.next() } else { Example.two_spans }
  @change(example.beam(), 0)
  @example = example
  @notice = "Example: {example.title}"
}
