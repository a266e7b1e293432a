// The explorer's state, and what the user can do to it. This knows nothing about the screen.
import ./beam { Beam, pin, spread }

pub type App { pub readonly beam: Beam }

pub fn App.new() -> App {
  App { beam: Beam.of(10, 20_000, [pin(5), pin(0), pin(10), spread(0, 10, 10)]) }
}
