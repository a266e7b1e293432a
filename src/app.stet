// The explorer's state, and what the user can do to it. This knows nothing about the screen.
import ./beam { Amount, Beam, Part, Position, Refusal, Weight }
import ./examples { Example }
import ./fraction { Fraction, exact }
import ./study { Study }

// How far one key moves something, in m, and how much it changes a load, in kN or kN/m. Neither
// depends on the terminal's width.
pub table Step | distance: Amount | weight: Amount {
  coarse       | 1                | 10
  usual        | 0.1              | 1
  fine         | 0.01             | 0.1
  finest       | 0.001            | 0.01
}

pub table Direction | sign: Int {
  left              | -1
  right             | 1
}

type Version { beam: Beam, selected: Size }

pub type App {
  pub readonly current: Frozen<Study>,
  // The arrangement that's kept for comparison. Its supports always hold it.
  pub readonly earlier: Frozen<Study>? = none,
  // A position in the beam's parts. It's 0 if there are none.
  pub readonly selected: Size = 0,
  // It can rest between millimeters, so that it can read a peak exactly.
  pub readonly cursor: Fraction,
  pub readonly step: Step = :usual,
  // What the last key did, if that needs saying.
  pub notice: Text = "",
  example: Example? = none,
  // The beam as it was last opened or saved.
  saved: Frozen<Beam>,
  // The whole App is copied for each key, so these share their contents.
  past: List<Frozen<Version>> = [],
  undone: List<Frozen<Version>> = [],
}

pub fn App.new(take beam: Beam) -> App {
  App {
    cursor: exact(beam.length.div(4, :down)),
    saved: Frozen.of(beam),
    current: Frozen.of(Study(beam)),
  }
}

pub fn App.with_first_example() -> App {
  App { ..App(Example.two_spans.beam()), example: :two_spans }
}

pub fn App.say(edit self, notice: Str) { @notice = notice }

fn App.set_beam(edit self, take beam: Beam, selected: Size) {
  if exact(beam.length).is_below(@cursor) { @cursor = exact(beam.length) }
  @current = Frozen.of(Study(beam))
  @selected = selected
}

fn App.version(self) -> Frozen<Version> {
  Frozen.of(Version { beam: @current.beam, selected: @selected })
}

pub fn App.change(edit self, take beam: Beam, selected: Size) {
  if beam != @current.beam {
    @past.push(@version())
    @undone.clear()
  }

  @set_beam(beam, selected)
}

pub fn App.undo(edit self) {
  version = @past.pop() else return @say("There's nothing to undo.")
  @undone.push(@version())
  @set_beam(version.beam, version.selected)
}

pub fn App.redo(edit self) {
  version = @undone.pop() else return @say("There's nothing to redo.")
  @past.push(@version())
  @set_beam(version.beam, version.selected)
}

// Makes a change to a copy of the beam, and keeps it unless it's refused.
fn App.try_change(edit self, selected: Size, change: fn(edit Beam) fails Refusal) {
  var changed = copy @current.beam
  change(edit changed) catch refusal { return @say(refusal.message) }
  @change(changed, selected)
}

pub fn App.mark_saved(edit self) { @saved = Frozen.of(@current.beam) }

pub fn App.has_unsaved_work(self) -> Bool {
  @current.beam != @saved.value and Example.all.all(example => example.beam() != @current.beam)
}

pub fn App.next_example(edit self) {
  example = if @example is some(last) { last.next() } else { Example.two_spans }
  @change(example.beam(), 0)
  @example = example
  @say("Example: {example.title}")
}

// Keeps the beam as it is now for comparison, or drops the one that's kept.
pub fn App.toggle_comparison(edit self) {
  if @earlier.take() is not none { return @say("The comparison is gone.") }
  if @current.outcome is :falls(_) {
    return @say("Only a beam that's held can be kept for comparison.")
  }

  @earlier = @current
  @say("Kept. This arrangement stays as a faint line until you press c again.")
}

pub fn App.next_step(edit self) { @step = Step.all[(Int(@step) + 1) % Step.all.size] }

// The cursor's place, to the nearest millimeter.
pub fn App.cursor_position(self) -> Position {
  Amount.units(@cursor.shifted(3).rounded().to_int() else panic("the cursor is on the beam"))
}

pub fn App.put_cursor(edit self, at: Position) {
  require at <= @current.beam.length

  @cursor = exact(at)
}

// `steps` is negative to go left. The cursor stops at the ends.
pub fn App.move_cursor(edit self, steps: Int) {
  @put_cursor((@cursor_position() + @step.distance * steps).clamp(0, @current.beam.length))
}

// Goes to the next end, support, edge of a load, turn of the moment or peak of the deflection.
pub fn App.jump_cursor(edit self, direction: Direction) {
  :held(results) = @current.outcome else return
  stops = results.moment.landmarks() + [results.deflection.highest.at, results.deflection.lowest.at]
  ahead = stops.filter(stop => match direction {
    :left => stop.is_below(@cursor)
    :right => @cursor.is_below(stop)
  })

  @cursor = ahead.min_by(stop => stop.minus(@cursor).abs().to_float()) else return
}

pub fn App.selected_part(self) -> Part? { @current.beam.parts.get(@selected) }

// Goes through the parts in the order that they lie along the beam, and round again.
pub fn App.select_next(edit self, direction: Direction) {
  parts = @current.beam.parts
  order = List
    .filled_by(parts.size, index => index)
    .sorted_by(index => parts[index].start() + parts[index].end())
  place = order.find(@selected) else return
  @selected = order[(place + direction.sign).floor_mod(order.size)]
}

pub fn App.add(edit self, part: Part) {
  @try_change(@current.beam.parts.size, (edit changed) => changed.add(part))
}

pub fn App.add_support(edit self) { @add(beam.pin(@cursor_position())) }

const new_load = 10

pub fn App.add_point_load(edit self) { @add(beam.point(@cursor_position(), new_load)) }

// It covers a fifth of the beam, from the cursor if there's room.
pub fn App.add_spread_load(edit self) {
  length = @current.beam.length
  width = length.div(5, :up)
  from = min(@cursor_position(), length - width)
  @add(beam.spread(from, from + width, new_load))
}

pub fn App.replace_selected(edit self, part: Part) {
  index = @selected
  @try_change(index, (edit changed) => changed.replace(index, part))
}

pub fn App.remove_selected(edit self) {
  if @selected_part() is none { return }
  index = @selected
  @try_change(max(index - 1, 0), (edit changed) => changed.remove(index))
}

// `steps` is negative to go left. A part stops at the end of the beam, and a support that would
// land on another hops over it.
pub fn App.slide(edit self, steps: Int) {
  part = @selected_part() else return
  limit = @current.beam.length - part.width()
  var start = (part.start() + @step.distance * steps).clamp(0, limit)
  if start == part.start() { return @say("It's at the end of the beam.") }

  if part is :support(_) {
    supports = @current.beam.supports()
    while 0 < start < limit and supports.any(other => other.at == start) {
      start = (start + @step.distance * steps.sign()).clamp(0, limit)
    }
  }

  @replace_selected(part.moved_to(start))
}

// Adds to a load's downward force. Below zero, it pushes up.
pub fn App.resize(edit self, steps: Int) {
  more = @step.weight * steps
  resized: Part? = match @selected_part() else return {
    :point(load) => Weight.of(load.force + more).map(force => beam.point(load.at, force))
    :spread(load) =>
      Weight.of(load.intensity + more).map(intensity => beam.spread(load.from, load.to, intensity))
    :support(_) => return @say("Only a load has a size. Tab selects one.")
  }

  @replace_selected(resized else return @say("That's the largest load there can be."))
}

// Moves a spread load's right edge, or its left edge to widen one that reaches the right end.
pub fn App.widen(edit self, steps: Int) {
  some(:spread(load)) = @selected_part() else return @say("Only a spread load has a width.")
  length = @current.beam.length
  width = min(load.to - load.from + @step.distance * steps, length)
  if width <= 0 {
    return @say("It's as narrow as this step allows. Press g for another step.")
  }

  from = min(load.from, length - width)
  @replace_selected(beam.spread(from, from + width, load.intensity))
}

pub fn App.toggle_hold(edit self) {
  some(:support(support)) =
    @selected_part() else return @say("Only a support can be pinned or fixed. Tab selects one.")
  @replace_selected(match support.hold {
    :pinned => beam.fixed(support.at)
    :fixed => beam.pin(support.at)
  })
}
