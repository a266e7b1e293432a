// The explorer's state, and what the user can do to it. This knows nothing about the screen.
import ./beam { Amount, Beam, Part, Position, Refusal, Weight }
import ./examples { Example }
import ./fraction { exact }
import ./place { Place }
import ./spacing
import ./study { Study }
import ./wording

// How far one key moves something, in m, and how much it changes a load, in kN, kN/m or kN·m.
// Neither depends on the terminal's width.
pub table Step | distance: Amount | weight: Amount {
  coarse       | 1                | 10
  usual        | 0.1              | 1
  fine         | 0.01             | 0.1
  finest       | 0.001            | 0.01
}

pub table Direction | sign: Int {
  left              | -1
  right             | 1
}

type Version { beam: Beam, selected: Size }

spec fn can_select(beam: Beam, index: Int) -> Bool { index == 0 or index < beam.parts.size }

pub type App {
  pub readonly current: Frozen<Study>,
  // The arrangement that's kept for comparison. Its supports always hold it.
  pub readonly earlier: Frozen<Study>? = none,
  // A position in the beam's parts. It's 0 if there are none.
  pub readonly selected: Size = 0,
  // It can rest between millimeters, so that it can read a peak exactly, until the beam changes.
  pub readonly cursor: Place,
  pub readonly step: Step = :usual,
  // What the last key did, if that needs saying.
  pub readonly notice: Text = "",
  example: Example? = none,
  // The whole App is copied for each key, so these share their contents.
  past: List<Frozen<Version>> = [],
  undone: List<Frozen<Version>> = [],
}
  claim if @earlier is some(kept) { kept.outcome is :held(_) }
  claim can_select(@current.beam, @selected)
  claim every version in @past { can_select(version.beam, version.selected) }
  claim every version in @undone { can_select(version.beam, version.selected) }
  // The comparison stays as it was kept.
  claim every method except [toggle_comparison] { identical(@earlier, old @earlier) }
  // A change to the beam is one step to undo. Anything else leaves the history alone.
  claim every pub method except [undo, redo] { @has_history_after(old self) }
  // A new beam is read at just the place that the screen gives, which is a whole millimeter.
  claim every pub method {
    @current.beam == old @current.beam or (@cursor.is_exact() and @cursor.at.is_in_thousandths())
  }
  // Whatever gives a notice has left the beam, the selection and the history alone, unless it tells
  // of an example or of equal spans.
  claim every pub method except [next_example, equalize_spans] {
    @notice == old @notice or @is_untouched_since(old self)
  }

spec fn App.has_history_after(self, before: App) -> Bool {
  if @current.beam == before.current.beam {
    return @past == before.past and @undone == before.undone
  }

  @undone.is_empty() and before.is_on_top_of(@past, before.past)
}

// Whether `stack` is `below` with one more version, which has this beam and selection.
spec fn App.is_on_top_of(self, stack: [Frozen<Version>], below: [Frozen<Version>]) -> Bool {
  stack.size == below.size + 1
    and stack[..below.size] == below
    and stack[below.size].beam == @current.beam
    and stack[below.size].selected == @selected
}

// Whether the two have the same beam, selection and history.
pub spec fn App.is_untouched_since(self, before: App) -> Bool {
  @current.beam == before.current.beam
    and @selected == before.selected
    and @past == before.past
    and @undone == before.undone
}

// Whether the selected part is all that can have changed.
pub spec fn App.keeps_the_rest_of(self, before: App) -> Bool {
  (now, was) = (@current.beam, before.current.beam)
  @selected == before.selected
    and now.length == was.length
    and now.stiffness == was.stiffness
    and now.parts.size == was.parts.size
    and every i in 0..now.parts.size { i == @selected or now.parts[i] == was.parts[i] }
}

pub fn App.new(take beam: Beam) -> App {
  App { cursor: Place(exact(beam.length.div(4, :down))), current: Frozen.of(Study(beam)) }
}

pub fn App.with_first_example() -> App {
  App { ..App(Example.two_spans.beam()), example: :two_spans }
}

pub fn App.say(edit self, notice: Str) { @notice = notice }

pub fn App.clear_notice(edit self) { @notice.clear() }

fn App.set_beam(edit self, take beam: Beam, selected: Size) {
  proved require can_select(beam, selected)

  if beam != @current.beam { @cursor = Place(exact(min(@cursor_position(), beam.length))) }
  @current = Frozen.of(Study(beam))
  @selected = selected
}

fn App.version(self) -> Frozen<Version> {
  Frozen.of(Version { beam: @current.beam, selected: @selected })
}

pub fn App.change(edit self, take beam: Beam, selected: Size) {
  require selected == 0 or selected < beam.parts.size
  claim @current.beam == old beam and @selected == selected
  claim @notice == old @notice

  if beam != @current.beam {
    @past.push(@version())
    @undone.clear()
  }

  @set_beam(beam, selected)
}

pub fn App.undo(edit self) {
  spec before = old self
  claim if before.past.is_empty() {
    @is_untouched_since(before)
  } else {
    @is_on_top_of(before.past, @past) and before.is_on_top_of(@undone, before.undone)
  }

  version = @past.pop() else return @say("There's nothing to undo.")
  @undone.push(@version())
  @set_beam(version.beam, version.selected)
}

pub fn App.redo(edit self) {
  spec before = old self
  claim if before.undone.is_empty() {
    @is_untouched_since(before)
  } else {
    @is_on_top_of(before.undone, @undone) and before.is_on_top_of(@past, before.past)
  }

  version = @undone.pop() else return @say("There's nothing to redo.")
  @past.push(@version())
  @set_beam(version.beam, version.selected)
}

// Makes a change to a copy of the beam, and keeps it unless it's refused.
fn App.try_change(edit self, selected: Size, change: fn(edit Beam) fails Refusal) {
  var changed = copy @current.beam
  change(edit changed) catch refusal { return @say(refusal.message) }
  @change(changed, selected)
}

// It's the one on the screen, or else one that undo leads back to.
pub fn App.latest_beam_where(self, is_wanted: fn(Beam) -> Bool) -> Beam? {
  if is_wanted(@current.beam) { return @current.beam }
  (try @past.last_where(version => is_wanted(version.beam))).beam
}

pub fn App.next_example(edit self) {
  example = if @example is some(last) { last.next() } else { Example.two_spans }
  @change(example.beam(), 0)
  @example = example
  @say("Example: {example.title}")
}

// Keeps the beam as it is now for comparison, or drops the one that's kept.
pub fn App.toggle_comparison(edit self) {
  claim @is_untouched_since(old self)
  claim if old @earlier is none and @current.outcome is :held(_) {
    @earlier is some(kept) and identical(kept, @current)
  } else {
    @earlier is none
  }

  if @earlier.take() is not none { return @say("The comparison is gone.") }
  if @current.outcome is :falls(_) {
    return @say("Only a beam that's held can be kept for comparison.")
  }

  @earlier = @current
  @say("Kept. This arrangement stays as a faint line until you press c again.")
}

pub fn App.next_step(edit self) { @step = Step.all[(Int(@step) + 1) % Step.all.size] }

// The cursor's place, to the nearest millimeter.
pub fn App.cursor_position(self) -> Position {
  Amount.units(@cursor.at.shifted(3).rounded().to_int() else panic("the cursor is on the beam"))
}

pub fn App.put_cursor(edit self, at: Position) {
  require at <= @current.beam.length

  @cursor = Place(exact(at))
}

// `steps` is negative to go left. The cursor stops at the ends.
pub fn App.move_cursor(edit self, steps: Int) {
  @put_cursor((@cursor_position() + @step.distance * steps).clamp(0, @current.beam.length))
}

// Goes to the next of the study's landmarks, if there's one that way.
pub fn App.jump_cursor(edit self, direction: Direction) {
  stops = @current.landmarks()
  next = match direction {
    :left => stops.last_where(stop => stop.is_left_of(@cursor))
    :right => stops.first_where(stop => @cursor.is_left_of(stop))
  }

  @cursor = next else return
}

pub fn App.selected_part(self) -> Part? { @current.beam.parts.get(@selected) }

// Goes through the parts in the order that they lie along the beam, and round again.
pub fn App.select_next(edit self, direction: Direction) {
  parts = @current.beam.parts
  order = List
    .filled_by(parts.size, index => index)
    .sorted_by(index => parts[index].start() + parts[index].end())
  rank = order.find(@selected) else return
  @selected = order[(rank + direction.sign).floor_mod(order.size)]
}

pub fn App.add(edit self, part: Part) {
  spec was = old @current.beam
  claim @current.beam.length == was.length and @current.beam.stiffness == was.stiffness
  claim if was.has_room_for(part) {
    @current.beam.parts == was.parts + [part] and @selected == was.parts.size
  } else {
    @is_untouched_since(old self)
  }

  @try_change(@current.beam.parts.size, (edit changed) => changed.add(part))
}

pub fn App.add_support(edit self) { @add(beam.pin(@cursor_position())) }

pub fn App.add_hinge(edit self) { @add(beam.hinge(@cursor_position())) }

const new_load = 10

pub fn App.add_point_load(edit self) { @add(beam.point(@cursor_position(), new_load)) }

pub fn App.add_couple(edit self) { @add(beam.couple(@cursor_position(), new_load)) }

// It covers a fifth of the beam, from the cursor if there's room.
pub fn App.add_spread_load(edit self) {
  length = @current.beam.length
  width = length.div(5, :up)
  from = min(@cursor_position(), length - width)
  @add(beam.spread(from, from + width, new_load))
}

pub fn App.replace_selected(edit self, part: Part) {
  claim @keeps_the_rest_of(old self)
  claim @is_untouched_since(old self) or @selected_part() == part

  index = @selected
  @try_change(index, (edit changed) => changed.replace(index, part))
}

pub fn App.remove_selected(edit self) {
  spec was = old @current.beam
  claim @current.beam.length == was.length and @current.beam.stiffness == was.stiffness
  claim @current.beam.parts
    == if was.parts.is_empty() {
      was.parts
    } else {
      was.parts[..old @selected] + was.parts[old @selected + 1..]
    }

  if @selected_part() is none { return }
  index = @selected
  @try_change(max(index - 1, 0), (edit changed) => changed.remove(index))
}

// `steps` is negative to go left. A part stops at the end of the beam, and hops over a place that
// it can't share.
pub fn App.slide(edit self, steps: Int) {
  claim @keeps_the_rest_of(old self)
  claim if (old self).selected_part() is some(was) and @selected_part() is some(now) {
    now.is_like(was) and now.width() == was.width()
  }

  // A part goes exactly as far as it's told to, or to the end, if it can be there.
  claim if (old self).selected_part() is some(was) {
    before = old @current.beam
    goal = max(
      0,
      min(
        was.start().units + @step.distance.units * steps,
        before.length.units - was.width().units,
      ),
    )
    if before.has_room_for(was.moved_to(Amount.units(goal))) {
      @selected_part() is some(now) and now.start().units == goal
    }
  }

  part = @selected_part() else return
  limit = @current.beam.length - part.width()
  var start = (part.start() + @step.distance * steps).clamp(0, limit)
  if start == part.start() { return @say("It's at the end of the beam.") }

  spec goal = start
  while 0 < start < limit
      and @current.beam.parts.any(other => part.moved_to(start).clashes_with(other)) {
    invariant start == goal or not @current.beam.has_room_for(part.moved_to(goal))

    start = (start + @step.distance * steps.sign()).clamp(0, limit)
  }

  @replace_selected(part.moved_to(start))
}

// Adds to a load's downward force, at both ends if it's spread. Below zero, it pushes up. A couple
// gains in the clockwise direction.
pub fn App.resize(edit self, steps: Int) {
  claim @keeps_the_rest_of(old self)
  claim if (old self).selected_part() is some(was) and @selected_part() is some(now) {
    now.start() == was.start() and now.end() == was.end()
  }

  claim if (old self).selected_part() is some(:spread(was)) {
    @selected_part() is some(:spread(now))
      and now.intensity - was.intensity == now.end_intensity - was.end_intensity
  }

  more = @step.weight * steps
  resized: Part? = match @selected_part() else return {
    :point(load) => Weight.of(load.force + more).map(force => beam.point(load.at, force))
    :spread(load) => match (
      Weight.of(load.intensity + more),
      Weight.of(load.end_intensity + more),
    ) {
      (some(left), some(right)) => beam.sloping(load.from, load.to, left, right)
      else => none
    }
    :couple(load) => Weight.of(load.moment + more).map(moment => beam.couple(load.at, moment))
    :support(_) | :hinge(_) => return @say("Only a load has a size. Tab selects one.")
  }

  @replace_selected(resized else return @say("That's the largest load there can be."))
}

// Moves a spread load's right edge, or its left edge to widen one that reaches the right end.
pub fn App.widen(edit self, steps: Int) {
  claim @keeps_the_rest_of(old self)
  claim if (old self).selected_part() is some(was) and @selected_part() is some(now) {
    now.is_like(was)
  }

  some(:spread(load)) = @selected_part() else return @say("Only a spread load has a width.")
  length = @current.beam.length
  width = min(load.to - load.from + @step.distance * steps, length)
  if width <= 0 {
    return @say("It's as narrow as this step allows. Press g for another step.")
  }

  from = min(load.from, length - width)
  @replace_selected(beam.sloping(from, from + width, load.intensity, load.end_intensity))
}

pub fn App.toggle_hold(edit self) {
  claim @keeps_the_rest_of(old self)
  claim if (old self).selected_part() is some(:support(was))
      and not (old @current.beam).parts.has(beam.hinge(was.at)) {
    @selected_part() is some(:support(now)) and now.at == was.at and now.hold != was.hold
  } else {
    @is_untouched_since(old self)
  }

  some(:support(support)) =
    @selected_part() else return @say("Only a support can be pinned or fixed. Tab selects one.")
  @replace_selected(match support.hold {
    :pinned => beam.fixed(support.at)
    :fixed => beam.pin(support.at)
  })
}

// Moves the inner supports, so that they divide the distance between the outer two equally.
pub fn App.equalize_spans(edit self) {
  spec was = old @current.beam
  claim @selected == old @selected
  claim spacing.moves_only_inner_supports(@current.beam, was, was.supports())
  claim @is_untouched_since(old self) or spacing.is_even(@current.beam.supports())
  claim if was.supports().size < 3 or spacing.fixes_a_hinge(spacing.spaced(was.supports()), was) {
    @is_untouched_since(old self)
  } else {
    spacing.is_spacing_of(@current.beam.supports(), was.supports())
  }

  supports = @current.beam.supports()
  if supports.size < 3 {
    return @say("It takes three supports to make the spans equal.")
  }

  spaced = spacing.with_equal_spans(@current.beam) catch refusal { return @say(refusal.message) }
  if spaced == @current.beam { return @say("The supports are already evenly spaced.") }

  @change(spaced, @selected)
  @say(wording.equal_spans(spacing.reach(supports), supports.size - 1))
}
