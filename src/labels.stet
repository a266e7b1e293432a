// What each part's label says, and where it goes in the rows above or below the beam.
import extra/tui
import ./beam { Amount, Beam, Part }
import ./figures { given }
import ./label_row
import ./marks { Mark, couple_glyph }
import ./study { Study }
import ./wording

// `bare` is its usual text, and `with_place` adds where its part is.
data Label { mark: Mark, bare: Text, with_place: Text, request: label_row.Request }

// A label that has found room. `end` is the column after its last.
pub type Spot {
  label: Label,
  pub readonly text: Text,
  pub readonly row: Int,
  pub readonly start: Int,
  end: Int,
}

pub fn Spot.mark(self) -> Mark { @label.mark }

// Finds room for the marks' labels in the rows on each side of the beam, which are listed with the
// nearest first. A label is left out if there's no room, or if its mark is hidden.
pub fn fit(study: Study, all: [Mark], above: [Int], below: [Int], columns: Size) -> List<Spot> {
  // The selected one goes first, and then those with the least choice.
  ranked = all
    .filter(mark => not mark.is_hidden_among(all))
    .sorted_by(mark => (not mark.is_selected, mark.last - mark.first, mark.first))

  var loads = List<Label>(), reactions = List<Label>(), hinges = List<Label>()
  for mark in ranked {
    label = Label(study, mark, all, columns)
    match mark.part {
      :point(_) | :spread(_) | :couple(_) => loads.push(label)
      :hinge(_) if not mark.is_selected => hinges.push(label)
      :support(_) | :hinge(_) => reactions.push(label)
    }
  }

  var upper = Space { rows: above, columns }, lower = Space { rows: below, columns }
  for label in loads { _ = upper.put_by_its_part(label) }
  lower.put_all(reactions)

  // A hinge's mark already says what it is, so unless it's selected, it gets the room that's left.
  lower.put_all(hinges)
  upper.taken + lower.taken
}

// The rows on one side of the beam, and the labels that are in them so far.
data Space { rows: List<Int>, columns: Size, taken: List<Spot> = [] }

// No label is moved aside until each of these has had its chance of a free spot.
fn Space.put_all(edit self, labels: [Label]) {
  var crowded_out = List<read Label>()
  for label in labels {
    if not @put_by_its_part(label) { crowded_out.push(label) }
  }

  for label in crowded_out { @squeeze_in(label) }
}

// It's bare if it can be. Returns false if there's no free spot.
fn Space.put_by_its_part(edit self, label: Label) -> Bool {
  @put_if_free(label, label.bare, label.request.bare_starts)
    or @put_if_free(
      label,
      label.with_place,
      starts(label.mark, label.request.placed_width, @columns),
    )
}

// Takes the first of these starts where it would touch no other label, in the nearest row with one.
fn Space.put_if_free(edit self, label: Label, text: Str, choices: [Int]) -> Bool {
  width = tui.display_width(text)
  for row in @rows {
    start = choices.first_where(each => @is_free(row, each, each + width)) else continue
    @taken.push(Spot { label, text, row, start, end: start + width })
    return true
  }

  false
}

fn Space.is_free(self, row: Int, start: Int, end: Int) -> Bool {
  not @taken.any(spot => spot.row == row and spot.start <= end and start <= spot.end)
}

// Puts it in the first row whose labels can move aside for it, if there's one. That row is then in
// the order of its parts.
fn Space.squeeze_in(edit self, newcomer: Label) {
  for row in @rows {
    moved = @rearranged(row, newcomer) else continue
    @taken.retain(spot => spot.row != row)
    @taken.append(moved)
    return
  }
}

fn Space.rearranged(self, row: Int, newcomer: Label) -> List<Spot>? {
  var sharing = List<read Label>()
  for spot in @taken {
    if spot.row == row { sharing.push(spot.label) }
  }

  sharing.push(newcomer)
  sharing.sort_by(label => label.mark.part.start())
  slots = try label_row.arrange(sharing.map(label => label.request), 0, @columns)
  List.filled_by(slots.size, i => {
    (label, slot) = (sharing[i], slots[i])
    text = if slot.gives_place { label.with_place } else { label.bare }
    Spot { label, text, row, start: slot.start, end: slot.end }
  })
}

// It can be bare only where it overlaps its own mark and no rival's, not even one that's hidden.
fn Label.new(study: Study, mark: Mark, all: [Mark], columns: Size) -> Label {
  bare = caption(study, mark.part)
  with_place = "{bare} {place_caption(mark.part)}"
  width = tui.display_width(bare)
  rivals = all.filter(other => are_rivals(mark.part, other.part))
  request = label_row.Request {
    column: mark.first,
    bare_starts: starts(mark, width, columns)
      .filter(start => rivals.all(rival => start + width <= rival.first or rival.last < start)),
    bare_width: width,
    placed_width: tui.display_width(with_place),
  }

  Label { mark, bare, with_place, request }
}

// Whether a reader could take one's label for the other's, and so put it in the wrong place.
fn are_rivals(one: Part, other: Part) -> Bool {
  is_same_kind = match one {
    :support(_) => other is :support(_)
    :point(_) => other is :point(_)
    :spread(_) => other is :spread(_)
    :couple(_) => other is :couple(_)
    :hinge(_) => other is :hinge(_)
  }

  is_same_kind and (one.start() != other.start() or one.end() != other.end())
}

// Everywhere that a text this wide would overlap the mark, with the most nearly centered first.
fn starts(mark: Mark, width: Size, columns: Size) -> List<Int> {
  List
    .filled_by(mark.last - mark.first + width, offset => mark.last - offset)
    .filter(start => 0 <= start <= columns - width)
    .sorted_by(start => (start + width / 2 - (mark.first + mark.last) / 2).abs())
}

fn caption(study: Study, part: Part) -> Text {
  match part {
    :point(load) => load_caption(study.beam, load.force, "kN")
    :spread(load) if load.is_uniform() => load_caption(study.beam, load.intensity, "kN/m")
    :spread(load) => "{end_caption(load.intensity)} to {end_caption(load.end_intensity)} kN/m"
    :couple(load) => "{couple_glyph(load.moment)} {given(load.moment.abs())} kN·m"
    :hinge(_) => "hinge"
    :support(support) => {
      :held(results) = study.outcome else return "{support.hold}"
      reaction = results.reactions.first_where(each => each.support == support)
      wording.reaction(reaction else panic("every support has a reaction"))
    }
  }
}

// One load's arrow can hide another's, so once any load pushes up, each label has its own arrow.
fn load_caption(beam: Beam, down: Amount, unit: Str) -> Text {
  arrow = if not beam.parts.any(part => pushes_up(part)) {
    ""
  } else if down < 0 {
    "↑"
  } else {
    "↓"
  }

  "{arrow}{given(down.abs())} {unit}"
}

fn pushes_up(part: Part) -> Bool {
  match part {
    :point(load) => load.force < 0
    :spread(load) => load.intensity < 0 or load.end_intensity < 0
    :support(_) | :couple(_) | :hinge(_) => false
  }
}

fn end_caption(down: Amount) -> Text {
  if down == 0 { return "0" }
  "{if down < 0 { "↑" } else { "↓" }}{given(down.abs())}"
}

fn place_caption(part: Part) -> Text {
  to = if part is :spread(load) { "–{given(load.to)}" } else { "" }
  "@{given(part.start())}{to} m"
}
