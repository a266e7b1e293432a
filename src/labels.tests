// Reads labels back from the screen, and checks each against the parts that it stands by. The
// reading is kept apart from the code that writes and places them.
import random
import extra/tui { Frame }
import ./app { App }
import ./beam { Position, SpreadLoad, couple, pin, point, spread }
import ./drawing { Scale, selection }
import ./fraction { Fraction, exact, zero }
import ./macaulay { Model }
import ./marks { column_of }
import ./reader { is_written }
import ./samples
import ./sketch { mark_of, sketched }
import ./user { User, right, says, screen_after, screen_of }

// A label as it's found on the screen, with the columns of its first and last characters.
data Found { text: Text, row: Int, first: Int, last: Int, is_below: Bool, is_selected: Bool }

fn find_labels(frame: Frame, lanes: Size) -> List<Found> {
  var labels = List<Found>()
  for row, runs in frame.runs() {
    if lanes <= row < lanes + 3 { continue }
    cells = runs.flat_map(run => run.text.char_list().map(char => (char, run.style == selection)))
    var is_open = false
    for column, (char, is_selected) in cells {
      if char == ' ' and not is_open { continue }
      if not is_open {
        labels.push(Found {
          text: "",
          row,
          first: column,
          last: 0,
          is_below: row > lanes,
          is_selected,
        })
      }

      edit label = labels[labels.size - 1]
      label.text.push_char(char)
      label.last = column
      is_open = not label.is_complete(cells[column + 1..].map(cell => "{cell.0}").join(""))
    }
  }

  labels
}

// A label ends with a unit or a kind of support, unless a reaction's moment or its place comes
// next.
fn Found.is_complete(self, rest: Str) -> Bool {
  (rest.is_empty() or rest.starts_with(" "))
    and ["kN", "kN/m", "kN·m", " m", "pinned", "fixed", "hinge"].any(
      ending => @text.ends_with(ending)
    )
    and not rest.starts_with(" @")
    and not (@is_below and [" ↺", " ↻", " 0 kN·m"].any(more => rest.starts_with(more)))
}

fn is_directed(text: Str, value: Fraction, positive: Str, negative: Str) -> Bool {
  arrow = if value == zero { "" } else if value.sign() > 0 { positive } else { negative }
  text.strip_prefix(arrow) is some(number) and is_written(number, value.abs())
}

// A load's label may leave out its arrow only if no load pushes the other way.
fn gives_load(text: Str, down: Amount, unit: Str, beam: Beam) -> Bool {
  some(number) = text.strip_suffix(" {unit}") else return false
  if number.strip_prefix("↑") is some(size) { return down < 0 and Amount.read(size) == -down }
  if number.strip_prefix("↓") is some(size) { return Amount.read(size) == down }
  Amount.read(number) == down and beam.parts.all(part => match part {
    :point(load) => load.force >= 0
    :spread(load) => load.intensity >= 0 and load.end_intensity >= 0
    :support(_) | :couple(_) | :hinge(_) => true
  })
}

// Each end has its arrow, unless it's zero.
fn gives_slope(text: Str, load: SpreadLoad) -> Bool {
  (first, some(second)) = text.trim_suffix(" kN/m").cut_text(" to ") else return false
  [(first, load.intensity), (second, load.end_intensity)].all(((end, down)) => {
    if down == 0 { return end == "0" }
    end.strip_prefix(if down < 0 { "↑" } else { "↓" }) is some(size)
      and Amount.read(size) == down.abs()
  })
}

fn gives_reaction(text: Str, support: beam.Support, beam: Beam, model: Model?) -> Bool {
  solved = model else return text == support.hold.name
  (force, moment) = solved.reactions[beam.supports().count(other => other.at < support.at)]
  (first, some(rest)) = text.cut_text(" kN") else return false
  is_directed(first, force, "↑", "↓") and match support.hold {
    :pinned => rest.is_empty()
    :fixed =>
      rest.strip_suffix(" kN·m") is some(second) and is_directed(second.trim(), moment, "↺ ", "↻ ")
  }
}

// Whether a reader could take it for this part's label, going by its row, columns, unit and place.
// Only a label below the beam that gives its place may stand apart from its part.
fn Found.points_to(self, part: Part, scale: Scale) -> Bool {
  (text, place) = @text.cut_text(" @")
  is_apart = @last < column_of(scale, part.start()) or column_of(scale, part.end()) < @first
  if is_apart and not (@is_below and place is not none) { return false }
  if place is some(written) {
    some(meters) = written.strip_suffix(" m") else return false
    (from, to) = meters.cut_text("–")
    if Amount.read(from) != part.start() or Amount.read(to else from) != part.end() { return false }
  }

  match part {
    :point(_) => not @is_below and text.ends_with("kN")
    :spread(_) => not @is_below and text.ends_with("kN/m")
    :couple(_) => not @is_below and text.ends_with("kN·m")
    :hinge(_) => @is_below and text == "hinge"
    :support(_) => @is_below and text != "hinge"
  }
}

fn Found.describes(self, part: Part, beam: Beam, model: Model?, scale: Scale) -> Bool {
  (text, _) = @text.cut_text(" @")
  @points_to(part, scale) and match part {
    :point(load) => gives_load(text, load.force, "kN", beam)
    :spread(load) if load.intensity != load.end_intensity => gives_slope(text, load)
    :spread(load) => gives_load(text, load.intensity, "kN/m", beam)
    :couple(load) => text.strip_prefix(if load.moment < 0 { "↺ " } else { "↻ " }) is some(rest)
      and Amount.read(rest.trim_suffix(" kN·m")) == load.moment.abs()
    :hinge(_) => true
    :support(support) => gives_reaction(text, support, beam, model)
  }
}

// A sloping load's label has four numbers if it gives its place, which a narrow screen may not
// hold.
fn may_be_too_wide(part: Part, scale: Scale) -> Bool {
  :spread(load) = part else return false
  numbers = [load.intensity.abs(), load.end_intensity.abs(), load.from, load.to].sum(
    each => given(each).size
  )
  load.intensity != load.end_intensity and numbers + "↓ to ↓ kN/m @– m".char_count() > scale.columns
}

// Random beams

test "each label points to just one place, and gives the number of a part that's there" (
  seed: u64,
) {
  set_time_limit(120s)
  var rng = random.new(seed), app = App(samples.any_beam(edit rng))
  app.toggle_comparison()
  drawn = samples.any_beam(edit rng)
  app.change(drawn, rng.below(drawn.parts.size))
  model = Model.of(drawn)
  scale = Scale { length: exact(drawn.length).to_float(), columns: rng.between(50, 160) }
  for lanes in [1, 2, 3, drawn.parts.size] {
    labels = find_labels(sketched(app, scale, lanes), lanes)
    for label in labels {
      meant = drawn.parts.filter(part => label.points_to(part, scale))
      expect meant.any(part => label.describes(part, drawn, model, scale))
      expect meant.all(part => part.start() == meant[0].start() and part.end() == meant[0].end())
    }

    // The selected part always has its label, and with enough rows, so has every other. That's
    // unless it's wider than the screen, or its mark is hidden.
    selected = drawn.parts[app.selected]
    highlighted = labels.filter(label => label.is_selected)
    expect highlighted.all(label => label.describes(selected, drawn, model, scale))
    expect highlighted.size == 1 or (highlighted.is_empty() and may_be_too_wide(selected, scale))
    if lanes == drawn.parts.size {
      on_beam = drawn.parts.filter(part => part is :couple(_) | :hinge(_))
      columns = Set.of(on_beam.map(part => column_of(scale, part.start())))
      missing = drawn.parts.size - labels.size - (on_beam.size - columns.size)
      expect 0 <= missing <= drawn.parts.count(part => may_be_too_wide(part, scale))
      for part in drawn.parts {
        expect on_beam.has(part)
          or may_be_too_wide(part, scale)
          or labels.any(label => label.describes(part, drawn, model, scale))
      }

      // Each mark on the beam has the label of a part that it shows.
      marks = sketched(app, scale, lanes).text().lines()[lanes + 1].char_list()
      for column in columns {
        expect on_beam.any(
          part => column_of(scale, part.start()) == column
            and marks[column] == mark_of(part)
            and labels.any(label => label.describes(part, drawn, model, scale))
        )
      }
    }
  }
}

// The supports that these labels point to, each with the width of its label if that gave its place.
fn supports_of(labels: [Found], beam: Beam, scale: Scale) -> List<(Position, Int)> {
  labels.filter(label => label.is_below and not label.text.starts_with("hinge")).map(label => {
    [part] = beam.parts.filter(each => label.points_to(each, scale)) else panic("it means just one")
    (text, _) = label.text.cut_text(" @")
    (part.start(), "{text} @{given(part.start())} m".char_count())
  })
}

test "reactions are in order, and one is left out only if no row has room for it" (seed: u64) {
  set_time_limit(120s)
  var rng = random.new(seed)
  drawn = samples.any_beam(edit rng, max_parts: 20)
  var app = App(drawn)
  app.change(drawn, rng.below(drawn.parts.size))
  scale = Scale { length: exact(drawn.length).to_float(), columns: rng.between(50, 160) }
  ample = drawn.parts.size
  all = supports_of(find_labels(sketched(app, scale, ample), ample), drawn, scale)
  expect all.map(each => each.0).sorted() == drawn.supports().map(support => support.at)

  for lanes in 1..=3 {
    labels = find_labels(sketched(app, scale, lanes), lanes)
    shown = supports_of(labels, drawn, scale)
    expect shown.all(each => all.has(each) and shown.count(other => other == each) == 1)
    for row in lanes + 3..2 * lanes + 3 {
      in_row = supports_of(labels.filter(label => label.row == row), drawn, scale)
      expect in_row.is_sorted()

      // Of the hinges, only the selected one may take room that a reaction could have had.
      has_hinge = labels.any(
        label => label.row == row and label.is_selected and label.text.starts_with("hinge")
      )
      for_hinge = if has_hinge {
        "hinge @{given(drawn.parts[app.selected].start())} m ".size
      } else {
        0
      }

      room = scale.columns - in_row.sum(each => each.1 + 1) - for_hinge
      expect all.all(each => shown.has(each) or each.1 > room)
    }
  }
}

test "a point load's mark points the same way as the nearest label of its column" (seed: u64) {
  set_time_limit(120s)
  var rng = random.new(seed), drawn = samples.any_beam(edit rng, max_parts: 4)
  for _ in 0..8 {
    drawn.add(point(samples.place(edit rng, drawn.length), Amount.units(rng.between(-9999, 9999))))
  }

  var app = App(drawn)
  app.change(drawn, rng.below(drawn.parts.size))
  scale = Scale { length: exact(drawn.length).to_float(), columns: rng.between(50, 160) }
  points = drawn.parts.filter(part => part is :point(_))
  for lanes in 1..=3 {
    frame = sketched(app, scale, lanes)
    labels = find_labels(frame, lanes)
    for column, mark in frame.text().lines()[lanes].char_list() {
      here = points.filter(part => column_of(scale, part.start()) == column)
      own = labels.filter(label => here.any(part => label.points_to(part, scale)))
      nearest = own.max_by(label => label.row) else continue
      expect mark == if nearest.text.starts_with("↑") { '▲' } else { '▼' }
    }
  }
}

test "every part has a label, or is counted among those that don't" (seed: u64) {
  set_time_limit(120s)
  var rng = random.new(seed)
  drawn = samples.any_beam(edit rng)
  var user = User.with_beam(drawn, (rng.between(50, 160), rng.between(32, 50)))

  shown = user.press("")

  // Each label has just one of these words, and the heading has none.
  (picture, _) = shown.cut_text(if shown.contains("Shear") { "Shear" } else { "can't hold" })

  // A couple's has "kN·m", as a fixed support's does below the beam.
  (above, _) = picture.cut_text("━")
  labeled = picture.words()
      .list()
      .count(word => word is "kN" | "kN/m" | "pinned" | "fixed" | "hinge")
    + above.words().list().count(word => word == "kN·m")
  missing = drawn.parts.size - labeled
  if missing == 0 {
    expect not shown.contains("unlabeled")
  } else {
    expect says(shown, " {missing} unlabeled, see t")
  }
}

// Particular beams

test "a spread load's label moves aside for a point load's" {
  expect says(screen_of(10, [pin(0), pin(10), spread(0, 10, 15), point(5, 150)]), "15 kN/m 150 kN")
}

test "a reaction says whose it is, unless it stands under its own support alone" {
  shown = screen_of(10, [spread(0, 10, 10), pin(0), pin(4), pin(4.8), pin(5.4), pin(10)])
  expect shown.lines()[4].trim_end()
    == " ▲                              ▲     ▲    ▲                                  ▲"
  expect shown.lines()[5]
    == "↑15.602 kN       ↑62.289 kN @4 m ↓82.755 kN ↑87.081 kN @5.4 m         ↑17.783 kN"
}

test "reactions move sideways, and give their places once they've left their supports" {
  expect says(screen_after("\r1.9\r"), "▲ ↓25.914 kN ↑93.722 kN ↑32.193 kN Shear")
  expect says(screen_after("\r0.1\r"), "▲ ↓1212.375 kN @0 m ↑1275.126 kN @0.1 m ↑37.249 kN Shear")
}

test "the first example has all its labels, wherever the middle support slides" {
  set_time_limit(120s)
  var user = User()
  var shown = user.press("\r0.1\r")
  for tenths in 1..=99 {
    expect user.explorer.app.selected_part() == pin(beam.Amount.units(100 * tenths))
    expect shown.contains("Shear") and not shown.contains("unlabeled")
    shown = user.press(right)
  }
}

test "a load that's hidden under another isn't passed over in silence" {
  expect says(screen_after("pp"), "1 unlabeled, see t")
  expect not screen_after("p").contains("unlabeled")
}

test "of two opposite loads in one place, the mark is the labeled one's" {
  var user = User.of(10, [pin(0), pin(10), point(4, 20), point(4, -30)])
  for _ in 0..4 {
    shown = user.press("\t")
    expect says(shown, "↓20 kN ▼ ━") or says(shown, "↑30 kN ▲ ━")
    expect says(shown, "↓6 kN ↓4 kN") and says(shown, "1 unlabeled, see t")
  }
}

test "a couple or a hinge that's hidden counts as unlabeled, however tall the terminal" {
  var user = User((80, each(24, 50)))
  expect says(user.press(each("mm", "ggh.h", "ggh.m", "ggm.h")), "1 unlabeled, see t")
}

test "a load that's hidden by an opposite one still shows its direction" {
  hidden =
    Beam.of(10, 1000, [point(5, 20), point(5, -5), spread(0, 3, -1), spread(0, 3, 2), pin(0)])
  labels = find_labels(sketched(App(hidden), Scale { length: 10, columns: 80 }, 2), 2)
  expect labels.map(label => label.text).sorted()
    == ["pinned", "↑1 kN/m", "↑5 kN", "↓2 kN/m", "↓20 kN"]
}

test "a couple and a point load in one place each have their mark and label" {
  app = App(Beam.of(10, 1000, [point(10, 20), couple(10, -5)]))
  frame = sketched(app, Scale { length: 10, columns: 80 }, 2)
  expect find_labels(frame, 2).map(label => label.text) == ["↺ 5 kN·m", "20 kN"]
  expect frame.text().lines()[2].trim() == "▼" and frame.text().contains("━↺")
}

test "a couple that hides another at a different place says where it is" {
  app = App(Beam.of(10, 1000, [couple(5, 85), couple(5.001, 1)]))
  labels = find_labels(sketched(app, Scale { length: 10, columns: 80 }, 2), 2)
  expect labels.map(label => label.text) == ["↻ 85 kN·m @5 m"]
}
