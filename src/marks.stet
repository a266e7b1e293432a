// How each part appears in the picture of the beam: where, as what, and over which others.
import ./beam { Amount, Beam, Part, Position, SpreadLoad }
import ./drawing { Scale }
import ./fraction { exact }

// `index` is its part's position in the beam's parts, and `first` and `last` are its columns.
pub data Mark {
  index: Size,
  part: Part,
  first: Int,
  last: Int,
  is_selected: Bool,
  // The row of its label, once it has one.
  label_row: Int? = none,
}

// One for each part, in the same order.
pub fn of(beam: Beam, scale: Scale, selected: Size?) -> List<Mark> {
  List.filled_by(beam.parts.size, index => {
    part = beam.parts[index]
    (first, last) = (column_of(scale, part.start()), column_of(scale, part.end()))
    Mark { index, part, first, last, is_selected: index == selected }
  })
}

pub fn column_of(scale: Scale, at: Position) -> Int { scale.column(exact(at).to_float()) }

pub fn Mark.is_on_beam(self) -> Bool { @part is :couple(_) | :hinge(_) }

pub fn Mark.row(self, beam_row: Int) -> Int {
  if @is_on_beam() { return beam_row }
  if @part is :support(_) { beam_row + 1 } else { beam_row - 1 }
}

// Of the marks in one cell, the one with the greatest layer is on top. The first field that differs
// decides.
pub data Layer is Ordered {
  is_at_a_point: Bool,
  is_selected: Bool,
  // A column shows the point load whose label is nearest, so that the two agree.
  point_label_row: Int,
  index: Size,
}

const above_every_row = -1

pub fn Mark.layer(self) -> Layer {
  Layer {
    is_at_a_point: @part is not :spread(_),
    is_selected: @is_selected,
    point_label_row: if @part is :point(_) and @label_row is some(row) {
      row
    } else {
      above_every_row
    },
    index: @index,
  }
}

// Whether it's a couple or a hinge that another one covers.
pub fn Mark.is_hidden_among(self, all: [Mark]) -> Bool {
  @is_on_beam()
    and all.any(other => other.is_on_beam() and other.first == @first and @layer() < other.layer())
}

// What it shows in one of its columns.
pub fn Mark.glyph(self, column: Int) -> Str {
  match @part {
    :support(support) => match support.hold {
      :pinned => "▲"
      :fixed => "█"
    }
    :point(load) => if load.force < 0 { "▲" } else { "▼" }
    :spread(load) => spread_glyph(load, column - @first, @last - column)
    :couple(load) => couple_glyph(load.moment)
    :hinge(_) => "○"
  }
}

pub fn couple_glyph(clockwise: Amount) -> Str {
  if clockwise < 0 { "↺" } else { "↻" }
}

// For a column that has this many of the load's others before and after it. The arrows are doubled
// toward the heavier end, however slight the slope, and dashed near zero.
fn spread_glyph(load: SpreadLoad, before: Int, after: Int) -> Str {
  (left, right) = (load.intensity.units, load.end_intensity.units)
  heavier = if left.abs() > right.abs() { left } else { right }

  // The load in this column is total / steps. A lone column shows the heavier end.
  steps = max(before + after, 1)
  total = if before + after == 0 { heavier } else { left * after + right * before }
  (up, down) = if 2 * total.abs() > (left.abs() + right.abs()) * steps {
    ("⇑", "⇓")
  } else if 4 * total.abs() < heavier.abs() * steps {
    ("⇡", "⇣")
  } else {
    ("↑", "↓")
  }

  if total < 0 or (total == 0 and heavier < 0) { up } else { down }
}

// What it shows in each of its columns if it belongs to the comparison.
pub fn Mark.hollow_glyph(self) -> Str {
  match @part {
    :support(support) => match support.hold {
      :pinned => "△"
      :fixed => "░"
    }
    :point(load) => if load.force < 0 { "△" } else { "▽" }
    :spread(_) => "·"
    :hinge(_) => "◌"
    :couple(load) => if load.moment < 0 { "↶" } else { "↷" }
  }
}
