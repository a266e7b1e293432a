// The marks in the picture of the beam. labels.tests has their labels.
import random
import ./beam { SpreadLoad, sloping }
import ./fraction { exact }
import ./samples

pub fn sketched(app: App, scale: Scale, lanes: Size) -> Frame {
  var frame = Frame.new((scale.columns, height(lanes)))
  _ = draw(edit frame, app, scale, 0, lanes)
  frame
}

// For a couple or a hinge.
pub fn mark_of(part: Part) -> Char {
  :couple(load) = part else return '○'
  if load.moment < 0 { '↺' } else { '↻' }
}

fn expect_spread_marks(marks: [Char], load: SpreadLoad) {
  (left, right) = (load.intensity, load.end_intensity)
  if left == right {
    expect marks.all(mark => mark == if left >= 0 { '↓' } else { '↑' })
    return
  }

  // They change direction only if the load does, within a column of where it does.
  ups = marks.map(mark => mark is '⇑' | '↑' | '⇡')
  if left >= 0 and right >= 0 { expect not ups.has(true) }
  if left <= 0 and right <= 0 { expect not ups.has(false) }
  if marks.size == 1 { return }
  if min(left, right) < 0 < max(left, right) {
    [before, _] = ups.chunks_by(is_up => is_up) else panic("they change direction once")
    crossing = F64(marks.size) * F64(left.units) / F64(left.units - right.units)
    expect before[0] == (left < 0) and (F64(before.size) - crossing).abs() <= 1
  }

  expect (marks[0] is '⇑' | '⇓') == (left.abs() > right.abs())
  expect (marks[marks.size - 1] is '⇑' | '⇓') == (right.abs() > left.abs())
}

test "each part is drawn at its place along the beam" (seed: u64) {
  var rng = random.new(seed)
  drawn = samples.any_beam(edit rng, max_parts: 1)
  part = drawn.parts[0]
  columns = rng.between(50, 160)
  scale = Scale { length: exact(drawn.length).to_float(), columns }
  row = sketched(App(drawn), scale, 1)
    .text()
    .lines()[if part is :support(_) { 3 } else if part is :couple(_) | :hinge(_) { 2 } else { 1 }]
    .char_list()
  first = row.find_where(char => char is not ' ' | '━' | '╋') else panic("it's drawn")
  last = row.find_last_where(char => char is not ' ' | '━' | '╋') else panic("it's drawn")
  match part {
    :support(support) => expect row[first] == if support.hold is :fixed { '█' } else { '▲' }
    :point(load) => expect row[first] == if load.force >= 0 { '▼' } else { '▲' }
    :couple(_) | :hinge(_) => expect row[first] == mark_of(part)
    :spread(load) => expect_spread_marks(row[first..=last], load)
  }

  // The beam runs from the first cell inside one margin to the last inside the other.
  for (column, at) in [(first, part.start()), (last, part.end())] {
    ideal = 1 + F64(columns - 2) * F64(at.units) / F64(drawn.length.units)
    expect (F64(column) + 0.5 - ideal).abs() <= 0.751
    expect column == column_of(scale, at)
  }
}

test "a sloping load's label gives both ends, and its marks show the heavier and which way" {
  (left, right, label, marks) = each<(beam.Weight, beam.Weight, Text, Text)>(
    (0, 12, "0 to ↓12 kN/m", "⇣⇣⇣⇣⇣↓↓↓↓↓⇓⇓⇓⇓⇓⇓⇓⇓⇓⇓"),
    (-12, 0, "↑12 to 0 kN/m", "⇑⇑⇑⇑⇑⇑⇑⇑⇑⇑↑↑↑↑↑⇡⇡⇡⇡⇡"),
    (-12, 12, "↑12 to ↓12 kN/m", "↑↑↑↑↑↑↑↑⇡⇡⇣⇣↓↓↓↓↓↓↓↓"),
    (10.001, 10, "↓10.001 to ↓10 kN/m", "⇓⇓⇓⇓⇓⇓⇓⇓⇓⇓↓↓↓↓↓↓↓↓↓↓"),
  )
  app = App(Beam.of(6, 1000, [sloping(0, 6, left, right)]))
  shown = sketched(app, Scale { length: 6, columns: 22 }, 1).text()
  expect shown.lines()[0].trim() == label and shown.lines()[1].trim() == marks
}
