// Draws one diagram in braille dots, with positive values above its axis.
import extra/tui { Frame, Style }
import ./app { App }
import ./diagram { Diagram, Outline, Quantity }
import ./drawing { Scale, faint }
import ./fraction

pub fn style_of(quantity: Quantity) -> Style {
  Style {
    color: match quantity {
      :shear => :cyan
      :moment => :magenta
      :deflection => :green
    },
  }
}

// A cell is four dots tall. The axis runs through the middle of a row of cells.
data Axis { row: Int, rows: Int, dots_per_unit: F64 }

// Puts the axis on the row that lets values from `low` to `high` be drawn largest.
fn Axis.fitting(low: F64, high: F64, rows: Int) -> Axis {
  var best = Axis { row: rows / 2, rows, dots_per_unit: 0 }
  if low == 0 and high == 0 { return best }
  for row in 0..rows {
    above = if high > 0 { (4 * F64(row) + 1.9) / high } else { F64.infinity() }
    below = if low < 0 { (4 * F64(rows - 1 - row) + 1.9) / -low } else { F64.infinity() }
    if min(above, below) > best.dots_per_unit {
      best = Axis { row, rows, dots_per_unit: min(above, below) }
    }
  }

  best
}

// Counts dots down from the top.
fn Axis.dot(self, value: F64) -> Int {
  (4 * F64(@row) + 2 - value * @dots_per_unit).floor().to_int_clamped(0, 4 * @rows - 1)
}

// The bit for each dot of a braille character, by row and column.
const dot_bits: [[u8; 2]; 4] = [[0x01, 0x08], [0x02, 0x10], [0x04, 0x20], [0x40, 0x80]]

fn braille(bits: u8) -> Text {
  "{Char.of(0x2800 + u32(bits)) else panic("braille is a full block")}"
}

// The dots of each cell, by row and column. Each column of dots covers every value in its stretch
// of the beam, so jumps are joined up and peaks are never stepped over.
fn curve_dots(outline: Outline, quantity: Quantity, scale: Scale, axis: Axis) -> List<List<u8>> {
  var cells = List.filled(axis.rows, List.filled(scale.columns, u8(0)))
  width = scale.meters_per_dot()
  for x in scale.first_dot()..=scale.last_dot() {
    from = (F64(x - scale.first_dot()) - 0.5) * width
    (low, high) = outline.extent(from, from + width) else break

    // Past the ends there's no shear or moment, so those diagrams close on the axis.
    is_end = x == scale.first_dot() or outline.extent(from + width, from + width) is none
    closes = is_end and quantity is not :deflection
    (bottom, top) = if closes { (min(low, 0), max(high, 0)) } else { (low, high) }
    for y in axis.dot(top)..=axis.dot(bottom) { cells[y / 4][x / 2] |= dot_bits[y % 4][x % 2] }
  }

  cells
}

pub fn draw(edit frame: Frame, app: App, quantity: Quantity, scale: Scale, top: Int, rows: Int) {
  // Both curves share one axis. The current one comes last, to be drawn on top.
  var curves = List<(read Diagram, Style)>()
  if app.earlier?.diagram(quantity) is some(diagram) { curves.push((diagram, faint)) }
  if app.current.diagram(quantity) is some(diagram) { curves.push((diagram, style_of(quantity))) }

  peaks = curves.map(curve => curve.0.lowest.value) + curves.map(curve => curve.0.highest.value)
  halvings = fraction.halvings_to_fit(peaks)
  var low = 0.0, high = 0.0
  for peak in peaks {
    low = min(low, peak.to_float(halvings))
    high = max(high, peak.to_float(halvings))
  }

  axis = Axis.fitting(low, high, rows)
  for column in scale.column(0)..=scale.column(scale.length) {
    frame.put(column, top + axis.row, "─", faint)
  }

  for row in top..top + rows {
    frame.put(scale.column(app.cursor.at.to_float()), row, "│", drawing.cursor)
  }

  for (diagram, style) in curves {
    put_dots(edit frame, top, curve_dots(diagram.outline(halvings), quantity, scale, axis), style)
  }
}

fn put_dots(edit frame: Frame, top: Int, cells: [List<u8>], style: Style) {
  for row, line in cells {
    for column, bits in line {
      if bits != 0 { frame.put(column, top + row, braille(bits), style) }
    }
  }
}
