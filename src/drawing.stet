// What the parts of the screen share: their styles, and where a position on the beam falls.
import extra/tui { Frame, Run, Style }

pub const plain = Style {}
pub const strong = Style { bold: true }
pub const faint = Style { dim: true }
pub const cursor = Style { color: :blue, bold: true }
pub const alarm = Style { color: :red, bold: true }
pub const selection = Style { color: :yellow, bold: true, reverse: true }

const margin = 1

// A narrower terminal could cut a number off.
pub const min_columns = 50

// Lays `length` meters across the screen. A cell is two braille dots wide.
pub data Scale { length: F64, columns: Size }

pub fn Scale.first_dot(self) -> Int { 2 * margin }

pub fn Scale.last_dot(self) -> Int { 2 * (@columns - margin) - 1 }

pub fn Scale.meters_per_dot(self) -> F64 { @length / F64(@last_dot() - @first_dot()) }

pub fn Scale.dot(self, meters: F64) -> Int {
  @first_dot() + (meters / @meters_per_dot()).round().to_int_clamped(0, @last_dot() - @first_dot())
}

pub fn Scale.column(self, meters: F64) -> Int { @dot(meters) / 2 }

// One row of text.
pub type Line = List<Run>

// Sets phrases side by side, and starts a new line in place of cutting one off.
pub fn flow(phrases: [Run], columns: Size) -> List<Line> {
  gap = "  "
  var lines = List<Line>(), used = 0
  for phrase in phrases {
    width = tui.display_width(phrase.text)
    if lines.is_empty() or used + gap.size + width > columns {
      lines.push([Run { text: " ".repeat(margin) }, phrase])
      used = margin + width
    } else {
      lines[lines.size - 1].extend([Run { text: gap }, phrase])
      used += gap.size + width
    }
  }

  lines
}

// Returns the row below the last line.
pub fn put_lines(edit frame: Frame, top: Int, lines: [Line]) -> Int {
  for index, line in lines { frame.put_row(0, top + index, line) }
  top + lines.size
}

// A number that's cut off or has lost its unit would mislead, so this replaces all that's drawn.
pub fn ask_for_room(edit frame: Frame) {
  frame = Frame.new((frame.columns, frame.rows))
  request = Run { text: "Make the terminal larger. 80 by 24 is enough." }
  _ = put_lines(edit frame, 0, tui.wrap([request], frame.columns))
}
