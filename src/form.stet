// Typing exact numbers for a part, the beam or the cursor.
import ./app { App }
import ./beam { Amount, Length, Part, Position, Stiffness, Weight, largest }
import ./figures

// A field that's left blank keeps its current value. One with none is the same as the field before.
pub data Field { label: Text, current: Amount?, typed: Text = "" }

pub fn Field.placeholder(self) -> Text { figures.given(@current else return "same") }

type Subject = part(Part) | whole_beam | cursor

pub type Form { subject: Subject, pub fields: List<Field> }

pub data Mistake { message: Text }

pub fn Form.for_part(part: Part) -> Form {
  fields: List<Field> = match part {
    :support(_) | :hinge(_) => [Field { label: "At m", current: part.start() }]
    :point(load) => [
      Field { label: "At m", current: load.at },
      Field { label: "kN down", current: load.force },
    ]
    :couple(load) => [
      Field { label: "At m", current: load.at },
      Field { label: "kN·m ↻", current: load.moment },
    ]
    :spread(load) => [
      Field { label: "From m", current: load.from },
      Field { label: "To m", current: load.to },
      Field { label: "kN/m down", current: load.intensity },
      Field {
        label: "Right kN/m",
        current: if load.is_uniform() { none } else { load.end_intensity },
      },
    ]
  }

  Form { subject: :part(part), fields }
}

pub fn Form.for_beam(app: App) -> Form {
  Form {
    subject: :whole_beam,
    fields: [
      Field { label: "Length m", current: app.current.beam.length },
      Field { label: "EI kN·m²", current: app.current.beam.stiffness },
    ],
  }
}

pub fn Form.for_cursor(app: App) -> Form {
  Form {
    subject: :cursor,
    fields: [Field { label: "Cursor at m", current: app.cursor_position() }],
  }
}

// If it fails, with a Mistake or the beam's Refusal, nothing changes.
pub fn Form.apply(self, edit app: App) {
  claim if fails { identical(app, old app) }
  claim if @subject is :part(_) { app.keeps_the_rest_of(old app) }
  claim if @subject is :cursor { app.is_untouched_since(old app) }

  match @subject {
    :part(part) => {
      var changed = copy app.current.beam
      changed.replace(app.selected, @typed_part(part, changed.length))
      app.change(changed, app.selected)
    }
    :whole_beam => {
      length: Length = @fields[0].between(0.001, largest)
      stiffness: Stiffness = @fields[1].between(0.001, largest)
      app.change(app.current.beam.resized(length, stiffness), app.selected)
    }
    // The field's value is rounded, so a blank has to leave the cursor itself alone.
    :cursor if @fields[0].typed.is_blank() => {}
    :cursor => app.put_cursor(@fields[0].position(app.current.beam.length))
  }
}

fn Form.typed_part(self, part: Part, length: Length) -> Part {
  at = @fields[0].position(length)
  match part {
    :support(_) | :hinge(_) => part.moved_to(at)
    :point(_) => beam.point(at, @fields[1].weight())
    :couple(_) => beam.couple(at, @fields[1].weight())
    :spread(_) => {
      to = @fields[1].position(length)
      if to <= at {
        fail Mistake { message: "A spread load has to end to the right of its start." }
      }

      (left, right) = (@fields[2].weight(), @fields[3])
      stays_uniform = right.current is none and right.typed.is_blank()
      beam.sloping(at, to, left, if stays_uniform { left } else { right.weight() })
    }
  }
}

fn Field.position(self, length: Length) -> Position { @between(0, length) }

fn Field.weight(self) -> Weight { @between(-largest, largest) }

fn Field.between(self, low: Amount, high: Amount) -> Amount {
  number = if @typed.is_blank() { @current } else { Amount.read(@typed.trim()) }
  if number is some(value) and low <= value <= high { return value }
  fail Mistake {
    message: "{@label}: give {figures.given(low)} to {figures.given(high)}, with up to 3 decimals.",
  }
}
