// Sentences about a beam.
import ./beam { Beam, Part }
import ./diagram { Point, Quantity, Reading }
import ./figures { given }
import ./fraction { Fraction }
import ./solver { Reaction }
import ./spacing
import ./stability { Mechanism }
import ./study { Study }

// It takes the study, so that it's proved to agree with whether there are diagrams under it.
pub fn determinacy(study: Study) -> Text {
  spec spare = stability.redundants(study.beam)
  claim (result == "unstable") == (study.outcome is :falls(_))
  claim (result == "determinate") == (study.outcome is :held(_) and spare == 0)
  claim if study.outcome is :held(_) and spare > 0 { result == "indeterminate, {spare} redundant" }

  if study.outcome is :falls(_) { return "unstable" }
  redundants = stability.redundants(study.beam)
  if redundants == 0 { "determinate" } else { "indeterminate, {redundants} redundant" }
}

pub fn part(described: Part) -> Text {
  match described {
    :support(support) => "{support.hold} support at {given(support.at)} m"
    :point(load) => "point load of {downward(load.force, "kN")} at {given(load.at)} m"
    :spread(load) if load.is_uniform() => "spread load of {downward(load.intensity, "kN/m")} from {given(load.from)} to {given(load.to)} m"
    :spread(load) => {
      left = "{downward(load.intensity, "kN/m")} at {given(load.from)} m"
      "spread load from {left} to {downward(load.end_intensity, "kN/m")} at {given(load.to)} m"
    }
    :hinge(joint) => "hinge at {given(joint.at)} m"
    :couple(load) =>
      "couple of {given(load.moment.abs())} kN·m {rotation(load.moment >= 0)} at {given(load.at)} m"
  }
}

fn downward(amount: beam.Amount, unit: Str) -> Text {
  "{given(amount.abs())} {unit} {if amount < 0 { "up" } else { "down" }}"
}

fn rotation(is_clockwise: Bool) -> Str {
  if is_clockwise { "clockwise" } else { "counterclockwise" }
}

// As in a result, zeros at the end mean that the length was rounded.
pub fn equal_spans(distance: beam.Amount, spans: Int) -> Text {
  span = spacing.share(distance, 1, spans)
  if span * spans == distance {
    "{spans} equal spans of {given(span)} m."
  } else {
    "{spans} spans of about {span} m."
  }
}

// Arrows give the directions, so these numbers have no signs.
pub fn reaction(found: Reaction) -> Text {
  force = "{directed(found.force, "↑", "↓")} kN"
  match found.support.hold {
    :pinned => force
    :fixed => "{force} {directed(found.moment, "↺ ", "↻ ")} kN·m"
  }
}

fn directed(value: Fraction, positive: Str, negative: Str) -> Text {
  if value.sign() == 0 { return "0" }
  "{if value.sign() > 0 { positive } else { negative }}{figures.rounded(value.abs())}"
}

pub fn heading(quantity: Quantity) -> Text {
  "{quantity.title} {quantity.symbol} {quantity.unit}, {quantity.convention}"
}

pub fn peak(point: Point) -> Text {
  "{figures.signed(point.value)} at {figures.rounded(point.at)} m"
}

// At a jump, the value on the left comes first.
pub fn reading(found: Reading) -> Text {
  match found {
    :smooth(value) => figures.signed(value)
    :jump(left, right) => "{figures.signed(left)} → {figures.signed(right)}"
  }
}

// Why the beam isn't held, and what would hold it, as paragraphs.
pub fn explanation(beam: Beam, mechanism: Mechanism) -> List<Text> {
  match mechanism {
    :no_supports => [
      "It has no supports, so nothing stops it from dropping or turning.",
      "It needs two pinned supports or one fixed one. Press s to add a support at the cursor.",
    ]
    :lone_pin(at) => [
      "Its only support is the pin at {given(at)} m, and a pin can't stop it from turning. {tipping(beam, at)}",
      "Press s to add a second support at the cursor, or select the pin and press f to fix it.",
    ]
    :loose(from, to) => [
      "It can move from {given(from)} to {given(to)} m without bending, whatever its loads. That stretch has too few supports for its hinges.",
      "Press s to add a support there at the cursor, or select a hinge and press x to remove it. It may take more than one.",
    ]
  }
}

fn tipping(beam: Beam, pivot: beam.Position) -> Text {
  moment = stability.clockwise_moment(beam, pivot)
  if moment.sign() == 0 {
    return "It's balanced there for now, but the slightest nudge would tip it."
  }

  "The loads tip it {rotation(moment.sign() > 0)} with {figures.rounded(moment.abs())} kN·m."
}
