// A beam's results, against the standard beam formulas and then against Macaulay's method.
import random
import ./beam { Length, Part, Position, Weight, couple, fixed, hinge, pin, point, sloping, spread }
import ./diagram { Point }
import ./figures
import ./fraction { Fraction, exact, zero }
import ./macaulay { Model, Side }
import ./samples

// EI is 1000 kN·m².
fn results(length: Length, parts: [Part]) -> Results {
  :held(found) = Study(Beam.of(length, 1000, parts)).outcome else panic("it should be held")
  found
}

fn Point.shown(self) -> Text { "{figures.rounded(@value)} at {figures.rounded(@at)}" }

test "a simple span peaks at wL²/8 and 5wL⁴/384EI" {
  found = results(8, [pin(0), pin(8), spread(0, 8, 3)])
  expect found.shear.highest.shown() == "12 at 0" and found.shear.lowest.shown() == "-12 at 8"
  expect found.moment.highest.shown() == "24 at 4" and found.moment.lowest.shown() == "0 at 0"
  expect found.deflection.lowest.shown() == "-160 at 4"
}

test "a cantilever hogs by PL and droops by PL³/3EI" {
  found = results(3, [fixed(0), point(3, 10)])
  expect found.moment.lowest.shown() == "-30 at 0" and found.deflection.lowest.shown() == "-90 at 3"
}

test "a propped cantilever peaks at 9wL²/128, and at about wL⁴/185EI" {
  found = results(8, [fixed(0), pin(8), spread(0, 8, 5)])
  expect found.moment.highest.shown() == "22.5 at 5"
  expect found.deflection.lowest.shown() == "-110.922 at 4.628"
}

test "the deepest point isn't under an off-center load" {
  // It's at √((L² - b²)/3), and is Pb(L² - b²)^1.5 / (9√3 L EI).
  found = results(10, [pin(0), pin(10), point(8, 10)])
  expect found.deflection.lowest.shown() == "-120.680 at 5.657"
}

test "a peak of the moment is exact where no decimal is" {
  found = results(3, [pin(0), pin(3), spread(0, 1, 18)])
  expect found.moment.highest == Point { at: Fraction(5, 6), value: Fraction(25, 4) }
}

test "a triangular load peaks at wL²/9√3, at L/√3 from its low end" {
  found = results(6, [pin(0), pin(6), sloping(0, 6, 0, 12)])
  expect found.reactions.map(each => each.force) == [exact(12), exact(24)]
  expect found.moment.highest.shown() == "27.713 at 3.464"
}

test "the shear peaks where a sloping load changes direction" {
  found = results(6, [pin(0), pin(6), sloping(0, 6, -12, 12)])
  expect found.shear.highest.shown() == "6 at 3" and found.shear.lowest.shown() == "-12 at 0"
  expect found.moment.highest.shown() == "6.928 at 4.732"
  expect found.moment.lowest.shown() == "-6.928 at 1.268"
}

test "a moment's peak under a sloping load is exact if its place is a fraction" {
  // The shear is (3x - 1)(x - 2), so the moment is x³ - 3.5x² + 2x.
  found = results(2, [fixed(2), point(0, -2), sloping(0, 2, 7, -5)])
  expect found.moment.highest == Point { at: Fraction(1, 3), value: Fraction(17, 54) }
}

test "a reading has both sides of a jump, and one side at an end" {
  found = results(10, [pin(0), pin(10), point(3, 20)])
  expect found.shear.read(Place(exact(3))) == :jump(exact(14), exact(-6))
  expect found.moment.read(Place(exact(3))) == :smooth(exact(42))
  expect found.shear.read(Place(zero)) == :smooth(exact(14))
  expect found.shear.read(Place(exact(10))) == :smooth(exact(-6))
  expect found.shear.read(Place(exact(each(-0.001, 10.001)))) is none
}

test "a fixed support makes the moment jump, and shields the far side" {
  found = results(6, [fixed(2), point(6, 1)])
  expect found.moment.read(Place(exact(2))) == :jump(zero, exact(-4))
  expect found.deflection.read(Place(zero)) == :smooth(zero)
}

test "of two peaks that are equal, the left one is named" {
  // Between fixed supports, twice the span with an eighth of the load sinks just as far.
  at: Position = each(0.1, 0.2, 0.3, 0.4, 0.5, 0.6, 0.7, 0.8, 0.9)
  short_first = [fixed(0), fixed(2), fixed(6), point(at, 8), point(2 + at * 2, 1)]
  long_first = [fixed(0), fixed(4), fixed(6), point(at * 2, 1), point(4 + at, 8)]
  expect results(6, short_first).deflection.lowest.at.is_below(exact(2))
  expect results(6, long_first).deflection.lowest.at.is_below(exact(4))
}

test "a symmetric beam's peaks are named in its left half" (seed: u64) {
  var rng = random.new(seed)
  symmetric = samples.symmetric_beam(edit rng)
  :held(found) = Study(symmetric).outcome else return
  middle = exact(symmetric.length).scaled(1, 2)
  for curve in [found.moment, found.deflection] {
    expect not middle.is_below(curve.highest.at) and not middle.is_below(curve.lowest.at)
  }
}

test "a peak that ends in exactly a half rounds away from zero" {
  // With fixed ends it's 2Pa³b² / 3EI(3a + b)², which is 1.0005 mm here, at 12/7 m.
  beam = Beam.of(3, 32_000, [fixed(0), fixed(3), point(2, 294.147)])
  expect Study(beam).diagram(:deflection)?.lowest.shown() == "-1.001 at 1.714"
}

// These random beams have few places, so that parts often meet each other and the ends.
type Notch = Int where 0 <= it <= 12

type Sample =
  | pinned(Notch)
  | clamped(Notch)
  | pushed(Notch, i8)
  | covered(Notch, Notch, i8)
  | ramped(Notch, Notch, i8, i8)
  | turned(Notch, i8)
  | hinged(Notch)

fn meters(place: Notch) -> Position { beam.Amount.units(place * 700) }

fn sample_beam(drawn: [Sample]) -> Beam {
  var built = Beam(meters(12), 2500)
  for sample in drawn {
    part = match sample {
      :pinned(at) => pin(meters(at))
      :clamped(at) => fixed(meters(at))
      :pushed(at, force) => point(meters(at), beam.Amount.units(Int(force) * 130))
      :hinged(at) => hinge(meters(at))
      :turned(at, moment) => couple(meters(at), beam.Amount.units(Int(moment) * 110))
      :covered(one, other, intensity) => {
        if one == other { continue }
        spread(
          meters(min(one, other)),
          meters(max(one, other)),
          beam.Amount.units(Int(intensity) * 70),
        )
      }
      :ramped(one, other, left, right) => {
        if one == other { continue }
        (from, to) = (meters(min(one, other)), meters(max(one, other)))
        sloping(from, to, beam.Amount.units(Int(left) * 70), beam.Amount.units(Int(right) * 70))
      }
    }

    built.add(part) catch _ {}
  }

  built
}

test "a beam on a grid agrees with Macaulay's method" (drawn: List<Sample>) {
  expect_agreement(sample_beam(drawn))
}

test "a point of zero shear isn't taken for the deepest point just past it" {
  expect_agreement(sample_beam([
    :pinned(0),
    :clamped(1),
    :clamped(3),
    :clamped(5),
    :pinned(7),
    :clamped(9),
    :covered(0, 9, 48),
    :covered(9, 4, 72),
    :covered(9, 4, 81),
    :covered(7, 0, 76),
    :pushed(6, -39),
  ]))
}

test "a beam of any length and EI agrees with Macaulay's method" (seed: u64) {
  set_time_limit(120s)
  var rng = random.new(seed)
  for _ in 0..3 { expect_agreement(samples.any_beam(edit rng)) }
}

test "a beam with many hinges agrees with Macaulay's method" (seed: u64) {
  set_time_limit(120s)
  var rng = random.new(seed)
  for _ in 0..3 { expect_agreement(samples.hinged_beam(edit rng)) }
}

test "the stretch that's named is the leftmost run of pieces that can move" (seed: u64) {
  set_time_limit(120s)
  var rng = random.new(seed)
  for _ in 0..5 {
    drawn = samples.hinged_beam(edit rng)
    joints = (
      drawn.parts.filter(part => part is :hinge(_)).map(part => part.start()) + [0, drawn.length]
    ).sorted()
    if joints.size == 2 { continue }
    var stretch: (Position, Position)? = none
    for i in 1..joints.size {
      if macaulay.can_move(drawn, exact(joints[i - 1]), exact(joints[i])) {
        stretch = (stretch?.0 else joints[i - 1], joints[i])
      } else if stretch is not none {
        break
      }
    }

    expect stability.mechanism(drawn) == stretch.map(((from, to)) => Mechanism.loose(from, to))
    expect stretch is not none or stability.redundants(drawn) >= 0
  }
}

test "a bump beside a support is found, however narrow it is" {
  // A load of 1 N on one of two equal spans barely tilts the middle support.
  (span, intensity, at) = each<(Length, Weight, Position)>(
    (5, 10, 2),
    (5, 1000, 0.001),
    (5, 1000, 9.999),
    (500, 1_000_000, 0.001),
    (500, 1_000_000, 999.999),
  )
  parts = [pin(0), pin(span), pin(span * 2), spread(0, span * 2, intensity), point(at, 0.001)]
  expect results(span * 2, parts).deflection.highest.value.sign() > 0
  expect_agreement(Beam.of(span * 2, 1000, parts))
}

fn expect_agreement(beam: Beam) {
  study = Study(beam)
  model = Model.of(beam) else {
    expect study.outcome is :falls(_)
    return
  }

  :held(found) = study.outcome else panic("the model holds it")
  expect found.reactions.map(each => each.support) == beam.supports()
  expect found.reactions.map(each => (each.force, each.moment)) == model.reactions
  for part in beam.parts {
    if part is :hinge(joint) {
      expect found.moment.read(Place(exact(joint.at))) == :smooth(zero)
    }
  }

  for quantity in Quantity.all {
    curve = study.diagram(quantity) else panic("it's held")
    expect_readings(curve, model, quantity)
    expect_nothing_beyond_peaks(curve, model, quantity)
    for peak in [curve.lowest, curve.highest] { expect_reached(peak, beam, model, quantity) }
  }

  expect_landmarks(study, model)
}

test "a symmetric beam's diagrams turn together in its middle, which is one landmark" (seed: u64) {
  set_time_limit(120s)
  var rng = random.new(seed)
  symmetric = samples.symmetric_beam(edit rng)
  expect_landmarks(Study(symmetric), Model.of(symmetric) else return)
}

test "a turn that two diagrams share is one landmark, where no decimal is" {
  // The shear is 0 at 1/3 m, and so is the slope.
  shared = Beam.of(1, 1000, [fixed(1), spread(0, 1, 54), point(0, -18), couple(0, 1)])
  expect Study(shared).landmarks().map(each => each.at) == [zero, Fraction(1, 3), exact(1)]
}

// No diagram turns between two landmarks, and one does at each landmark that isn't an end or a
// part.
fn expect_landmarks(study: Study, model: Model) {
  places = study.landmarks().map(each => each.at)
  var arriving = List<Int>()
  expect model.breaks().all(at => places.has(at))
  for index in 1..places.size {
    (from, width) = (places[index - 1], places[index].minus(places[index - 1]))
    directions = [1, 500_000, 999_999].map(millionths => {
      at = from.plus(width.scaled(millionths, 1_000_000))
      Quantity.all.map(quantity => model.value(quantity, at, :right, 1).sign())
    })

    expect directions[0] == directions[1] and directions[1] == directions[2]
    expect model.breaks().has(from) or directions[0] != arriving
    arriving = directions[2]
  }
}

// Six places settle a quintic, so this shows that the two agree all along the beam.
fn expect_readings(curve: Diagram, model: Model, quantity: Quantity) {
  breaks = model.breaks()
  var places: List<Fraction> = [zero]
  for index in 1..breaks.size {
    (from, to) = (breaks[index - 1], breaks[index])
    for fifth in 1..=5 { places.push(from.plus(to.minus(from).scaled(fifth, 5))) }
  }

  for at in places {
    (left, right) = model.sides(quantity, at)
    expect curve.read(Place(at)) == if left == right { :smooth(left) } else { :jump(left, right) }
  }
}

// Exact values would be too slow for so many places, so it goes out from each break in floats.
// The places crowd toward the break, since the narrowest bumps are beside the supports.
fn expect_nothing_beyond_peaks(curve: Diagram, model: Model, quantity: Quantity) {
  (low, high) = (curve.lowest.value.to_float(), curve.highest.value.to_float())
  breaks = model.breaks()
  length = breaks[breaks.size - 1].to_float()
  for index in 1..breaks.size {
    width = breaks[index].minus(breaks[index - 1]).to_float()
    steps = 16 + (600 * width / length).to_int_clamped(0, 600)
    distances = List.filled_by(steps + 1, step => width / 2 * F64(step) / F64(steps))
      + List.filled_by(120, halvings => width / 32 / F64(2).powi(halvings))
    for (at, side) in [(breaks[index - 1], Side.right), (breaks[index], Side.left)] {
      rates = List.filled_by(6, order => model.value(quantity, at, side, order).to_float())
      sizes = rates.map(rate => rate.abs())
      for distance in distances {
        value = taylor_sum(rates, if side is :right { distance } else { -distance })
        error = taylor_sum(sizes, distance) * 1e-13
        expect low - error <= value <= high + error
      }
    }
  }
}

fn taylor_sum(rates: [F64], offset: F64) -> F64 {
  var sum = 0.0, factor = 1.0
  for order, rate in rates {
    sum += rate * factor
    factor *= offset / F64(order + 1)
  }

  sum
}

// The peak is reached where it's said to be, and at no break that's further left.
fn expect_reached(peak: Point, beam: Beam, model: Model, quantity: Quantity) {
  for at in model.breaks().filter(each => each.is_below(peak.at)) {
    (left, right) = model.sides(quantity, at)
    expect left != peak.value and right != peak.value
  }

  (left, right) = model.sides(quantity, peak.at)
  expect peak.at.sign() >= 0 and model.breaks().any(at => not at.is_below(peak.at))
  if left == peak.value or right == peak.value { return }

  // Only a turn of the deflection, or of the moment under a sloping load, may be inexact, and far
  // less than the screen could show.
  is_under_slope = beam.parts.any(
    part => part is :spread(load)
      and load.intensity != load.end_intensity
      and exact(load.from).is_below(peak.at)
      and peak.at.is_below(exact(load.to))
  )
  expect quantity is :deflection or (quantity is :moment and is_under_slope)
  expect not model.breaks().has(peak.at)
  expect peak.value.minus(left).abs().is_below(left.abs().shifted(-12))
  nearest = model.breaks().map(at => at.minus(peak.at).abs()).min_by(gap => gap.to_float())
  nudge = (nearest else panic("a beam has ends")).shifted(-6)
  slopes = [nudge.negated(), nudge].map(by => model.value(quantity, peak.at.plus(by), :right, 1))
  expect slopes[0].sign() * slopes[1].sign() < 0
}
