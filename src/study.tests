// The expected values are from the standard beam formulas, with EI = 1000 kN·m².
import ./beam { Length, Part, fixed, pin, point, spread }
import ./diagram { Point }
import ./figures
import ./fraction { Fraction, exact, zero }
import ./macaulay { Model }

fn results(length: Length, parts: [Part]) -> Results {
  :held(found) = Study(Beam.of(length, 1000, parts)).outcome else panic("it should be held")
  found
}

fn Point.shown(self) -> Text { "{figures.rounded(@value)} at {figures.rounded(@at)}" }

test "a simple span peaks at wL²/8 and 5wL⁴/384EI" {
  found = results(8, [pin(0), pin(8), spread(0, 8, 3)])
  expect found.shear.highest.shown() == "12 at 0" and found.shear.lowest.shown() == "-12 at 8"
  expect found.moment.highest.shown() == "24 at 4" and found.moment.lowest.shown() == "0 at 0"
  expect found.deflection.lowest.shown() == "-160 at 4"
}

test "a cantilever hogs by PL and droops by PL³/3EI" {
  found = results(3, [fixed(0), point(3, 10)])
  expect found.moment.lowest.shown() == "-30 at 0" and found.deflection.lowest.shown() == "-90 at 3"
}

test "a propped cantilever peaks at 9wL²/128, and at about wL⁴/185EI" {
  found = results(8, [fixed(0), pin(8), spread(0, 8, 5)])
  expect found.moment.highest.shown() == "22.5 at 5"
  expect found.deflection.lowest.shown() == "-110.922 at 4.628"
}

test "the deepest point isn't under an off-center load" {
  // It's at √((L² - b²)/3), and is Pb(L² - b²)^1.5 / (9√3 L EI).
  found = results(10, [pin(0), pin(10), point(8, 10)])
  expect found.deflection.lowest.shown() == "-120.680 at 5.657"
}

test "a peak of the moment is exact where no decimal is" {
  found = results(3, [pin(0), pin(3), spread(0, 1, 18)])
  expect found.moment.highest == Point { at: Fraction(5, 6), value: Fraction(25, 4) }
}

test "a reading has both sides of a jump, and one side at an end" {
  found = results(10, [pin(0), pin(10), point(3, 20)])
  expect found.shear.read(exact(3)) == :jump(exact(14), exact(-6))
  expect found.moment.read(exact(3)) == :smooth(exact(42))
  expect found.shear.read(zero) == :smooth(exact(14))
  expect found.shear.read(exact(10)) == :smooth(exact(-6))
  expect found.shear.read(exact(each(-0.001, 10.001))) is none
}

test "a fixed support makes the moment jump, and shields the far side" {
  found = results(6, [fixed(2), point(6, 1)])
  expect found.moment.read(exact(2)) == :jump(zero, exact(-4))
  expect found.deflection.read(zero) == :smooth(zero)
}

// Random beams have few places, so that parts often meet each other and the ends.
type Place = Int where 0 <= it <= 12
type Sample = pinned(Place) | clamped(Place) | pushed(Place, i8) | covered(Place, Place, i8)

fn meters(place: Place) -> beam.Position { beam.Amount.units(place * 700) }

fn sample_beam(samples: [Sample]) -> Beam {
  var built = Beam(meters(12), 2500)
  for sample in samples {
    part = match sample {
      :pinned(at) => pin(meters(at))
      :clamped(at) => fixed(meters(at))
      :pushed(at, force) => point(meters(at), beam.Amount.units(Int(force) * 130))
      :covered(one, other, intensity) => {
        if one == other { continue }
        spread(
          meters(min(one, other)),
          meters(max(one, other)),
          beam.Amount.units(Int(intensity) * 70),
        )
      }
    }

    built.add(part) catch :support_in_the_way {}
  }

  built
}

const tolerance = 1e-6

fn is_close(value: Fraction, expected: F64) -> Bool {
  (value.to_float() - expected).abs() < tolerance
}

fn Model.diagram(self, quantity: Quantity, x: F64) -> F64 {
  match quantity {
    :shear => @value(x, -1)
    :moment => @value(x, 0)
    :deflection => @value(x, 2) * 1000 / 2500
  }
}

test "any beam agrees with Macaulay's method" (samples: List<Sample>) {
  study = Study(sample_beam(samples))
  model = Model.of(study.beam) else {
    expect study.outcome is :falls(_)
    return
  }

  :held(found) = study.outcome else panic("the model holds it")
  expect found.reactions.size == model.reactions.size
  for index, (force, moment) in model.reactions {
    expect is_close(found.reactions[index].force, force)
      and is_close(found.reactions[index].moment, moment)
  }

  for quantity in Quantity.all {
    curve = study.diagram(quantity) else panic("it's held")
    for at_mm in 0..8400 by 175 {
      reading = curve.read(Fraction(at_mm, 1000)) else panic("it's on the beam")
      right = match reading {
        :smooth(value) => value
        :jump(_, value) => value
      }

      expect is_close(right, model.diagram(quantity, F64(at_mm) / 1000))
    }

    // No place goes beyond a peak, and each peak is reached where it's said to be.
    (low, high) = (curve.lowest.value.to_float(), curve.highest.value.to_float())
    for at_mm in 0..8400 by 7 {
      expect low - tolerance <= model.diagram(quantity, F64(at_mm) / 1000) <= high + tolerance
    }

    for peak in [curve.lowest, curve.highest] {
      x = peak.at.to_float()
      expect [x - 1e-11, x].any(
        side => 0 <= side < 8.4 and is_close(peak.value, model.diagram(quantity, side))
      )
    }
  }
}
