// Beams to start from. The first part of each is the one that's most worth moving.
import ./beam { Beam, couple, fixed, hinge, pin, point, sloping, spread }

pub table Example | title: Str {
  two_spans       | "two spans. What happens if the middle support moves?"
  simple_span     | "a simple span. Is the deepest point under the load?"
  cantilever      | "a cantilever. Halve the load's reach, and watch the tip."
  propped         | "a propped cantilever. Where does the prop help most?"
  fixed_ends      | "fixed ends. What changes if one is pinned?"
  overhang        | "an overhang. When does the left support have to pull down?"
  bridge          | "a truck on three spans. Where does it do the most harm?"
  seesaw          | "a seesaw. What would it take to hold it?"
  hinged          | "a hinged beam. Which of its two pieces carries the other?"
  triangle        | "a couple and a sloping load. What changes as the couple slides?"
}

const steel_girder = 20_000

pub fn Example.beam(self) -> Beam {
  match self {
    :two_spans => Beam.of(10, steel_girder, [pin(5), pin(0), pin(10), spread(0, 10, 10)])
    :simple_span => Beam.of(8, steel_girder, [point(6, 40), pin(0), pin(8)])
    :cantilever => Beam.of(4, steel_girder, [point(4, 15), fixed(0)])
    :propped => Beam.of(8, steel_girder, [pin(8), fixed(0), spread(0, 8, 12)])
    :fixed_ends => Beam.of(10, steel_girder, [fixed(10), fixed(0), point(4, 50)])
    :overhang => Beam.of(9, steel_girder, [pin(6), pin(0), spread(0, 4, 8), point(9, 12)])
    :bridge =>
      Beam.of(36, 900_000, [point(18, 150), pin(0), pin(10), pin(26), pin(36), spread(0, 36, 15)])
    :seesaw => Beam.of(6, steel_girder, [pin(3), point(1, 30), point(6, 10)])
    :hinged => Beam.of(10, steel_girder, [hinge(4), fixed(0), pin(10), spread(0, 10, 6)])
    :triangle => Beam.of(9, steel_girder, [couple(3, 27), pin(0), pin(9), sloping(0, 9, 0, 12)])
  }
}

pub fn Example.next(self) -> Example { Example.all[(Int(self) + 1) % Example.all.size] }

pub fn has(beam: Beam) -> Bool { Example.all.any(example => example.beam() == beam) }
