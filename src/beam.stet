// A beam with its supports, hinges and loads, and the changes that can be made to it.
import json { Json }

// Every number that describes a beam is exact to three places, and at most this large.
pub const largest = 1_000_000_000

pub type Amount = Decimal(3)
pub type Position = Amount where 0 <= it <= largest  // m from the left end
pub type Length = Amount where 0 < it <= largest     // m
pub type Stiffness = Amount where 0 < it <= largest  // EI in kN·m²

// kN, or kN/m if it's spread, with down positive. For a couple it's kN·m, with clockwise positive.
pub type Weight = Amount where -largest <= it <= largest

// A pin stops the beam from rising or sinking. A fixed support stops it from turning too.
pub type Hold = pinned | fixed

pub data Support { at: Position, hold: Hold }
pub data PointLoad { at: Position, force: Weight }

// It varies linearly, from `intensity` at its left end to `end_intensity` at its right.
pub data SpreadLoad { from: Position, to: Position, intensity: Weight, end_intensity: Weight }
  where from < to

pub data Couple { at: Position, moment: Weight }

// It carries shear but no moment, and the beam can kink there.
pub data Hinge { at: Position }

pub type Part =
  | support(Support)
  | point(PointLoad)
  | spread(SpreadLoad)
  | couple(Couple)
  | hinge(Hinge)

pub fn SpreadLoad.is_uniform(self) -> Bool { @end_intensity == @intensity }

// A spread load as a file has it, where a uniform one needs no `end_intensity`.
pub data WrittenSpread { from: Position, to: Position, intensity: Weight, end_intensity: Weight? }
  where from < to

pub SpreadLoad is StandIn {
  fn stand_in(self) -> WrittenSpread {
    end_intensity = if @is_uniform() { none } else { @end_intensity }
    WrittenSpread { from: @from, to: @to, intensity: @intensity, end_intensity }
  }

  fn from_stand_in(take written: WrittenSpread) -> SpreadLoad? {
    WrittenSpread { from, to, intensity, end_intensity } = written
    SpreadLoad { from, to, intensity, end_intensity: end_intensity else intensity }
  }
}

pub fn Part.start(self) -> Position {
  match self {
    :support(support) => support.at
    :point(load) => load.at
    :spread(load) => load.from
    :couple(load) => load.at
    :hinge(joint) => joint.at
  }
}

pub fn Part.end(self) -> Position {
  match self {
    :support(support) => support.at
    :point(load) => load.at
    :spread(load) => load.to
    :couple(load) => load.at
    :hinge(joint) => joint.at
  }
}

pub fn Part.width(self) -> Amount { @end() - @start() }

// Whether they differ only in where they are: the same kind of support, or of load and as heavy.
pub spec fn Part.is_like(self, other: Part) -> Bool {
  match self {
    :support(own) => other is :support(theirs) and own.hold == theirs.hold
    :point(own) => other is :point(theirs) and own.force == theirs.force
    :spread(own) => other is :spread(theirs)
      and own.intensity == theirs.intensity
      and own.end_intensity == theirs.end_intensity
    :couple(own) => other is :couple(theirs) and own.moment == theirs.moment
    :hinge(_) => other is :hinge(_)
  }
}

pub fn Part.moved_to(self, start: Position) -> Part {
  require start + @width() <= largest
  claim result.start() == start and result.width() == @width() and result.is_like(self)

  match self {
    :support(support) => :support(Support { ..support, at: start })
    :point(load) => :point(PointLoad { ..load, at: start })
    :spread(load) => :spread(SpreadLoad { ..load, from: start, to: start + @width() })
    :couple(load) => couple(start, load.moment)
    :hinge(_) => hinge(start)
  }
}

// Why a part can't be where it is. `Part.misfit` and `Part.clash` decide that, for a key and for a
// file. The spec functions beside them and the claims on Beam state each rule again, as a check.
pub table Refusal        | message: Str {
  off_the_beam           | "That would leave something past the end of the beam."
  support_in_the_way     | "There's already a support there."
  hinge_at_an_end        | "A hinge can't be at an end of the beam."
  hinge_in_the_way       | "There's already a hinge there."
  hinge_on_fixed_support | "A hinge and a fixed support can't share a place."
  hinge_on_couple        | "A hinge and a couple can't share a place."
}

// Why these two can't both be on a beam, if they can't.
fn Part.clash(self, other: Part) -> Refusal? {
  if @start() != other.start() { return none }
  match (self, other) {
    (:support(_), :support(_)) => :support_in_the_way
    (:hinge(_), :hinge(_)) => :hinge_in_the_way
    (:hinge(_), :couple(_)) | (:couple(_), :hinge(_)) => :hinge_on_couple
    (:hinge(_), :support(support)) | (:support(support), :hinge(_)) if support.hold is :fixed =>
      :hinge_on_fixed_support
    else => none
  }
}

pub fn Part.clashes_with(self, other: Part) -> Bool {
  claim result == (@start() == other.start() and (@excludes(other) or other.excludes(self)))

  @clash(other) is not none
}

spec fn Part.excludes(self, other: Part) -> Bool {
  match self {
    :support(_) => other is :support(_)
    :hinge(joint) => other is :hinge(_) | :couple(_) or other == fixed(joint.at)
    else => false
  }
}

// Why it can't be on a beam of this length, if it can't.
fn Part.misfit(self, length: Length) -> Refusal? {
  if @end() > length { return :off_the_beam }
  if self is :hinge(joint) and (joint.at == 0 or joint.at == length) {
    :hinge_at_an_end
  } else {
    none
  }
}

pub spec fn Part.fits(self, length: Length) -> Bool {
  @end() <= length and (self is not :hinge(_) or 0 < @start() < length)
}

pub type Beam {
  pub readonly length: Length,
  pub readonly stiffness: Stiffness,
  pub readonly parts: List<Part> = [],
}
  // Everything is on the beam.
  claim every part in @parts { part.start() <= part.end() <= @length }
  // No hinge is at an end.
  claim every part in @parts { part is not :hinge(_) or 0 < part.start() < @length }
  // No two supports share a place, and nor does a hinge with a hinge, a fixed support or a couple.
  // allow(slow-guard): a beam has tens of parts, and solving it costs far more than this test.
  claim every i in 0..@parts.size {
    every j in 0..i { not @parts[i].clashes_with(@parts[j]) }
  }

pub Beam is Json { is_saved = true }

pub fn Beam.new(length: Length, stiffness: Stiffness) -> Beam { Beam { length, stiffness } }

pub spec fn Beam.has_room_for(self, part: Part) -> Bool {
  part.fits(@length) and not @parts.any(other => part.clashes_with(other))
}

pub fn Beam.add(edit self, part: Part) {
  claim succeeds == (old self).has_room_for(part)
  claim @parts == if succeeds { old @parts + [part] } else { old @parts }
  claim @length == old @length and @stiffness == old @stiffness

  if part.misfit(@length) is some(refusal) { fail refusal }
  for other in @parts {
    if part.clash(other) is some(refusal) { fail refusal }
  }

  @parts.push(part)
}

pub fn Beam.replace(edit self, index: Size, part: Part) {
  require index < @parts.size
  claim succeeds
    == (part.fits(@length)
      and every i in 0..@parts.size { i == index or not part.clashes_with((old @parts)[i]) })
  claim @parts.size == old @parts.size and every i in 0..@parts.size {
    @parts[i] == if succeeds and i == index { part } else { (old @parts)[i] }
  }

  claim @length == old @length and @stiffness == old @stiffness

  if part.misfit(@length) is some(refusal) { fail refusal }
  for i, other in @parts {
    if i != index and part.clash(other) is some(refusal) { fail refusal }
  }

  @parts[index] = part
}

pub fn Beam.remove(edit self, index: Size) {
  require index < @parts.size
  claim @parts == (old @parts)[..index] + (old @parts)[index + 1..]
  claim @length == old @length and @stiffness == old @stiffness

  _ = @parts.remove(index)
}

// Where a part of this beam should start and end if the beam were given this length.
spec fn Beam.new_start(self, part: Part, length: Length) -> Position {
  if part.start() == @length { length } else { part.start() }
}

spec fn Beam.new_end(self, part: Part, length: Length) -> Position {
  if part.end() == @length { length } else { part.end() }
}

// Whether that would leave a part off the beam, a hinge at its end, or a support on an earlier one.
spec fn Beam.is_obstacle(self, index: Int, length: Length) -> Bool {
  part = @parts.get(index) else return false
  @new_end(part, length) > length
    or (part is :spread(load) and load.from >= length)
    or (part is :hinge(joint) and joint.at == length)
    or (part is :support(_) and any other in @parts[..index] {
      other is :support(_) and @new_start(other, length) == @new_start(part, length)
    })
}

// Whatever reaches the right end stays attached to it, and everything else stays where it is.
pub fn Beam.resized(self, length: Length, stiffness: Stiffness) -> Beam {
  claim if succeeds {
    result.length == length and result.stiffness == stiffness and result.parts.size == @parts.size
  }

  claim if succeeds {
    every i, part in @parts {
      result.parts[i].is_like(part)
        and result.parts[i].start() == @new_start(part, length)
        and result.parts[i].end() == @new_end(part, length)
    }
  }

  claim fails == any i in 0..@parts.size { @is_obstacle(i, length) }

  var resized = Beam(length, stiffness)
  for index, part in @parts {
    invariant resized.parts.size == index
    invariant every i in 0..index {
      resized.parts[i].is_like(@parts[i])
        and resized.parts[i].start() == @new_start(@parts[i], length)
        and resized.parts[i].end() == @new_end(@parts[i], length)
    }

    resized.add(if part.end() == @length { part.ending_at(length) } else { part })
  }

  resized
}

fn Part.ending_at(self, end: Position) -> Part {
  :spread(load) = self else return @moved_to(end)
  if load.from >= end { fail Refusal.off_the_beam }
  :spread(SpreadLoad { ..load, to: end })
}

// The supports from left to right.
pub fn Beam.supports(self) -> List<Support> {
  claim every support in result { @parts.has(:support(support)) }
  claim every part in @parts {
    if part is :support(support) { result.has(support) }
  }

  claim every i in 1..result.size { result[i - 1].at < result[i].at }

  prove every i in 0..@parts.size {
    every j in 0..i {
      if @parts[i] is :support(later) and @parts[j] is :support(earlier) { later.at != earlier.at }
    }
  }

  @parts
    .filter_map(part => if part is :support(support) { support } else { none })
    .sorted_by(support => support.at)
}

// The ends of the beam and the hinges between them, from left to right.
pub fn Beam.joints(self) -> List<Position> {
  claim result.size >= 2 and result[0] == 0 and result[result.size - 1] == @length
  claim every i in 1..result.size - 1 { @parts.has(hinge(result[i])) }
  claim every part in @parts {
    if part is :hinge(joint) { result.has(joint.at) }
  }

  claim every i in 1..result.size { result[i - 1] < result[i] }

  var places =
    @parts.filter_map(part => if part is :hinge(joint) { joint.at } else { none }).sorted()
  places.insert(0, 0)
  places.push(@length)
  places
}

// The ends of the beam and of its parts, from left to right, and once each.
pub fn Beam.cuts(self) -> List<Position> {
  var places: List<Position> = [0, @length]
  for part in @parts { places.extend([part.start(), part.end()]) }
  places.sort()
  places.dedup()
  places
}

// Short ways to write parts and beams.

pub fn pin(at: Position) -> Part { :support(Support { at, hold: :pinned }) }

pub fn fixed(at: Position) -> Part { :support(Support { at, hold: :fixed }) }

pub fn point(at: Position, force: Weight) -> Part { :point(PointLoad { at, force }) }

pub fn spread(from: Position, to: Position, intensity: Weight) -> Part {
  require from < to

  sloping(from, to, intensity, intensity)
}

pub fn sloping(from: Position, to: Position, intensity: Weight, end_intensity: Weight) -> Part {
  require from < to

  :spread(SpreadLoad { from, to, intensity, end_intensity })
}

pub fn couple(at: Position, moment: Weight) -> Part { :couple(Couple { at, moment }) }

pub fn hinge(at: Position) -> Part { :hinge(Hinge { at }) }

// The parts have to fit.
pub fn Beam.of(length: Length, stiffness: Stiffness, parts: [Part]) -> Beam {
  var beam = Beam(length, stiffness)
  for part in parts {
    beam.add(part) catch refusal { panic("a part doesn't fit: {refusal}") }
  }

  beam
}
