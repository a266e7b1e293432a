// A second way to solve a beam, for the tests to compare with: Macaulay's method, with every
// reaction as an unknown. It calls none of the program's analysis, only its proved fractions.
import ./beam { Beam }
import ./diagram { Quantity }
import ./fraction { Fraction, exact, zero }

// One term of the bending moment: `size` times <x - at>^power / power!.
data Term { at: Fraction, power: Int, size: Fraction = Fraction.whole(1) }

pub type Model {
  beam: Beam,
  terms: List<Term>,
  // Each support's force and moment, from left to right.
  pub readonly reactions: List<(Fraction, Fraction)>,
}

pub type Side = left | right

// Integrates the moment `times` times, where -1 gives the shear.
fn total(terms: [Term], x: Fraction, times: Int, side: Side = :right) -> Fraction {
  var sum = zero
  for term in terms {
    power = term.power + times
    if power < 0 or x.is_below(term.at) or (x == term.at and side is :left) { continue }
    distance = x.minus(term.at)
    var value = term.size
    for n in 1..=power { value = value.times(distance).scaled(1, n) }
    sum = sum.plus(value)
  }

  sum
}

// In the units of the screen. With `derivatives`, it's differentiated that many times.
pub fn Model.value(
  self,
  quantity: Quantity,
  x: Fraction,
  side: Side,
  derivatives: Int = 0,
) -> Fraction {
  match quantity {
    :shear => total(@terms, x, -1 - derivatives, side)
    :moment => total(@terms, x, -derivatives, side)
    :deflection => total(@terms, x, 2 - derivatives, side).scaled(1000).over(exact(@beam.stiffness))
  }
}

// The values just left and just right of a place. At an end, both are the one just inside.
pub fn Model.sides(self, quantity: Quantity, x: Fraction) -> (Fraction, Fraction) {
  (
    @value(quantity, x, if x == zero { :right } else { :left }),
    @value(quantity, x, if x == exact(@beam.length) { :left } else { :right }),
  )
}

// The ends of the beam and of its parts, in order. Between them each diagram is one polynomial.
pub fn Model.breaks(self) -> List<Fraction> {
  var places: List<beam.Position> = [0, @beam.length]
  for part in @beam.parts {
    places.push_unique(part.start())
    places.push_unique(part.end())
  }

  places.sorted().map(at => exact(at))
}

// Returns none if the equations have no single solution.
pub fn Model.of(beam: Beam) -> Model? {
  length = exact(beam.length)
  var loads = List<Term>()

  // The first two unknowns are the constants of integration. Each condition is a place and a
  // number of integrations at which the total is zero, and the first two are the free end.
  var unknowns: List<Term> = [Term { at: zero, power: -1 }, Term { at: zero, power: -2 }]
  var conditions: List<(Fraction, Int)> = [(length, -1), (length, 0)]
  for part in beam.parts.sorted_by(each => each.start()) {
    at = exact(part.start())
    match part {
      :point(load) => loads.push(Term { at, power: 1, size: exact(-load.force) })
      :couple(load) => loads.push(Term { at, power: 0, size: exact(load.moment) })
      :spread(load) => {
        end = exact(load.to)
        ramp = exact(load.end_intensity).minus(exact(load.intensity)).over(end.minus(at))
        loads.push(Term { at, power: 2, size: exact(-load.intensity) })
        loads.push(Term { at, power: 3, size: ramp.negated() })
        loads.push(Term { at: end, power: 2, size: exact(load.end_intensity) })
        loads.push(Term { at: end, power: 3, size: ramp })
      }
      // The slope takes a step there, and the moment is zero.
      :hinge(_) => {
        unknowns.push(Term { at, power: -1 })
        conditions.push((at, 0))
      }
      :support(support) => {
        unknowns.push(Term { at, power: 1 })
        conditions.push((at, 2))
        if support.hold is :fixed {
          unknowns.push(Term { at, power: 0 })
          conditions.push((at, 1))
        }
      }
    }
  }

  rows = conditions.map(((x, times)) => {
    unknowns.map(term => total([term], x, times)) + [total(loads, x, times).negated()]
  })

  sizes = try gauss_jordan(rows)
  for index, size in sizes { unknowns[index].size = size }

  reactions = unknowns.filter(term => term.power == 1).map(force => {
    couple = unknowns.first_where(term => term.power == 0 and term.at == force.at)
    (force.size, couple?.size.negated() else zero)
  })

  Model { beam, terms: loads + unknowns, reactions }
}

// Whether the piece between two neighboring joints can move while no part of the beam bends. It can
// if holding both its ends would add something to what the supports already demand.
pub fn can_move(beam: Beam, from: Fraction, to: Fraction) -> Bool {
  var motions: List<Term> = [Term { at: zero, power: -1 }, Term { at: zero, power: -2 }]
  var conditions = List<(Fraction, Int)>()
  for part in beam.parts {
    at = exact(part.start())
    if part is :hinge(_) { motions.push(Term { at, power: -1 }) }
    if part is :support(support) {
      conditions.push((at, 2))
      if support.hold is :fixed { conditions.push((at, 1)) }
    }
  }

  conditions.extend([(from, 2), (to, 2)])
  rows = conditions.map(((x, times)) => motions.map(term => total([term], x, times)))
  rank(rows[..rows.size - 2]) < rank(rows)
}

fn rank(rows: [List<Fraction>]) -> Int {
  first = rows.first() else return 0
  column = first.find_where(value => value != zero) else return rank(rows[1..])
  1 + rank(rows[1..].map(row => {
    factor = row[column].over(first[column])
    List.filled_by(row.size, at => row[at].minus(factor.times(first[at])))
  }))
}

fn gauss_jordan(take rows: List<List<Fraction>>) -> List<Fraction>? {
  size = rows.size
  for column in 0..size {
    rows.swap(column, column + (try rows[column..].find_where(row => row[column] != zero)))
    pivot = copy rows[column]
    for index in 0..size {
      if index == column or rows[index][column] == zero { continue }
      factor = rows[index][column].over(pivot[column])
      for at in column..=size {
        rows[index][at] = rows[index][at].minus(factor.times(pivot[at]))
      }
    }
  }

  List.filled_by(size, index => rows[index][size].over(rows[index][index]))
}
