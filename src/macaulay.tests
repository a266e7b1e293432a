// A second way to solve a beam, for the tests to compare with: Macaulay's method in floats, with
// every reaction as an unknown. It calls none of the program's analysis.
import ./beam { Amount, Beam }

// One term of the bending moment: `size` times <x - at>^power / power!.
data Term { at: F64, power: Int, size: F64 }

pub type Model { terms: List<Term>, pub readonly reactions: List<(F64, F64)> }

pub fn float(amount: Amount) -> F64 { F64(amount.units) / 1000 }

// Integrates the moment `times` times, where -1 gives the shear. The value is just right of x.
fn Term.value(self, x: F64, times: Int) -> F64 {
  power = @power + times
  if x < @at or power < 0 { return 0 }
  var value = @size
  for n in 1..=power { value *= (x - @at) / F64(n) }
  value
}

pub fn Model.value(self, x: F64, times: Int) -> F64 { @terms.sum(term => term.value(x, times)) }

// Returns none if the equations have no single solution.
pub fn Model.of(beam: Beam) -> Model? {
  length = float(beam.length)
  var loads = List<Term>()

  // The first two unknowns are the constants of integration. Each condition is a place and a
  // number of integrations at which the total is zero, and the first two are the free end.
  var unknowns: List<Term> = [
    Term { at: 0, power: -1, size: 1 },
    Term { at: 0, power: -2, size: 1 },
  ]
  var conditions: List<(F64, Int)> = [(length, -1), (length, 0)]
  for part in beam.parts {
    match part {
      :point(load) => loads.push(Term { at: float(load.at), power: 1, size: -float(load.force) })
      :spread(load) => {
        loads.push(Term { at: float(load.from), power: 2, size: -float(load.intensity) })
        loads.push(Term { at: float(load.to), power: 2, size: float(load.intensity) })
      }
      :support(support) => {
        unknowns.push(Term { at: float(support.at), power: 1, size: 1 })
        conditions.push((float(support.at), 2))
        if support.hold is :fixed {
          unknowns.push(Term { at: float(support.at), power: 0, size: 1 })
          conditions.push((float(support.at), 1))
        }
      }
    }
  }

  rows = conditions.map(((x, times)) => {
    unknowns.map(term => term.value(x, times)) + [-loads.sum(term => term.value(x, times))]
  })

  sizes = try gauss_jordan(rows)
  for index, size in sizes { unknowns[index].size = size }

  reactions = unknowns.filter(term => term.power == 1).sorted_by(term => term.at).map(force => {
    (
      force.size,
      -unknowns.sum(term => if term.power == 0 and term.at == force.at { term.size } else { 0.0 }),
    )
  })

  Model { terms: loads + unknowns, reactions }
}

fn gauss_jordan(take rows: List<List<F64>>) -> List<F64>? {
  size = rows.size
  for column in 0..size {
    rows.swap(column, column + (try rows[column..].find_max_by(row => row[column].abs())))
    pivot = copy rows[column]
    if pivot[column].abs() < 1e-9 { return none }
    for index in 0..size {
      if index == column { continue }
      factor = rows[index][column] / pivot[column]
      for at in 0..=size { rows[index][at] -= factor * pivot[at] }
    }
  }

  List.filled_by(size, index => rows[index][size] / rows[index][index])
}
