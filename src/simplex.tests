import random

test "a program with nothing to gain leaves everything at 0" {
  var program = Program()
  expect program.solve() == Solution { values: [], prices: [] }
  program.add_limit([Term { variable: program.add_variable(-1.0), factor: 1.0 }], 5)
  expect program.solve() == Solution { values: [0.0], prices: [0.0] }
}

// If the values keep the limits, the prices cover each gain and the totals agree, then no other
// values gain more.
test "the prices show that the values are the best" {
  var rng = random.new(each(0..500)), program = Program()
  gains = List.filled_by(rng.between(1, 12), _ => F64(rng.between(-5, 9)))
  var limits = gains.map(gain => {
    (List.filled(1, Term { variable: program.add_variable(gain), factor: 1.0 }), rng.below(4))
  })

  // Many of these are reached at once, and some repeat a variable.
  for _ in 0..rng.below(12) {
    terms = List.filled_by(rng.below(6), _ => {
      Term { variable: rng.below(gains.size), factor: F64(rng.between(-2, 3)) }
    })

    limits.push((terms, rng.below(3)))
  }

  for (terms, most) in limits { program.add_limit(terms, most) }
  Solution { values, prices } = program.solve()
  expect (values + prices).all(number => number > -0.001)

  var covered = List.filled(gains.size, 0.0), paid = 0.0, gained = 0.0
  for at, (terms, most) in limits {
    expect terms.sum(term => term.factor * values[term.variable]) < F64(most) + 0.001
    for term in terms { covered[term.variable] += term.factor * prices[at] }
    paid += F64(most) * prices[at]
  }

  for variable, gain in gains {
    expect covered[variable] > gain - 0.001
    gained += gain * values[variable]
  }

  expect (gained - paid).abs() < 0.001
}
