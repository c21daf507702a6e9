// Solves a linear program by the simplex method. It works in floats, so its answer is only advice,
// which has to be checked before anything relies on it.

// Smaller numbers than this may just be rounding errors.
const tolerance = 1e-7

pub data Term { variable: Int, factor: F64 }

// The terms can't add up to more than `most`. They're sorted by variable.
data Limit { terms: List<Term>, most: F64 }

// No variable may be negative.
pub type Program { gains: List<F64> = [], limits: List<Limit> = [] }

// `values` has one for each variable, and `prices` has what one more unit of each limit would gain.
pub data Solution { values: List<F64>, prices: List<F64> }

pub fn Program.new() -> Program { Program {} }

// Returns the new variable, each unit of which gains this much.
pub fn Program.add_variable(edit self, gain: F64) -> Int {
  @gains.push(gain)
  @gains.size - 1
}

// A variable may be in several of the terms.
pub fn Program.add_limit(edit self, terms: [Term], most: Size) {
  var merged = List<Term>()
  for term in terms.sorted_by(term => term.variable) {
    if edit merged.last() is some(last) and last.variable == term.variable {
      last.factor += term.factor
    } else {
      merged.push(term)
    }
  }

  // Limits that are reached at once can send the method round in circles. So each is loosened a
  // little, and by a different amount.
  loosening = tolerance * (2.0 + F64(@limits.size).sin())
  @limits.push(Limit { terms: merged, most: F64(most) + loosening })
}

// Finds the values that gain the most. The limits have to keep that finite.
pub fn Program.solve(take self) -> Solution {
  (width, height) = (@gains.size, @limits.size)

  // What's left of each limit is a variable too, numbered after the others. The variables in the
  // columns are 0, and each row has the value of another in its `most`.
  var in_column = List.filled_by(width, at => at), in_row = List.filled_by(height, at => width + at)

  // It takes far fewer steps than this, unless rounding errors keep it from settling.
  for _ in 0..20 * (width + height) {
    column = @gains.find_max_by(gain => gain) else break
    if @gains[column] < tolerance { break }
    row = @raise(column) else break
    swap(edit in_column[column], edit in_row[row])
  }

  var values = List.filled(width, 0.0), prices = List.filled(height, 0.0)
  for row, variable in in_row {
    if variable < width { values[variable] = @limits[row].most }
  }

  for column, variable in in_column {
    if variable >= width { prices[variable - width] = -@gains[column] }
  }

  Solution { values, prices }
}

// Raises a column's variable until a row stops it, and rewrites the program as if the two had
// changed places: a pivot. Returns that row.
fn Program.raise(edit self, column: Int) -> Int? {
  var factors = List<(Int, F64)>()
  for at, limit in @limits {
    if limit.factor_of(column) is some(factor) { factors.push((at, factor)) }
  }

  (row, divisor) = try factors
    .filter(((_, factor)) => factor > tolerance)
    .min_by(((at, factor)) => @limits[at].most / factor)

  terms = @limits[row].terms.map(term => {
    Term { ..term, factor: (if term.variable == column { 1.0 } else { term.factor }) / divisor }
  })

  pivot = Limit { terms, most: @limits[row].most / divisor }
  for (at, factor) in factors {
    if at != row { @limits[at] = @limits[at].substituted(column, factor, pivot) }
  }

  gain = replace(edit @gains[column], 0.0)
  for term in pivot.terms { @gains[term.variable] -= gain * term.factor }
  @limits[row] = pivot
  row
}

fn Limit.factor_of(self, column: Int) -> F64? {
  term = try @terms.get(@terms.partition_point(term => term.variable < column))
  if term.variable == column { term.factor } else { none }
}

// This limit without its term in `column`, and less `factor` times the pivot.
fn Limit.substituted(self, column: Int, factor: F64, pivot: Limit) -> Limit {
  var terms = List<Term>(), at = 0
  terms.reserve(@terms.size + pivot.terms.size)
  for other in pivot.terms {
    var sum = -factor * other.factor
    while @terms.get(at) is some(own) and own.variable <= other.variable {
      if own.variable < other.variable {
        terms.push(own)
      } else if own.variable != column {
        sum += own.factor
      }

      at += 1
    }

    // Dropping what has canceled out keeps the rows short.
    if sum.abs() > tolerance / 1e4 { terms.push(Term { ..other, factor: sum }) }
  }

  terms.extend(@terms[at..])
  Limit { terms, most: @most - factor * pivot.most }
}
