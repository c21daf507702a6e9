// Puts a price on each demand, by working out what would be best if jobs, machines and parts
// could be divided. That's quick however many assemblies there are, since equal ones are counted
// together.
//
// The prices are only an estimate, but what's concluded from them is exact. Whatever they are, the
// needs that some items can meet never cost more than those items fetch.
import ./simplex { Program, Term }
import ./stock { Stock }

// Needs that are `worth` something if they're all met.
pub data Bid { needs: List<Int>, worth: F64 }

// An item fetches the price of the dearest demand that it fits. None is negative.
pub type Prices { of_demands: List<Int>, of_entries: List<Int> }

// This keeps sums of prices from overflowing.
const highest_price = 1 << 32

pub fn Prices.cost(self, demand: Int) -> Int { @of_demands[demand] }

// What an item fetches whole or in pieces, whichever is more. Only what's available counts.
pub fn Prices.fetched(self, stock: Stock, item: Int, is_available: fn(Int) -> Bool) -> Int {
  var in_pieces = 0, piece = item + 1
  while piece < stock.items[item].end {
    // allow(may-not-terminate): a piece ends inside its assembly, so this goes no deeper than that.
    in_pieces += @fetched(stock, piece, is_available)
    piece = stock.items[piece].end
  }

  max(in_pieces, if is_available(item) { @of_entries[stock.items[item].entry] } else { 0 })
}

// An available item and its available pieces, in the stock's order. Each has its catalog entry, and
// how many of the others it's inside.
type Shape = List<(Int, Int)>

// The items of one shape. `count` of them come free. For each of the others, `variables` has the
// one for how much of its donor is broken up.
data Lot { count: Size = 0, variables: List<Int> = [] }

// For each donor that has a cost, the number of the variable for how much of it is broken up.
type DonorVariables = Map<Int, Int>

pub type Market {
  stock: read Stock,
  demands: [List<Int>],
  is_available: List<Bool>,  // For each item.
}

// A demand that lists an item has to list every item of the same catalog entry.
pub fn Market.new(stock: Stock, demands: [List<Int>], is_available: fn(Int) -> Bool) -> Market {
  Market { stock, demands, is_available: List.filled_by(stock.items.size, is_available) }
}

// `prices` are in the bids' units. `fractions` has how much of each donor it pays to break up, from
// 0 to 1.
pub data Estimate { prices: Prices, fractions: Map<Int, F64> }

// Shares out the items for the greatest gain. A donor that's in `costs` only gives a fraction of
// its items for the same fraction of its cost.
pub fn Market.estimate(self, bids: [Bid], costs: Map<Int, F64> = Map()) -> Estimate {
  var program = Program(), variables = DonorVariables()
  for donor, cost in costs { variables[donor] = add_fraction(-cost, edit program) }

  // What each demand needs, less what it's given, can't be over 0.
  var balances = List.filled(@demands.size, List<Term>())
  for bid in bids {
    met = add_fraction(bid.worth, edit program)
    for demand in bid.needs { balances[demand].push(Term { variable: met, factor: 1.0 }) }
    @tie_to_donors(bid, met, variables, edit program)
  }

  takers = @takers(bids)
  for shape, lot in @lots(takers, variables) {
    add_lot(shape, lot, takers, edit program, edit balances)
  }

  for balance in balances { program.add_limit(balance, 0) }

  solution = program.solve()
  of_demands = solution.prices.last_items(balances.size)
    .map(price => price.round().to_int_clamped(0, highest_price))
  of_entries = takers.map(demands => demands.map(demand => of_demands[demand]).max() else 0)
  Estimate {
    prices: Prices { of_demands, of_entries },
    fractions: Map.of_pairs(variables.map((donor, variable) => (donor, solution.values[variable]))),
  }
}

// A quarter of a donor that has four cams would seem to give one job a whole cam. So to each bid, a
// donor is treated as having no more of them than that bid lacks.
fn Market.tie_to_donors(
  self,
  bid: Bid,
  met: Int,
  variables: DonorVariables,
  edit program: Program,
) {
  for demand, needs in bid.needs.group_by(demand => demand) {
    var lacking = needs.size, offered = Map<Int, Int>()
    for item in @demands[demand] {
      if not @is_available[item] { continue }
      if @variable_of(item, variables) is some(variable) {
        offered.increment(variable)
      } else {
        lacking -= 1
      }
    }

    if lacking <= 0 { continue }
    terms = offered.map((variable, count) => Term { variable, factor: -F64(min(count, lacking)) })
    program.add_limit(terms + [Term { variable: met, factor: F64(lacking) }], 0)
  }
}

// The variable for how much of this item's donor is broken up, or none if the item comes free.
fn Market.variable_of(self, item: Int, variables: DonorVariables) -> Int? {
  variables.get(try @stock.items[item].location.donor)
}

// Returns a new variable that runs from 0 to 1.
fn add_fraction(gain: F64, edit program: Program) -> Int {
  variable = program.add_variable(gain)
  program.add_limit([Term { variable, factor: 1.0 }], 1)
  variable
}

// For each catalog entry, the demands that it fits and that have a bid.
fn Market.takers(self, bids: [Bid]) -> List<List<Int>> {
  var takers = List.filled(@stock.by_entry.size, List<Int>())
  for demand in Set.of(bids.flat_map(bid => bid.needs)) {
    for item in @demands[demand] {
      edit demands = takers[@stock.items[item].entry]
      if demands.last() != demand { demands.push(demand) }
    }
  }

  takers
}

// How many there are of each shape. An assembly that can't go whole counts as its pieces.
fn Market.lots(self, takers: [List<Int>], variables: DonorVariables) -> Map<Shape, Lot> {
  var lots = Map<Shape, Lot>(), at = 0
  while at < @stock.items.size {
    item = @stock.items[at]
    if @is_available[at] and not takers[item.entry].is_empty() {
      var shape = Shape()
      @add_to_shape(at, 0, edit shape)
      edit lot = lots.get_or_insert(shape, Lot {})
      if @variable_of(at, variables) is some(variable) {
        lot.variables.push(variable)
      } else {
        lot.count += 1
      }

      at = item.end
    } else {
      at += 1
    }
  }

  lots
}

fn Market.add_to_shape(self, item: Int, depth: Int, edit shape: Shape) {
  if @is_available[item] { shape.push((@stock.items[item].entry, depth)) }
  var piece = item + 1
  while piece < @stock.items[item].end {
    @add_to_shape(piece, depth + Int(@is_available[item]), edit shape)
    piece = @stock.items[piece].end
  }
}

// Lets each item in a shape be given to its takers. A smallest piece is used up if it's given, or
// anything around it is, and there's only one in each item of the lot.
fn add_lot(
  shape: Shape,
  lot: Lot,
  takers: [List<Int>],
  edit program: Program,
  edit balances: [List<Term>],
) {
  bought = lot.variables.map(variable => Term { variable, factor: -1.0 })
  var uses_by_depth = List<List<Term>>()
  for at, (entry, depth) in shape {
    uses_by_depth.truncate(depth)
    uses_by_depth.push(takers[entry].map(demand => {
      variable = program.add_variable(0.0)
      balances[demand].push(Term { variable, factor: -1.0 })
      Term { variable, factor: 1.0 }
    }))

    has_pieces = shape.get(at + 1) is some((_, next_depth)) and next_depth > depth
    if not has_pieces {
      program.add_limit(uses_by_depth.flat_map(uses => uses) + copy bought, lot.count)
    }
  }
}
