// Shows by prices that a search for parts is hopeless, so that src/matching.stet can give it up.
// This only cuts off searches that would fail, so it never changes which items are found.
//
// src/allocation.stet has a cheaper shortcut, and says why both are needed.
import ./market { Bid, Market, Prices }
import ./stock { Stock }

// How far a search has got. These are the Matching's fields of the same names.
pub data Progress {
  stock: read Stock,
  demands: [List<Int>],
  is_allowed: [Bool],
  holders: [Int?],
  visited_in: [Int],
}

// Prices at which some needs cost too much. `items` has the outermost ones that could fetch
// anything.
data Shortage { prices: Prices, items: List<Int> }

pub type Shortages {
  known: List<Shortage> = [],  // Those that have been met so far, latest first.
  earlier_searches: Int = 0,   // How many searches came before this job.
  dead_ends: Int = 0,          // Since this job began, or the market was last asked.
  patience: Int,               // How many of those it takes to ask the market.
}

pub fn Shortages.new(demand_count: Int) -> Shortages {
  // Asking takes longer the more demands there are, and most searches end sooner without it.
  Shortages { patience: 2 * demand_count }
}

pub fn Shortages.begin_job(edit self, earlier_searches: Int) {
  (@earlier_searches, @dead_ends) = (earlier_searches, 0)
}

pub fn Shortages.count_dead_end(edit self) { @dead_ends += 1 }

// Whether a known shortage shows that no way of splitting the assemblies will do.
pub fn Shortages.rule_out(self, progress: Progress, contested: Int) -> Bool {
  // Prices at which the contested assembly fetches nothing are about some other shortage.
  @known.any(known => progress.fetched(known.prices, contested) > 0 and progress.suffers(known))
}

// Once there have been enough dead ends, this asks the market for a new shortage. It returns
// whether it found one, in which case no way of splitting the assemblies will do.
pub fn Shortages.look_for_another(edit self, progress: Progress) -> Bool {
  if @dead_ends < @patience { return false }
  @dead_ends = 0
  suspected = progress.suspected_shortage(@earlier_searches)
  if not progress.suffers(suspected) { return false }

  // The same things tend to run short again, for this job and for later ones.
  @known.insert(0, suspected)
  true
}

// Prices the demands that this job's searches have come across.
fn Progress.suspected_shortage(self, earlier_searches: Int) -> Shortage {
  needs =
    @holders.filter_map(holder => holder).filter(demand => @visited_in[demand] > earlier_searches)

  // Prices are whole numbers, so each need is worth enough for their rounding not to matter.
  bids = needs
    .group_by(demand => demand)
    .map((_, same) => Bid { needs: same, worth: 1e6 * F64(same.size) })
  prices = Market(@stock, @demands, item => @is_allowed[item]).estimate(bids).prices
  items = List.filled_by(@holders.size, item => item).filter(item => {
    @stock.items[item].assembly is none and prices.fetched(@stock, item, _ => true) > 0
  })

  Shortage { prices, items }
}

// Whether the needs that hold an item cost more than the allowed items fetch.
fn Progress.suffers(self, shortage: Shortage) -> Bool {
  var balance = 0
  for item in shortage.items {
    balance += @fetched(shortage.prices, item)
    for holder in @holders[item..@stock.items[item].end] {
      if holder is some(demand) { balance -= shortage.prices.cost(demand) }
    }
  }

  balance < 0
}

fn Progress.fetched(self, prices: Prices, item: Int) -> Int {
  prices.fetched(@stock, item, other => @is_allowed[other])
}
