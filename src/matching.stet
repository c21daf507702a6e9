// Gives each need an item of its own, and never uses both an assembly and one of its pieces.
//
// A *demand* is a list of the items that fit. Needs that the same items fit share one demand, and
// hold one item each. An item that's held may later be swapped for another, to make room.
import ./market { Bid, Market, Prices }
import ./stock { Stock }

pub type Matching {
  stock: read Stock,
  demands: [List<Int>],
  is_withheld: List<Bool>,           // For each item, whether its donor is kept whole.
  pub readonly holders: List<Int?>,  // For each item, the demand that holds it.
  is_banned: List<Bool>,             // For each item, whether the search has ruled it out.
  changes: List<(Int, Int?)> = [],   // Each item that changed hands and who had it, for undoing.
  visited_in: List<Int>,             // For each demand, the last search that visited it.
  search: Int = 0,
  earlier_searches: Int = 0,       // How many of those came before this job.
  shortages: List<Shortage> = [],  // Those that have been met so far, latest first.
  dead_ends: Int = 0,              // Since this job began, or the market was last asked.
  patience: Int,                   // How many of those it takes to ask the market.
}

// Prices at which some needs cost too much. `items` has the outermost ones that could fetch
// anything.
data Shortage { prices: Prices, items: List<Int> }

// A demand that lists an item has to list every item of the same catalog entry, best first.
pub fn Matching.new(stock: Stock, demands: [List<Int>]) -> Matching {
  var is_banned = List.filled(stock.items.size, true)
  for items in demands {
    for item in items { is_banned[item] = false }
  }

  holders: List<Int?> = List.filled(stock.items.size, none)
  Matching {
    stock,
    demands,
    is_withheld: List.filled(stock.items.size, false),
    holders,
    is_banned,
    visited_in: List.filled(demands.size, 0),
    // Asking takes longer the more demands there are, and most searches end sooner without it.
    patience: 2 * demands.size,
  }
}

// Finds one more item for each of these demands, if there's any way to. Otherwise it changes
// nothing.
pub fn Matching.add(edit self, needs: [Int]) -> Bool {
  mark = @mark()
  (@earlier_searches, @dead_ends) = (@search, 0)
  if needs.all(demand => @settle([demand])) { return true }
  @undo_to(mark)
  false
}

// A point that `undo_to` can go back to, until the next `commit`.
pub fn Matching.mark(self) -> Int { @changes.size }

pub fn Matching.commit(edit self) { @changes.clear() }

// The donors of the items that were taken or changed hands since the last `commit`.
pub fn Matching.donors_used(self) -> Set<Int> {
  taken = @changes.map(((item, _)) => item).filter(item => @holders[item] is not none)
  Set.of(taken.filter_map(item => @stock.items[item].location.donor))
}

// Nothing may be taken from these donors from now on. None of their items may be held.
pub fn Matching.keep_whole(edit self, donors: Set<Int>) {
  @is_withheld = @stock.items.map(item => item.location.donor is some(donor) and donors.has(donor))
}

// A need can be left with a worse item than it has to have, after making room or once another need
// has spoiled an assembly. This trades held items for free ones of a lower rank, directly or
// through other needs, until no such trade is left. Each trade lowers the total rank, so it ends.
pub fn Matching.prefer_better_items(edit self) {
  loop {
    var has_traded = false
    for item in 0..@holders.size {
      if @holders[item] is some(demand) and @trade_up(item, demand) { has_traded = true }
    }

    if not has_traded { return }
  }
}

fn Matching.trade_up(edit self, item: Int, demand: Int) -> Bool {
  @commit()
  @hand_over(item, none)
  spoiled = @spoiled_assemblies()
  rank = @stock.rank(item, spoiled)
  bans = List.filled_by(@holders.size, other => {
    @holders[other] is none and (@stock.rank(other, spoiled) >= rank or @overlaps(other))
  })

  // A path takes just one new item, so it can't bring in two that overlap each other.
  usual_bans = replace(edit @is_banned, bans)
  has_traded = @place(demand)
  @is_banned = usual_bans
  if not has_traded { @undo_to(0) }
  has_traded
}

// The assemblies that have a held item inside, at any depth.
fn Matching.spoiled_assemblies(self) -> Set<Int> {
  var spoiled = Set<Int>()
  for item, holder in @holders {
    if holder is none { continue }
    var inner = item
    while @stock.items[inner].assembly is some(outer) and spoiled.add(outer) { inner = outer }
  }

  spoiled
}

// Places these demands as if items couldn't overlap, and then resolves any overlap by trying its
// assembly both whole and in pieces. If that fails, the caller has to undo the changes.
fn Matching.settle(edit self, unplaced: [Int]) -> Bool {
  if not unplaced.all(demand => @place(demand)) { return false }
  assembly = @contested_assembly() else return true
  if @is_hopeless(assembly) { return false }
  rivals = @rivals(assembly)
  fuller = rivals.filter(other => @covers(other, assembly))
  barer = rivals.filter(other => @covers(assembly, other) and not fuller.has(other))

  // Splitting an assembly yields all that splitting a barer one does. So if this one stays whole,
  // the barer ones can too. If it can't, then nor can one that's as full, and those are all split
  // at once. So n equal assemblies take n tries where they'd have taken 2^n.
  @settle_without((barer + [assembly]).flat_map(whole => @pieces_of(whole)))
    or @settle_without(fuller)
}

fn Matching.pieces_of(self, assembly: Int) -> List<Int> {
  List.filled_by(@stock.items[assembly].end - assembly - 1, at => assembly + 1 + at)
}

fn Matching.settle_without(edit self, items: [Int]) -> Bool {
  mark = @mark()
  newly_banned = items.filter(item => not @is_banned[item])
  var evicted = List<Int>()
  for item in newly_banned {
    @is_banned[item] = true
    if @holders[item] is some(demand) {
      evicted.push(demand)
      @hand_over(item, none)
    }
  }

  is_settled = @settle(evicted)
  for item in newly_banned { @is_banned[item] = false }
  if not is_settled {
    @undo_to(mark)
    @dead_ends += 1
  }

  is_settled
}

// Whether there are prices that show that no way of splitting the assemblies will do. This only
// cuts off searches that would fail, so it never changes which items are found.
fn Matching.is_hopeless(edit self, assembly: Int) -> Bool {
  // Prices at which the contested assembly fetches nothing are about some other shortage.
  if @shortages.any(known => @fetched(known.prices, assembly) > 0 and @suffers(known)) {
    return true
  }

  if @dead_ends < @patience { return false }
  @dead_ends = 0
  suspected = @suspected_shortage()
  if not @suffers(suspected) { return false }

  // The same things tend to run short again, for this job and for later ones.
  @shortages.insert(0, suspected)
  true
}

// Prices the demands that this job's search has come across.
fn Matching.suspected_shortage(self) -> Shortage {
  needs =
    @holders.filter_map(holder => holder).filter(demand => @visited_in[demand] > @earlier_searches)

  // Prices are whole numbers, so each need is worth enough for their rounding not to matter.
  bids = needs
    .group_by(demand => demand)
    .map((_, same) => Bid { needs: same, worth: 1e6 * F64(same.size) })
  prices = Market(@stock, @demands, item => @is_allowed(item)).estimate(bids).prices
  items = List.filled_by(@holders.size, item => item).filter(item => {
    @stock.items[item].assembly is none and prices.fetched(@stock, item, _ => true) > 0
  })

  Shortage { prices, items }
}

// Whether the needs that hold an item cost more than the allowed items fetch.
fn Matching.suffers(self, shortage: Shortage) -> Bool {
  var balance = 0
  for item in shortage.items {
    balance += @fetched(shortage.prices, item)
    for holder in @holders[item..@stock.items[item].end] {
      if holder is some(demand) { balance -= shortage.prices.cost(demand) }
    }
  }

  balance < 0
}

fn Matching.fetched(self, prices: Prices, item: Int) -> Int {
  prices.fetched(@stock, item, other => @is_allowed(other))
}

fn Matching.place(edit self, demand: Int) -> Bool {
  @search += 1
  @augment(demand)
}

// Takes a free item, or else one whose holder can move to another: an augmenting path.
fn Matching.augment(edit self, demand: Int) -> Bool {
  if @visited_in[demand] == @search { return false }
  @visited_in[demand] = @search
  items = @demands[demand]
  found = items.find_where(item => @is_allowed(item) and @is_free(item))
    else items.find_where(item => @is_allowed(item) and @vacate(item))
  @hand_over(items[found else return false], demand)
  true
}

fn Matching.vacate(edit self, item: Int) -> Bool {
  holder = @holders[item] else return true
  @augment(holder)
}

fn Matching.is_allowed(self, item: Int) -> Bool { not @is_withheld[item] and not @is_banned[item] }

fn Matching.is_free(self, item: Int) -> Bool { @holders[item] is none and not @overlaps(item) }

// Whether one of this item's pieces is held, or an assembly that it's in.
fn Matching.overlaps(self, item: Int) -> Bool {
  var inner = item
  while @stock.items[inner].assembly is some(outer) {
    if @holders[outer] is not none { return true }
    inner = outer
  }

  @holders[item + 1..@stock.items[item].end].any(holder => holder is not none)
}

// The outermost assembly that's still allowed around two held items that overlap. There were none
// before this job, so one of the two has changed hands.
fn Matching.contested_assembly(self) -> Int? {
  (item, _) = try @changes.last_where(((item, _)) => @holders[item] is not none and @overlaps(item))
  @outermost_allowed(item)
}

fn Matching.outermost_allowed(self, item: Int) -> Int {
  var outermost = item, inner = item
  while @stock.items[inner].assembly is some(outer) {
    if @is_allowed(outer) { outermost = outer }
    inner = outer
  }

  outermost
}

// The items that could be used whole in this one's place, including itself. They don't overlap.
fn Matching.rivals(self, assembly: Int) -> List<Int> {
  @stock.by_entry[@stock.items[assembly].entry].filter(other => {
    @is_allowed(other) and @outermost_allowed(other) == other
  })
}

// Whether `item` can supply whatever `other` can, whole or in pieces. Pieces are sorted by number,
// so one pass pairs them up. It may miss a pairing, which only costs time.
fn Matching.covers(self, item: Int, other: Int) -> Bool {
  items = @stock.items
  if items[item].entry != items[other].entry { return false }
  if @is_allowed(other) and not @is_allowed(item) { return false }
  var offered = item + 1, wanted = other + 1
  while offered < items[item].end and wanted < items[other].end {
    if @covers(offered, wanted) { wanted = items[wanted].end }
    offered = items[offered].end
  }

  wanted == items[other].end
}

fn Matching.hand_over(edit self, item: Int, holder: Int?) {
  @changes.push((item, @holders[item]))
  @holders[item] = holder
}

pub fn Matching.undo_to(edit self, mark: Int) {
  for (item, holder) in reverse @changes[mark..] { @holders[item] = holder }
  @changes.truncate(mark)
}
