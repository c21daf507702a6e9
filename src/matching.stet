// Gives each need an item of its own, and never uses both an assembly and one of its pieces.
//
// A *demand* is a list of the items that fit. Needs that the same items fit share one demand, and
// hold one item each. An item that's held may later be swapped for another, to make room.
import ./shortage { Progress, Shortages }
import ./stock { Stock }

pub type Matching {
  stock: read Stock,
  demands: [List<Int>],
  is_wanted: List<Bool>,  // For each item, whether any demand lists it.
  // For each item, whether it may be taken. It has to be wanted, its donor can't be kept whole, and
  // `settle_without` can't be doing without it.
  is_allowed: List<Bool>,
  pub readonly holders: List<Int?>,  // For each item, the demand that holds it.
  changes: List<(Int, Int?)> = [],   // Each item that changed hands and who had it, for undoing.
  visited_in: List<Int>,             // For each demand, the last search that visited it.
  search: Int = 0,
  shortages: Shortages,  // These only save time.
}

// A demand that lists an item has to list every item of the same catalog entry, best first.
pub fn Matching.new(stock: Stock, demands: [List<Int>]) -> Matching {
  var is_wanted = List.filled(stock.items.size, false)
  for items in demands {
    for item in items { is_wanted[item] = true }
  }

  holders: List<Int?> = List.filled(stock.items.size, none)
  Matching {
    stock,
    demands,
    is_wanted,
    is_allowed: is_wanted,
    holders,
    visited_in: List.filled(demands.size, 0),
    shortages: Shortages(demands.size),
  }
}

// Finds one more item for each of these demands, if there's any way to. Otherwise it changes
// nothing.
pub fn Matching.add(edit self, needs: [Int]) -> Bool {
  mark = @mark()
  @shortages.begin_job(@search)
  if needs.all(demand => @settle([demand])) { return true }
  @undo_to(mark)
  false
}

// A point that `undo_to` can go back to, until the next `commit`.
pub fn Matching.mark(self) -> Int { @changes.size }

pub fn Matching.commit(edit self) { @changes.clear() }

// The donors of the items that were taken or changed hands since the last `commit`.
pub fn Matching.donors_used(self) -> Set<Int> {
  taken = @changes.map(((item, _)) => item).filter(item => @holders[item] is not none)
  Set.of(taken.filter_map(item => @stock.items[item].location.donor))
}

// Nothing may be taken from these donors from now on. None of their items may be held.
pub fn Matching.keep_whole(edit self, donors: Set<Int>) {
  @is_allowed = copy @is_wanted
  for at, item in @stock.items {
    if item.is_from(donors) { @is_allowed[at] = false }
  }
}

// A need can be left with a worse item than it has to have, after making room or once another need
// has spoiled an assembly. This trades held items for free ones of a lower rank, directly or
// through other needs, until no such trade is left. Each trade lowers the total rank, so it ends.
pub fn Matching.prefer_better_items(edit self) {
  loop {
    var has_traded = false
    for item in 0..@holders.size {
      if @holders[item] is some(demand) and @trade_up(item, demand) { has_traded = true }
    }

    if not has_traded { return }
  }
}

fn Matching.trade_up(edit self, item: Int, demand: Int) -> Bool {
  @commit()
  @hand_over(item, none)
  spoiled = @spoiled_assemblies()
  rank = @stock.rank(item, spoiled)

  // A path may pass through any held item, but has to end at a free one that's better. It takes
  // just that one new item, so it can't bring in two that overlap each other.
  is_acceptable = List.filled_by(@holders.size, other => {
    @holders[other] is not none or (@stock.rank(other, spoiled) < rank and not @overlaps(other))
  })

  has_traded = @place(demand, other => is_acceptable[other])
  if not has_traded { @undo_to(0) }
  has_traded
}

// The assemblies that have a held item inside, at any depth.
fn Matching.spoiled_assemblies(self) -> Set<Int> {
  var spoiled = Set<Int>()
  for item, holder in @holders {
    if holder is none { continue }
    var inner = item
    while @stock.items[inner].assembly is some(outer) and spoiled.add(outer) { inner = outer }
  }

  spoiled
}

// Places these demands as if items couldn't overlap, and then resolves any overlap by trying its
// assembly both whole and in pieces. If that fails, the caller has to undo the changes.
fn Matching.settle(edit self, unplaced: [Int]) -> Bool {
  if not unplaced.all(demand => @place(demand, _ => true)) { return false }
  assembly = @contested_assembly() else return true
  if @try_cutting_short(assembly) { return false }
  rivals = @rivals(assembly)
  fuller = rivals.filter(other => @covers(other, assembly))
  barer = rivals.filter(other => @covers(assembly, other) and not fuller.has(other))

  // Splitting an assembly yields all that splitting a barer one does. So if this one stays whole,
  // the barer ones can too. If it can't, then nor can one that's as full, and those are all split
  // at once. So n equal assemblies take n tries where they'd have taken 2^n.
  @settle_without((barer + [assembly]).flat_map(whole => @pieces_of(whole)))
    or @settle_without(fuller)
}

fn Matching.pieces_of(self, assembly: Int) -> List<Int> {
  List.filled_by(@stock.items[assembly].end - assembly - 1, at => assembly + 1 + at)
}

fn Matching.settle_without(edit self, items: [Int]) -> Bool {
  mark = @mark()
  banned = items.filter(item => @is_allowed[item])
  var evicted = List<Int>()
  for item in banned {
    @is_allowed[item] = false
    if @holders[item] is some(demand) {
      evicted.push(demand)
      @hand_over(item, none)
    }
  }

  is_settled = @settle(evicted)
  for item in banned { @is_allowed[item] = true }
  if not is_settled {
    @undo_to(mark)
    @shortages.count_dead_end()
  }

  is_settled
}

// Tries the known shortages, and then looks for another. Returns whether one of them shows that the
// search can't succeed from here.
fn Matching.try_cutting_short(edit self, contested: Int) -> Bool {
  progress = Progress {
    stock: @stock,
    demands: @demands,
    is_allowed: @is_allowed,
    holders: @holders,
    visited_in: @visited_in,
  }

  @shortages.rule_out(progress, contested) or @shortages.look_for_another(progress)
}

// Finds the demand one more item. Only items that are allowed and acceptable change hands.
fn Matching.place(edit self, demand: Int, is_acceptable: fn(Int) -> Bool) -> Bool {
  @search += 1
  @augment(demand, is_acceptable)
}

// Takes a free item, or else one whose holder can move to another: an augmenting path.
fn Matching.augment(edit self, demand: Int, is_acceptable: fn(Int) -> Bool) -> Bool {
  if @visited_in[demand] == @search { return false }
  @visited_in[demand] = @search
  items = @demands[demand]
  found = items.find_where(item => @is_allowed[item] and is_acceptable(item) and @is_free(item))
    else items.find_where(item => {
      // allow(may-not-terminate): a search visits each demand just once.
      @is_allowed[item] and is_acceptable(item) and @vacate(item, is_acceptable)
    })

  @hand_over(items[found else return false], demand)
  true
}

fn Matching.vacate(edit self, item: Int, is_acceptable: fn(Int) -> Bool) -> Bool {
  holder = @holders[item] else return true
  @augment(holder, is_acceptable)
}

fn Matching.is_free(self, item: Int) -> Bool { @holders[item] is none and not @overlaps(item) }

// Whether one of this item's pieces is held, or an assembly that it's in.
fn Matching.overlaps(self, item: Int) -> Bool {
  var inner = item
  while @stock.items[inner].assembly is some(outer) {
    if @holders[outer] is not none { return true }
    inner = outer
  }

  @holders[item + 1..@stock.items[item].end].any(holder => holder is not none)
}

// The outermost assembly that's still allowed around two held items that overlap. There were none
// before this job, so one of the two has changed hands.
fn Matching.contested_assembly(self) -> Int? {
  (item, _) = try @changes.last_where(((item, _)) => @holders[item] is not none and @overlaps(item))
  @outermost_allowed(item)
}

fn Matching.outermost_allowed(self, item: Int) -> Int {
  var outermost = item, inner = item
  while @stock.items[inner].assembly is some(outer) {
    if @is_allowed[outer] { outermost = outer }
    inner = outer
  }

  outermost
}

// The items that could be used whole in this one's place, including itself. They don't overlap.
fn Matching.rivals(self, assembly: Int) -> List<Int> {
  @stock.by_entry[@stock.items[assembly].entry].filter(other => {
    @is_allowed[other] and @outermost_allowed(other) == other
  })
}

// Whether `item` can supply whatever `other` can, whole or in pieces. Pieces are sorted by number,
// so one pass pairs them up. It may miss a pairing, which only costs time.
fn Matching.covers(self, item: Int, other: Int) -> Bool {
  items = @stock.items
  if items[item].entry != items[other].entry { return false }
  if @is_allowed[other] and not @is_allowed[item] { return false }
  var offered = item + 1, wanted = other + 1
  while offered < items[item].end and wanted < items[other].end {
    if @covers(offered, wanted) { wanted = items[wanted].end }
    offered = items[offered].end
  }

  wanted == items[other].end
}

fn Matching.hand_over(edit self, item: Int, holder: Int?) {
  @changes.push((item, @holders[item]))
  @holders[item] = holder
}

pub fn Matching.undo_to(edit self, mark: Int) {
  for (item, holder) in reverse @changes[mark..] { @holders[item] = holder }
  @changes.truncate(mark)
}
