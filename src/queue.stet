// The order in which repairs get parts, and which of them a given set of donors can finish.
import graph { UnionFind }
import ./allocation { Allocation, Demands }
import ./market { Bid }
import ./stock { Stock }
import ./workshop { Euros, Repair, Workshop }

// What finishing a repair is worth: its price, and its promise if it has one.
pub fn worth(repair: Repair) -> Euros {
  if repair.promise is some(promise) { repair.price + promise.worth } else { repair.price }
}

// The repairs' positions, first served first. Warranty jobs lead. Within each group the job that's
// worth more goes first, then the one that was promised sooner, then the one entered first.
pub fn serving_order(repairs: [Repair]) -> List<Int> {
  claim every i in 0..result.size {
    every j in i..result.size {
      repairs[result[i]].warranty or not repairs[result[j]].warranty
    }
  }

  claim result.size == repairs.size
  claim every at in 0..repairs.size { result.has(at) }

  ranked = List.filled_by(repairs.size, at => at).sorted_by(at => urgency(repairs[at]))
  ranked.filter(at => repairs[at].warranty) + ranked.filter(at => not repairs[at].warranty)
}

// Lower is more urgent.
fn urgency(repair: Repair) -> (Euros, Bool, Int, Int, Int) {
  due = repair.promise?.due else return (-worth(repair), true, 0, 0, 0)
  (-worth(repair), false, due.year, due.month, due.day)
}

// `repair` is a position in the workshop's repairs, and `needs` has a demand for each of its needs.
pub data Job { repair: Int, warranty: Bool, worth: Euros, needs: List<Int> }

// What the job offers in the market, in cents.
pub fn Job.bid(self) -> Bid { Bid { needs: @needs, worth: F64(@worth.units) } }

pub type Queue {
  pub readonly stock: Stock,
  pub readonly demands: Demands,
  pub readonly jobs: List<Job>,
}

// The workshop has to be valid.
pub fn Queue.new(workshop: Workshop) -> Queue {
  queue_of(workshop, serving_order(workshop.repairs))
}

// The queue as it would be with no paying jobs. Its jobs are the first ones of the whole queue.
pub fn Queue.warranty_only(workshop: Workshop) -> Queue {
  queue_of(workshop, serving_order(workshop.repairs).filter(at => workshop.repairs[at].warranty))
}

fn queue_of(workshop: Workshop, order: [Int]) -> Queue {
  stock = Stock(workshop)
  var demands = Map<List<Int>, Int>()
  jobs = order.map(at => {
    repair = workshop.repairs[at]
    needs = repair.needs.map(kind => {
      next = demands.size
      demands.get_or_insert(stock.fitting(workshop.catalog, kind, repair), next)
    })

    Job { repair: at, warranty: repair.warranty, worth: worth(repair), needs }
  })

  Queue { demands: Demands(stock, workshop.catalog, demands.keys()), stock, jobs }
}

// Goes down the jobs, and finishes each one that can be finished along with those before it.
// Returns whether each was.
pub fn Queue.finishes(self, kept_whole: Set<Int>) -> List<Bool> {
  var allocation = Allocation(@stock, @demands, kept_whole)
  @jobs.map(job => allocation.add(job.needs))
}

// What the jobs that are finished are worth together.
pub fn Queue.worth_of(self, finished: [Bool]) -> Euros {
  var total: Euros = 0
  for at, job in @jobs {
    if finished[at] { total += job.worth }
  }

  total
}

// Whether a job could be finished if it had every spare and every donor to itself.
pub fn Queue.is_possible(self, needs: [Int]) -> Bool {
  var allocation = Allocation(@stock, @demands, Set())
  allocation.add(needs)
}

// Splits these donors into clusters that no job or part links. So keeping some of one cluster whole
// makes no difference to what's gained by keeping some of another.
pub fn Queue.clusters(self, donors: [Int]) -> List<List<Int>> {
  // The items are numbered first, then the demands, and then the donors.
  first_demand = @stock.items.size
  first_donor = first_demand + @demands.fitting.size
  given = Set.of(donors)
  var links = UnionFind()
  for at, item in @stock.items {
    if item.assembly is some(outer) { _ = links.union(at, outer) }
    if item.donor_among(given) is some(donor) { _ = links.union(at, first_donor + donor) }
  }

  for job in @jobs {
    if not @is_possible(job.needs) { continue }
    for demand in job.needs {
      _ = links.union(first_demand + demand, first_demand + job.needs[0])
      for item in @demands.fitting[demand] { _ = links.union(first_demand + demand, item) }
    }
  }

  donors.group_by(donor => links.find(first_donor + donor)).values()
}

// Finishes the same jobs as `finishes`. Returns the items for each job in the order of its needs,
// or none if it has to wait.
pub fn Queue.serve(self, kept_whole: Set<Int>) -> List<List<Int>?> {
  var allocation = Allocation(@stock, @demands, kept_whole)
  is_finished = @jobs.map(job => allocation.add(job.needs))
  var held = allocation.best_items()
  List.filled_by(@jobs.size, at => {
    if not is_finished[at] { return none }
    @jobs[at].needs.map(demand => held[demand].pop() else panic("a finished job's needs are met"))
  })
}
