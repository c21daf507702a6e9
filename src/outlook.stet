// What the market says about breaking up complete donors. Its amounts are in cents.
import ./market { Market }
import ./queue { Job, Queue }
import ./workshop { Donor, Euros }

// The most that each choice of donors could gain, which is quick to add up.
//
// Suppose that each finished job paid for its parts at the market's prices. The jobs would keep no
// more than what each is worth above its parts, and the parts would earn no more than they fetch.
pub type Outlook {
  base: i128,           // What the jobs could keep, and what the other sources' parts fetch.
  profits: List<i128>,  // For each candidate, what its parts fetch less its resale value.
}

// `jobs` has to include each one that could be finished.
pub fn Outlook.new(queue: Queue, jobs: [Job], donors: [Donor], candidates: [Int]) -> Outlook {
  // With fewer choices than jobs, it's quicker to try them all. No bids make every price 0.
  bids = if candidates.size < u64(jobs.size).bit_width() { [] } else { jobs.map(job => job.bid()) }
  costs = Map.of(candidates, donor => (donor, F64(donors[donor].resale.units)))
  prices = Market(queue.stock, queue.demands.fitting, _ => true).estimate(bids, costs).prices

  var base: i128 = 0, profits = donors.map(donor => -i128(donor.resale.units))
  for job in jobs {
    base += max(job.worth.units - job.needs.sum(need => prices.cost(need)), 0)
  }

  optional = Set.of(candidates)
  for at, item in queue.stock.items {
    if item.assembly is not none { continue }
    fetched = prices.fetched(queue.stock, at, _ => true)
    if item.donor_among(optional) is some(donor) {
      profits[donor] += fetched
    } else {
      base += fetched
    }
  }

  Outlook { base, profits }
}

// If this is false, then breaking up `chosen` with any of `rest` gains less than `gain`.
pub fn Outlook.could_reach(self, gain: Euros, chosen: [Int], rest: [Int]) -> Bool {
  @base + chosen.sum(donor => @profits[donor]) + rest.sum(donor => max(@profits[donor], 0))
    >= gain.units
}
