// Chooses the complete donors to break up, for the greatest gain: what the finished repairs are
// worth, less what those machines would have sold for. A choice only counts if it finishes the
// assured warranty jobs (rule 5), and each of its machines is justified (rule 6).
part breakup/search, breakup/exhaustive, breakup/climb, breakup/sparing

import ./market { Bid, Market }
import ./outlook { Outlook }
import ./queue { Queue }
import ./waiting
import ./workshop { Donor, Euros, Workshop }

// Among this many machines, it's quick enough to try every set of them. That makes it the default
// for `exhaustive_up_to`, and also the largest cluster in which every group is tried for a loss. A
// caller's own `exhaustive_up_to` only replaces the first of those.
pub const few_machines = 14

// `kept_whole` is the complete donors that aren't touched. `is_exhaustive` is false if a better
// choice may have been missed.
pub data Decision { broken_up: List<Int>, kept_whole: Set<Int>, is_exhaustive: Bool }

// It tries every combination if at most `exhaustive_up_to` complete donors have a part that's
// wanted. With more, it improves its choice one step at a time.
// The queue has to be the workshop's.
pub fn choose(workshop: Workshop, queue: Queue, exhaustive_up_to: Int) -> Decision {
  claim identical(result.kept_whole, kept_whole(workshop.donors, result.broken_up))
  claim keeps_assured(
    queue,
    workshop.donors,
    result.broken_up,
    plan_warranty_jobs(workshop, exhaustive_up_to).finished,
  )

  // With no paying jobs, the plan for the warranty jobs really is the one that's chosen.
  claim if queue.jobs.all(job => job.warranty) {
    result.broken_up == plan_warranty_jobs(workshop, exhaustive_up_to).broken_up
  }

  claim every donor in result.broken_up {
    is_justified(queue, workshop.donors, result.broken_up, donor)
  }

  // The warranty jobs are planned alone first. Otherwise it could pay to keep a cheap machine whole
  // just so that a warranty job stays unfinished, and leaves its other parts to a paying job.
  alone = plan_warranty_jobs(workshop, exhaustive_up_to)
  search = Search(queue, workshop.donors, alone.finished)

  // With no paying jobs, that plan has to stand. Another search step by step could finish more
  // warranty jobs, and those would then wait as soon as a paying job came in.
  var chosen = search.evaluate(alone.broken_up) else panic("these donors finished the assured jobs")
  if search.unjustified_donor(chosen) is not none {
    panic("the warranty jobs justified these donors")
  }

  if queue.jobs.any(job => not job.warranty) { chosen = search.best_from(chosen, exhaustive_up_to) }
  Decision {
    broken_up: chosen.broken_up,
    kept_whole: kept_whole(workshop.donors, chosen.broken_up),
    is_exhaustive: search.candidates.size <= exhaustive_up_to,
  }
}

spec fn finishes(queue: Queue, donors: [Donor], broken_up: [Int], job: Int) -> Bool {
  queue.finishes(kept_whole(donors, broken_up)).get(job) == true
}

// Rule 5, where `assured` says which warranty jobs are finished when they're alone.
spec fn keeps_assured(queue: Queue, donors: [Donor], broken_up: [Int], assured: [Bool]) -> Bool {
  every job in 0..queue.jobs.size {
    if assured.get(job) == true { finishes(queue, donors, broken_up, job) }
  }
}

// Rule 6, for one machine.
spec fn is_justified(queue: Queue, donors: [Donor], broken_up: [Int], donor: Int) -> Bool {
  0 <= donor < donors.size
    and range_list(0, queue.jobs.size).sum(job => added_worth(queue, donors, broken_up, donor, job))
      > donors[donor].resale
}

spec fn added_worth(
  queue: Queue,
  donors: [Donor],
  broken_up: [Int],
  donor: Int,
  job: Int,
) -> Euros {
  others = broken_up.filter(other => other != donor)
  is_added = finishes(queue, donors, broken_up, job) and not finishes(queue, donors, others, job)
  if is_added and 0 <= job < queue.jobs.size { queue.jobs[job].worth } else { 0 }
}

fn plan_warranty_jobs(workshop: Workshop, exhaustive_up_to: Int) -> Choice {
  queue = Queue.warranty_only(workshop)
  search = Search(queue, workshop.donors, [])
  untouched = search.evaluate([]) else panic("no job is assured yet")
  first = search.best_from(untouched, exhaustive_up_to)
  if search.candidates.size <= exhaustive_up_to { return first }

  // Step by step, a second search spares machines in another order, and may find a better choice.
  search.best_from(first, exhaustive_up_to)
}

// Among few candidates, this finds the best choice there is. Among more, it climbs until no move
// helps. Then it looks for a losing group, which no one move would spare, and climbs on from there.
fn Search.best_from(self, take start: Choice, exhaustive_up_to: Int) -> Choice {
  claim if @allows(start) { @allows(result) }

  var found = Findings { start }
  if @candidates.size <= exhaustive_up_to {
    @try_every_set([], @candidates, edit found)
  } else {
    // Starting from every machine finds groups that only pay when they're all broken up.
    _ = @try_move(@candidates, edit found)
    @climb(edit found)
    while @spare_a_losing_group(edit found) { @climb(edit found) }
  }

  found.best()
}

fn kept_whole(donors: [Donor], broken_up: [Int]) -> Set<Int> {
  claim every at, donor in donors {
    result.has(at) != (donor.condition == :opened or broken_up.has(at))
  }

  var kept = Set<Int>()
  for at, donor in donors {
    if donor.condition is :complete and not broken_up.has(at) { kept.add(at) }
  }

  kept
}
