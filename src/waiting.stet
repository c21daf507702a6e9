// Works out what stands in the way of each job that has to wait.
import ./allocation { Allocation }
import ./plan { Reason }
import ./queue { Queue }
import ./workshop { Donor }

// Returns a reason for each job, or none for one that's finished.
pub fn reasons(queue: Queue, donors: [Donor], kept_whole: Set<Int>) -> List<Reason?> {
  // The owner may strip a machine, or turn a customer away, on the word of a reason.
  claim result.size == queue.jobs.size
  claim every at, reason in result {
    if reason is some(:donors_kept_whole(named) | :donors_ruled_out(named)) {
      finishes_with(queue, kept_whole, named).get(at) == true
    }
  }

  // Many jobs wait for the same donors, so the queue is only served again once for each set.
  var found = first_obstacles(queue, kept_whole), finished_with = Map<List<Int>, List<Bool>>()
  earned = queue.worth_of(queue.finishes(kept_whole))
  for at in 0..found.size {
    invariant every named, finished in finished_with {
      finished == finishes_with(queue, kept_whole, named)
    }

    some(:donors_kept_whole(named)) = found[at] else continue
    finished = finished_with.get_or_insert_by(named, () => finishes_with(queue, kept_whole, named))
    if not finished[at] {
      found[at] = Reason.behind_waiting_jobs(copy named)
    } else if queue.worth_of(finished) - earned > named.sum(donor => donors[donor].resale) {
      found[at] = Reason.donors_ruled_out(copy named)
    }
  }

  found
}

// Whether each job is finished if these donors are broken up too.
fn finishes_with(queue: Queue, kept_whole: Set<Int>, donors: [Int]) -> List<Bool> {
  queue.finishes(kept_whole.difference(Set.of(donors)))
}

// The sets of whole donors that have what some job lacks, whether or not that job would get it.
pub fn wanted_donors(queue: Queue, kept_whole: Set<Int>) -> List<List<Int>> {
  first_obstacles(queue, kept_whole).filter_map(reason => {
    if reason is some(:donors_kept_whole(donors)) { donors } else { none }
  })
}

// Each job's reason, supposing that the jobs that wait ahead of it would go on waiting.
fn first_obstacles(queue: Queue, kept_whole: Set<Int>) -> List<Reason?> {
  claim result.size == queue.jobs.size
  claim every reason in result { reason is not some(:donors_ruled_out(_)) }

  var served = Allocation(queue.stock, queue.demands, kept_whole)
  var untouched = Allocation(queue.stock, queue.demands, Set())
  queue.jobs.map(job => {
    if served.add(job.needs) { return none }

    alone = untouched.trial(job.needs, Set())
    if not alone.unmet.is_empty() { return Reason.no_part(alone.unmet) }

    in_turn = served.trial(job.needs, Set())
    if not in_turn.unmet.is_empty() { return Reason.parts_spoken_for(in_turn.unmet) }

    // The trial took the best part for each need, though one of those donors may have them all.
    var needed = in_turn.donors.intersection(kept_whole)
    for donor in needed.keys() {
      others = needed.difference(Set.of([donor]))
      if served.trial(job.needs, kept_whole.difference(others)).unmet.is_empty() { needed = others }
    }

    Reason.donors_kept_whole(needed.keys().sorted())
  })
}
