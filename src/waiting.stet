// Works out what stands in the way of each job that has to wait.
import ./allocation { Allocation }
import ./plan { Reason }
import ./queue { Queue }

// Returns a reason for each job, or none for one that's finished.
pub fn reasons(queue: Queue, kept_whole: Set<Int>) -> List<Reason?> {
  var served = Allocation(queue.stock, queue.demands, kept_whole)
  var untouched = Allocation(queue.stock, queue.demands, Set())
  queue.jobs.map(job => {
    if served.add(job.needs) { return none }

    alone = untouched.trial(job.needs, Set())
    if not alone.unmet.is_empty() { return Reason.no_part(alone.unmet) }

    in_turn = served.trial(job.needs, Set())
    if not in_turn.unmet.is_empty() { return Reason.parts_spoken_for(in_turn.unmet) }

    // The trial took the best part for each need, though one of those donors may have them all.
    var needed = in_turn.donors.intersection(kept_whole)
    for donor in needed.keys() {
      others = needed.difference(Set.of([donor]))
      if served.trial(job.needs, kept_whole.difference(others)).unmet.is_empty() { needed = others }
    }

    Reason.donors_kept_whole(needed.keys().sorted())
  })
}
