// Works out what stands in the way of each job that has to wait.
import ./allocation { Allocation }
import ./plan { Reason }
import ./queue { Queue }
import ./workshop { Donor }

// What stops a job in its turn. The first two list positions in its needs, as a Reason's do.
type Obstacle =
  | no_part(List<Int>)
  | parts_spoken_for(List<Int>)
  | in_whole_donors(List<Int>)  // These have what it lacks, whether or not it would pay to get it.

// Returns a reason for each job, or none for one that's finished.
pub fn reasons(queue: Queue, donors: [Donor], kept_whole: Set<Int>) -> List<Reason?> {
  // The owner may strip a machine, or turn a customer away, on the word of a reason.
  claim result.size == queue.jobs.size
  claim every at, reason in result {
    if reason is some(:donors_kept_whole(named) | :donors_ruled_out(named)) {
      finishes_with(queue, kept_whole, named).get(at) == true
    }
  }

  // Many jobs wait for the same donors, so the queue is only served again once for each set.
  var found = List<Reason?>(), finished_with = Map<List<Int>, List<Bool>>()
  earned = queue.worth_of(queue.finishes(kept_whole))
  for at, obstacle in obstacles(queue, kept_whole) {
    invariant every named, finished in finished_with {
      finished == finishes_with(queue, kept_whole, named)
    }

    found.push(match obstacle {
      none => none
      some(:no_part(needs)) => Reason.no_part(needs)
      some(:parts_spoken_for(needs)) => Reason.parts_spoken_for(needs)
      some(:in_whole_donors(named)) => {
        finished =
          finished_with.get_or_insert_by(named, () => finishes_with(queue, kept_whole, named))
        if not finished[at] {
          Reason.behind_waiting_jobs(named)
        } else if queue.worth_of(finished) - earned > named.sum(donor => donors[donor].resale) {
          Reason.donors_ruled_out(named)
        } else {
          Reason.donors_kept_whole(named)
        }
      }
    })
  }

  found
}

// Whether each job is finished if these donors are broken up too.
fn finishes_with(queue: Queue, kept_whole: Set<Int>, donors: [Int]) -> List<Bool> {
  queue.finishes(kept_whole.difference(Set.of(donors)))
}

// The sets of whole donors that have what some job lacks, whether or not that job would get it.
pub fn wanted_donors(queue: Queue, kept_whole: Set<Int>) -> List<List<Int>> {
  obstacles(queue, kept_whole).filter_map(obstacle => {
    if obstacle is some(:in_whole_donors(donors)) { donors } else { none }
  })
}

// Each job's obstacle, supposing that the jobs that wait ahead of it would go on waiting. It's none
// for a job that's finished.
fn obstacles(queue: Queue, kept_whole: Set<Int>) -> List<Obstacle?> {
  claim result.size == queue.jobs.size

  var served = Allocation(queue.stock, queue.demands, kept_whole)
  var untouched = Allocation(queue.stock, queue.demands, Set())
  queue.jobs.map(job => {
    if served.add(job.needs) { return none }

    alone = untouched.trial(job.needs, Set())
    if not alone.unmet.is_empty() { return Obstacle.no_part(alone.unmet) }

    in_turn = served.trial(job.needs, Set())
    if not in_turn.unmet.is_empty() { return Obstacle.parts_spoken_for(in_turn.unmet) }

    // The trial took the best part for each need, though one of those donors may have them all.
    var needed = in_turn.donors.intersection(kept_whole)
    for donor in needed.keys() {
      others = needed.difference(Set.of([donor]))
      if served.trial(job.needs, kept_whole.difference(others)).unmet.is_empty() { needed = others }
    }

    Obstacle.in_whole_donors(needed.keys().sorted())
  })
}
