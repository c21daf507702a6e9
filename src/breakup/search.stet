// What every way of searching shares: `evaluate` works out what a choice gains, and `offer` keeps
// it if it's the best so far and the rules allow it.
part of breakup

// `finished` says whether each job in the queue is.
data Choice { broken_up: List<Int>, finished: List<Bool>, gain: Euros }

// A machine has to earn more than it costs, so on a tie it stays whole.
fn Choice.beats(self, other: Choice) -> Bool {
  @gain > other.gain or (@gain == other.gain and @broken_up.size < other.broken_up.size)
}

// Whether `other` breaks up all of this choice's machines, and any more don't pay for themselves.
fn Choice.undercuts(self, other: Choice) -> Bool {
  @gain >= other.gain and @broken_up.all(donor => other.broken_up.has(donor))
}

type Findings {
  start: Choice,
  accepted: List<Choice> = [],  // Each of these beats `start` and those before it.
  refused: List<Choice> = [],   // These would have been accepted, but for an unjustified machine.
}

fn Findings.best(self) -> read Choice { @accepted.last() else @start }

// What it undercuts is ruled out with it. Otherwise more machines could be broken up at a loss,
// just to finish a repair that makes the unjustified one look justified.
fn Findings.refuse(edit self, take choice: Choice) {
  @accepted.retain(other => not choice.undercuts(other))
  @refused.push(choice)
}

type Search {
  queue: read Queue,
  donors: [Donor],
  assured: [Bool],  // Which of the first jobs have to be finished.
  // The complete donors that have a part for a possible job, cheapest first.
  candidates: List<Int>,
  ceiling: Euros,  // What all the possible jobs are worth.
  outlook: Outlook,
}

fn Search.new(queue: Queue, donors: [Donor], assured: [Bool]) -> Search {
  possible = queue.jobs.filter(job => queue.is_possible(job.needs))
  var wanted = Set<Int>()
  for demand in Set.of(possible.flat_map(job => job.needs)) {
    wanted.extend(
      queue.demands.fitting[demand].filter_map(item => queue.stock.items[item].location.donor)
    )
  }

  candidates = wanted.keys()
    .filter(at => donors[at].condition is :complete)
    .sorted_by(at => (donors[at].resale, at))
  outlook = Outlook(queue, possible, donors, candidates)
  Search { queue, donors, assured, candidates, ceiling: possible.sum(job => job.worth), outlook }
}

// Whether a choice says truly which jobs it finishes, and those include the assured ones.
spec fn Search.is_evaluated(self, choice: Choice) -> Bool {
  (every job in 0..@queue.jobs.size {
    (choice.finished.get(job) == true) == finishes(@queue, @donors, choice.broken_up, job)
  }) and keeps_assured(@queue, @donors, choice.broken_up, @assured)
}

spec fn Search.allows(self, choice: Choice) -> Bool {
  @is_evaluated(choice)
    and every donor in choice.broken_up { is_justified(@queue, @donors, choice.broken_up, donor) }
}

spec fn Search.allows_all(self, found: Findings) -> Bool {
  @allows(found.start) and every choice in found.accepted { @allows(choice) }
}

// Every choice is accepted or refused here. Returns whether that changed which is the best.
fn Search.offer(self, take choice: Choice, edit found: Findings) -> Bool {
  proved require @is_evaluated(choice)
  claim if @allows_all(old found) { @allows_all(found) }

  if not choice.beats(found.best()) { return false }
  if found.refused.any(other => other.undercuts(choice)) { return false }
  donor = @unjustified_donor(choice) else {
    found.accepted.push(choice)
    return true
  }

  fewer = @evaluate(without(choice.broken_up, donor))
  rules_out_best = found.accepted.last() is some(best) and choice.undercuts(best)
  found.refuse(choice)
  (fewer is some(next) and @offer(next, edit found)) or rules_out_best
}

// A machine that's worth as much as the repairs that it adds, or more. The dearest is tried first.
fn Search.unjustified_donor(self, choice: Choice) -> Int? {
  proved require @is_evaluated(choice)
  claim (result is none)
    == every donor in choice.broken_up { is_justified(@queue, @donors, choice.broken_up, donor) }

  for at, donor in reverse choice.broken_up {
    invariant every later in at..choice.broken_up.size {
      is_justified(@queue, @donors, choice.broken_up, choice.broken_up[later])
    }

    if @added_by(choice, donor) <= @donors[donor].resale { return donor }
  }

  none
}

fn Search.added_by(self, choice: Choice, donor: Int) -> Euros {
  proved require @is_evaluated(choice)
  claim result == range_list(0, @queue.jobs.size)
    .sum(job => added_worth(@queue, @donors, choice.broken_up, donor, job))

  anyway = @queue.finishes(kept_whole(@donors, without(choice.broken_up, donor)))
  var added: Euros = 0
  for at in 0..@queue.jobs.size {
    invariant added
      == range_list(0, at).sum(job => added_worth(@queue, @donors, choice.broken_up, donor, job))

    if choice.finished[at] and not anyway[at] { added += @queue.jobs[at].worth }
  }

  added
}

fn without(donors: [Int], donor: Int) -> List<Int> { donors.filter(other => other != donor) }

// Returns none if an assured job would be left waiting.
fn Search.evaluate(self, broken_up: [Int]) -> Choice? {
  claim if result is some(choice) { choice.broken_up == broken_up and @is_evaluated(choice) }

  finished = @queue.finishes(kept_whole(@donors, broken_up))
  var gain = -@cost(broken_up)
  for at, is_finished in finished {
    if is_finished {
      gain += @queue.jobs[at].worth
    } else if @assured.get(at) is some(true) {
      return none
    }
  }

  Choice { broken_up, finished, gain }
}

fn Search.cost(self, broken_up: [Int]) -> Euros { broken_up.sum(at => @donors[at].resale) }
