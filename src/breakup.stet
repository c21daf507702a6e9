// Chooses the complete donors to break up, for the greatest gain: what the finished repairs are
// worth, less what those machines would have sold for. A choice only counts if it finishes the
// assured warranty jobs (rule 5), and each of its machines is justified (rule 6).
import ./outlook { Outlook, shares }
import ./queue { Queue }
import ./waiting
import ./workshop { Donor, Euros, Workshop }

// `kept_whole` is the complete donors that aren't touched. `is_exhaustive` is false if a better
// choice may have been missed.
pub data Decision { broken_up: List<Int>, kept_whole: Set<Int>, is_exhaustive: Bool }

// It tries every combination if at most `exhaustive_up_to` complete donors have a part that's
// wanted. With more, it improves its choice one step at a time.
// The queue has to be the workshop's.
pub fn choose(workshop: Workshop, queue: Queue, exhaustive_up_to: Int) -> Decision {
  claim identical(result.kept_whole, kept_whole(workshop.donors, result.broken_up))
  claim keeps_assured(
    queue,
    workshop.donors,
    result.broken_up,
    plan_warranty_jobs(workshop, exhaustive_up_to).finished,
  )

  // With no paying jobs, the plan for the warranty jobs really is the one that's chosen.
  claim if queue.jobs.all(job => job.warranty) {
    result.broken_up == plan_warranty_jobs(workshop, exhaustive_up_to).broken_up
  }

  claim every donor in result.broken_up {
    is_justified(queue, workshop.donors, result.broken_up, donor)
  }

  // The warranty jobs are planned alone first. Otherwise it could pay to keep a cheap machine whole
  // just so that a warranty job stays unfinished, and leaves its other parts to a paying job.
  alone = plan_warranty_jobs(workshop, exhaustive_up_to)
  search = Search(queue, workshop.donors, alone.finished)

  // With no paying jobs, that plan has to stand. Another search step by step could finish more
  // warranty jobs, and those would then wait as soon as a paying job came in.
  var chosen = search.evaluate(alone.broken_up) else panic("these donors finished the assured jobs")
  if search.unjustified_donor(chosen) is not none {
    panic("the warranty jobs justified these donors")
  }

  if queue.jobs.any(job => not job.warranty) { chosen = search.best_from(chosen, exhaustive_up_to) }
  Decision {
    broken_up: chosen.broken_up,
    kept_whole: kept_whole(workshop.donors, chosen.broken_up),
    is_exhaustive: search.candidates.size <= exhaustive_up_to,
  }
}

spec fn finishes(queue: Queue, donors: [Donor], broken_up: [Int], job: Int) -> Bool {
  queue.finishes(kept_whole(donors, broken_up)).get(job) == true
}

// Rule 5, where `assured` says which warranty jobs are finished when they're alone.
spec fn keeps_assured(queue: Queue, donors: [Donor], broken_up: [Int], assured: [Bool]) -> Bool {
  every job in 0..queue.jobs.size {
    if assured.get(job) == true { finishes(queue, donors, broken_up, job) }
  }
}

// Rule 6, for one machine.
spec fn is_justified(queue: Queue, donors: [Donor], broken_up: [Int], donor: Int) -> Bool {
  0 <= donor < donors.size
    and range_list(0, queue.jobs.size).sum(job => added_worth(queue, donors, broken_up, donor, job))
      > donors[donor].resale
}

spec fn added_worth(
  queue: Queue,
  donors: [Donor],
  broken_up: [Int],
  donor: Int,
  job: Int,
) -> Euros {
  others = broken_up.filter(other => other != donor)
  is_added = finishes(queue, donors, broken_up, job) and not finishes(queue, donors, others, job)
  if is_added and 0 <= job < queue.jobs.size { queue.jobs[job].worth } else { 0 }
}

fn plan_warranty_jobs(workshop: Workshop, exhaustive_up_to: Int) -> Choice {
  queue = Queue.warranty_only(workshop)
  search = Search(queue, workshop.donors, [])
  untouched = search.evaluate([]) else panic("no job is assured yet")
  first = search.best_from(untouched, exhaustive_up_to)
  if search.candidates.size <= exhaustive_up_to { return first }

  // Step by step, a second search spares machines in another order, and may find a better choice.
  search.best_from(first, exhaustive_up_to)
}

// `finished` says whether each job in the queue is.
data Choice { broken_up: List<Int>, finished: List<Bool>, gain: Euros }

// A machine has to earn more than it costs, so on a tie it stays whole.
fn Choice.beats(self, other: Choice) -> Bool {
  @gain > other.gain or (@gain == other.gain and @broken_up.size < other.broken_up.size)
}

// Whether `other` breaks up all of this choice's machines, and any more don't pay for themselves.
fn Choice.undercuts(self, other: Choice) -> Bool {
  @gain >= other.gain and @broken_up.all(donor => other.broken_up.has(donor))
}

type Findings {
  start: Choice,
  accepted: List<Choice> = [],  // Each of these beats `start` and those before it.
  refused: List<Choice> = [],   // These would have been accepted, but for an unjustified machine.
}

fn Findings.best(self) -> read Choice { @accepted.last() else @start }

// What it undercuts is ruled out with it. Otherwise more machines could be broken up at a loss,
// just to finish a repair that makes the unjustified one look justified.
fn Findings.refuse(edit self, take choice: Choice) {
  @accepted.retain(other => not choice.undercuts(other))
  @refused.push(choice)
}

type Search {
  queue: read Queue,
  donors: [Donor],
  assured: [Bool],  // Which of the first jobs have to be finished.
  // The complete donors that have a part for a possible job, cheapest first.
  candidates: List<Int>,
  ceiling: Euros,  // What all the possible jobs are worth.
  outlook: Outlook,
}

fn Search.new(queue: Queue, donors: [Donor], assured: [Bool]) -> Search {
  possible = queue.jobs.filter(job => queue.is_possible(job.needs))
  var wanted = Set<Int>()
  for demand in Set.of(possible.flat_map(job => job.needs)) {
    wanted.extend(
      queue.demands.fitting[demand].filter_map(item => queue.stock.items[item].location.donor)
    )
  }

  candidates = wanted.keys()
    .filter(at => donors[at].condition is :complete)
    .sorted_by(at => (donors[at].resale, at))
  outlook = Outlook(queue, possible, donors, candidates)
  Search { queue, donors, assured, candidates, ceiling: possible.sum(job => job.worth), outlook }
}

// Whether a choice says truly which jobs it finishes, and those include the assured ones.
spec fn Search.is_evaluated(self, choice: Choice) -> Bool {
  (every job in 0..@queue.jobs.size {
    (choice.finished.get(job) == true) == finishes(@queue, @donors, choice.broken_up, job)
  }) and keeps_assured(@queue, @donors, choice.broken_up, @assured)
}

spec fn Search.allows(self, choice: Choice) -> Bool {
  @is_evaluated(choice)
    and every donor in choice.broken_up { is_justified(@queue, @donors, choice.broken_up, donor) }
}

spec fn Search.allows_all(self, found: Findings) -> Bool {
  @allows(found.start) and every choice in found.accepted { @allows(choice) }
}

fn Search.best_from(self, take start: Choice, exhaustive_up_to: Int) -> Choice {
  claim if @allows(start) { @allows(result) }

  var found = Findings { start }
  if @candidates.size <= exhaustive_up_to {
    @try_every_set([], @candidates, edit found)
  } else {
    @climb(edit found)
  }

  found.best()
}

// Tries `chosen` with each subset of `rest`. Each set comes after its own subsets, so a choice
// that's accepted is never ruled out later, and it's safe to skip what can't beat it.
fn Search.try_every_set(self, chosen: [Int], rest: [Int], edit found: Findings) {
  claim if @allows_all(old found) { @allows_all(found) }

  to_beat = found.best().gain
  if @ceiling - @cost(chosen) < to_beat or not @outlook.could_reach(to_beat, chosen, rest) {
    return
  }

  if @outlook.could_reach(to_beat, chosen, []) and @evaluate(chosen) is some(choice) {
    _ = @offer(choice, edit found)
  }

  for at, donor in rest { @try_every_set([donor] + chosen, rest[..at], edit found) }
}

// Makes any move that leads to a better choice, until none does.
fn Search.climb(self, edit found: Findings) {
  claim if @allows_all(old found) { @allows_all(found) }

  // Starting from every machine finds groups that only pay when they're all broken up.
  _ = @try_move(@candidates, edit found)
  loop {
    var has_moved = false
    for group in @moves(found.best().broken_up) {
      current = found.best().broken_up
      is_chosen = group.all(donor => current.has(donor))
      moved = @candidates.filter(donor => {
        if group.has(donor) { not is_chosen } else { current.has(donor) }
      })

      if @try_move(moved, edit found) { has_moved = true }
    }

    if not has_moved and not @try_sparing_groups(edit found) { return }
  }
}

// Every group can be tried among this many machines. Among more, about as many groups are.
const few_machines = 14
const most_groups = 1 << few_machines

// Moves can miss a group of machines that only pays to spare all at once. Returns whether looking
// for one changed which choice is the best.
fn Search.try_sparing_groups(self, edit found: Findings) -> Bool {
  claim if @allows_all(old found) { @allows_all(found) }

  chosen = found.best().broken_up
  for cluster in @queue.clusters(chosen) {
    others = chosen.filter(donor => not cluster.has(donor))
    if cluster.size <= few_machines {
      @try_every_set(others, cluster, edit found)
    } else {
      @try_promising_sets(others, cluster, edit found)
      if found.best().broken_up == chosen { @try_estimated_groups(cluster, edit found) }
    }

    if found.best().broken_up != chosen { return true }
  }

  false
}

// Tries `chosen` with ever smaller subsets of `rest`. Of each size, it goes on from those that gain
// the most, even if that's less than before: a beam search.
fn Search.try_promising_sets(self, chosen: [Int], rest: [Int], edit found: Findings) {
  claim if @allows_all(old found) { @allows_all(found) }

  width = most_groups.ceil_div(rest.size * rest.size / 2)
  var promising: List<List<Int>> = [copy rest]
  while not promising.is_empty() {
    var gains = List<(List<Int>, Euros)>()
    for fewer in Set.of(promising.flat_map(set => set.map(donor => without(set, donor)))) {
      choice = @evaluate(fewer + chosen) else continue
      gains.push((fewer, choice.gain))
      _ = @offer(choice, edit found)
    }

    promising = gains.sorted_by(((_, gain)) => -gain).first_items(width).map(((set, _)) => set)
  }
}

// Tries sparing those of the cluster that the market would. It weighs them all at once, so it sees
// a group that loses money even if sparing just some of the group would lose more.
fn Search.try_estimated_groups(self, cluster: [Int], edit found: Findings) {
  claim if @allows_all(old found) { @allows_all(found) }

  current =
    @evaluate(found.best().broken_up) else panic("the best choice finishes the assured jobs")
  whole = kept_whole(@donors, current.broken_up)

  // A waiting job may get the parts that a spared group's jobs leave. But the market ignores the
  // serving order, so counting on those jobs can also mislead it.
  for counted in [copy current.finished, @queue.jobs.map(_ => true)] {
    share_of = shares(@queue, @donors, cluster, whole, counted, @assured)

    // A machine that it would only partly break up is tried both ways.
    for most in [0.01, 0.99] {
      group = cluster.filter(donor => share_of[donor] < most).sorted_by(donor => share_of[donor])
      _ = @offer(@after_sparing(current, group), edit found)
    }
  }
}

// Spares all of a group that the assured jobs allow, and then takes back each one that pays.
fn Search.after_sparing(self, take start: Choice, group: [Int]) -> Choice {
  claim if @is_evaluated(start) { @is_evaluated(result) }

  var choice = start, spared = List<Int>()
  for donor in group {
    choice = @evaluate(without(choice.broken_up, donor)) else continue
    spared.push(donor)
  }

  for donor in reverse spared {
    more = @evaluate([donor] + copy choice.broken_up) else continue
    if more.beats(choice) { choice = more }
  }

  choice
}

// The groups of donors to try adding or removing: each one, and those that a job is waiting for.
fn Search.moves(self, broken_up: [Int]) -> List<List<Int>> {
  var groups = @candidates.map(donor => List.filled(1, donor))
  for donors in waiting.wanted_donors(@queue, kept_whole(@donors, broken_up)) {
    groups.push_unique(donors)
  }

  groups
}

// A move can make other machines needless, so it's judged after sparing those, dearest first. That
// turns adding a machine into a swap, and removing one into removing the others that its jobs used.
fn Search.try_move(self, broken_up: [Int], edit found: Findings) -> Bool {
  claim if @allows_all(old found) { @allows_all(found) }

  var choice = @evaluate(broken_up) else return false

  // The new machines are tried last, or the move would often just be undone.
  for donor in broken_up.reversed().sorted_by(donor => not found.best().broken_up.has(donor)) {
    fewer = @evaluate(without(choice.broken_up, donor)) else continue
    if fewer.beats(choice) { choice = fewer }
  }

  @offer(choice, edit found)
}

// Every choice is accepted or refused here. Returns whether that changed which is the best.
fn Search.offer(self, take choice: Choice, edit found: Findings) -> Bool {
  proved require @is_evaluated(choice)
  claim if @allows_all(old found) { @allows_all(found) }

  if not choice.beats(found.best()) { return false }
  if found.refused.any(other => other.undercuts(choice)) { return false }
  donor = @unjustified_donor(choice) else {
    found.accepted.push(choice)
    return true
  }

  fewer = @evaluate(without(choice.broken_up, donor))
  rules_out_best = found.accepted.last() is some(best) and choice.undercuts(best)
  found.refuse(choice)
  (fewer is some(next) and @offer(next, edit found)) or rules_out_best
}

// A machine that's worth as much as the repairs that it adds, or more. The dearest is tried first.
fn Search.unjustified_donor(self, choice: Choice) -> Int? {
  proved require @is_evaluated(choice)
  claim (result is none)
    == every donor in choice.broken_up { is_justified(@queue, @donors, choice.broken_up, donor) }

  for at, donor in reverse choice.broken_up {
    invariant every later in at..choice.broken_up.size {
      is_justified(@queue, @donors, choice.broken_up, choice.broken_up[later])
    }

    if @added_by(choice, donor) <= @donors[donor].resale { return donor }
  }

  none
}

fn Search.added_by(self, choice: Choice, donor: Int) -> Euros {
  proved require @is_evaluated(choice)
  claim result == range_list(0, @queue.jobs.size)
    .sum(job => added_worth(@queue, @donors, choice.broken_up, donor, job))

  anyway = @queue.finishes(kept_whole(@donors, without(choice.broken_up, donor)))
  var added: Euros = 0
  for at in 0..@queue.jobs.size {
    invariant added
      == range_list(0, at).sum(job => added_worth(@queue, @donors, choice.broken_up, donor, job))

    if choice.finished[at] and not anyway[at] { added += @queue.jobs[at].worth }
  }

  added
}

fn without(donors: [Int], donor: Int) -> List<Int> { donors.filter(other => other != donor) }

// Returns none if an assured job would be left waiting.
fn Search.evaluate(self, broken_up: [Int]) -> Choice? {
  claim if result is some(choice) { choice.broken_up == broken_up and @is_evaluated(choice) }

  finished = @queue.finishes(kept_whole(@donors, broken_up))
  var gain = -@cost(broken_up)
  for at, is_finished in finished {
    if is_finished {
      gain += @queue.jobs[at].worth
    } else if @assured.get(at) is some(true) {
      return none
    }
  }

  Choice { broken_up, finished, gain }
}

fn Search.cost(self, broken_up: [Int]) -> Euros { broken_up.sum(at => @donors[at].resale) }

fn kept_whole(donors: [Donor], broken_up: [Int]) -> Set<Int> {
  claim every at, donor in donors {
    result.has(at) != (donor.condition == :opened or broken_up.has(at))
  }

  var kept = Set<Int>()
  for at, donor in donors {
    if donor.condition is :complete and not broken_up.has(at) { kept.add(at) }
  }

  kept
}
