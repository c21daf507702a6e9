// Looks for a group of the chosen machines that loses money, though each of them is justified.
part of breakup

// Every group can be tried among this many machines. Among more, about as many groups are.
const few_machines = 14
const most_groups = 1 << few_machines

// Moves can miss a group of machines that only pays to spare all at once. Returns whether looking
// for one changed which choice is the best.
fn Search.try_sparing_groups(self, edit found: Findings) -> Bool {
  claim if @allows_all(old found) { @allows_all(found) }

  chosen = found.best().broken_up
  for cluster in @queue.clusters(chosen) {
    others = chosen.filter(donor => not cluster.has(donor))
    if cluster.size <= few_machines {
      @try_every_set(others, cluster, edit found)
    } else {
      @try_promising_sets(others, cluster, edit found)
      if found.best().broken_up == chosen { @try_estimated_groups(cluster, edit found) }
    }

    if found.best().broken_up != chosen { return true }
  }

  false
}

// Tries `chosen` with ever smaller subsets of `rest`. Of each size, it goes on from those that gain
// the most, even if that's less than before: a beam search.
fn Search.try_promising_sets(self, chosen: [Int], rest: [Int], edit found: Findings) {
  claim if @allows_all(old found) { @allows_all(found) }

  width = most_groups.ceil_div(rest.size * rest.size / 2)
  var promising: List<List<Int>> = [copy rest]
  while not promising.is_empty() {
    var gains = List<(List<Int>, Euros)>()
    for fewer in Set.of(promising.flat_map(set => set.map(donor => without(set, donor)))) {
      choice = @evaluate(fewer + chosen) else continue
      gains.push((fewer, choice.gain))
      _ = @offer(choice, edit found)
    }

    promising = gains.sorted_by(((_, gain)) => -gain).first_items(width).map(((set, _)) => set)
  }
}

// Tries sparing those of the cluster that the market would. It weighs them all at once, so it sees
// a group that loses money even if sparing just some of the group would lose more.
fn Search.try_estimated_groups(self, cluster: [Int], edit found: Findings) {
  claim if @allows_all(old found) { @allows_all(found) }

  current =
    @evaluate(found.best().broken_up) else panic("the best choice finishes the assured jobs")
  whole = kept_whole(@donors, current.broken_up)

  // A waiting job may get the parts that a spared group's jobs leave. But the market ignores the
  // serving order, so counting on those jobs can also mislead it.
  for counted in [copy current.finished, @queue.jobs.map(_ => true)] {
    share_of = shares(@queue, @donors, cluster, whole, counted, @assured)

    // A machine that it would only partly break up is tried both ways.
    for most in [0.01, 0.99] {
      group = cluster.filter(donor => share_of[donor] < most).sorted_by(donor => share_of[donor])
      _ = @offer(@after_sparing(current, group), edit found)
    }
  }
}

// Spares all of a group that the assured jobs allow, and then takes back each one that pays.
fn Search.after_sparing(self, take start: Choice, group: [Int]) -> Choice {
  claim if @is_evaluated(start) { @is_evaluated(result) }

  var choice = start, spared = List<Int>()
  for donor in group {
    choice = @evaluate(without(choice.broken_up, donor)) else continue
    spared.push(donor)
  }

  for donor in reverse spared {
    more = @evaluate([donor] + copy choice.broken_up) else continue
    if more.beats(choice) { choice = more }
  }

  choice
}
