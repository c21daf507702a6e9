// Looks for a group of the chosen machines that loses money, though each of them is justified. The
// climb can miss one, since it may only pay to spare the whole group at once.
part of breakup

// Looks in each cluster of linked machines in turn, and returns whether the best choice changed. In
// a small cluster it tries every group. In a large one it tries a beam search, and if that finds
// nothing, it asks the market.
fn Search.spare_a_losing_group(self, edit found: Findings) -> Bool {
  claim if @allows_all(old found) { @allows_all(found) }

  chosen = found.best().broken_up
  for cluster in @queue.clusters(chosen) {
    others = chosen.filter(donor => not cluster.has(donor))
    if cluster.size <= few_machines {
      @try_every_set(others, cluster, edit found)
    } else {
      @spare_by_beam(others, cluster, edit found)
      if found.best().broken_up == chosen { @spare_by_market(cluster, edit found) }
    }

    if found.best().broken_up != chosen { return true }
  }

  false
}

// How many sets the beam search keeps of each size. It goes through as many sizes as there are
// machines, and a set has half that many to leave out on average. So at this width, it tries about
// as many sets as there are among `few_machines`.
fn beam_width(machines: Int) -> Int { (1 << few_machines).ceil_div(machines * machines / 2) }

// Tries `chosen` with ever smaller subsets of `rest`. Of each size, it goes on from those that gain
// the most, even if that's less than before.
fn Search.spare_by_beam(self, chosen: [Int], rest: [Int], edit found: Findings) {
  claim if @allows_all(old found) { @allows_all(found) }

  width = beam_width(rest.size)
  var promising: List<List<Int>> = [copy rest]
  while not promising.is_empty() {
    var gains = List<(List<Int>, Euros)>()
    for fewer in Set.of(promising.flat_map(set => set.map(donor => without(set, donor)))) {
      choice = @evaluate(fewer + chosen) else continue
      gains.push((fewer, choice.gain))
      _ = @offer(choice, edit found)
    }

    promising = gains.sorted_by(((_, gain)) => -gain).first_items(width).map(((set, _)) => set)
  }
}

// The market breaks up a fraction of each machine. Its answers aren't exact, so these stand in for
// 0 and 1.
const hardly_any = 0.01
const nearly_all = 0.99

// Tries sparing those of the cluster that the market would. It weighs them all at once, so it sees
// a group that loses money even if sparing just some of the group would lose more.
fn Search.spare_by_market(self, cluster: [Int], edit found: Findings) {
  claim if @allows_all(old found) { @allows_all(found) }

  current =
    @evaluate(found.best().broken_up) else panic("the best choice finishes the assured jobs")
  whole = kept_whole(@donors, current.broken_up)

  // A waiting job may get the parts that a spared group's jobs leave. But the market ignores the
  // serving order, so counting on those jobs can also mislead it.
  for counted in [copy current.finished, @queue.jobs.map(_ => true)] {
    fractions = @market_fractions(cluster, whole, counted)

    // A machine that it would only partly break up is tried both ways.
    for most in [hardly_any, nearly_all] {
      group = cluster.filter(donor => fractions[donor] < most).sorted_by(donor => fractions[donor])
      _ = @offer(@with_group_spared(current, group), edit found)
    }
  }
}

// How much of each machine in the cluster it would pay to break up for the `counted` jobs, from 0
// to 1. The assured jobs are finished at any cost, and nothing comes from a donor that's `whole`.
fn Search.market_fractions(
  self,
  cluster: [Int],
  whole: Set<Int>,
  counted: [Bool],
) -> Map<Int, F64> {
  // On a tie, machines stay whole. All of these together add less than a cent.
  reluctance = 1.0 / F64(cluster.size + 1)
  costs = Map.of(cluster, donor => (donor, F64(@donors[donor].resale.units) + reluctance))
  everything = costs.values().sum() + @queue.jobs.sum(job => F64(job.worth.units))

  var bids = List<Bid>()
  for at, job in @queue.jobs {
    if @assured.get(at) == true {
      bids.push(Bid { needs: job.needs, worth: 2.0 * everything })
    } else if counted[at] {
      bids.push(job.bid())
    }
  }

  stock = @queue.stock
  market = Market(stock, @queue.demands.fitting, item => not stock.items[item].is_from(whole))
  market.estimate(bids, costs).fractions
}

// Spares as many of a group as the assured jobs allow, and then takes back each one that pays.
fn Search.with_group_spared(self, take start: Choice, group: [Int]) -> Choice {
  claim if @is_evaluated(start) { @is_evaluated(result) }

  var choice = start, spared = List<Int>()
  for donor in group {
    choice = @evaluate(without(choice.broken_up, donor)) else continue
    spared.push(donor)
  }

  for donor in reverse spared {
    more = @evaluate([donor] + copy choice.broken_up) else continue
    if more.beats(choice) { choice = more }
  }

  choice
}
