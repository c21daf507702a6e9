// Compares whole plans with the model's, on random workshops. `make_plan` also checks each of them.
import ./drawn { random_workshop, searchable_count, workshop_count }
import ./model { finished, gain, is_justified, subsets }
import ./plan { Reason }
import ./readback { broken_up, complete_donors, finished_in, place }
import ./samples { booked, complete, job, opened, part, shop, under_warranty }

// The warranty jobs that are finished when the paying jobs are taken off the list. Their machines
// are still their customers'.
fn assured(workshop: Workshop, exhaustive_up_to: Int = 99) -> List<Int> {
  kept = List.filled_by(workshop.repairs.size, at => at).filter(at => workshop.repairs[at].warranty)
  var alone = Workshop { ..workshop, repairs: kept.map(at => workshop.repairs[at]) }
  for edit donor in alone.donors {
    if workshop.repairs.any(repair => repair.serial == donor.serial) { donor.owner = :customer }
  }

  finished_in(make_plan(alone, exhaustive_up_to)).map(at => kept[at])
}

fn finishes_all(workshop: Workshop, donors: [Int], repairs: [Int]) -> Bool {
  done = finished(workshop, donors)
  repairs.all(at => done.has(at))
}

test "jobs are finished in order, and no warranty job waits because of a paying one" {
  workshop = random_workshop(each(0..workshop_count))
  exhaustive_up_to = each(0, 14)
  plan = make_plan(workshop, exhaustive_up_to)
  expect finished_in(plan) == finished(workshop, broken_up(workshop, plan))
  expect assured(workshop, exhaustive_up_to).all(at => plan.outcomes[at] is :finished(_))
}

test "each machine that's broken up adds repairs that are worth more than it is" {
  workshop = random_workshop(each(0..workshop_count))
  plan = make_plan(workshop, exhaustive_up_to: each(0, 14))
  expect is_justified(workshop, broken_up(workshop, plan))
}

// Whether some of these machines could stay whole at no loss, with the `owed` jobs still finished.
fn is_wasteful(workshop: Workshop, donors: [Int], owed: [Int]) -> Bool {
  gained = gain(workshop, donors)
  subsets(donors).any(fewer => {
    fewer.size < donors.size
      and gain(workshop, fewer) >= gained
      and finishes_all(workshop, fewer, owed)
  })
}

test "no other choice that the rules allow gains more, or as much with fewer machines" {
  set_time_limit(120s)
  var ruled_out = 0
  for seed in 0..searchable_count {
    workshop = random_workshop(seed)
    chosen = broken_up(workshop, make_plan(workshop))
    (gained, owed) = (gain(workshop, chosen), assured(workshop))
    for other in subsets(complete_donors(workshop)) {
      if (gain(workshop, other), -other.size) <= (gained, -chosen.size) { continue }
      if not finishes_all(workshop, other, owed) or is_wasteful(workshop, other, owed) { continue }
      expect (seed, is_justified(workshop, other)) == (seed, false)
      ruled_out += 1
    }
  }

  // The drawn workshops include some where it's rule 6 that decides.
  expect ruled_out >= 10
}

test "no group of machines is broken up at a loss, unless an assured job needs it" {
  workshop = random_workshop(each(0..searchable_count))
  exhaustive_up_to = each(0, 14)
  chosen = broken_up(workshop, make_plan(workshop, exhaustive_up_to))
  expect not is_wasteful(workshop, chosen, assured(workshop, exhaustive_up_to))
  expect chosen.is_empty() or gain(workshop, chosen) > 0
}

test "with only warranty jobs, the choice is the best of all" {
  var workshop = random_workshop(each(0..searchable_count))
  workshop.repairs.retain(repair => repair.warranty)
  best = subsets(complete_donors(workshop)).map(donors => gain(workshop, donors)).max()
  expect gain(workshop, broken_up(workshop, make_plan(workshop))) == best
}

fn tier(workshop: Workshop, source: Int) -> Int {
  if source == -1 { 0 } else if workshop.donors[source].condition is :opened { 1 } else { 2 }
}

test "no part is taken while a spare or an opened donor that comes first has one free" {
  workshop = random_workshop(each(0..workshop_count))
  transfers = make_plan(workshop, exhaustive_up_to: each(0, 14)).transfers()
  for transfer in transfers {
    others = transfers.filter(other => other != transfer)
    for usable in model.usable_parts(workshop, []) {
      is_better = tier(workshop, usable.place[0]) < tier(workshop, place(transfer.from)[0])
      is_free = not others.any(other => model.overlap(place(other.from), usable.place))
      fits = model.meets(workshop, usable, workshop.repairs[transfer.repair], transfer.need)
      expect not (is_better and is_free and fits)
    }
  }
}

// How many of the usable parts lose a piece when the parts at these places are taken.
fn spoiled_count(usable: [model.Usable], taken: [List<Int>]) -> Int {
  usable.count(whole => {
    taken.any(piece => piece.size > whole.place.size and model.overlap(piece, whole.place))
  })
}

test "no assembly is spoiled while a source that's as good has a free part that would spare it" {
  workshop = random_workshop(each(0..workshop_count))
  plan = make_plan(workshop, exhaustive_up_to: each(0, 14))
  usable = model.usable_parts(workshop, broken_up(workshop, plan))
  spoiled = spoiled_count(usable, plan.parts().map(place))
  for transfer in plan.transfers() {
    others = plan.parts().filter(other => other != transfer.from).map(place)
    for instead in usable {
      if tier(workshop, instead.place[0]) > tier(workshop, place(transfer.from)[0]) { continue }
      if others.any(other => model.overlap(other, instead.place)) { continue }
      if model.meets(workshop, instead, workshop.repairs[transfer.repair], transfer.need) {
        expect spoiled_count(usable, others + [copy instead.place]) >= spoiled
      }
    }
  }
}

// The needs of a repair that can't be met, along with those of the jobs `ahead` and its own
// earlier ones, if every machine is broken up.
fn unmet(workshop: Workshop, ahead: [Int], repair: Int) -> List<Int> {
  free = model.usable_parts(workshop, complete_donors(workshop))
  var met = ahead.flat_map(at => model.needs_of(workshop, at)), lacking = List<Int>()
  for need in model.needs_of(workshop, repair) {
    if model.can_meet(workshop, met + [need], free) { met.push(need) } else { lacking.push(need.1) }
  }

  lacking
}

fn expect_true_reason(workshop: Workshop, plan: Plan, earlier: [Int], repair: Int, reason: Reason) {
  chosen = broken_up(workshop, plan)
  ahead = earlier.filter(at => plan.outcomes[at] is :finished(_))
  expect (reason is :no_part(_)) == not unmet(workshop, [], repair).is_empty()
  match reason {
    :no_part(needs) => expect needs == unmet(workshop, [], repair)
    :parts_spoken_for(needs) => expect needs == unmet(workshop, ahead, repair) and needs.size > 0
    :donors_kept_whole(donors) | :donors_ruled_out(donors) | :behind_waiting_jobs(donors) => {
      // They have what it lacks, and it needs every one of them.
      needs = (ahead + [repair]).flat_map(at => model.needs_of(workshop, at))
      for named in subsets(donors) {
        free = model.usable_parts(workshop, chosen + named)
        expect model.can_meet(workshop, needs, free) == (named == donors)
      }

      done = finished(workshop, chosen + donors)
      expect done.has(repair) == (reason is not :behind_waiting_jobs(_))
      expect done.has(repair) or earlier.any(at => done.has(at) and not ahead.has(at))
    }
  }
}

test "every reason for waiting is true" {
  workshop = random_workshop(each(0..workshop_count))
  plan = make_plan(workshop)
  order = model.order(workshop)
  for turn, repair in order {
    :waiting(reason) = plan.outcomes[repair] else continue
    expect_true_reason(workshop, plan, order[..turn], repair, reason)
  }
}

test "donors are only called unjustified if breaking them up too would gain nothing" {
  workshop = random_workshop(each(0..workshop_count))
  plan = make_plan(workshop, exhaustive_up_to: each(0, 14))
  chosen = broken_up(workshop, plan)
  for outcome in plan.outcomes {
    :waiting(:donors_kept_whole(donors)) = outcome else continue
    expect gain(workshop, chosen + donors) <= gain(workshop, chosen)
  }
}

test "donors are only said to be ruled out if they'd pay, and the rules really forbid it" {
  workshop = random_workshop(each(0..searchable_count))
  exhaustive_up_to = each(0, 14)
  plan = make_plan(workshop, exhaustive_up_to)
  chosen = broken_up(workshop, plan)
  for outcome in plan.outcomes {
    :waiting(:donors_ruled_out(donors)) = outcome else continue
    (more, owed) = (chosen + donors, assured(workshop, exhaustive_up_to))
    expect gain(workshop, more) > gain(workshop, chosen)
    expect not finishes_all(workshop, more, owed)
      or not is_justified(workshop, more)
      or is_wasteful(workshop, more, owed)
  }
}

test "the random workshops often break up machines, and often leave jobs waiting for each reason" {
  var several = 0, outcomes = List<Outcome>()
  for seed in 0..workshop_count {
    workshop = random_workshop(seed)
    plan = make_plan(workshop)
    if broken_up(workshop, plan).size >= 2 { several += 1 }
    outcomes += plan.outcomes
  }

  expect several > 30
  expect outcomes.count(outcome => outcome is :waiting(:no_part(_))) > 100
  expect outcomes.count(outcome => outcome is :waiting(:parts_spoken_for(_))) > 100
  expect outcomes.count(outcome => outcome is :waiting(:donors_kept_whole(_))) > 100
  expect outcomes.count(outcome => outcome is :waiting(:donors_ruled_out(_))) > 10
  expect outcomes.count(outcome => outcome is :waiting(:behind_waiting_jobs(_))) > 100
}

test "the large workshops often have too many donors to try every combination" {
  seeds = List.filled_by(workshop_count - searchable_count, at => searchable_count + at)
  expect seeds.count(seed => not make_plan(random_workshop(seed)).is_exhaustive) > 30
}

test "an empty workshop has an empty plan, and a job that needs nothing is finished" {
  expect make_plan(shop()).outcomes == []
  expect make_plan(shop([job("R", 0, [])])).outcomes == [:finished([])]
}

test "a workshop that's built in code is validated too" {
  expect make_plan(shop(spares: [part("lever")])) fails :unknown_number("lever")
}

test "parts that stray from the decision are noticed" {
  donors = [complete("D1", 1, [part("pump")]), complete("D2", 1, [part("pump")])]
  queue = Queue(shop([job("R", 9, ["pump"])], [], donors))
  kept_whole = Set.of([1])
  expect follows(queue, kept_whole, [[0]])
  expect not follows(queue, kept_whole, [[1]]) and not follows(queue, kept_whole, [none])
}

test "a €400 machine that would finish a €70,000 job isn't called unjustified" {
  // It stays whole because D2 would then add only W1, and break rule 6.
  repairs = [
    under_warranty(job("W1", 500, ["pump"])),
    under_warranty(job("W2", 300, ["cam"])),
    job("A", 70_000, ["cam"]),
  ]

  donors = [
    complete("D1", 400, [part("cam"), part("cam")]),
    complete("D2", 700, [part("pump"), part("cam")]),
  ]

  :waiting(reason) = make_plan(shop(repairs, [], donors)).outcomes[2] else panic("A waits")
  expect reason == :donors_ruled_out([0])
}

test "a booked repair gets no outcome, and neither its parts nor its machine go to another" {
  workshop = shop([job("R", 100, ["pump"])], donors: [opened("s-b", [part("pump")])], booked_out: [
    booked("B", [part("pump")]),
  ])

  expect make_plan(workshop).outcomes == [:waiting(:no_part([0]))]
}
