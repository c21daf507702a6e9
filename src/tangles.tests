// Workshops in which most jobs need several machines, so that a group can be broken up at a loss
// even though each of its machines is justified. They're too large for src/model.tests.
import random
import ./planner { make_plan }
import ./samples { complete, entry, job, part }
import ./workshop { Amount, Euros, Name, Repair, Workshop }

// Machines that each have parts of their own. A job's `machines` has a bit for each that it needs.
data Tangle { resales: List<Int>, jobs: List<TangleJob> }
data TangleJob { machines: Int, price: Int }

fn has_bit(bits: Int, at: Int) -> Bool { (bits >> at) & 1 == 1 }

// A machine is worth a little less than the jobs that need it, or far less.
fn random_tangle(edit rng: random.Rng, size: Int) -> Tangle {
  jobs = List.filled_by(3 * size, at => {
    first = at % size
    second = (first + rng.between(0, 3)) % size
    TangleJob { machines: (1 << first) | (1 << second), price: 10 * rng.between(5, 30) }
  })

  resales = List.filled_by(size, at => {
    needed_by = jobs.filter(each_job => has_bit(each_job.machines, at))
    needed_by.sum(each_job => each_job.price) * rng.between(30, 80) / 100
  })

  Tangle { resales, jobs }
}

// Each two of these machines finish a job. Together they're worth about as much as all those jobs,
// though each is worth far less than those that need it.
fn random_knot(edit rng: random.Rng, size: Int) -> Tangle {
  var jobs = List<TangleJob>()
  for first in 0..size {
    for second in 0..first {
      jobs.push(TangleJob {
        machines: (1 << first) | (1 << second),
        price: 10 * rng.between(80, 120),
      })
    }
  }

  share = jobs.sum(each_job => each_job.price) * rng.between(90, 130) / 100 / size
  Tangle { resales: List.filled_by(size, _ => share + rng.between(-50, 50)), jobs }
}

fn Tangle.gain(self, broken_up: Int) -> Int {
  var gain =
    @jobs.sum(each_job => if each_job.machines & ~broken_up == 0 { each_job.price } else { 0 })
  for at, resale in @resales {
    if has_bit(broken_up, at) { gain -= resale }
  }

  gain
}

// Whether some of these machines could stay whole at no loss.
fn Tangle.is_wasteful(self, broken_up: Int) -> Bool {
  gained = @gain(broken_up)
  var fewer = broken_up
  while fewer != 0 {
    fewer = (fewer - 1) & broken_up
    if @gain(fewer) >= gained { return true }
  }

  false
}

fn euros(whole: Int) -> Amount { Euros.units(100 * whole) }

fn Tangle.add_to(self, edit workshop: Workshop) {
  first = workshop.donors.size
  kinds = List.filled_by(@resales.size, at => Name("part {first + at}"))
  for at, kind in kinds {
    workshop.catalog.push(entry(kind, kind))
    parts = List.filled(@jobs.count(each_job => has_bit(each_job.machines, at)), part(kind))
    workshop.donors.push(complete("D{first + at}", euros(@resales[at]), parts))
  }

  for each_job in @jobs {
    needed = List.filled_by(kinds.size, at => at).filter(at => has_bit(each_job.machines, at))
    needs = needed.map(at => kinds[at])
    workshop.repairs.push(job("R{workshop.repairs.size}", euros(each_job.price), needs))
  }
}

// Plans one workshop with tangles of these sizes. Returns how many machines are broken up.
fn expect_no_waste(seed: Int, sizes: [Int]) -> Int {
  var rng = random.new(seed), workshop = Workshop { catalog: [], repairs: [] }
  tangles = sizes.map(size => random_tangle(edit rng, size))
  for tangle in tangles { tangle.add_to(edit workshop) }
  expect_tangles_pay(seed, workshop, tangles)
}

// The tangles' machines have to be the workshop's first donors. Returns how many are broken up.
fn expect_tangles_pay(seed: Int, workshop: Workshop, tangles: [Tangle]) -> Int {
  stripped = Set.of(make_plan(workshop).parts().filter_map(from => from.donor))
  var first = 0
  for tangle in tangles {
    var broken_up = 0
    for at in 0..tangle.resales.size {
      if stripped.has(first + at) { broken_up |= 1 << at }
    }

    expect (seed, tangle.is_wasteful(broken_up)) == (seed, false)
    first += tangle.resales.size
  }

  stripped.size
}

test "no group is broken up at a loss, however many unrelated machines are broken up too" {
  set_time_limit(120s)
  counts = List.filled_by(60, seed => expect_no_waste(seed, [1, 1, 3, 5, 7, 9, 8 + seed % 7]))
  expect counts.count(count => count > 14) > 30
}

test "no group is broken up at a loss among many machines that depend on each other" {
  set_time_limit(120s)
  counts = List.filled_by(150, seed => expect_no_waste(seed, [15 + seed % 4]))
  expect counts.count(count => count > 14) > 30
}

// Ways to link machines that don't change which of a knot's are worth breaking up.
type Link =
  | one_small_job     // Every machine has a gasket, and one job needs one.
  | many_jobs         // So do ten, and some are dear or under warranty.
  | second_sources    // Each of a knot's machines also has a part that a machine that pays has too.
  | lesser_jobs_wait  // A knot's jobs pay more, but take spares from jobs that pay the difference.

fn Link.add_to(self, edit workshop: Workshop, knotted: Int, edit rng: random.Rng) {
  if self is :lesser_jobs_wait {
    for at in 0..workshop.repairs.size {
      if workshop.repairs[at].needs.size < 2 { continue }
      (kind, difference) = (Name("spare {at}"), euros(rng.between(100, 700)))
      workshop.catalog.push(entry(kind, kind))
      workshop.spares.push(part(kind))
      workshop.repairs[at].needs.push(kind)
      workshop.repairs[at].price += difference
      workshop.repairs.push(job("lesser {at}", difference, [kind]))
    }
  }

  if self is :second_sources {
    for at in 0..knotted {
      kind = Name("shared {at}")
      workshop.catalog.push(entry(kind, kind))
      workshop.donors[at].parts.push(part(kind))
      workshop.donors[rng.between(knotted, workshop.donors.size - 1)].parts.push(part(kind))
      workshop.repairs.push(job("shared {at}", euros(rng.between(100, 3000)), [kind]))
    }
  }

  workshop.catalog.push(entry("gasket", "gasket"))
  for edit donor in workshop.donors { donor.parts.push(part("gasket")) }
  workshop.repairs.push(job("gasket", 20, ["gasket"]))
  if self is :many_jobs {
    for at in 1..10 {
      repair = job("gasket {at}", euros(rng.between(20, 5000)), ["gasket"])
      workshop.repairs.push(Repair { ..repair, warranty: rng.chance(0.3) })
    }
  }
}

test "no group is broken up at a loss, however many machines that pay are linked to it" {
  set_time_limit(120s)
  (link, seed) = (each(Link.all), each(0..8))
  var rng = random.new(seed), workshop = Workshop { catalog: [], repairs: [] }
  knots = List.filled_by(1 + seed % 2, _ => random_knot(edit rng, rng.between(4, 7)))
  paying = List.filled_by(15 + 3 * seed, _ => {
    Tangle { resales: [rng.between(300, 700)], jobs: [TangleJob { machines: 1, price: 1000 }] }
  })

  for tangle in knots + paying { tangle.add_to(edit workshop) }
  link.add_to(edit workshop, knots.sum(knot => knot.resales.size), edit rng)
  expect expect_tangles_pay(seed, workshop, knots) >= paying.size
}
