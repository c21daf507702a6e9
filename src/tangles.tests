// Workshops in which most jobs need several machines, so that a group can be broken up at a loss
// even though each of its machines is justified. They're too large for src/model.tests.
import random
import ./planner { make_plan }
import ./samples { complete, entry, job, part }
import ./workshop { Amount, Euros, Name, Workshop }

// Machines that each have parts of their own. A job's `machines` has a bit for each that it needs.
data Tangle { resales: List<Int>, jobs: List<TangleJob> }
data TangleJob { machines: Int, price: Int }

fn has_bit(bits: Int, at: Int) -> Bool { (bits >> at) & 1 == 1 }

// A machine is worth a little less than the jobs that need it, or far less.
fn random_tangle(edit rng: random.Rng, size: Int) -> Tangle {
  jobs = List.filled_by(3 * size, at => {
    first = at % size
    second = (first + rng.between(0, 3)) % size
    TangleJob { machines: (1 << first) | (1 << second), price: 10 * rng.between(5, 30) }
  })

  resales = List.filled_by(size, at => {
    needed_by = jobs.filter(each_job => has_bit(each_job.machines, at))
    needed_by.sum(each_job => each_job.price) * rng.between(30, 80) / 100
  })

  Tangle { resales, jobs }
}

fn Tangle.gain(self, broken_up: Int) -> Int {
  var gain =
    @jobs.sum(each_job => if each_job.machines & ~broken_up == 0 { each_job.price } else { 0 })
  for at, resale in @resales {
    if has_bit(broken_up, at) { gain -= resale }
  }

  gain
}

// Whether some of these machines could stay whole at no loss.
fn Tangle.is_wasteful(self, broken_up: Int) -> Bool {
  gained = @gain(broken_up)
  var fewer = broken_up
  while fewer != 0 {
    fewer = (fewer - 1) & broken_up
    if @gain(fewer) >= gained { return true }
  }

  false
}

fn euros(whole: Int) -> Amount { Euros.units(100 * whole) }

fn Tangle.add_to(self, edit workshop: Workshop) {
  first = workshop.donors.size
  kinds = List.filled_by(@resales.size, at => Name("part {first + at}"))
  for at, kind in kinds {
    workshop.catalog.push(entry(kind, kind))
    parts = List.filled(@jobs.count(each_job => has_bit(each_job.machines, at)), part(kind))
    workshop.donors.push(complete("D{first + at}", euros(@resales[at]), parts))
  }

  for each_job in @jobs {
    needed = List.filled_by(kinds.size, at => at).filter(at => has_bit(each_job.machines, at))
    needs = needed.map(at => kinds[at])
    workshop.repairs.push(job("R{workshop.repairs.size}", euros(each_job.price), needs))
  }
}

// Plans one workshop with tangles of these sizes. Returns how many machines are broken up.
fn expect_no_waste(seed: Int, sizes: [Int]) -> Int {
  var rng = random.new(seed), workshop = Workshop { catalog: [], repairs: [] }
  tangles = sizes.map(size => random_tangle(edit rng, size))
  for tangle in tangles { tangle.add_to(edit workshop) }

  stripped = Set.of(make_plan(workshop).parts().filter_map(from => from.donor))
  var first = 0
  for tangle in tangles {
    var broken_up = 0
    for at in 0..tangle.resales.size {
      if stripped.has(first + at) { broken_up |= 1 << at }
    }

    expect (seed, tangle.is_wasteful(broken_up)) == (seed, false)
    first += tangle.resales.size
  }

  stripped.size
}

test "no group is broken up at a loss, however many unrelated machines are broken up too" {
  set_time_limit(120s)
  counts = List.filled_by(60, seed => expect_no_waste(seed, [1, 1, 3, 5, 7, 9, 8 + seed % 7]))
  expect counts.count(count => count > 14) > 30
}

test "no group is broken up at a loss among many machines that depend on each other" {
  set_time_limit(120s)
  counts = List.filled_by(150, seed => expect_no_waste(seed, [15 + seed % 4]))
  expect counts.count(count => count > 14) > 30
}
