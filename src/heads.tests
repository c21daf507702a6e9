// Workshops in which nearly every group head is wanted, whole or for its cam and valve. The search
// for parts has the most ways to go wrong there, so each test's time limit is part of the test.
import graph { Network }
import random
import ./booking { book }
import ./model
import ./planner { make_plan }
import ./readback { broken_up, waiting_in }
import ./refusal { Refusal }
import ./samples { complete, entry, job, opened, part }
import ./workshop { CatalogEntry, Donor, Euros, ModelYears, Name, Part, Repair, Workshop }

const kinds: List<Name> = ["head", "cam", "valve"]

fn to_number(digits: Str) -> Int { digits.to_int() else panic("the test gives a number") }

// A job is written as its machine, its needs' initials and its price, as in `8:cv:500`.
fn written_job(at: Int, written: Str) -> (Int, Repair) {
  [machine, initials, price] = written.split(':').list() else panic("a job has three fields")
  needs = initials.bytes.filter_map(initial => kinds.first_where(kind => kind[0] == initial))
  (to_number(machine), job("R{at}", Euros.units(100 * to_number(price)), needs))
}

// The jobs that wait, if each is finished when it `can_share` the parts with those ahead.
fn waiting_in_turn(workshop: Workshop, can_share: fn([Repair]) -> Bool) -> List<Int> {
  var finished = List<Repair>(), waiting = List<Int>()
  for at in model.order(workshop) {
    finished.push(workshop.repairs[at])
    if can_share(finished) { continue }
    _ = finished.pop()
    waiting.push(at)
  }

  waiting.sorted()
}

fn need_count(repairs: [Repair], kind: Str) -> Int {
  repairs.sum(repair => repair.needs.count(need => need == kind))
}

// The most pairs that can be made, with `left[a]` of each a and `right[b]` of each b. A link
// (a, b, most) allows that many of one pair.
fn most_pairs(left: [Int], right: [Int], links: [(Int, Int, Int)]) -> Int {
  (source, sink) = (left.size + right.size, left.size + right.size + 1)
  edges = List.filled_by(left.size, a => (source, a, left[a]))
    + links.map(((a, b, most)) => (a, left.size + b, most))
    + List.filled_by(right.size, b => (left.size + b, sink, right[b]))
  network = Network.from_edges(sink + 1, edges.map(((from, to, _)) => (from, to)))
    else panic("the edges are between nodes")
  network.max_flow(source, sink, edges.map(((_, _, most)) => u32(most))).total
}

const model_count = 12

fn entry_for(number: Name, kind: Name, models: [Int]) -> CatalogEntry {
  fits = models.map(at => ModelYears { model: "M{at % model_count}", from: 1960, to: 1989 })
  CatalogEntry { number, kind, fits }
}

// Each model's head also fits the next model. The even models share a cam and a valve, and so do
// the odd ones. Each donor is opened, and has two heads.
fn ring_of_models(jobs: Str, donor_models: [Int]) -> Workshop {
  var catalog = List.filled_by(model_count, at => entry_for("G{at}", "head", [at, at + 1]))
  for kind in kinds[1..] {
    for family in 0..2 {
      models = List.filled_by(model_count / 2, at => 2 * at + family)
      catalog.push(entry_for("{kind}{family}", kind, models))
    }
  }

  var workshop = Workshop { catalog, repairs: [] }
  for at, written in jobs.words().list() {
    (machine, repair) = written_job(at, written)
    workshop.repairs.push(Repair { ..repair, model: "M{machine}" })
  }

  for at, machine in donor_models {
    head = part("G{machine}", [part("cam{machine % 2}"), part("valve{machine % 2}")])
    workshop.donors.push(opened("D{at}", [head, head], resale: 100))
  }

  workshop
}

const jobs_of_twelve_models = `
  8:c:550 1:cv:750 0:h:800 10:c:200 7:v:750 11:c:350 3:c:400 8:cv:500 8:c:850 8:c:550 9:vc:700
  9:v:650 2:h:600 1:ch:750 10:cv:550 9:hc:400 10:h:100 6:v:300 6:c:100 0:hc:250 0:vh:150 8:h:350
  11:c:450 1:v:400 4:h:300 3:v:350 0:ch:400 3:vh:600 3:v:250 11:cv:450 10:h:600 6:v:350 4:v:250
  6:c:750 7:v:600 6:h:350 5:cv:200 5:c:150 7:v:450 7:v:600 2:h:800 0:vc:550 0:c:450 5:h:400
  11:hv:250 4:c:100 2:h:450 6:v:500 4:cv:700 7:h:250 11:v:200 10:h:250 3:h:150 4:v:600 11:c:250
  10:cv:650 1:vc:550 1:vc:300 8:hv:800 3:h:750 11:h:700 7:v:150 3:c:650 5:ch:500 8:hv:400 3:v:400
  7:ch:250 6:h:500 11:vc:700 9:ch:450 1:hv:550 2:c:600 2:ch:250 5:h:150 8:h:750 0:v:700 11:h:600
  3:v:500 11:v:100 10:hc:500 1:hc:300 7:vh:600 5:hv:600 3:v:450 3:c:350 5:v:250 4:vh:450 7:v:350
  1:ch:250 3:vc:100 4:v:150 11:h:450 11:h:300 0:c:450 9:h:400 11:ch:450 1:vh:500 4:h:200 5:ch:600
  1:h:850 3:h:700 2:c:500 10:c:850 10:cv:600 5:c:300 0:vh:450 7:hv:650 3:h:750 5:v:450 8:vh:350
  0:c:750 4:h:550 10:c:850 10:cv:650 7:v:700 0:hv:500 8:c:500 0:h:650 2:h:100 7:c:550 7:ch:450
  0:v:150 11:h:150 2:vh:800 3:vh:150 2:h:450 0:v:250 10:c:150 9:c:850 0:v:600
  `

test "130 repairs and 40 opened donors of twelve models don't take minutes" {
  set_time_limit(30s)
  workshop = ring_of_models(jobs_of_twelve_models, [
    5, 6, 0, 1, 3, 2, 3, 4, 7, 2, 7, 6, 9, 8, 4, 0, 1, 8, 6, 11, 10, 11, 10, 2, 5, 8, 5, 3, 11, 8,
    10, 11, 5, 2, 11, 8, 8, 0, 8, 0,
  ])

  expect waiting_in(make_plan(workshop)) == [
    3, 16, 18, 19, 20, 21, 24, 25, 28, 35, 36, 37, 44, 45, 49, 50, 51, 52, 57, 61, 64, 65, 66, 72,
    73, 78, 80, 85, 87, 88, 89, 92, 94, 97, 109, 118, 121, 122, 124, 127,
  ]
  expect book(workshop, ["R64"]) fails Refusal.still_waiting("R64")
}

// A family has as many of its heads split as it needs cams or valves, whichever is more. Those
// splits and the needs for whole heads then each have to be paired with a head.
fn can_share_ring(repairs: [Repair], donor_models: [Int]) -> Bool {
  by_model = List.filled_by(model_count, at => repairs.filter(repair => repair.model == "M{at}"))
  var wanted = by_model.map(own => need_count(own, "head")), links = List<(Int, Int, Int)>()
  for family in 0..2 {
    related = List.filled_by(model_count / 2, at => by_model[2 * at + family]).join([])
    wanted.push(max(need_count(related, "cam"), need_count(related, "valve")))
  }

  heads = List.filled_by(model_count, at => 2 * donor_models.count(other => other == at))
  for at, count in heads {
    for taker in [at, (at + 1) % model_count, model_count + at % 2] {
      links.push((at, taker, count))
    }
  }

  most_pairs(heads, wanted, links) == wanted.sum()
}

test "any workshop of that shape and size is planned in time, and finishes just what it can" {
  set_time_limit(30s)
  var rng = random.new(each(0..40))
  needs = ["h", "c", "v", "h", "c", "v", "hc", "hv", "cv"]
  jobs = List.filled_by(130, _ => {
    "{rng.below(model_count)}:{needs[rng.below(needs.size)]}:{50 * rng.between(2, 17)}"
  })

  donor_models = List.filled_by(40, _ => rng.below(model_count))
  workshop = ring_of_models(jobs.join(" "), donor_models)
  expect waiting_in(make_plan(workshop))
    == waiting_in_turn(workshop, repairs => can_share_ring(repairs, donor_models))
}

// One model, whose cams and valves come in an edition for each decade. A donor is written as its
// resale value and the editions in each of its heads, as in `900:11:20`. The first ten are opened.
fn three_editions(jobs: Str, donors: Str) -> Workshop {
  var workshop = Workshop { catalog: [entry("G", "head", 1960, 1989)], repairs: [] }
  for kind in kinds[1..] {
    for at in 0..3 {
      workshop.catalog.push(entry("{kind}{at}", kind, 1960 + 10 * at, 1969 + 10 * at))
    }
  }

  for at, written in jobs.words().list() {
    (year, repair) = written_job(at, written)
    workshop.repairs.push(Repair { ..repair, year })
  }

  for at, written in donors.words().list() {
    fields = written.split(':').list()
    heads = fields[1..].map(pair => part("G", [part("cam{pair[..1]}"), part("valve{pair[1..]}")]))
    donor = complete("D{at}", Euros.units(100 * to_number(fields[0])), heads)
    workshop.donors.push(Donor { ..donor, condition: if at < 10 { :opened } else { :complete } })
  }

  workshop
}

const jobs_of_three_decades = `
  1983:vh:100 1976:vh:650 1979:h:500 1976:hv:600 1979:h:850 1961:vhh:550 1977:h:400 1988:hc:500
  1963:h:800 1977:h:850 1960:chh:400 1965:hv:550 1964:hh:100 1987:h:450 1979:vc:300 1973:chc:500
  1971:vh:550 1979:vc:550 1978:h:450 1989:hh:600 1981:hv:100 1972:v:250 1964:h:800 1965:vh:500
  1963:h:350 1964:v:750 1965:cc:850 1963:hc:650 1971:v:800 1977:h:250 1970:v:650 1978:hvh:100
  1974:hh:550 1963:hh:450 1975:h:250 1974:hh:700 1971:vh:550 1961:c:200 1963:c:600 1962:hc:650
  1974:c:450 1972:hvh:650 1988:h:200 1982:ch:600 1975:ch:100 1974:hh:300 1963:cc:500 1964:v:350
  1988:hh:550 1987:cc:850 1969:h:700 1984:hh:650 1979:h:500 1973:hc:250 1977:cvc:750 1969:vch:750
  1975:h:800 1964:hhh:100 1975:v:850 1983:h:650
  `

const donors_of_three_decades = `
  1900:21:01 1300:20:02 1600:22:00 2700:20:22 1000:20:00 800:02:22 2100:12:00 1800:12:02
  1300:21:11 1200:22:12 2100:02:20 2600:10:11 1500:02:02 900:11:22 1500:02:01 1000:10:10
  1600:11:20 2200:12:11 2800:20:21 1400:20:10 1100:02:21 1900:02:22 800:00:00 1200:12:11
  `

test "60 repairs and 14 complete donors with three editions are planned in moments" {
  workshop = three_editions(jobs_of_three_decades, donors_of_three_decades)
  plan = make_plan(workshop)
  expect broken_up(workshop, plan) == [13] and plan.is_exhaustive
  expect waiting_in(plan) == [
    0, 2, 3, 5, 6, 7, 10, 11, 12, 13, 14, 15, 16, 17, 18, 19, 20, 21, 23, 24, 29, 31, 32, 33, 34,
    36, 37, 38, 40, 41, 42, 43, 44, 45, 46, 48, 51, 52, 53, 57,
  ]

  expect book(workshop, ["R41"]) fails Refusal.still_waiting("R41")
}

// A head that's split can meet a need for its cam and one for its valve, so each such pair saves a
// head. Any other need takes a head of its own.
fn can_share_editions(repairs: [Repair], heads: [Part]) -> Bool {
  by_decade = List.filled_by(3, at => repairs.filter(repair => (repair.year - 1960) / 10 == at))
  cams = by_decade.map(own => need_count(own, "cam"))
  valves = by_decade.map(own => need_count(own, "valve"))
  var links = List<(Int, Int, Int)>()
  for at in 0..3 {
    with_cam = heads.filter(head => head.pieces[0].number == "cam{at}")
    if cams[at] > with_cam.size { return false }
    if valves[at] > heads.count(head => head.pieces[1].number == "valve{at}") { return false }
    for other in 0..3 {
      links.push((at, other, with_cam.count(head => head.pieces[1].number == "valve{other}")))
    }
  }

  repairs.sum(repair => repair.needs.size) - most_pairs(cams, valves, links) <= heads.size
}

// The jobs that wait if these donors are broken up, and the price of those jobs and donors.
fn losses(workshop: Workshop, stripped: [Int]) -> (List<Int>, Euros) {
  heads =
    (workshop.donors[..10] + stripped.map(at => workshop.donors[at])).flat_map(donor => donor.parts)
  waiting = waiting_in_turn(workshop, repairs => can_share_editions(repairs, heads))
  unearned = waiting.sum(at => workshop.repairs[at].price)
  (waiting, unearned + stripped.sum(at => workshop.donors[at].resale))
}

test "workshops with three editions are planned in moments, and no one machine would gain more" {
  for seed in 0..20 {
    var rng = random.new(seed)
    jobs = List.filled_by(60, _ => {
      needs = List.filled_by(1 + rng.below(5) / 2, _ => ["h", "h", "h", "c", "v"][rng.below(5)])
      "{rng.between(1960, 1989)}:{needs.join("")}:{50 * rng.between(2, 17)}"
    })

    donors = List.filled_by(24, _ => {
      "{100 * rng.between(6, 29)}:{rng.below(3)}{rng.below(3)}:{rng.below(3)}{rng.below(3)}"
    })

    workshop = three_editions(jobs.join(" "), donors.join(" "))
    plan = make_plan(workshop)
    chosen = broken_up(workshop, plan)
    (waiting, lost) = losses(workshop, chosen)
    expect (seed, waiting_in(plan), plan.is_exhaustive) == (seed, waiting, true)
    for donor in 10..24 {
      other = if chosen.has(donor) { chosen.filter(at => at != donor) } else { chosen + [donor] }
      expect (seed, losses(workshop, other).1 >= lost) == (seed, true)
    }
  }
}
