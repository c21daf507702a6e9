import random
import ./drawn { random_workshop, workshop_count }
import ./model
import ./readback { finished_ids, place }
import ./returning { take_back }
import ./samples { booked, complete, entry, gone, job, opened, part, shop, under_warranty }
import ./shelving { shelve }
import ./workshop { Repair }

test "booked parts are left as missing with their pieces, and only their donors are opened" {
  group = part("group", [part("cam")])
  (first, second) = (under_warranty(job("W", 0, ["valve"])), job("R", 500, ["group", "pump"]))
  workshop = shop(
    [second, job("stuck", 1, ["boiler", "boiler"]), first],
    [part("boiler", [part("valve")]), part("pump")],
    [complete("kept", 900, [group]), complete("used", 300, [group])],
    [booked("earlier", [])],
  )

  expect each(book(workshop, ["R", "W", "R"]), book_all(workshop)).after == shop(
    [workshop.repairs[1]],
    [part("boiler", [gone("valve")]), gone("pump")],
    [workshop.donors[0], opened("used", [gone("group", [gone("cam")])], resale: 300)],
    [
      booked("earlier", []),
      BookedRepair { repair: first, parts: [BookedPart { part: part("valve") }] },
      BookedRepair {
        repair: second,
        parts: [BookedPart { part: group, from: "used" }, BookedPart { part: part("pump") }],
      },
    ],
  )
}

test "an id that's unknown, waiting or already booked refuses the whole booking" {
  workshop = shop([job("R", 1, []), job("stuck", 1, ["pump"])], booked_out: [booked("B", [])])
  expect book(workshop, ["R", "r"]) fails Refusal.unknown_repair("r")
  expect book(workshop, ["R", "stuck"]) fails Refusal.still_waiting("stuck")
  expect book(workshop, ["R", "B"]) fails Refusal.already_booked("B")
}

test "a job can't be booked alone if it's what justifies another's machine" {
  late = Repair { ..job("late", 650, ["pump"]), year: 1980 }
  workshop = Workshop {
    catalog: [entry("any", "pump"), entry("early", "pump", 1960, 1970)],
    repairs: [late, under_warranty(job("W", 0, ["pump"]))],
    spares: [part("any")],
    donors: [complete("D", 100, [part("early")])],
  }

  expect book(workshop, ["late"]) fails Refusal.would_wait(["W"])
  expect book(workshop, ["late", "W"]).repairs == [1, 0]
  expect book(workshop, ["W"]).after.repairs == [late]
}

// The model of a booking follows "Booking" in README.md, and calls nothing of booking.stet's.
fn without_taken(parts: [Part], outer: [Int], taken: [List<Int>]) -> List<Part> {
  List.filled_by(parts.size, at => {
    here = outer + [at]
    is_taken = taken.any(whole => whole.size <= here.size and model.overlap(whole, here))
    Part {
      number: parts[at].number,
      condition: if is_taken { :missing } else { parts[at].condition },
      pieces: without_taken(parts[at].pieces, here, taken),
    }
  })
}

fn part_at(parts: [Part], path: [Int]) -> Part {
  if path.size == 1 { parts[path[0]] } else { part_at(parts[path[0]].pieces, path[1..]) }
}

fn model_booking(workshop: Workshop, plan: Plan, ids: [Text]) -> Workshop {
  chosen = model.order(workshop).filter(at => ids.has(workshop.repairs[at].id))
  taken = chosen.flat_map(at => plan.outcomes[at].parts().map(place))
  var after = copy workshop
  after.repairs.retain(repair => not ids.has(repair.id))
  after.spares = without_taken(workshop.spares, [-1], taken)
  for at, edit donor in after.donors {
    donor.parts = without_taken(donor.parts, [at], taken)
    if taken.any(whole => whole[0] == at) { donor.condition = :opened }
  }

  after.booked += chosen.map(at => BookedRepair {
    repair: workshop.repairs[at],
    parts: plan.outcomes[at].parts().map(from => BookedPart {
      part: part_at(workshop.parts_of(from.donor), from.path),
      from: from.donor.map(donor => workshop.donors[donor].serial),
    }),
  })

  after
}

test "a booking is the model's, and is refused just if a finished job would then wait" {
  set_time_limit(120s)
  var refused = 0
  for seed in 0..workshop_count {
    workshop = random_workshop(seed)
    exhaustive_up_to = if seed % 3 == 0 { 0 } else { 14 }
    plan = make_plan(workshop, exhaustive_up_to)
    finished = finished_ids(workshop, plan)
    expect book_all(workshop, exhaustive_up_to).after == model_booking(workshop, plan, finished)

    var rng = random.new(seed)
    ids = finished.reversed().filter(_ => rng.chance(0.5))
    expected = model_booking(workshop, plan, ids)
    next = finished_ids(expected, make_plan(expected, exhaustive_up_to))
    delayed = finished.filter(id => not ids.has(id) and not next.has(id))
    if delayed.is_empty() {
      expect book(workshop, ids, exhaustive_up_to).after == expected
    } else {
      expect book(workshop, ids, exhaustive_up_to) fails Refusal.would_wait(delayed)
      refused += 1
    }
  }

  expect refused >= 10
}

fn numbers_in(parts: [Part]) -> List<Name> {
  parts
    .filter(whole => whole.condition is not :missing)
    .flat_map(whole => [whole.number] + numbers_in(whole.pieces))
}

fn inventory(workshop: Workshop) -> List<Name> {
  held = workshop.booked.flat_map(listed => listed.parts.map(given => given.part))
  numbers_in(workshop.spares + workshop.donors.flat_map(donor => donor.parts) + held).sorted()
}

test "no run of bookings and returns loses or copies a part or a repair, or misleads the planner" {
  seed = each(0..1200)
  var workshop = random_workshop(seed), rng = random.new(seed)
  (parts, repairs) = (inventory(workshop), workshop.repairs.sorted_by(repair => repair.id[..]))
  for _ in 0..6 {
    if rng.choice(workshop.booked) is some(listed) and rng.chance(0.5) {
      broken = listed.parts.filter(_ => rng.chance(0.3)).map(given => "{given.part.number}")
      workshop = take_back(workshop, listed.repair.id, broken).after
    } else {
      ids = finished_ids(workshop, make_plan(workshop)).filter(_ => rng.chance(0.6))
      booking = book(workshop, ids) catch Refusal(:would_wait(_)) { book_all(workshop) }
      workshop = booking.after
    }

    expect inventory(workshop) == parts
    everywhere = workshop.repairs + workshop.booked.map(listed => listed.repair)
    expect everywhere.sorted_by(repair => repair.id[..]) == repairs

    plan = make_plan(workshop)
    used = plan.parts().filter_map(from => from.donor)
    expect model.finished(workshop, used) == finished_in_order(workshop, plan).sorted()
  }
}

test "booked parts can all be returned once their donors are shelved, and none is lost or copied" {
  drawn = random_workshop(each(0..1200))
  var workshop = book_all(drawn).after
  for donor in drawn.donors {
    workshop = (shelve(workshop, donor.serial) catch Refusal(_) { continue }).after
    expect inventory(workshop) == inventory(drawn)
  }

  for listed in copy workshop.booked { workshop = take_back(workshop, listed.repair.id).after }
  expect workshop.booked.is_empty() and inventory(workshop) == inventory(drawn)
}
