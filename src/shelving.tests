import ./booking { book_all }
import ./drawn { random_workshop }
import ./model
import ./planner { make_plan }
import ./readback { finished_ids }
import ./samples { booked, complete, cracked, gone, job, opened, part, shop }
import ./workshop { Donor, Mistake }

test "shelving moves what's there to the end of the spares, just as it is, and removes the donor" {
  group = cracked(part("group", [gone("valve"), cracked(part("cam")), part("cam")]))
  donor = opened("FA-12", [part("pump"), gone("boiler", [part("valve")]), group, part("cam")])
  (first, last) = (opened("FA-012", [part("pump")]), complete("FA-120", 9, [part("cam")]))
  workshop = shop([job("R", 1, [])], [gone("pump")], [first, donor, last], [booked("B", [])])
  expect shelve(workshop, each("FA-12", "fa 1.2")) == Shelving {
    after: Workshop {
      ..workshop,
      spares: [gone("pump"), part("pump"), group, part("cam")],
      donors: [first, last],
    },
    serial: "FA-12",
    spares: [1, 2, 3],
  }
}

test "a donor with nothing left is still removed" {
  workshop = shop(donors: [opened("D", [gone("pump")]), opened("E", [])])
  expect shelve(workshop, "D").after == shop(donors: [workshop.donors[1]])
  expect shelve(workshop, "E").after == shop(donors: [workshop.donors[0]])
}

test "shelving is refused for an unknown serial, a complete donor or a mistake in the workshop" {
  workshop = shop([job("R", 1, [])], donors: [complete("D-1", 0, []), opened("E", [])])
  serial = each("D", "SR", "")
  expect shelve(workshop, serial) fails Refusal.unknown_donor(serial)
  expect shelve(workshop, "d1") fails Refusal.still_complete("D-1")
  expect shelve(shop(donors: [opened("E", []), opened("e", [])]), "E") fails Mistake.repeated_donor(
    "e"
  )
}

test "a customer's machine isn't shelved, however it's known to be one" {
  donor = opened("s-r", [part("pump")])
  workshop = each(
    shop(donors: [Donor { ..donor, owner: :customer }]),
    shop([job("R", 1, [])], donors: [donor]),
    shop(donors: [donor], booked_out: [booked("R", [])]),
  )

  expect shelve(workshop, "SR") fails Refusal.customers_machine("s-r")
}

// This follows "Shelving" in README.md, and rule 3. It's none if the donor may not be shelved.
fn model_shelving(workshop: Workshop, donor: Donor) -> Workshop? {
  if donor.condition is not :opened or model.is_a_customers(workshop, donor) { return none }
  var after = copy workshop
  after.donors.retain(other => other != donor)
  for left in donor.parts {
    if left.condition is :good | :broken { after.spares.push(left) }
  }

  after
}

test "shelving is the model's, before and after a booking, and finishes no more or fewer jobs" {
  drawn = random_workshop(each(0..1200))
  for workshop in [drawn, book_all(drawn).after] {
    finished = finished_ids(workshop, make_plan(workshop))
    for donor in workshop.donors {
      if model_shelving(workshop, donor) is some(expected) {
        after = shelve(workshop, donor.serial.lower_ascii()).after
        expect after == expected
        expect finished_ids(after, make_plan(after)) == finished
      } else {
        expect shelve(workshop, donor.serial) fails Refusal(_)
      }
    }
  }
}
