import ./booking { book_all }
import ./samples { booked, cracked, gone, job, opened, part, shop }
import ./workshop { Amount, Donor, Mistake, Name, Repair }

test "a return goes to the ends of the lists, and the earliest parts are the broken ones" {
  (group, pump) = (part("group", [part("cam")]), part("pump"))
  (other, returning) = (booked("other", [pump]), booked("B", [pump, group, pump, pump]))
  workshop = shop([job("R", 1, [])], [gone("pump")], [opened("D", [])], [returning, other])
  expect take_back(workshop, "B", ["pump", "group", "pump"]) == Return {
    after: shop(
      [workshop.repairs[0], returning.repair],
      [gone("pump"), cracked(pump), cracked(group), cracked(pump), pump],
      workshop.donors,
      [other],
    ),
    spares: [1, 2, 3, 4],
  }
}

test "a return is refused if the repair isn't booked, or has too few such parts" {
  workshop = shop([job("R", 1, [])], booked_out: [booked("B", [part("group", [part("cam")])])])
  id = each("R", "b")
  expect take_back(workshop, id) fails Refusal.not_booked(id)
  expect take_back(workshop, "B", ["group", "group"]) fails Refusal.too_few_parts("group")
  expect take_back(workshop, "B", ["cam"]) fails Refusal.too_few_parts("cam")
}

test "a return names each part from a customer's machine, however it's known to be one" {
  var returning = booked("B", [part("pump"), part("boiler"), part("cam"), part("valve")])
  for at, from in ["s-r", "SR0", "S.R"] { returning.parts[at].from = Name(from) }
  workshop = each(
    shop(donors: [Donor { ..opened("SR", []), owner: :customer }], booked_out: [returning]),
    shop([job("R", 1, [])], donors: [opened("SR", [])], booked_out: [returning]),
    shop(booked_out: [returning, booked("R", [])]),
    shop(booked_out: [
      BookedRepair { ..returning, repair: Repair { ..returning.repair, serial: "sr" } },
    ]),
  )

  expect take_back(workshop, "B") fails Refusal.customers_parts([
    CustomersPart { number: "pump", from: "s-r" },
    CustomersPart { number: "cam", from: "S.R" },
  ])
}

test "a return is refused if the amounts would then be too large" {
  huge: Amount = 90_000_000_000_000_000
  var workshop = book_all(shop([job("first", huge, [])])).after
  workshop.repairs.push(job("second", huge, ["pump"]))
  workshop.validate()
  expect take_back(workshop, "first") fails Mistake.amounts_too_large
}
