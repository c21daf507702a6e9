import ./workshop { Donor, PartCondition }
import ./samples { complete, entry, job, opened, part, shop }

// Where a 1970 E61 could get a part of this kind, best first.
fn sources(workshop: Workshop, kind: Str) -> List<Text> {
  stock = Stock(workshop)
  stock.fitting(workshop.catalog, kind, job("R", 0, [])).map(item => {
    location = stock.items[item].location
    source = location.donor.map(at => "{workshop.donors[at].serial}") else "spares"
    "{source} {location.path}"
  })
}

test "a part fits from its first year to its last, on the models that it lists" {
  pump = entry("P-1", "pump", 1961, 1966)
  year = each(1960..=1967)
  expect fits(pump, Repair { ..job("R", 0, []), year }) == (year != 1960 and year != 1967)
  expect not fits(pump, Repair { ..job("R", 0, []), year, model: "Lambro" })
}

test "spares come first, then opened donors, then complete ones, and the cheaper of two" {
  pump = part("pump")
  workshop = shop(spares: [part("group", [pump]), pump], donors: [
    complete("C2", 20, [pump]),
    complete("C1", 10, [pump]),
    opened("O2", [pump], 900),
    opened("O1", [pump], 800),
  ])

  expect sources(workshop, "pump")
    == ["spares [1]", "spares [0, 0]", "O1 [0]", "O2 [0]", "C1 [0]", "C2 [0]"]
}

test "an assembly with a bad piece is only good for its other pieces" {
  valve = Part { number: "valve", condition: each(PartCondition.broken, :missing) }
  workshop = shop(spares: [part("group", [valve, part("cam")])])
  expect sources(workshop, "group") == [] and sources(workshop, "valve") == []
  expect sources(workshop, "cam") == ["spares [0, 1]"]
}

test "a broken assembly still has its pieces, and a missing one doesn't" {
  group = part("group", [part("cam")])
  workshop =
    shop(spares: [Part { ..group, condition: :missing }, Part { ..group, condition: :broken }])
  expect sources(workshop, "group") == []
  expect sources(workshop, "cam") == ["spares [1, 0]"]
}

test "a customer's machine offers nothing, however its serial is spelled" {
  stored = Donor { ..opened("D1", [part("pump")]), owner: :customer }
  in_for_repair = opened("fa 61-7", [part("pump")])
  repair = Repair { ..job("R1", 0, []), serial: "FA617" }
  expect sources(shop([repair], donors: [stored, in_for_repair]), "pump") == []
  expect sources(shop(donors: [stored, in_for_repair]), "pump") == ["fa 61-7 [0]"]
}
