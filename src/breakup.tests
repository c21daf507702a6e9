import ./samples {
  add_five_machines, complete, entry, job, opened, part, promised, shop, under_warranty,
}
import ./workshop { Amount, Name, Repair }

// Both ways of searching have to agree on these small cases.
fn broken_up(workshop: Workshop) -> List<Text> {
  kept_whole = choose(workshop, Queue(workshop), 99).kept_whole
  expect choose(workshop, Queue(workshop), 0).kept_whole == kept_whole
  var serials = List<Text>()
  for at, donor in workshop.donors {
    if donor.condition is :complete and not kept_whole.has(at) { serials.push(donor.serial) }
  }

  serials
}

test "a repair has to be worth more than the machine, even under warranty" {
  donors = [complete("D", 1000, [part("pump")])]
  warranty = each(false, true)
  repair = job("R", 1000, ["pump"])
  expect broken_up(shop([Repair { ..repair, warranty }], [], donors)) == []
  expect broken_up(shop([Repair { ..repair, warranty, price: 1000.01 }], [], donors)) == ["D"]
}

test "a promise can tip the balance" {
  repair = promised(job("R", 900, ["pump"]), "2027-02-01", 200)
  expect broken_up(shop([repair], [], [complete("D", 1000, [part("pump")])])) == ["D"]
}

test "repairs can justify a machine together" {
  repairs = [job("A", 600, ["pump"]), job("B", 600, ["boiler"])]
  expect broken_up(shop(repairs, [], [complete("D", 1000, [part("pump"), part("boiler")])]))
    == ["D"]
}

test "a repair that an opened donor can finish doesn't help to justify a machine" {
  repairs = [job("A", 600, ["pump"]), job("B", 600, ["boiler"])]
  donors = [complete("D", 1000, [part("pump"), part("boiler")]), opened("O", [part("pump")], 5000)]
  expect broken_up(shop(repairs, [], donors)) == []
}

test "a repair that needs two machines has to pay for both" {
  donors = [complete("P", 600, [part("pump")]), complete("B", 600, [part("boiler")])]
  expect broken_up(shop([job("R", 1000, ["pump", "boiler"])], [], donors)) == []
  expect broken_up(shop([job("R", 1300, ["pump", "boiler"])], [], donors)) == ["P", "B"]
}

test "one dearer machine beats two cheap ones that cost more together" {
  donors = [
    complete("P", 300, [part("pump")]),
    complete("B", 300, [part("boiler")]),
    complete("both", 500, [part("pump"), part("boiler")]),
  ]

  expect broken_up(shop([job("A", 900, ["pump"]), job("B", 900, ["boiler"])], [], donors))
    == ["both"]
}

test "not even a worthless machine is broken up for a job that would still be missing a part" {
  donors = [complete("D", 0, [part("pump")])]
  expect broken_up(shop([job("R", 9000, ["pump", "boiler"])], [], donors)) == []
}

test "a machine isn't kept whole just to leave a warranty job's spare to a paying job" {
  repairs = [under_warranty(job("W", 300, ["pump", "boiler"])), job("rich", 1000, ["pump"])]
  expect broken_up(shop(repairs, [part("pump")], [complete("D", 10, [part("boiler")])])) == ["D"]
}

test "a warranty job's machine is spared if one that's broken up for others will do" {
  repairs = [under_warranty(job("W", 300, ["pump"])), job("rich", 1000, ["boiler"])]
  donors = [
    complete("P", 10, [part("pump")]),
    complete("both", 500, [part("pump"), part("boiler")]),
  ]
  expect broken_up(shop(repairs, [], donors)) == ["both"]
}

test "a machine that pays well doesn't carry two that don't" {
  repairs = [job("poor", 1000, ["pump", "boiler"]), job("rich", 5000, ["cam"])]
  donors = [
    complete("P", 600, [part("pump")]),
    complete("B", 600, [part("boiler")]),
    complete("C", 100, [part("cam")]),
  ]

  expect broken_up(shop(repairs, [], donors)) == ["C"]
}

test "three machines that only pay together are found" {
  repairs = [
    job("A", 500, ["pump", "boiler"]),
    job("B", 500, ["boiler", "cam"]),
    job("C", 500, ["cam", "pump"]),
  ]

  donors = [
    complete("P", 400, [part("pump"), part("pump")]),
    complete("B", 400, [part("boiler"), part("boiler")]),
    complete("C", 400, [part("cam"), part("cam")]),
  ]

  expect broken_up(shop(repairs, [], donors)) == ["P", "B", "C"]
}

test "only machines with a wanted part count toward the limit on trying everything" {
  donors = [complete("P", 1, [part("pump")]), complete("B", 1, [part("boiler")])]
  workshop = shop([job("R", 9, ["pump"])], [], donors)
  expect choose(workshop, Queue(workshop), 1).is_exhaustive
  expect not choose(workshop, Queue(workshop), 0).is_exhaustive
}

test "step by step, a paying job doesn't displace a warranty job that's finished without it" {
  warranty_jobs = [
    under_warranty(job("W1", 800, ["boiler"])),
    under_warranty(job("W2", 300, ["boiler", "valve"])),
  ]

  donors = [
    complete("D1", 400, [part("boiler"), part("valve")]),
    complete("D2", 0, [part("valve")]),
    complete("D3", 400, [part("boiler"), part("boiler")]),
  ]

  expect broken_up(shop(warranty_jobs, [], donors)) == ["D2", "D3"]
  busier = shop(warranty_jobs + [job("A", 700, ["boiler"])], [], donors)
  queue = Queue(busier)
  expect queue.finishes(choose(busier, queue, 0).kept_whole)[..2] == [true, true]
}

test "a paying job can help to finish a warranty job that would wait alone" {
  warranty_job = under_warranty(job("W", 100, ["pump"]))
  donors = [complete("D", 500, [part("pump"), part("cam")])]
  expect broken_up(shop([warranty_job], [], donors)) == []
  expect broken_up(shop([warranty_job, job("A", 450, ["cam"])], [], donors)) == ["D"]
}

// D2 is justified by the warranty jobs together. With D1 broken up as well, it adds only W1.
fn with_second_source_of_cams(d2_resale: Amount) -> Workshop {
  repairs = [
    under_warranty(job("W1", 500, ["pump"])),
    under_warranty(job("W2", 300, ["cam"])),
    job("A", 700, ["cam"]),
  ]

  shop(
    repairs,
    [],
    [
      complete("D1", 400, [part("cam"), part("cam")]),
      complete("D2", d2_resale, [part("pump"), part("cam")]),
    ],
  )
}

test "a machine that an assured warranty job needs still has to be justified" {
  expect broken_up(with_second_source_of_cams(700)) == ["D2"]
  expect broken_up(with_second_source_of_cams(500)) == ["D2"]
  expect broken_up(with_second_source_of_cams(499.99)) == ["D1", "D2"]
}

test "two machines aren't broken up at a loss to make a third look justified" {
  // With all four broken up, B counts toward each of D2, D3 and D4.
  var workshop = with_second_source_of_cams(700)
  workshop.repairs.push(job("B", 1000, ["boiler", "valve", "group"]))
  workshop.donors[1].parts.push(part("boiler"))
  workshop.donors += [complete("D3", 550, [part("valve")]), complete("D4", 550, [part("group")])]
  expect broken_up(workshop) == ["D2"]
}

test "two machines are spared together, though sparing either alone would gain less" {
  // With any cam, W2 takes the pump that B needs.
  repairs = [
    under_warranty(job("W1", 900, ["pump"])),
    under_warranty(job("W2", 0, ["cam", "pump"])),
    job("A", 300, ["cam", "boiler"]),
    job("B", 700, ["pump", "boiler"]),
  ]

  donors = [
    complete("D", 900, [part("boiler"), part("pump"), part("pump")]),
    complete("C1", 200, [part("cam")]),
    complete("C2", 0, [part("cam")]),
  ]

  expect broken_up(shop(repairs, [], donors)) == ["D"]
}

test "five machines aren't broken up at a loss because ten others are broken up too" {
  // Each of the five is worth €250 and adds €400, but together they only add €1,000.
  var workshop = shop(
    List.filled_by(10, at => job("R{at}", 500, ["pump"])),
    [],
    List.filled_by(10, at => complete("D{at}", 100, [part("pump")])),
  )

  add_five_machines(edit workshop, resale: 250, price: 100, extras: [])
  decision = choose(workshop, Queue(workshop), 14)
  expect decision.broken_up.sorted() == List.filled_by(10, at => at)
}

// Each two of five machines finish a €1,000 job, and a gasket links them to fifteen that pay.
fn with_five_linked(resale: Amount) -> Workshop {
  var workshop = shop([job("gasket", 20, ["gasket"])])
  workshop.catalog.push(entry("gasket", "gasket"))
  add_five_machines(edit workshop, resale, price: 1000, extras: [part("gasket")])
  for at in 0..15 {
    workshop.repairs.push(job("R{at}", 1000, ["pump"]))
    workshop.donors.push(complete("D{at}", 500, [part("pump"), part("gasket")]))
  }

  workshop
}

fn of_the_five(workshop: Workshop) -> List<Int> {
  chosen = choose(workshop, Queue(workshop), 14).broken_up.sorted()
  expect chosen.count(donor => donor >= 5) == 15
  chosen.filter(donor => donor < 5)
}

test "a linked group stays whole on a tie, and is broken up if it gains five cents" {
  expect of_the_five(with_five_linked(2000)) == []
  expect of_the_five(with_five_linked(1999.99)) == [0, 1, 2, 3, 4]
}

test "of a linked group that loses money, only what a warranty job needs is broken up" {
  var workshop = with_five_linked(2900)
  workshop.donors[2].parts.push(part("A-3"))
  workshop.repairs.push(under_warranty(job("W", 3000, ["rare part 3"])))
  expect of_the_five(workshop) == [2]
}

test "a losing group stays whole even if the market would also spare what assured jobs need" {
  // Once there's a gasket, W1 takes both spares, and so W2 and W3 each need a machine.
  var workshop = with_five_linked(2900)
  workshop.repairs.push(under_warranty(job("W1", 300, ["gauge", "wand", "gasket"])))
  kinds: List<Name> = ["gauge", "wand"]
  for at, kind in kinds {
    workshop.catalog.push(entry(kind, kind))
    workshop.spares.push(part(kind))
    workshop.repairs.push(under_warranty(job("W{2 + at}", 200, [kind])))
    workshop.donors.push(complete(kind, 160, [part(kind)]))
  }

  expect choose(workshop, Queue(workshop), 14).broken_up.sorted()
    == List.filled_by(17, at => 5 + at)
}
