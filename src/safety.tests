import ./samples { booked, complete, job, opened, part, shop }
import ./workshop { Name }

fn spare(take path: List<Int>) -> Location { Location { donor: none, path } }
fn in_donor(donor: Int, take path: List<Int>) -> Location { Location { donor, path } }

// Whether it's safe to give these parts to one repair with these needs.
fn accepts(needs: [Str], take parts: List<Location>, year: Int = 1970, model: Str = "E61") -> Bool {
  group = part("group", [part("cam")])
  spares = [
    part("pump"),
    group,
    Part { ..group, condition: :missing },
    part("group", [Part { number: "cam", condition: :broken }]),
  ]

  donors = [
    opened("ours", [part("pump")]),
    Donor { ..opened("stored", [part("pump")]), owner: :customer },
    opened("s-r", [part("pump")]),
  ]

  repair = Repair { ..job("R", 1, needs.map(kind => "{kind}")), year, model }
  is_safe(shop([repair], spares, donors), Plan { outcomes: [:finished(parts)] })
}

test "a good plan passes" {
  expect accepts(["pump", "cam", "pump"], [spare([0]), spare([1, 0]), in_donor(0, [0])])
  expect accepts(["group"], [spare([1])], each(1960, 1990))
  expect is_safe(shop([job("R", 1, ["pump"])]), Plan { outcomes: [:waiting(:no_part([0]))] })
}

test "a part can't be used twice, or along with its assembly" {
  expect not accepts(["pump", "pump"], [spare([0]), spare([0])])
  expect not accepts(["group", "cam"], [spare([1]), spare([1, 0])])
  expect not accepts(["cam", "group"], [spare([1, 0]), spare([1])])

  workshop = shop([job("A", 1, ["pump"]), job("B", 1, ["pump"])], [part("pump")])
  expect not is_safe(workshop, Plan {
    outcomes: [:finished([spare([0])]), :finished([spare([0])])],
  })
}

test "a part has to be there, work and fit" {
  expect not accepts(["pump"], [each(spare([]), spare([9]), spare([0, 0]), in_donor(9, [0]))])
  expect not accepts(["cam"], [each(spare([0]), spare([2, 0]), spare([3, 0]))])
  expect not accepts(["group"], [each(spare([2]), spare([3]))])
  expect not accepts(["pump"], [spare([0])], each(1959, 1991))
  expect not accepts(["pump"], [spare([0])], model: "Lambro")
}

test "a customer's part is refused" { expect not accepts(["pump"], [in_donor(each(1, 2), [0])]) }

test "a job can't get only some of its parts, or be left out" {
  expect not accepts(["pump", "boiler"], [spare([0])])
  expect not is_safe(shop([job("R", 1, [])]), Plan { outcomes: [] })
}

// Whether a repair may take a complete machine's cam, and then these parts for its other needs.
fn accepts_pull(spares: [Part], donors: [Donor], others: [(Name, Location)] = []) -> Bool {
  repair = job("R", 1, [Name("cam")] + others.map(other => other.0))
  workshop = shop([repair], spares, [complete("whole", 1, [part("cam")])] + donors)
  is_safe(workshop, Plan {
    outcomes: [:finished([in_donor(0, [0])] + others.map(other => other.1))],
  })
}

test "a complete machine's part is refused while a spare or an opened donor has a free one" {
  free = each(part("cam"), part("boiler", [part("pump"), part("group", [part("cam")])]))
  expect not accepts_pull([free], []) and not accepts_pull([], [opened("O", [free])])
}

test "a part isn't free if it's broken, a customer's, in a complete machine or in a used assembly" {
  expect accepts_pull([Part { number: "cam", condition: :broken }, part("pump")], [])
  expect accepts_pull([], [opened("s-r", [part("cam")]), complete("other", 0, [part("cam")])])
  expect accepts_pull([part("group", [part("cam")])], [], [("group", spare([0]))])
}

test "a part from a booked repair's machine is refused" {
  var workshop = shop([job("R", 1, ["pump"])], donors: [opened("s-b", [part("pump")])])
  plan = Plan { outcomes: [:finished([in_donor(0, [0])])] }
  expect is_safe(workshop, plan)
  workshop.booked.push(booked("B", []))
  expect not is_safe(workshop, plan)
}
