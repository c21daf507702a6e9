// Checks a plan against what the owner entered, before anything is stripped on its word. It doesn't
// use the planner's stock or its tests of what fits, so that one slip can't get past both.
import ./plan { Outcome, Plan }
import ./rules
import ./stock { Location }
import ./workshop { CatalogEntry, Donor, Part, Repair, Workshop, serial_key }

pub fn is_safe(workshop: Workshop, plan: Plan) -> Bool {
  claim result == rules.keeps_the_rules(workshop, plan)

  if plan.outcomes.size != workshop.repairs.size { return false }
  for at, outcome in plan.outcomes {
    if not check_outcome(workshop, workshop.repairs[at], outcome) { return false }
  }

  are_apart(plan.parts()) and not overlooks_a_part(workshop, plan)
}

fn check_outcome(workshop: Workshop, repair: Repair, outcome: Outcome) -> Bool {
  claim result == rules.is_served_well(workshop, repair, outcome)

  :finished(parts) = outcome else return true
  if parts.size != repair.needs.size { return false }
  for need, part in parts {
    if not suits(workshop, part, repair.needs[need], repair) { return false }
    if not is_ours(workshop, part) { return false }
  }

  true
}

fn are_apart(parts: [Location]) -> Bool {
  claim result == rules.uses_nothing_twice(parts)

  for i, part in parts {
    for j in 0..i {
      if contains(part, parts[j]) or contains(parts[j], part) { return false }
    }
  }

  true
}

// A part also contains itself.
fn contains(outer: Location, inner: Location) -> Bool {
  claim result == rules.goes_with(inner, outer)

  outer.donor == inner.donor
    and outer.path.size <= inner.path.size
    and inner.path[..outer.path.size] == outer.path[..]
}

fn suits(workshop: Workshop, location: Location, kind: Str, repair: Repair) -> Bool {
  claim result == rules.meets_need(workshop, location, kind, repair)

  part = part_at(workshop, location) else return false
  works(part) and is_compatible(workshop.catalog, part, kind, repair)
}

fn is_compatible(catalog: [CatalogEntry], part: Part, kind: Str, repair: Repair) -> Bool {
  claim result == rules.is_listed_for(catalog, part, kind, repair)

  catalog.any(entry => {
    entry.number == part.number and entry.kind == kind and entry.fits.any(years => {
      years.model == repair.model and repair.year >= years.from and repair.year <= years.to
    })
  })
}

fn works(part: Part) -> Bool {
  claim result == rules.is_intact(part)

  part.condition is :good and not part.pieces.any(piece => not works(piece))
}

// Returns none if there's no such part, or it went missing with an assembly.
fn part_at(workshop: Workshop, location: Location) -> read Part? {
  parts = if location.donor is some(at) {
    (try workshop.donors.get(at)).parts[..]
  } else {
    workshop.spares[..]
  }

  find_part(parts, location.path)
}

fn find_part(parts: [Part], path: [Int]) -> read Part? {
  claim result == rules.present(parts, path)

  part = try parts.get(try path.first())
  if part.condition is :missing { return none }
  if path.size == 1 { part } else { find_part(part.pieces, path[1..]) }
}

fn is_ours(workshop: Workshop, location: Location) -> Bool {
  claim result == rules.is_no_customers(workshop, location)

  donor = workshop.donors.get(location.donor else return true) else return false
  key = serial_key(donor.serial)
  donor.owner is :workshop
    and workshop.repairs.all(repair => serial_key(repair.serial) != key)
    and workshop.booked.all(entry => serial_key(entry.repair.serial) != key)
}

// Whether a spare or an opened donor has a free part that could replace a complete machine's.
fn overlooks_a_part(workshop: Workshop, plan: Plan) -> Bool {
  claim result == not rules.uses_complete_machines_last(workshop, plan)

  if overlooks_a_part_in(workshop, plan, none) { return true }
  for at, donor in workshop.donors {
    if donor.condition is :opened and overlooks_a_part_in(workshop, plan, at) { return true }
  }

  false
}

fn overlooks_a_part_in(workshop: Workshop, plan: Plan, donor: Int?) -> Bool {
  require if donor is some(at) {
    0 <= at < workshop.donors.size and workshop.donors[at].condition is :opened
  }

  claim result == any other: Location {
    other.donor == donor and rules.is_passed_over(workshop, plan, other)
  }

  used = plan.parts()
  for path in paths_in(workshop.parts_of(donor)) {
    other = Location { donor, path }
    if used.any(part => contains(part, other) or contains(other, part)) { continue }
    if is_wanted(workshop, plan, other) and is_ours(workshop, other) { return true }
  }

  false
}

// Whether this part meets a need that the plan meets from a complete machine.
fn is_wanted(workshop: Workshop, plan: Plan, location: Location) -> Bool {
  claim result == any at in 0..min(workshop.repairs.size, plan.outcomes.size) {
    rules.could_replace_a_pull(workshop, location, workshop.repairs[at], plan.outcomes[at])
  }

  part = part_at(workshop, location) else return false
  if not works(part) { return false }

  // The catalog may be long, so it's searched once here, and not once for each need.
  entries = workshop.catalog.filter(entry => entry.number == part.number)
  for at, outcome in plan.outcomes {
    repair = workshop.repairs[at]
    for need, pulled in outcome.parts() {
      donor = workshop.donors[pulled.donor else continue]
      if donor.condition is :complete and is_compatible(entries, part, repair.needs[need], repair) {
        return true
      }
    }
  }

  false
}

fn paths_in(parts: [Part]) -> List<List<Int>> {
  claim every path: List<Int> {
    if rules.present(parts, path) is not none { result.has(path) }
  }

  var paths = List<List<Int>>()
  for at, part in parts {
    paths.push([at])
    paths += paths_in(part.pieces).map(rest => [at] + rest)
  }

  paths
}
