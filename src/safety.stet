// Checks a plan against what the owner entered, before anything is stripped on its word. It doesn't
// use the planner's stock or its tests of what fits, so that one slip can't get past both.
import ./plan { Outcome, Plan }
import ./stock { Location }
import ./workshop { Donor, Part, Repair, Workshop, serial_key }

pub fn is_safe(workshop: Workshop, plan: Plan) -> Bool {
  claim result == keeps_the_rules(workshop, plan)

  if plan.outcomes.size != workshop.repairs.size { return false }
  for at, outcome in plan.outcomes {
    if not check_outcome(workshop, workshop.repairs[at], outcome) { return false }
  }

  are_apart(plan.parts())
}

pub spec fn keeps_the_rules(workshop: Workshop, plan: Plan) -> Bool {
  plan.outcomes.size == workshop.repairs.size
    and (every at in 0..plan.outcomes.size {
      is_served_well(workshop, workshop.repairs[at], plan.outcomes[at])
    })
    and uses_nothing_twice(plan.parts())
}

// A repair gets either nothing, or a suitable part for every need, none of them a customer's.
spec fn is_served_well(workshop: Workshop, repair: Repair, outcome: Outcome) -> Bool {
  :finished(parts) = outcome else return true
  parts.size == repair.needs.size and every need in 0..parts.size {
    suits(workshop, parts[need], repair.needs[need], repair) and is_ours(workshop, parts[need])
  }
}

// No part is listed twice, or along with an assembly that it's in.
spec fn uses_nothing_twice(parts: [Location]) -> Bool {
  every i in 0..parts.size {
    every j in 0..i {
      not contains(parts[i], parts[j]) and not contains(parts[j], parts[i])
    }
  }
}

fn check_outcome(workshop: Workshop, repair: Repair, outcome: Outcome) -> Bool {
  claim result == is_served_well(workshop, repair, outcome)

  :finished(parts) = outcome else return true
  if parts.size != repair.needs.size { return false }
  for need, part in parts {
    if not suits(workshop, part, repair.needs[need], repair) { return false }
    if not is_ours(workshop, part) { return false }
  }

  true
}

fn are_apart(parts: [Location]) -> Bool {
  claim result == uses_nothing_twice(parts)

  for i, part in parts {
    for j in 0..i {
      if contains(part, parts[j]) or contains(parts[j], part) { return false }
    }
  }

  true
}

// A part also contains itself.
fn contains(outer: Location, inner: Location) -> Bool {
  outer.donor == inner.donor
    and outer.path.size <= inner.path.size
    and inner.path[..outer.path.size] == outer.path[..]
}

fn suits(workshop: Workshop, location: Location, kind: Str, repair: Repair) -> Bool {
  part = part_at(workshop, location) else return false
  entry = workshop.catalog.first_where(entry => entry.number == part.number) else return false
  works(part) and entry.kind == kind and entry.fits.any(years => {
    years.model == repair.model and repair.year >= years.from and repair.year <= years.to
  })
}

fn works(part: Part) -> Bool {
  part.condition is :good and not part.pieces.any(piece => not works(piece))
}

// Returns none if there's no such part, or it went missing with an assembly.
fn part_at(workshop: Workshop, location: Location) -> read Part? {
  parts = if location.donor is some(at) {
    (try workshop.donors.get(at)).parts[..]
  } else {
    workshop.spares[..]
  }

  find_part(parts, location.path)
}

fn find_part(parts: [Part], path: [Int]) -> read Part? {
  part = try parts.get(try path.first())
  if part.condition is :missing { return none }
  if path.size == 1 { part } else { find_part(part.pieces, path[1..]) }
}

fn is_ours(workshop: Workshop, location: Location) -> Bool {
  donor = workshop.donors.get(location.donor else return true) else return false
  key = serial_key(donor.serial)
  donor.owner is :workshop and workshop.repairs.all(repair => serial_key(repair.serial) != key)
}
