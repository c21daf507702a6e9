// Checks a plan against what the owner entered, before anything is stripped on its word. It doesn't
// use the planner's stock or its tests of what fits, so that one slip can't get past both.
import ./plan { Outcome, Plan }
import ./rules
import ./stock { Location }
import ./workshop { CatalogEntry, Donor, Part, Repair, Workshop, serial_key }

pub fn is_safe(workshop: Workshop, plan: Plan) -> Bool {
  claim result == rules.keeps_the_rules(workshop, plan)

  if plan.outcomes.size != workshop.repairs.size { return false }
  for at, outcome in plan.outcomes {
    if not check_outcome(workshop, workshop.repairs[at], outcome) { return false }
  }

  are_apart(plan.parts())
}

fn check_outcome(workshop: Workshop, repair: Repair, outcome: Outcome) -> Bool {
  claim result == rules.is_served_well(workshop, repair, outcome)

  :finished(parts) = outcome else return true
  if parts.size != repair.needs.size { return false }
  for need, part in parts {
    if not suits(workshop, part, repair.needs[need], repair) { return false }
    if not is_ours(workshop, part) { return false }
  }

  true
}

fn are_apart(parts: [Location]) -> Bool {
  claim result == rules.uses_nothing_twice(parts)

  for i, part in parts {
    for j in 0..i {
      if contains(part, parts[j]) or contains(parts[j], part) { return false }
    }
  }

  true
}

// A part also contains itself.
fn contains(outer: Location, inner: Location) -> Bool {
  claim result == rules.goes_with(inner, outer)

  outer.donor == inner.donor
    and outer.path.size <= inner.path.size
    and inner.path[..outer.path.size] == outer.path[..]
}

fn suits(workshop: Workshop, location: Location, kind: Str, repair: Repair) -> Bool {
  claim result == rules.meets_need(workshop, location, kind, repair)

  part = part_at(workshop, location) else return false
  works(part) and is_compatible(workshop.catalog, part, kind, repair)
}

fn is_compatible(catalog: [CatalogEntry], part: Part, kind: Str, repair: Repair) -> Bool {
  claim result == rules.is_listed_for(catalog, part, kind, repair)

  catalog.any(entry => {
    entry.number == part.number and entry.kind == kind and entry.fits.any(years => {
      years.model == repair.model and repair.year >= years.from and repair.year <= years.to
    })
  })
}

fn works(part: Part) -> Bool {
  claim result == rules.is_intact(part)

  part.condition is :good and not part.pieces.any(piece => not works(piece))
}

// Returns none if there's no such part, or it went missing with an assembly.
fn part_at(workshop: Workshop, location: Location) -> read Part? {
  parts = if location.donor is some(at) {
    (try workshop.donors.get(at)).parts[..]
  } else {
    workshop.spares[..]
  }

  find_part(parts, location.path)
}

fn find_part(parts: [Part], path: [Int]) -> read Part? {
  claim result == rules.present(parts, path)

  part = try parts.get(try path.first())
  if part.condition is :missing { return none }
  if path.size == 1 { part } else { find_part(part.pieces, path[1..]) }
}

fn is_ours(workshop: Workshop, location: Location) -> Bool {
  claim result == rules.is_no_customers(workshop, location)

  donor = workshop.donors.get(location.donor else return true) else return false
  key = serial_key(donor.serial)
  donor.owner is :workshop and workshop.repairs.all(repair => serial_key(repair.serial) != key)
}
