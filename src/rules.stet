// The rules about parts in NOTES.md, for claims to use. They're written on the entries and the
// plan's fields, and call no helper of the planner or its check apart from `serial_key`, which has
// a claim of its own. So a slip in a helper can't change what's claimed.
import ./plan { Outcome, Plan }
import ./stock { Location }
import ./workshop {
  BookedPart, BookedRepair, CatalogEntry, Donor, Part, Repair, Workshop, serial_key,
}

pub spec fn keeps_the_rules(workshop: Workshop, plan: Plan) -> Bool {
  plan.outcomes.size == workshop.repairs.size
    and (every at in 0..plan.outcomes.size {
      is_served_well(workshop, workshop.repairs[at], plan.outcomes[at])
    })
    and uses_nothing_twice(taken(plan))
    and uses_complete_machines_last(workshop, plan)
}

// Every part that goes to a repair.
pub spec fn taken(plan: Plan) -> [Location] {
  plan.outcomes.flat_map(outcome => if outcome is :finished(parts) { parts } else { [] })
}

// Rule 1: no part is listed twice, or along with an assembly that it's in.
pub spec fn uses_nothing_twice(parts: [Location]) -> Bool {
  every i in 0..parts.size {
    every j in 0..i {
      not goes_with(parts[i], parts[j]) and not goes_with(parts[j], parts[i])
    }
  }
}

// Whether taking `whole` takes `piece`.
pub spec fn goes_with(piece: Location, whole: Location) -> Bool {
  piece.donor == whole.donor and whole.path.is_prefix_of(piece.path)
}

// Rule 4: a repair gets either nothing, or a part for every need.
pub spec fn is_served_well(workshop: Workshop, repair: Repair, outcome: Outcome) -> Bool {
  :finished(parts) = outcome else return true
  parts.size == repair.needs.size and every need in 0..parts.size {
    meets_need(workshop, parts[need], repair.needs[need], repair)
      and is_no_customers(workshop, parts[need])
  }
}

// Rule 2: the part is there, works and fits.
pub spec fn meets_need(workshop: Workshop, location: Location, kind: Str, repair: Repair) -> Bool {
  part = present(entered_at(workshop, location.donor), location.path) else return false
  is_intact(part) and is_listed_for(workshop.catalog, part, kind, repair)
}

pub spec fn entered_at(workshop: Workshop, donor: Int?) -> [Part] {
  at = donor else return workshop.spares
  if 0 <= at < workshop.donors.size { workshop.donors[at].parts } else { [] }
}

// The part at the end of a path, unless it's missing or is inside something that is.
pub spec fn present(parts: [Part], path: [Int]) -> Part? {
  if path.is_empty() or not 0 <= path[0] < parts.size { return none }
  outer = parts[path[0]]
  match outer.condition {
    :missing => none
    :good | :broken => if path.size == 1 { outer } else { present(outer.pieces, path[1..]) }
  }
}

pub spec fn is_intact(part: Part) -> Bool {
  part.condition == :good and every piece in part.pieces { is_intact(piece) }
}

pub spec fn is_listed_for(catalog: [CatalogEntry], part: Part, kind: Str, repair: Repair) -> Bool {
  any entry in catalog {
    entry.number == part.number and entry.kind == kind and any years in entry.fits {
      years.model == repair.model and years.from <= repair.year <= years.to
    }
  }
}

// Rule 3: it's a spare, or it's in a donor that isn't a customer's.
pub spec fn is_no_customers(workshop: Workshop, location: Location) -> Bool {
  at = location.donor else return true
  0 <= at < workshop.donors.size and not is_a_customers(workshop.donors[at], workshop)
}

spec fn is_a_customers(donor: Donor, workshop: Workshop) -> Bool {
  donor.owner == :customer
    or (any repair in workshop.repairs { serial_key(repair.serial) == serial_key(donor.serial) })
    or any entry in workshop.booked { serial_key(entry.repair.serial) == serial_key(donor.serial) }
}

// Rule 7: no part is pulled from a complete machine while a spare or an opened donor has a free one
// that fits.
pub spec fn uses_complete_machines_last(workshop: Workshop, plan: Plan) -> Bool {
  every other: Location { not is_passed_over(workshop, plan, other) }
}

pub spec fn is_passed_over(workshop: Workshop, plan: Plan, other: Location) -> Bool {
  not is_in_complete_machine(workshop, other)
    and is_no_customers(workshop, other)
    and (every used in taken(plan) { not goes_with(used, other) and not goes_with(other, used) })
    and any at in 0..min(workshop.repairs.size, plan.outcomes.size) {
      could_replace_a_pull(workshop, other, workshop.repairs[at], plan.outcomes[at])
    }
}

// Whether `other` meets a need of this repair that's met from a complete machine.
pub spec fn could_replace_a_pull(
  workshop: Workshop,
  other: Location,
  repair: Repair,
  outcome: Outcome,
) -> Bool {
  :finished(parts) = outcome else return false
  any need in 0..min(parts.size, repair.needs.size) {
    is_in_complete_machine(workshop, parts[need])
      and meets_need(workshop, other, repair.needs[need], repair)
  }
}

pub spec fn is_in_complete_machine(workshop: Workshop, location: Location) -> Bool {
  at = location.donor else return false
  0 <= at < workshop.donors.size and workshop.donors[at].condition == :complete
}

// Rule 8: there are as many parts of each number as before, counting every piece.
pub spec fn keeps_every_part(before: Workshop, after: Workshop) -> Bool {
  every number: Text {
    count_in_workshop(after, number) == count_in_workshop(before, number)
  }
}

pub spec fn count_in_workshop(workshop: Workshop, number: Text) -> Int {
  count_among(workshop.spares, number)
    + workshop.donors.sum(donor => count_among(donor.parts, number))
    + workshop.booked.sum(entry => count_held(entry.parts, number))
}

pub spec fn count_held(parts: [BookedPart], number: Text) -> Int {
  parts.sum(held => count_in(held.part, number))
}

pub spec fn count_among(parts: [Part], number: Text) -> Int {
  parts.sum(part => count_in(part, number))
}

// A missing part's pieces are gone with it.
pub spec fn count_in(part: Part, number: Text) -> Int {
  if part.condition == :missing { return 0 }
  (if part.number == number { 1 } else { 0 }) + part.pieces.sum(piece => count_in(piece, number))
}

// Whether the plan finishes the repair with this id, for rule 9.
pub spec fn finishes(workshop: Workshop, plan: Plan, id: Str) -> Bool {
  any at, repair in workshop.repairs {
    repair.id == id and plan.outcomes.get(at) is some(:finished(_))
  }
}

// Rule 11: a donor with this serial is gone, and its parts that were there follow the spares, each
// exactly as it was. Nothing else has changed.
pub spec fn is_shelved(before: Workshop, after: Workshop, serial: Str) -> Bool {
  after.catalog == before.catalog
    and after.repairs == before.repairs
    and after.booked == before.booked
    and any at, donor in before.donors {
      has_serial(donor, serial)
        and after.donors == before.donors[..at] + before.donors[at + 1..]
        and after.spares == before.spares + donor.parts.filter(part => part.condition != :missing)
    }
}

pub spec fn has_serial(donor: Donor, serial: Str) -> Bool {
  serial_key(donor.serial) == serial_key(serial)
}

// Rules 3 and 6: every customer's machine and every complete one is still there, untouched.
pub spec fn keeps_protected_machines(before: Workshop, after: Workshop) -> Bool {
  every donor in before.donors {
    if is_protected(donor, before) { after.donors.has(donor) }
  }
}

pub spec fn is_protected(donor: Donor, workshop: Workshop) -> Bool {
  donor.condition == :complete or is_a_customers(donor, workshop)
}

// Rule 3, when parts are returned: a customer's machine stays as it is, and so does a booked
// repair that holds a part of one. Since no part is copied (rule 8), none of theirs becomes a
// spare.
pub spec fn leaves_customers_parts(before: Workshop, after: Workshop) -> Bool {
  (every donor in before.donors {
    if is_a_customers(donor, before) { after.donors.has(donor) }
  })
    and every entry in before.booked {
      if holds_a_customers_part(entry, before) { after.booked.has(entry) }
    }
}

pub spec fn holds_a_customers_part(entry: BookedRepair, workshop: Workshop) -> Bool {
  any held in entry.parts {
    held.from is some(serial) and is_a_customers_serial(serial, workshop)
  }
}

pub spec fn is_a_customers_serial(serial: Str, workshop: Workshop) -> Bool {
  (any donor in workshop.donors { donor.owner == :customer and has_serial(donor, serial) })
    or (any repair in workshop.repairs { serial_key(repair.serial) == serial_key(serial) })
    or any entry in workshop.booked { serial_key(entry.repair.serial) == serial_key(serial) }
}
