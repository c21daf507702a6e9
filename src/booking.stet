// Books parts out to repairs, takes them back, and shelves what's left of a donor. Each call gives
// a new workshop, so a refusal changes nothing.
import ./plan { Plan }
import ./planner { make_plan, usual_limit }
import ./queue { serving_order }
import ./rules {
  count_among, count_held, count_in, count_in_workshop, finishes, has_serial,
  holds_a_customers_part, is_protected, is_shelved, keeps_every_part, keeps_protected_machines,
  leaves_customers_parts,
}
import ./stock { Location, belongs_to_customer, is_customers_serial }
import ./workshop { BookedPart, BookedRepair, Name, Part, Workshop, serial_key }

// `plan` is the one from before the booking, and `repairs` has the positions that the booked
// repairs had then, in serving order.
pub data Booking { after: Workshop, plan: Plan, repairs: List<Int> }

// `spares` has the parts' new positions, in the order of the repair's needs.
pub data Return { after: Workshop, spares: List<Int> }

// `serial` is the donor's, as it was entered, and `spares` has its parts' new positions.
pub data Shelving { after: Workshop, serial: Name, spares: List<Int> }

// A booked part whose donor has turned out to be a customer's. `from` is as the booking has it.
pub data CustomersPart { number: Name, from: Name }

pub type Refusal =
  | unknown_repair(Text)
  | still_waiting(Text)
  | already_booked(Text)
  | would_wait(List<Name>)  // These are finished now, but the next plan would leave them waiting.
  | not_booked(Text)
  | too_few_parts(Text)  // This number was given as broken more often than the repair has it.
  | customers_parts(List<CustomersPart>)
  | unknown_donor(Text)
  | customers_machine(Text)
  | still_complete(Text)

pub Refusal is Shown {
  fn text(self) -> Text {
    match self {
      :unknown_repair(id) => "there's no repair {id}"
      :still_waiting(id) => "repair {id} is still waiting for parts"
      :already_booked(id) => "repair {id} is already booked"
      :would_wait(ids) => "these would then have to wait, so book them too: {ids.join(", ")}"
      :not_booked(id) => "repair {id} isn't booked"
      :too_few_parts(number) => "the repair has too few parts numbered {number} to mark as broken"
      :customers_parts(parts) => {
        listed = parts.map(part => "{part.number} from {part.from}").join(", ")
        "a customer's parts can't go to the spares: {listed}"
      }
      :unknown_donor(serial) => "there's no donor {serial}"
      :customers_machine(serial) => "donor {serial} is a customer's machine, so it can't be shelved"
      :still_complete(serial) => "donor {serial} is complete, so it can't be shelved"
    }
  }
}

pub fn book(workshop: Workshop, ids: [Text], exhaustive_up_to: Int = usual_limit) -> Booking {
  claim if succeeds { keeps_every_part(workshop, result.after) }
  claim if succeeds { result.plan == make_plan(workshop, exhaustive_up_to) }

  // Rule 9: each job that the plan finished was named, or is finished by the next plan.
  claim if succeeds {
    every at, repair in workshop.repairs {
      if result.plan.outcomes[at] is :finished(_) and not ids.has(repair.id) {
        finishes(result.after, make_plan(result.after, exhaustive_up_to), repair.id)
      }
    }
  }

  // The ids are looked up first, since a plan can take minutes.
  named = ids.map(id => position_of(workshop, id))
  plan = make_plan(workshop, exhaustive_up_to)
  for at in named {
    if not is_finished(plan, at) { fail Refusal.still_waiting(workshop.repairs[at].id) }
  }

  finished = finished_in_order(workshop, plan)
  repairs = finished.filter(at => named.has(at))
  after = booked_out(workshop, plan, repairs)

  others = finished.map(at => workshop.repairs[at].id).filter(id => not ids.has(id))
  prove every at, repair in workshop.repairs {
    if plan.outcomes[at] is :finished(_) and not ids.has(repair.id) { others.has(repair.id) }
  }

  delayed = left_waiting(after, others, exhaustive_up_to)
  if not delayed.is_empty() { fail Refusal.would_wait(delayed) }
  Booking { after, plan, repairs }
}

// No finished job is left behind, so none can be made to wait.
pub fn book_all(workshop: Workshop, exhaustive_up_to: Int = usual_limit) -> Booking {
  claim if succeeds { keeps_every_part(workshop, result.after) }

  plan = make_plan(workshop, exhaustive_up_to)
  repairs = finished_in_order(workshop, plan)
  Booking { after: booked_out(workshop, plan, repairs), plan, repairs }
}

fn position_of(workshop: Workshop, id: Str) -> Int {
  if workshop.booked.any(entry => entry.repair.id == id) { fail Refusal.already_booked(id) }
  workshop.repairs.find_where(repair => repair.id == id) else fail Refusal.unknown_repair(id)
}

fn is_finished(plan: Plan, repair: Int) -> Bool { plan.outcomes[repair] is :finished(_) }

fn finished_in_order(workshop: Workshop, plan: Plan) -> List<Int> {
  claim every at in 0..workshop.repairs.size {
    if plan.outcomes.get(at) is some(:finished(_)) { result.has(at) }
  }

  serving_order(workshop.repairs).filter(at => is_finished(plan, at))
}

// Those of these repairs that the workshop's plan doesn't finish.
fn left_waiting(workshop: Workshop, ids: [Name], exhaustive_up_to: Int) -> List<Name> {
  claim if succeeds and result.is_empty() {
    every id in ids {
      finishes(workshop, make_plan(workshop, exhaustive_up_to), id)
    }
  }

  if ids.is_empty() { return [] }
  plan = make_plan(workshop, exhaustive_up_to)
  ids.filter(id => {
    at = workshop.repairs.find_where(repair => repair.id == id) else panic("it wasn't booked")
    not is_finished(plan, at)
  })
}

// The workshop once these repairs have been given the plan's parts.
fn booked_out(workshop: Workshop, plan: Plan, repairs: [Int]) -> Workshop {
  claim keeps_every_part(workshop, result)

  var after = Workshop { ..workshop, repairs: [] }
  for at in repairs {
    invariant keeps_every_part(workshop, after)

    var parts = List<BookedPart>()
    for location in plan.outcomes[at].parts() {
      invariant every number: Text {
        count_in_workshop(after, number) + count_held(parts, number)
          == count_in_workshop(workshop, number)
      }

      parts.push(pull(edit after, location))
    }

    after.booked.push(BookedRepair { repair: workshop.repairs[at], parts })
  }

  for at, repair in workshop.repairs {
    invariant keeps_every_part(workshop, after)

    if not repairs.has(at) { after.repairs.push(repair) }
  }

  after
}

fn pull(edit workshop: Workshop, location: Location) -> BookedPart {
  claim every number: Text {
    count_in_workshop(workshop, number) + count_in(result.part, number)
      == count_in_workshop(old workshop, number)
  }

  at = location.donor else return BookedPart { part: take_out(edit workshop.spares, location.path) }
  edit donor = workshop.donors[at]
  donor.condition = :opened
  BookedPart { part: take_out(edit donor.parts, location.path), from: donor.serial }
}

// Returns the part at the end of the path, and leaves it there as missing.
fn take_out(edit parts: List<Part>, path: [Int]) -> Part {
  claim every number: Text {
    count_among(parts, number) + count_in(result, number) == count_among(old parts, number)
  }

  edit part = parts[path[0]]
  if part.condition is :missing {
    panic("a plan only uses parts that are there, and each once")
  }

  if path.size > 1 { return take_out(edit part.pieces, path[1..]) }
  replace(edit part, as_missing(part))
}

fn as_missing(part: Part) -> Part {
  claim result.condition == :missing

  Part { ..part, condition: :missing, pieces: part.pieces.map(as_missing) }
}

pub fn take_back(workshop: Workshop, id: Str, broken: [Text] = []) -> Return {
  claim if succeeds { keeps_every_part(workshop, result.after) }
  claim if succeeds { leaves_customers_parts(workshop, result.after) }
  claim if fails Refusal(:customers_parts(_)) {
    workshop.booked.any(entry => entry.repair.id == id and holds_a_customers_part(entry, workshop))
  }

  workshop.validate()
  at = workshop.booked.find_where(entry => entry.repair.id == id) else fail Refusal.not_booked(id)

  // Rule 3: even a broken part may have good pieces, which another repair could then take.
  theirs = customers_parts(workshop.booked[at], workshop)
  if not theirs.is_empty() { fail Refusal.customers_parts(theirs) }

  var after = copy workshop
  entry = after.booked.remove(at)
  var parts = entry.parts.map(held => held.part)
  for number in broken { mark_broken(edit parts, number) }

  spares = List.filled_by(parts.size, need => workshop.spares.size + need)
  after.spares += parts
  after.repairs.push(entry.repair)

  // The repair's amounts count toward the total again, which may now be too large.
  after.validate()
  Return { after, spares }
}

fn customers_parts(entry: BookedRepair, workshop: Workshop) -> List<CustomersPart> {
  claim result.is_empty() != holds_a_customers_part(entry, workshop)

  var theirs = List<CustomersPart>()
  for held in entry.parts {
    if held.from is some(from) and is_customers_serial(from, workshop) {
      theirs.push(CustomersPart { number: held.part.number, from })
    }
  }

  theirs
}

fn mark_broken(edit parts: List<Part>, number: Str) {
  claim every counted: Text {
    count_among(parts, counted) == count_among(old parts, counted)
  }

  at = parts.find_where(part => part.number == number and part.condition is :good)
    else fail Refusal.too_few_parts(number)
  parts[at].condition = :broken
}

pub fn shelve(workshop: Workshop, serial: Str) -> Shelving {
  claim if succeeds { is_shelved(workshop, result.after, serial) }
  claim if succeeds { keeps_every_part(workshop, result.after) }
  claim if succeeds { keeps_protected_machines(workshop, result.after) }
  claim if succeeds { leaves_customers_parts(workshop, result.after) }

  // It's only refused if no donor has the serial, or one that has is complete or a customer's.
  claim if fails Refusal(_) {
    not workshop.donors.any(donor => has_serial(donor, serial))
      or workshop.donors.any(donor => has_serial(donor, serial) and is_protected(donor, workshop))
  }

  workshop.validate()
  key = serial_key(serial)
  at = workshop.donors.find_where(donor => serial_key(donor.serial) == key)
    else fail Refusal.unknown_donor(serial)
  donor = workshop.donors[at]

  // Rule 3: once they were among the spares, nothing would mark these parts as a customer's.
  if belongs_to_customer(donor, workshop) { fail Refusal.customers_machine(donor.serial) }
  if donor.condition is :complete { fail Refusal.still_complete(donor.serial) }

  parts = donor.parts.filter(part => part.condition is not :missing)
  prove every number: Text {
    count_among(parts, number) == count_among(donor.parts, number)
  }

  spares = List.filled_by(parts.size, moved => workshop.spares.size + moved)
  var after = copy workshop
  _ = after.donors.remove(at)
  after.spares += parts
  Shelving { after, serial: donor.serial, spares }
}
