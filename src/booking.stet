// Books parts out to repairs. Each call gives a new workshop, so a refusal changes nothing.
import ./plan { Plan }
import ./planner { make_plan, usual_limit }
import ./queue { serving_order }
import ./refusal { Refusal }
import ./rules { count_among, count_held, count_in, count_in_workshop, finishes, keeps_every_part }
import ./stock { Location }
import ./workshop { BookedPart, BookedRepair, Name, Part, Workshop }

// `plan` is the one from before the booking, and `repairs` has the positions that the booked
// repairs had then, in serving order.
pub data Booking { after: Workshop, plan: Plan, repairs: List<Int> }

pub fn book(workshop: Workshop, ids: [Text], exhaustive_up_to: Int = usual_limit) -> Booking {
  claim if succeeds { keeps_every_part(workshop, result.after) }
  claim if succeeds { result.plan == make_plan(workshop, exhaustive_up_to) }
  claim if fails Refusal(why) {
    why is :unknown_repair(_) | :still_waiting(_) | :already_booked(_) | :would_wait(_)
  }

  // Rule 9: each job that the plan finished was named, or is finished by the next plan.
  claim if succeeds {
    every at, repair in workshop.repairs {
      if result.plan.outcomes[at] is :finished(_) and not ids.has(repair.id) {
        finishes(result.after, make_plan(result.after, exhaustive_up_to), repair.id)
      }
    }
  }

  // The ids are looked up first, since a plan can take minutes.
  named = ids.map(id => position_of(workshop, id))
  plan = make_plan(workshop, exhaustive_up_to)
  for at in named {
    if not is_finished(plan, at) { fail Refusal.still_waiting(workshop.repairs[at].id) }
  }

  finished = finished_in_order(workshop, plan)
  repairs = finished.filter(at => named.has(at))
  after = booked_out(workshop, plan, repairs)

  others = finished.map(at => workshop.repairs[at].id).filter(id => not ids.has(id))
  prove every at, repair in workshop.repairs {
    if plan.outcomes[at] is :finished(_) and not ids.has(repair.id) { others.has(repair.id) }
  }

  delayed = left_waiting(after, others, exhaustive_up_to)
  if not delayed.is_empty() { fail Refusal.would_wait(delayed) }
  Booking { after, plan, repairs }
}

// No finished job is left behind, so none can be made to wait.
pub fn book_all(workshop: Workshop, exhaustive_up_to: Int = usual_limit) -> Booking {
  claim if succeeds { keeps_every_part(workshop, result.after) }

  plan = make_plan(workshop, exhaustive_up_to)
  repairs = finished_in_order(workshop, plan)
  Booking { after: booked_out(workshop, plan, repairs), plan, repairs }
}

fn position_of(workshop: Workshop, id: Str) -> Int {
  if workshop.booked.any(entry => entry.repair.id == id) { fail Refusal.already_booked(id) }
  workshop.repairs.find_where(repair => repair.id == id) else fail Refusal.unknown_repair(id)
}

fn is_finished(plan: Plan, repair: Int) -> Bool { plan.outcomes[repair] is :finished(_) }

fn finished_in_order(workshop: Workshop, plan: Plan) -> List<Int> {
  claim every at in 0..workshop.repairs.size {
    if plan.outcomes.get(at) is some(:finished(_)) { result.has(at) }
  }

  serving_order(workshop.repairs).filter(at => is_finished(plan, at))
}

// Those of these repairs that the workshop's plan doesn't finish.
fn left_waiting(workshop: Workshop, ids: [Name], exhaustive_up_to: Int) -> List<Name> {
  claim if succeeds and result.is_empty() {
    every id in ids {
      finishes(workshop, make_plan(workshop, exhaustive_up_to), id)
    }
  }

  if ids.is_empty() { return [] }
  plan = make_plan(workshop, exhaustive_up_to)
  ids.filter(id => {
    at = workshop.repairs.find_where(repair => repair.id == id) else panic("it wasn't booked")
    not is_finished(plan, at)
  })
}

// The workshop once these repairs have been given the plan's parts.
fn booked_out(workshop: Workshop, plan: Plan, repairs: [Int]) -> Workshop {
  claim keeps_every_part(workshop, result)

  var after = Workshop { ..workshop, repairs: [] }
  for at in repairs {
    invariant keeps_every_part(workshop, after)

    var parts = List<BookedPart>()
    for location in plan.outcomes[at].parts() {
      invariant every number: Text {
        count_in_workshop(after, number) + count_held(parts, number)
          == count_in_workshop(workshop, number)
      }

      parts.push(pull(edit after, location))
    }

    after.booked.push(BookedRepair { repair: workshop.repairs[at], parts })
  }

  for at, repair in workshop.repairs {
    invariant keeps_every_part(workshop, after)

    if not repairs.has(at) { after.repairs.push(repair) }
  }

  after
}

fn pull(edit workshop: Workshop, location: Location) -> BookedPart {
  claim every number: Text {
    count_in_workshop(workshop, number) + count_in(result.part, number)
      == count_in_workshop(old workshop, number)
  }

  at = location.donor else return BookedPart { part: take_out(edit workshop.spares, location.path) }
  edit donor = workshop.donors[at]
  donor.condition = :opened
  BookedPart { part: take_out(edit donor.parts, location.path), from: donor.serial }
}

// Returns the part at the end of the path, and leaves it there as missing.
fn take_out(edit parts: List<Part>, path: [Int]) -> Part {
  claim every number: Text {
    count_among(parts, number) + count_in(result, number) == count_among(old parts, number)
  }

  edit part = parts[path[0]]
  if part.condition is :missing {
    panic("a plan only uses parts that are there, and each once")
  }

  if path.size > 1 { return take_out(edit part.pieces, path[1..]) }
  replace(edit part, as_missing(part))
}

fn as_missing(part: Part) -> Part {
  claim result.condition == :missing

  Part { ..part, condition: :missing, pieces: part.pieces.map(as_missing) }
}
