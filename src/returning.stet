// Takes a booked repair and its parts back. It gives a new workshop, so a refusal changes nothing.
import ./refusal { CustomersPart, Refusal }
import ./rules { count_among, holds_a_customers_part, keeps_every_part, leaves_customers_parts }
import ./sources { Customers }
import ./workshop { BookedRepair, Part, Workshop }

// `spares` has the parts' new positions, in the order of the repair's needs.
pub data Return { after: Workshop, spares: List<Int> }

pub fn take_back(workshop: Workshop, id: Str, broken: [Text] = []) -> Return {
  claim if succeeds { keeps_every_part(workshop, result.after) }
  claim if succeeds { leaves_customers_parts(workshop, result.after) }
  claim if fails Refusal(why) {
    why is :not_booked(_) | :too_few_parts(_) | :customers_parts(_)
  }

  claim if fails Refusal(:customers_parts(_)) {
    workshop.booked.any(entry => entry.repair.id == id and holds_a_customers_part(entry, workshop))
  }

  workshop.validate()
  at = workshop.booked.find_where(entry => entry.repair.id == id) else fail Refusal.not_booked(id)

  // Rule 3: even a broken part may have good pieces, which another repair could then take.
  theirs = customers_parts(workshop.booked[at], workshop)
  if not theirs.is_empty() { fail Refusal.customers_parts(theirs) }

  var after = copy workshop
  entry = after.booked.remove(at)
  var parts = entry.parts.map(held => held.part)
  for number in broken { mark_broken(edit parts, number) }

  spares = List.filled_by(parts.size, need => workshop.spares.size + need)
  after.spares += parts
  after.repairs.push(entry.repair)

  // The repair's amounts count toward the total again, which may now be too large.
  after.validate()
  Return { after, spares }
}

fn customers_parts(entry: BookedRepair, workshop: Workshop) -> List<CustomersPart> {
  claim result.is_empty() != holds_a_customers_part(entry, workshop)

  customers = Customers(workshop)
  var theirs = List<CustomersPart>()
  for held in entry.parts {
    if held.from is some(from) and customers.own(from) {
      theirs.push(CustomersPart { number: held.part.number, from })
    }
  }

  theirs
}

fn mark_broken(edit parts: List<Part>, number: Str) {
  claim every counted: Text {
    count_among(parts, counted) == count_among(old parts, counted)
  }

  at = parts.find_where(part => part.number == number and part.condition is :good)
    else fail Refusal.too_few_parts(number)
  parts[at].condition = :broken
}
