// Decides which old espresso machines to strip, and which waiting repairs get their parts. This is
// all that a caller can use.
pub module

import json
import ./src/booking
import ./src/plan
import ./src/planner
import ./src/refusal
import ./src/report
import ./src/returning
import ./src/rules
import ./src/shelving
import ./src/stock
import ./src/workshop

// What the owner enters.
pub type Workshop = workshop.Workshop
pub type CatalogEntry = workshop.CatalogEntry
pub type ModelYears = workshop.ModelYears
pub type Repair = workshop.Repair
pub type Promise = workshop.Promise
pub type Part = workshop.Part
pub type PartCondition = workshop.PartCondition
pub type Donor = workshop.Donor
pub type DonorCondition = workshop.DonorCondition
pub type BookedRepair = workshop.BookedRepair
pub type BookedPart = workshop.BookedPart
pub type Owner = workshop.Owner
pub type Name = workshop.Name
pub type Euros = workshop.Euros
pub type Amount = workshop.Amount
pub type Mistake = workshop.Mistake

// The answer.
pub type Plan = plan.Plan
pub type Outcome = plan.Outcome
pub type Reason = plan.Reason
pub type Transfer = plan.Transfer
pub type Location = stock.Location

// Keeping the books.
pub type Booking = booking.Booking
pub type Return = returning.Return
pub type Shelving = shelving.Shelving
pub type Refusal = refusal.Refusal
pub type CustomersPart = refusal.CustomersPart

// Reads a workshop from JSON. A misspelled field is refused, since it might have been a condition.
pub fn read(source: [u8]) -> Workshop fails json.Error | Mistake { workshop.read(source) }

// Decides which donors to strip and where each part goes. It fails if the entries contradict each
// other.
//
// If at most `exhaustive_up_to` complete donors have a wanted part, every combination of them is
// tried. Each one more can double the time.
pub fn make_plan(shop: Workshop, exhaustive_up_to: Int = planner.usual_limit) -> Plan
    fails Mistake {
  claim if succeeds { rules.keeps_the_rules(shop, result) }

  planner.make_plan(shop, exhaustive_up_to)
}

// The work sheet for the bench. The plan has to be one that was made for this workshop.
pub fn render(shop: Workshop, made: Plan) -> Text { report.render(shop, made) }

// Books out the very parts that the workshop's plan gives these repairs. The result's `after` is
// the workshop to keep. It's refused for an id that's unknown, waiting or already booked, or if the
// next plan would leave waiting a job that this one finishes.
pub fn book(shop: Workshop, ids: [Text], exhaustive_up_to: Int = planner.usual_limit) -> Booking
    fails Mistake | Refusal {
  claim if succeeds { rules.keeps_every_part(shop, result.after) }

  booking.book(shop, ids, exhaustive_up_to)
}

// Books every repair that gets all its parts.
pub fn book_all(shop: Workshop, exhaustive_up_to: Int = planner.usual_limit) -> Booking
    fails Mistake {
  claim if succeeds { rules.keeps_every_part(shop, result.after) }

  booking.book_all(shop, exhaustive_up_to)
}

// Puts a booked repair back at the end of the repairs, and its parts at the end of the spares. Each
// number in `broken` marks one more of those parts as broken, earliest first, but not its pieces.
// It's refused if the repair isn't booked, has too few such parts, or has one from a machine that's
// now a customer's.
pub fn take_back(shop: Workshop, id: Str, broken: [Text] = []) -> Return fails Mistake | Refusal {
  claim if succeeds { rules.keeps_every_part(shop, result.after) }
  claim if succeeds { rules.leaves_customers_parts(shop, result.after) }

  returning.take_back(shop, id, broken)
}

// Moves an opened donor's parts that aren't missing to the end of the spares, just as they are, and
// removes the donor. Serials are compared by their letters and digits. It's refused if no donor has
// this one, or if the donor is complete or a customer's.
pub fn shelve(shop: Workshop, serial: Str) -> Shelving fails Mistake | Refusal {
  claim if succeeds { rules.is_shelved(shop, result.after, serial) }
  claim if succeeds { rules.keeps_every_part(shop, result.after) }
  claim if succeeds { rules.keeps_protected_machines(shop, result.after) }

  shelving.shelve(shop, serial)
}

// What to pull for a booking. The workshop has to be the one that was passed to `book`.
pub fn render_booking(shop: Workshop, made: Booking) -> Text { report.render_booking(shop, made) }

// Where a return's parts now are in the spares.
pub fn render_return(made: Return) -> Text { report.render_return(made) }

// Where a shelved donor's parts now are in the spares.
pub fn render_shelving(made: Shelving) -> Text { report.render_shelving(made) }

// Each part that's booked out, with its repair and where it came from.
pub fn render_booked(shop: Workshop) -> Text fails Mistake {
  shop.validate()
  report.render_booked(shop)
}
