// What's printed for the bench: the work sheet, and what's booked out, comes back or is shelved.
import printf
import ./booking { Booking }
import ./plan { Plan, Reason, Transfer }
import ./queue { serving_order, worth }
import ./returning { Return }
import ./shelving { Shelving }
import ./sources { Customers }
import ./workshop { Donor, Part, Repair, Workshop }

// The plan has to be one that was made for this workshop.
pub fn render(workshop: Workshop, plan: Plan) -> Text {
  var finished = List<Text>(), waiting = List<Text>()
  for at in serving_order(workshop.repairs) {
    repair = workshop.repairs[at]
    match plan.outcomes[at] {
      :finished(_) => finished.push(repair_title(repair))
      :waiting(reason) => {
        waiting.push(repair_title(repair))
        waiting.push("  {explanation(workshop, repair, reason)}")
      }
    }
  }

  var sections: List<Text> = [
    transfer_sections(workshop, plan.transfers()),
    section("Repairs that get all their parts", finished),
    section("Still waiting", waiting),
  ]

  customers = Customers(workshop)
  set_aside = workshop.donors.filter(donor => customers.own(donor.serial))
  if not set_aside.is_empty() {
    sections.push(section("Customers' machines, not used as donors", set_aside.map(donor_title)))
  }

  if not plan.is_exhaustive {
    sections.push("There were too many complete donors to try every combination of them.\n")
  }

  sections.join("\n")
}

// The workshop has to be the one from before the booking.
pub fn render_booking(workshop: Workshop, booking: Booking) -> Text {
  transfers = booking.plan.transfers().filter(transfer => booking.repairs.has(transfer.repair))
  ids = booking.repairs.map(at => printf.replace_control_chars(workshop.repairs[at].id))
  listed = if ids.is_empty() { "none" } else { ids.join(", ") }
  "{transfer_sections(workshop, transfers)}\nBooked: {listed}\n"
}

pub fn render_return(returned: Return) -> Text {
  section("Back in the spares", spare_lines(returned.after, returned.spares))
}

pub fn render_shelving(shelving: Shelving) -> Text {
  serial = printf.replace_control_chars(shelving.serial)
  section("Shelved from {serial}", spare_lines(shelving.after, shelving.spares))
}

// The workshop has to be valid.
pub fn render_booked(workshop: Workshop) -> Text {
  var lines = List<Text>()
  for entry in workshop.booked {
    for held in entry.parts {
      source = held.from else "the spares"
      lines.push("{entry.repair.id}: {part_title(workshop, held.part)} from {source}")
    }
  }

  section("Booked out", lines)
}

fn spare_lines(workshop: Workshop, positions: [Int]) -> List<Text> {
  positions.map(at => {
    part = workshop.spares[at]
    "#{at + 1} {part_title(workshop, part)}: {part.condition.name}"
  })
}

fn transfer_sections(workshop: Workshop, transfers: [Transfer]) -> Text {
  from_spares = transfers.filter(transfer => transfer.from.donor is none)
  section("Dismantling list", dismantling_list(workshop, transfers))
    + "\n"
    + section("From the spares", from_spares.map(transfer => transfer_line(workshop, transfer)))
}

fn section(heading: Str, lines: [Text]) -> Text {
  if lines.is_empty() { return "{heading}\n  none\n" }

  // A line break in a name could otherwise pass for an instruction to strip something.
  "{heading}\n" + lines.map(line => "  {printf.replace_control_chars(line)}\n").join("")
}

fn dismantling_list(workshop: Workshop, transfers: [Transfer]) -> List<Text> {
  var lines = List<Text>()
  for from_one_source in transfers.chunks_by(transfer => transfer.from.donor) {
    donor = workshop.donors[from_one_source[0].from.donor else continue]
    lines.push(match donor.condition {
      :opened => "{donor_title(donor)}: already opened"
      :complete => "{donor_title(donor)}: BREAK UP this complete machine, worth €{donor.resale}"
    })

    for transfer in from_one_source { lines.push("  {transfer_line(workshop, transfer)}") }
  }

  lines
}

// Positions count from 1, and tell apart two parts that have the same number.
fn transfer_line(workshop: Workshop, transfer: Transfer) -> Text {
  var parts = workshop.parts_of(transfer.from.donor), steps = List<Text>()
  for at in transfer.from.path {
    steps.push("#{at + 1} {parts[at].number}")
    parts = parts[at].pieces[..]
  }

  repair = workshop.repairs[transfer.repair]
  note = if parts.is_empty() { "" } else { ", with all its pieces" }
  "{steps.join(" > ")} ({repair.needs[transfer.need]}{note}) -> {repair.id}"
}

fn explanation(workshop: Workshop, repair: Repair, reason: Reason) -> Text {
  match reason {
    :no_part(needs) => "not enough usable parts for: {kinds(repair, needs)}"
    :parts_spoken_for(needs) => "jobs ahead of it get what there is for: {kinds(repair, needs)}"
    :donors_kept_whole(donors) =>
      "it would take breaking up {names(workshop, donors)}, which isn't justified"
    :donors_ruled_out(donors) => "breaking up {names(workshop, donors)} would pay, but is ruled out"
      + " to protect a warranty job or another complete machine"
    :behind_waiting_jobs(donors) =>
      "breaking up {names(workshop, donors)} would supply a job that waits ahead of it instead"
  }
}

fn names(workshop: Workshop, donors: [Int]) -> Text {
  donors.map(at => "{workshop.donors[at].serial} (€{workshop.donors[at].resale})").join(" and ")
}

fn kinds(repair: Repair, needs: [Int]) -> Text { needs.map(at => "{repair.needs[at]}").join(", ") }

fn part_title(workshop: Workshop, part: Part) -> Text {
  entry = workshop.catalog.first_where(listed => listed.number == part.number)
    else panic("a valid workshop's parts are in its catalog")
  "{part.number} ({entry.kind})"
}

fn donor_title(donor: Donor) -> Text { "{donor.serial}, {donor.model}" }

fn repair_title(repair: Repair) -> Text {
  var title = "{repair.id}, {repair.model} {repair.year}, worth €{worth(repair)}"
  if repair.warranty { title.add(", warranty") }
  if repair.promise is some(promise) { title.add(", promised for {promise.due}") }
  title
}
