// Reads the printed sheet as someone at the bench would, and compares it with the plan.
import ./booking { book, book_all }
import ./drawn { random_workshop, workshop_count }
import ./model
import ./planner { make_plan }
import ./returning { take_back }
import ./samples { job, opened, part, shop }
import ./shelving { shelve }
import ./stock { Location }

fn lines_under(sheet: Str, heading: Str) -> List<Text> {
  block =
    sheet.split_text("\n\n").first_where(text => text.starts_with("{heading}\n")) else return []
  block.lines()[1..].map(line => "{line.trim_prefix("  ")}").filter(line => line != "none")
}

// Follows a line such as "#1 group > #2 cam (cam) -> R1" to the part and the repair that it names.
// Returns those with the kind of need.
fn read_transfer(workshop: Workshop, donor: Int?, line: Str) -> (Location, Text, Text) {
  (steps, rest) = line.cut_text(" (")
  (note, id) = (rest else "").cut_text(") -> ")
  var parts = if donor is some(at) { workshop.donors[at].parts[..] } else { workshop.spares[..] }
  var path = List<Int>()
  for step in steps.split_text(" > ") {
    (position, number) = step.trim_prefix("#").cut(' ')
    at = (position.to_int() else panic("a step starts with a position")) - 1
    expect number == parts[at].number[..]
    path.push(at)
    parts = parts[at].pieces[..]
  }

  expect note.ends_with(", with all its pieces") == not parts.is_empty()
  (Location { donor, path }, "{id else ""}", "{note.trim_suffix(", with all its pieces")}")
}

test "the sheet sends just the plan's parts to their repairs, and marks each break-up" {
  workshop = random_workshop(each(0..workshop_count))
  plan = make_plan(workshop)
  sheet = render(workshop, plan)
  var printed =
    lines_under(sheet, "From the spares").map(line => read_transfer(workshop, none, line))
  var source: Int? = none, headings = List<Int?>()
  for line in lines_under(sheet, "Dismantling list") {
    if line.starts_with("  ") {
      printed.push(read_transfer(workshop, source, line.trim()))
      continue
    }

    source = workshop.donors.find_where(donor => {
      state = if donor.condition is :opened {
        "already opened"
      } else {
        "BREAK UP this complete machine, worth €{donor.resale}"
      }

      line == "{donor.serial}, {donor.model}: {state}"
    })

    expect source is not none and not headings.has(source)
    headings.push(source)
  }

  expect headings.all(donor => plan.parts().any(from => from.donor == donor))
  expect printed.size == plan.parts().size
  for at, repair in workshop.repairs {
    for need, from in plan.outcomes[at].parts() {
      expect printed.has((from, "{repair.id}", "{repair.needs[need]}"))
    }
  }
}

fn expected_title(repair: Repair) -> Text {
  value = repair.price + (repair.promise?.worth else 0)
  warranty = if repair.warranty { ", warranty" } else { "" }
  due = repair.promise.map(promise => ", promised for {promise.due}") else ""
  "{repair.id}, {repair.model} {repair.year}, worth €{value}{warranty}{due}"
}

fn expected_reason(workshop: Workshop, repair: Repair, reason: Reason) -> Text {
  listed = match reason {
    :no_part(needs) | :parts_spoken_for(needs) => needs.map(at => "{repair.needs[at]}").join(", ")
    :donors_kept_whole(donors) | :donors_ruled_out(donors) | :behind_waiting_jobs(donors) => {
      donors
        .map(at => workshop.donors[at])
        .map(donor => "{donor.serial} (€{donor.resale})")
        .join(" and ")
    }
  }

  match reason {
    :no_part(_) => "  not enough usable parts for: {listed}"
    :parts_spoken_for(_) => "  jobs ahead of it get what there is for: {listed}"
    :donors_kept_whole(_) => "  it would take breaking up {listed}, which isn't justified"
    :donors_ruled_out(_) =>
      "  breaking up {listed} would pay, but is ruled out to protect a warranty"
        + " job or another complete machine"
    :behind_waiting_jobs(_) =>
      "  breaking up {listed} would supply a job that waits ahead of it instead"
  }
}

test "the sheet lists each repair once, in its turn and under its outcome, and customers' machines" {
  workshop = random_workshop(each(0..workshop_count))
  plan = make_plan(workshop)
  var finished = List<Text>(), waiting = List<Text>()
  for at in model.order(workshop) {
    repair = workshop.repairs[at]
    match plan.outcomes[at] {
      :finished(_) => finished.push(expected_title(repair))
      :waiting(reason) =>
        waiting += [expected_title(repair), expected_reason(workshop, repair, reason)]
    }
  }

  sheet = render(workshop, plan)
  expect lines_under(sheet, "Repairs that get all their parts") == finished
  expect lines_under(sheet, "Still waiting") == waiting
  expect sheet.contains("too many complete donors") == not plan.is_exhaustive

  customers = workshop.donors.filter(donor => model.is_a_customers(workshop, donor))
  expect lines_under(sheet, "Customers' machines, not used as donors")
    == customers.map(donor => "{donor.serial}, {donor.model}")
}

test "a booking prints the sheet's own lines for just its repairs" {
  workshop = random_workshop(each(0..1200))
  sheet = render(workshop, make_plan(workshop))
  all = book_all(workshop)
  ids = all.repairs.map(at => "{workshop.repairs[at].id}")
  (first_two, _) = sheet.cut_text("Repairs that get all their parts")
  expect render_booking(workshop, all)
    == "{first_two}Booked: {if ids.is_empty() { "none" } else { ids.join(", ") }}\n"

  id = ids.first() else return
  printed = render_booking(workshop, book(workshop, [id]) catch _ { return })
  expect printed.lines().filter(line => line.contains(" -> "))
    == sheet.lines().filter(line => line.ends_with(" -> {id}"))
}

test "a heading with no parts has none" {
  workshop = book_all(shop([job("R", 1, [])])).after
  expect render_booked(workshop) == "Booked out\n  none\n"
  expect render_return(take_back(workshop, "R")) == "Back in the spares\n  none\n"
  expect render_shelving(shelve(shop(donors: [opened("D", [])]), "D")) == "Shelved from D\n  none\n"
}

test "booked parts are listed by need, and a line break in a name adds no line" {
  workshop =
    shop([job("R\nX", 1, ["cam", "pump"])], [part("pump")], [opened("D\nY", [part("cam")])])
  booking = book_all(workshop)
  expect render_booking(workshop, booking).lines().size == 8
  expect render_booked(booking.after)
    == "Booked out\n  R�X: cam (cam) from D�Y\n  R�X: pump (pump) from the spares\n"
}

test "shelved parts are listed with their own conditions, and a line break adds no line" {
  cam = Part { ..part("cam"), condition: :broken }
  workshop = shop([], [part("pump")], [opened("D\nY", [part("group", [cam]), cam])])
  expect render_shelving(shelve(workshop, "dy"))
    == "Shelved from D�Y\n  #2 group (group): good\n  #3 cam (cam): broken\n"
}
