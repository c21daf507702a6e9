// Short ways to write a workshop in a test. Each sample part's number is also its kind.
import time
import ./workshop {
  Amount, BookedPart, BookedRepair, CatalogEntry, Donor, ModelYears, Name, Part, Promise, Repair,
  Workshop,
}

pub fn entry(number: Name, kind: Name, from: Int = 1960, to: Int = 1990) -> CatalogEntry {
  CatalogEntry { number, kind, fits: [ModelYears { model: "E61", from, to }] }
}

pub fn part(number: Name, take pieces: List<Part> = []) -> Part { Part { number, pieces } }

pub fn gone(number: Name, take pieces: List<Part> = []) -> Part {
  Part { number, condition: :missing, pieces }
}

pub fn cracked(whole: Part) -> Part { Part { ..whole, condition: :broken } }

pub fn job(id: Name, price: Amount, take needs: List<Name>) -> Repair {
  Repair { id, serial: "S{id}", model: "E61", year: 1970, needs, warranty: false, price }
}

pub fn under_warranty(repair: Repair) -> Repair { Repair { ..repair, warranty: true } }

pub fn promised(repair: Repair, date: Str, worth: Amount) -> Repair {
  due = time.Date.read(date) else panic("the test gives a date")
  Repair { ..repair, promise: Promise { due, worth } }
}

pub fn complete(serial: Name, resale: Amount, take parts: List<Part>) -> Donor {
  Donor { serial, model: "E61", owner: :workshop, condition: :complete, resale, parts }
}

pub fn opened(serial: Name, take parts: List<Part>, resale: Amount = 0) -> Donor {
  Donor { ..complete(serial, resale, parts), condition: :opened }
}

// A repair that was given these parts from the spares.
pub fn booked(id: Name, parts: [Part]) -> BookedRepair {
  repair = job(id, 100, parts.map(given => given.number))
  BookedRepair { repair, parts: parts.map(given => BookedPart { part: given }) }
}

pub fn shop(
  take repairs: List<Repair> = [],
  take spares: List<Part> = [],
  take donors: List<Donor> = [],
  take booked_out: List<BookedRepair> = [],
) -> Workshop {
  kinds: List<Name> = ["pump", "boiler", "group", "cam", "valve"]
  Workshop {
    catalog: kinds.map(kind => entry(kind, kind)),
    repairs,
    spares,
    donors,
    booked: booked_out,
  }
}

// Each digit is one of the five machines below.
pub const pairs_of_five = [12, 13, 14, 15, 23, 24, 25, 34, 35, 45]

// Adds five complete machines, and for each pair of them a job that needs a part from both. So each
// machine adds four jobs, but together they only add ten. Each has the `extras` too.
pub fn add_five_machines(edit workshop: Workshop, resale: Amount, price: Amount, extras: [Part]) {
  for at in 1..=5 {
    workshop.catalog.push(entry("A-{at}", "rare part {at}"))
    workshop.donors.push(complete("DA-{at}", resale, List.filled(4, part("A-{at}")) + extras))
  }

  for pair in pairs_of_five {
    needs: List<Name> = ["rare part {pair / 10}", "rare part {pair % 10}"]
    workshop.repairs.push(job("P{pair}", price, needs))
  }
}
