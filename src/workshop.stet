// What the owner enters: a catalog of what fits what, the repairs, the spares and the donors.
// Booking adds the repairs that have been given their parts.
import json { Json }
import time
import unicode

pub type Euros = Decimal(2)
pub type Amount = Euros where it >= 0
pub type Name = Text where not it.is_blank(), "can't be blank"

pub data Workshop {
  catalog: List<CatalogEntry>,
  repairs: List<Repair>,
  spares: List<Part> = [],
  donors: List<Donor> = [],
  booked: List<BookedRepair> = [],
}

pub Workshop is Json { is_saved = true }
pub Part is Json
pub BookedPart is Json

// A part number, the kind of part that it is, such as "pump", and the machines that it fits.
pub data CatalogEntry { number: Name, kind: Name, fits: List<ModelYears> }

// Both years are included.
pub data ModelYears { model: Name, from: Int, to: Int } where from <= to, "`from` is after `to`"

pub data Repair {
  id: Name,
  serial: Name,
  model: Name,
  year: Int,
  needs: List<Name>,  // Kinds of part. A kind is repeated if the job needs several.
  warranty: Bool,
  price: Amount,
  promise: Promise? = none,
}

// `worth` is what keeping the promise is worth to the workshop, on top of the repair's price.
pub data Promise { due: time.Date, worth: Amount }

// One physical part. If it has pieces, it's an assembly.
pub data Part { number: Name, condition: PartCondition = :good, pieces: List<Part> = [] }
pub type PartCondition = good | broken | missing

pub data Donor {
  serial: Name,
  model: Name,
  owner: Owner,  // This has no default, so that leaving it out can't expose a customer's machine.
  condition: DonorCondition,
  resale: Amount,
  parts: List<Part>,
}

pub type Owner = workshop | customer
pub type DonorCondition = complete | opened

// A repair that has left the sheet, with a part for each of its needs, in the same order.
pub data BookedRepair { repair: Repair, parts: List<BookedPart> }

// `from` is the donor's serial, or none for the spares. A position wouldn't survive an edit.
pub data BookedPart { part: Part, from: Name? = none }

// Entries that contradict each other, so that any plan would rest on a guess.
pub type Mistake =
  | repeated_number(Text)
  | repeated_repair(Text)
  | repeated_donor(Text)
  | unknown_number(Text)
  | complete_with_missing_part(Text)
  | amounts_too_large

pub Mistake is Shown {
  fn text(self) -> Text {
    match self {
      :repeated_number(number) => "part {number} is in the catalog twice"
      :repeated_repair(id) => "repair {id} is entered twice"
      :repeated_donor(serial) => "donor {serial} is entered twice"
      :unknown_number(number) => "part {number} isn't in the catalog"
      :complete_with_missing_part(serial) => "donor {serial} is complete, but has a missing part"
      :amounts_too_large => "the amounts are too large to add up"
    }
  }
}

// Reads a workshop from JSON. A misspelled field is refused, since it might have been a condition.
pub fn read(source: [u8]) -> Workshop {
  workshop = json.decode_strict<Workshop>(source)
  check_amounts(json.parse_with(source, json.Options { keep_deeper_raw: true }).root())
  workshop.validate()
  workshop
}

// Decoding drops extra decimals if they're zeros, but 3.200 is how an Italian writes 3,200. So each
// amount is also looked at as it was written.
fn check_amounts(file: json.Node) {
  for repair in file.at("repairs").items() { check_repair_amounts(repair) }
  for entry in file.at("booked").as_list() else json.no_items {
    check_repair_amounts(entry.at("repair"))
  }

  for donor in file.at("donors").as_list() else json.no_items { check_decimals(donor.at("resale")) }
}

fn check_repair_amounts(repair: json.Node) {
  check_decimals(repair.at("price"))
  if repair.at("promise").has_value() { check_decimals(repair.at("promise").at("worth")) }
}

const digits = ascii_set("0123456789")

fn check_decimals(amount: json.Node) {
  written = amount.as_text() else amount.as_written()
  if written.cut('.') is (_, some(decimals)) and decimals.skip(0, digits) > Euros.places {
    fail amount.error("must have at most {Euros.places} digits after the point")
  }
}

// The parts of the donor at this position, or the spares if it's none.
pub fn Workshop.parts_of(self, donor: Int?) -> [Part] {
  if donor is some(at) { @donors[at].parts } else { @spares }
}

pub fn Workshop.validate(self) fails Mistake {
  var numbers = Set<Text>(), ids = Set<Text>(), serials = Set<Text>()
  for entry in @catalog {
    if not numbers.add(entry.number) { fail :repeated_number(entry.number) }
  }

  for repair in @repairs {
    if not ids.add(repair.id) { fail :repeated_repair(repair.id) }
  }

  for entry in @booked {
    if not ids.add(entry.repair.id) { fail :repeated_repair(entry.repair.id) }
    check_numbers(entry.parts.map(held => held.part), numbers)
  }

  check_numbers(@spares, numbers)
  for donor in @donors {
    if not serials.add(serial_key(donor.serial)) { fail :repeated_donor(donor.serial) }
    check_numbers(donor.parts, numbers)
    if donor.condition is :complete and has_missing_part(donor.parts) {
      fail :complete_with_missing_part(donor.serial)
    }
  }

  @check_total()
}

fn check_numbers(parts: [Part], numbers: Set<Text>) fails Mistake {
  for part in parts {
    if not numbers.has(part.number) { fail :unknown_number(part.number) }
    check_numbers(part.pieces, numbers)
  }
}

fn has_missing_part(parts: [Part]) -> Bool {
  parts.any(part => part.condition is :missing or has_missing_part(part.pieces))
}

// No amount is negative, so if their total fits, so does every sum that the planner makes.
fn Workshop.check_total(self) fails Mistake {
  amounts = @repairs.map(repair => repair.price)
    + @repairs.filter_map(repair => repair.promise?.worth)
    + @donors.map(donor => donor.resale)

  var total: Euros = 0
  for amount in amounts {
    total = total.checked_add(amount) else fail :amounts_too_large
  }
}

// Serials are copied from plates by hand, so "FA 61-0042" and "fa610042" are the same machine.
pub fn serial_key(serial: Str) -> Text {
  claim result.char_list() == unicode.name_key(serial)
    .char_list()
    .filter(char => char is '0'..='9' or unicode.is_letter(char))

  var key = ""
  for char in unicode.name_key(serial).chars {
    if char.is_digit() or unicode.is_letter(char) { key.push_char(char) }
  }

  key
}
