// Moves what's left of an opened donor to the spares. It gives a new workshop, so a refusal changes
// nothing.
import ./refusal { Refusal }
import ./rules {
  count_among, has_serial, is_protected, is_shelved, keeps_every_part, keeps_protected_machines,
}
import ./sources { Customers }
import ./workshop { Name, Workshop, serial_key }

// `serial` is the donor's, as it was entered, and `spares` has its parts' new positions.
pub data Shelving { after: Workshop, serial: Name, spares: List<Int> }

pub fn shelve(workshop: Workshop, serial: Str) -> Shelving {
  claim if succeeds { is_shelved(workshop, result.after, serial) }
  claim if succeeds { keeps_every_part(workshop, result.after) }
  claim if succeeds { keeps_protected_machines(workshop, result.after) }
  claim if fails Refusal(why) {
    why is :unknown_donor(_) | :customers_machine(_) | :still_complete(_)
  }

  // It's only refused if no donor has the serial, or one that has is complete or a customer's.
  claim if fails Refusal(_) {
    not workshop.donors.any(donor => has_serial(donor, serial))
      or workshop.donors.any(donor => has_serial(donor, serial) and is_protected(donor, workshop))
  }

  workshop.validate()
  key = serial_key(serial)
  at = workshop.donors.find_where(donor => serial_key(donor.serial) == key)
    else fail Refusal.unknown_donor(serial)
  donor = workshop.donors[at]

  // Rule 3: once they were among the spares, nothing would mark these parts as a customer's.
  if Customers(workshop).own(donor.serial) { fail Refusal.customers_machine(donor.serial) }
  if donor.condition is :complete { fail Refusal.still_complete(donor.serial) }

  parts = donor.parts.filter(part => part.condition is not :missing)
  prove every number: Text {
    count_among(parts, number) == count_among(donor.parts, number)
  }

  spares = List.filled_by(parts.size, moved => workshop.spares.size + moved)
  var after = copy workshop
  _ = after.donors.remove(at)
  after.spares += parts
  Shelving { after, serial: donor.serial, spares }
}
