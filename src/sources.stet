// Where parts may come from: never a customer's machine (rule 3), and some places before others.
import ./rules { is_a_customers_serial }
import ./workshop { Donor, Euros, Workshop, serial_key }

// The machines that are customers'. They're known by serial, since the one that a booked part came
// from may no longer be among the donors.
pub type Customers { serial_keys: Set<Text> }

// A machine that's in for repair is a customer's, even if it was entered as the workshop's too.
pub fn Customers.new(workshop: Workshop) -> Customers {
  claim every serial: Text {
    result.serial_keys.has(serial_key(serial)) == is_a_customers_serial(serial, workshop)
  }

  keys = workshop.donors
      .filter(donor => donor.owner is :customer)
      .map(donor => serial_key(donor.serial))
    + workshop.repairs.map(repair => serial_key(repair.serial))
    + workshop.booked.map(entry => serial_key(entry.repair.serial))
  Customers { serial_keys: Set.of(keys) }
}

pub fn Customers.own(self, serial: Str) -> Bool { @serial_keys.has(serial_key(serial)) }

// Parts are taken from these in this order (rule 7).
pub type Tier = spares | opened_donor | complete_donor

pub data Source { tier: Tier, resale: Euros }

pub const the_spares = Source { tier: :spares, resale: 0 }

// It's none for a customer's machine, since nothing may be taken from that.
pub fn source_of(donor: Donor, customers: Customers) -> Source? {
  if customers.own(donor.serial) { return none }
  tier: Tier = if donor.condition is :opened { :opened_donor } else { :complete_donor }
  Source { tier, resale: donor.resale }
}
