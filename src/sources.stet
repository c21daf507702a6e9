// Whose a machine is, and so whether its parts may be used (rule 3).
import ./rules { is_a_customers_serial }
import ./workshop { Workshop, serial_key }

// The machines that are customers'. They're known by serial, since the one that a booked part came
// from may no longer be among the donors.
pub type Customers { serial_keys: Set<Text> }

// A machine that's in for repair is a customer's, even if it was entered as the workshop's too.
pub fn Customers.new(workshop: Workshop) -> Customers {
  claim every serial: Text {
    result.serial_keys.has(serial_key(serial)) == is_a_customers_serial(serial, workshop)
  }

  keys = workshop.donors
      .filter(donor => donor.owner is :customer)
      .map(donor => serial_key(donor.serial))
    + workshop.repairs.map(repair => serial_key(repair.serial))
    + workshop.booked.map(entry => serial_key(entry.repair.serial))
  Customers { serial_keys: Set.of(keys) }
}

pub fn Customers.own(self, serial: Str) -> Bool { @serial_keys.has(serial_key(serial)) }
