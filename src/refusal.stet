// Why a booking, a return or a shelving wasn't made. Callers catch all of these as one type.
import ./workshop { Name }

// A booked part whose donor has turned out to be a customer's. `from` is as the booking has it.
pub data CustomersPart { number: Name, from: Name }

pub type Refusal =
  // `book` gives these, and `book_all` gives none.
  | unknown_repair(Text)
  | still_waiting(Text)
  | already_booked(Text)
  | would_wait(List<Name>)  // These are finished now, but the next plan would leave them waiting.

  // `take_back` gives these.
  | not_booked(Text)
  | too_few_parts(Text)  // This number was given as broken more often than the repair has it.
  | customers_parts(List<CustomersPart>)

  // `shelve` gives these.
  | unknown_donor(Text)
  | customers_machine(Text)
  | still_complete(Text)

pub Refusal is Shown {
  fn text(self) -> Text {
    match self {
      :unknown_repair(id) => "there's no repair {id}"
      :still_waiting(id) => "repair {id} is still waiting for parts"
      :already_booked(id) => "repair {id} is already booked"
      :would_wait(ids) => "these would then have to wait, so book them too: {ids.join(", ")}"
      :not_booked(id) => "repair {id} isn't booked"
      :too_few_parts(number) => "the repair has too few parts numbered {number} to mark as broken"
      :customers_parts(parts) => {
        listed = parts.map(part => "{part.number} from {part.from}").join(", ")
        "a customer's parts can't go to the spares: {listed}"
      }
      :unknown_donor(serial) => "there's no donor {serial}"
      :customers_machine(serial) => "donor {serial} is a customer's machine, so it can't be shelved"
      :still_complete(serial) => "donor {serial} is complete, so it can't be shelved"
    }
  }
}
