// The planner's answer. It refers to repairs, donors and parts by their positions in the workshop.
import ./stock { Location }

pub data Plan {
  outcomes: List<Outcome>,     // One for each repair, in the order that they were entered.
  is_exhaustive: Bool = true,  // If not, another choice of complete donors might gain more.
}

pub type Outcome =
  | finished(List<Location>)  // A part for each of the repair's needs, in the same order.
  | waiting(Reason)

// Why a repair waits. The first two list positions in its needs, and the others in the donors.
pub type Reason =
  | no_part(List<Int>)              // There wouldn't be enough even if it had everything to itself.
  | parts_spoken_for(List<Int>)     // What there is goes to jobs ahead of it.
  | donors_kept_whole(List<Int>)    // Breaking up these donors would supply it, but gain nothing.
  | donors_ruled_out(List<Int>)     // That would supply it at a gain, but rule 5 or 6 forbids it.
  | behind_waiting_jobs(List<Int>)  // These have its parts, but a job ahead would come first.

// One part's move, to meet the repair's need at position `need`.
pub data Transfer { from: Location, repair: Int, need: Int }

// Every part that moves, by source: the spares and then each donor, with parts in their own order.
pub fn Plan.transfers(self) -> List<Transfer> {
  claim result.size == @parts().size
  claim every transfer in result { @makes(transfer) }
  claim every transfer: Transfer {
    if @makes(transfer) { result.has(transfer) }
  }

  var transfers = List<Transfer>()
  for repair, outcome in @outcomes {
    for need, from in outcome.parts() { transfers.push(Transfer { from, repair, need }) }
  }

  transfers.sorted_by(transfer => (transfer.from.donor else -1, transfer.from.path[..]))
}

spec fn Plan.makes(self, transfer: Transfer) -> Bool {
  @outcomes.get(transfer.repair) is some(:finished(parts))
    and parts.get(transfer.need) == transfer.from
}

pub fn Outcome.parts(self) -> [Location] {
  match self {
    :finished(parts) => parts
    :waiting(_) => []
  }
}

pub fn Plan.parts(self) -> List<Location> { @outcomes.flat_map(outcome => copy outcome.parts()) }
