// What tests read back from a plan. Repairs and donors are given by their positions, in order.
import ./model
import ./plan { Plan }
import ./stock { Location }
import ./workshop { Workshop }

pub fn finished_in(plan: Plan) -> List<Int> {
  List.filled_by(plan.outcomes.size, at => at).filter(at => plan.outcomes[at] is :finished(_))
}

pub fn waiting_in(plan: Plan) -> List<Int> {
  finished = finished_in(plan)
  List.filled_by(plan.outcomes.size, at => at).filter(at => not finished.has(at))
}

// The finished repairs' ids, in the model's serving order.
pub fn finished_ids(workshop: Workshop, plan: Plan) -> List<Text> {
  finished = finished_in(plan)
  model.order(workshop).filter(at => finished.has(at)).map(at => "{workshop.repairs[at].id}")
}

pub fn complete_donors(workshop: Workshop) -> List<Int> {
  List
    .filled_by(workshop.donors.size, at => at)
    .filter(at => workshop.donors[at].condition is :complete)
}

// The complete donors that the plan takes anything from.
pub fn broken_up(workshop: Workshop, plan: Plan) -> List<Int> {
  used = Set.of(plan.parts().filter_map(from => from.donor))
  complete_donors(workshop).filter(at => used.has(at))
}

// A location as the models write it: its source, or -1 for the spares, followed by its path.
pub fn place(from: Location) -> List<Int> { [from.donor else -1] + from.path }
