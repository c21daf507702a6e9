// The library's entry point.
import ./breakup
import ./plan { Outcome, Plan }
import ./queue { Queue }
import ./safety
import ./workshop { Workshop }

// Decides which donors to strip and where each part goes. It fails with a `workshop.Mistake` if the
// entries contradict each other.
pub fn make_plan(workshop: Workshop) -> Plan {
  claim if succeeds { safety.keeps_the_rules(workshop, result) }

  workshop.validate()
  plan = propose(workshop)
  if not safety.is_safe(workshop, plan) { panic("the planner proposed a plan that breaks a rule") }
  plan
}

fn propose(workshop: Workshop) -> Plan {
  queue = Queue(workshop)
  kept_whole = breakup.choose(queue, workshop.donors)
  var outcomes = List.filled(workshop.repairs.size, Outcome.waiting)
  for at, parts in queue.serve(kept_whole) {
    items = parts else continue
    outcomes[queue.jobs[at].repair] = :finished(items.map(item => queue.stock.items[item].location))
  }

  Plan { outcomes }
}
