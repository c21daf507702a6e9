// The library's entry point.
import ./breakup
import ./plan { Outcome, Plan }
import ./queue { Queue }
import ./safety
import ./waiting
import ./workshop { Workshop }

// Decides which donors to strip and where each part goes. It fails with a `workshop.Mistake` if the
// entries contradict each other.
pub fn make_plan(workshop: Workshop) -> Plan {
  claim if succeeds { safety.keeps_the_rules(workshop, result) }

  workshop.validate()
  plan = propose(workshop)
  if not safety.is_safe(workshop, plan) { panic("the planner proposed a plan that breaks a rule") }
  plan
}

fn propose(workshop: Workshop) -> Plan {
  queue = Queue(workshop)
  kept_whole = breakup.choose(queue, workshop.donors)
  parts = queue.serve(kept_whole)
  reasons = waiting.reasons(queue, queue.jobs.size, kept_whole)

  in_entry_order = List.filled_by(queue.jobs.size, at => at).sorted_by(at => queue.jobs[at].repair)
  outcomes = in_entry_order.map(at => match (parts[at], reasons[at]) {
    (some(items), none) => Outcome.finished(items.map(item => queue.stock.items[item].location))
    (none, some(reason)) => Outcome.waiting(reason)
    else => panic("a job has either its parts or a reason to wait")
  })

  Plan { outcomes }
}
