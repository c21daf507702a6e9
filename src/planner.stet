// Makes a plan, and checks it before it's returned.
import ./breakup
import ./plan { Outcome, Plan }
import ./queue { Queue }
import ./rules
import ./safety
import ./waiting
import ./workshop { Workshop }

// Up to this many complete donors, every combination of them is tried by default.
pub const usual_limit = breakup.few_machines

pub fn make_plan(workshop: Workshop, exhaustive_up_to: Int = usual_limit) -> Plan {
  claim if succeeds { rules.keeps_the_rules(workshop, result) }

  workshop.validate()
  plan = propose(workshop, exhaustive_up_to)
  if not safety.is_safe(workshop, plan) { panic("the planner proposed a plan that breaks a rule") }
  plan
}

fn propose(workshop: Workshop, exhaustive_up_to: Int) -> Plan {
  queue = Queue(workshop)
  decision = breakup.choose(workshop, queue, exhaustive_up_to)
  parts = queue.serve(decision.kept_whole)
  if not follows(queue, decision.kept_whole, parts) { panic("the parts don't follow the decision") }
  reasons = waiting.reasons(queue, workshop.donors, decision.kept_whole)

  in_entry_order = List.filled_by(queue.jobs.size, at => at).sorted_by(at => queue.jobs[at].repair)
  outcomes = in_entry_order.map(at => match (parts[at], reasons[at]) {
    (some(items), none) => Outcome.finished(items.map(item => queue.stock.items[item].location))
    (none, some(reason)) => Outcome.waiting(reason)
    else => panic("a job has either its parts or a reason to wait")
  })

  Plan { outcomes, is_exhaustive: decision.is_exhaustive }
}

// Rules 5 and 6 are proved of the decision. They only hold for the plan if it finishes the jobs
// that the decision counted on, and leaves the other machines whole.
fn follows(queue: Queue, kept_whole: Set<Int>, parts: [List<Int>?]) -> Bool {
  items = parts.flat_map(given => given else [])
  parts.map(given => given is not none) == queue.finishes(kept_whole)
    and not items.any(
      item => queue.stock.items[item].location.donor is some(at) and kept_whole.has(at)
    )
}
