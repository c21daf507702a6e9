import ./drawn { random_workshop, searchable_count }
import ./model { gain, subsets }
import ./readback { complete_donors }
import ./samples { complete, job, part, shop }
import ./workshop { Amount, Workshop }

fn outlook_of(workshop: Workshop, candidates: [Int]) -> Outlook {
  queue = Queue(workshop)
  Outlook(queue, queue.jobs, workshop.donors, candidates)
}

test "no choice gains more than its outlook" {
  workshop = random_workshop(each(0..searchable_count))
  candidates = complete_donors(workshop)
  outlook = outlook_of(workshop, candidates)
  for chosen in subsets(candidates) {
    gained = gain(workshop, chosen)
    expect outlook.could_reach(gained, chosen, [])
    for at in 0..chosen.size {
      expect outlook.could_reach(gained, chosen[..at], chosen[at..])
    }
  }
}

test "a machine that can't pay is ruled out, whatever is broken up with it" {
  donors = [complete("cheap", 100, [part("pump")]), complete("dear", 900, [part("pump")])]
  outlook = outlook_of(shop([job("A", 500, ["pump"]), job("B", 400, ["pump"])], [], donors), [0, 1])
  expect outlook.could_reach(400, [0], []) and not outlook.could_reach(400.01, [], [0, 1])
  expect not outlook.could_reach(400, [1], [0])
}

test "the largest amounts don't overflow" {
  huge: Amount = 45_000_000_000_000_000
  donors = [complete("D", huge, List.filled(9, part("pump")))]
  workshop = shop([job("A", huge + 0.01, ["pump", "pump", "pump"])], [], donors)
  expect outlook_of(workshop, [0]).could_reach(0.01, [0], [])
}
