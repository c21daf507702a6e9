import random
import ./samples { entry, job, part, shop }
import ./workshop { Name, Part, Workshop }
import ./queue { Queue }

fn finishes(workshop: Workshop) -> List<Bool> { Queue(workshop).finishes(Set()) }

test "sixty assemblies that all differ don't take 2^60 tries" {
  bare_groups = each(0, 5)  // These were entered without their pieces.
  numbers = List.filled_by(60, at => Name("group {at}"))
  var workshop = shop(
    [
      job("whole", 4, List.filled(30 + bare_groups, Name("group"))),
      job("pieces", 3, List.filled(60, Name("valve"))),
      job("one more valve", 2, ["valve"]),
      job("one more group", 1, ["group"]),
    ],
    numbers.map(number => part(number, [part("valve"), part("valve")]))
      + List.filled(bare_groups, part("group")),
  )

  workshop.catalog += numbers.map(number => entry(number, "group"))
  expect finishes(workshop) == [true, true, false, false]
}

test "an assembly with fewer pieces than most isn't counted as using more than it has" {
  spares = [part("group", [part("valve"), part("valve")]), part("group", [part("cam")])]
  expect finishes(shop([job("A", 2, ["group"]), job("B", 1, ["valve", "valve"])], spares))
    == [true, true]
}

test "pieces that were counted for a job that can't be finished are free again" {
  // There are enough pieces for B, but its cam and valve would spoil the group that it needs.
  spares = [part("group", [part("cam")]), part("group", [part("valve")]), part("pump")]
  repairs = [job("B", 2, ["pump", "cam", "valve", "group"]), job("C", 1, ["pump", "cam", "valve"])]
  expect finishes(shop(repairs, spares)) == [false, true]
}

fn random_part(edit rng: random.Rng, depth: Int) -> Part {
  numbers: List<Name> = ["pump", "boiler", "group", "cam", "valve"]
  pieces = List.filled_by(rng.between(0, depth), _ => random_part(edit rng, depth - 1))
  part(numbers[rng.below(5)], pieces)
}

test "counting never refuses a job that the matching alone would add" {
  var rng = random.new(each(0..400))
  workshop = shop(spares: List.filled_by(rng.between(2, 8), _ => random_part(edit rng, 2)))
  stock = Stock(workshop)
  demands = Demands(stock, workshop.catalog, stock.by_entry)
  var allocation = Allocation(stock, demands, Set()), matching = Matching(stock, stock.by_entry)
  for _ in 0..12 {
    needs = List.filled_by(rng.between(1, 2), _ => rng.below(5))
    expect allocation.add(needs) == matching.add(needs)
  }
}

// Each group head was entered with only some of its pieces, and there are jobs for nearly all.
fn with_irregular_heads(seed: Int, head_count: Int) -> Workshop {
  var rng = random.new(seed)
  pieces: List<Name> = ["cam", "valve", "valve", "spring", "shower", "lever"]
  heads = List.filled_by(head_count, _ => {
    part("group", pieces.filter(_ => rng.chance(0.6)).map(number => part(number)))
  })

  kinds = pieces + List.filled(2, Name("group"))
  repairs = List.filled_by(2 * head_count, at => {
    job("R{at}", 100, List.filled_by(rng.between(1, 2), _ => kinds[rng.below(kinds.size)]))
  })

  var workshop = shop(repairs, heads)
  workshop.catalog += pieces[3..].map(number => entry(number, number))
  workshop
}

test "forty group heads that list different pieces don't take minutes" {
  set_time_limit(60s)
  expect finishes(with_irregular_heads(0, 40)).has(false)
}

test "irregular assemblies are shared out in time, and the same way in any order" {
  set_time_limit(120s)
  for seed in 0..24 {
    workshop = with_irregular_heads(seed, 17 + seed)
    backward = Workshop { ..workshop, spares: workshop.spares.reversed() }
    expect (seed, finishes(workshop)) == (seed, finishes(backward))
  }
}
