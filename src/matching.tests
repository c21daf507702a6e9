import random
import ./samples { complete, part, shop }
import ./shortage { count_known, with_patience }
import ./workshop { Part }

// In the sample catalog's order. Each has a demand of its own, for just the items of that entry.
const pump = 0
const boiler = 1
const group = 2
const cam = 3
const valve = 4

fn group_head() -> Part { part("group", [part("cam"), part("valve"), part("valve")]) }

test "an earlier need moves to another item to make room" {
  stock = Stock(shop(spares: [part("boiler"), part("pump")]))
  demands: List<List<Int>> = [[0, 1], [0]]
  var matching = Matching(stock, demands)
  expect matching.add([0]) and matching.holders == [0, none]
  expect matching.add([1]) and matching.holders == [1, 0]
  expect not matching.add([0])
}

test "a job that can't have all of its parts holds none" {
  stock = Stock(shop(spares: [part("pump")]))
  var matching = Matching(stock, stock.by_entry)
  expect not matching.add([pump, boiler]) and not matching.add([pump, pump])
  expect matching.add([pump])
}

test "an assembly goes whole or in pieces, but not both" {
  stock = Stock(shop(spares: [group_head()]))
  var whole = Matching(stock, stock.by_entry), split = Matching(stock, stock.by_entry)
  expect whole.add([group]) and not whole.add([cam])
  expect split.add([cam]) and not split.add([group]) and split.add([valve, valve])
}

test "nothing comes from a donor that's kept whole" {
  stock = Stock(shop(donors: [complete("D1", 1, [part("pump")])]))
  var matching = Matching(stock, stock.by_entry)
  matching.keep_whole(Set.of([0]))
  expect not matching.add([pump])
}

test "sixty equal assemblies don't take 2^60 tries" {
  stock = Stock(shop(spares: List.filled(60, group_head())))
  var matching = Matching(stock, stock.by_entry)
  expect matching.add(List.filled(30, group)) and matching.add(List.filled(60, valve))
  expect not matching.add([valve]) and not matching.add([group])
}

// Tries every item for every need.
fn can_place(stock: Stock, demands: [List<Int>], needs: [Int], used: [Int]) -> Bool {
  need = needs.first() else return true
  demands[need].any(item => {
    used.all(other => are_apart(stock, item, other))
      and can_place(stock, demands, needs[1..], used + [item])
  })
}

fn are_apart(stock: Stock, a: Int, b: Int) -> Bool {
  (first, second) = (stock.items[a].location.path, stock.items[b].location.path)
  depth = min(first.size, second.size)
  first[..depth] != second[..depth]
}

fn random_spare(edit rng: random.Rng) -> Part {
  match rng.below(6) {
    0 => part("cam")
    1 => part("group", [part("cam"), part("valve")])
    2 => part("group", [part("valve"), part("valve")])
    3 => part("boiler", [part("group", [part("cam"), part("valve")]), part("pump")])
    4 => part("pump", [part("valve")])
    else => part("boiler", [part("cam")])
  }
}

// Adds random jobs, and compares each answer with trying everything. Only the first `kinds` entries
// are wanted.
fn expect_exact(edit rng: random.Rng, take spares: List<Part>, kinds: Int) {
  stock = Stock(shop(spares: spares))
  demands = List.filled_by(5, _ => {
    (first, second) = (rng.below(kinds), rng.below(kinds))
    stock.by_entry[first] + if first == second { [] } else { stock.by_entry[second] }
  })

  var matching = Matching(stock, demands), placed = List<Int>()
  for _ in 0..6 {
    needs = List.filled_by(rng.between(1, 2), _ => rng.below(5))
    is_possible = can_place(stock, demands, placed + needs, [])
    expect matching.add(needs) == is_possible
    if is_possible { placed.extend(needs) }

    held = List
      .filled_by(stock.items.size, item => item)
      .filter(item => matching.holders[item] is not none)
    expect matching.holders.filter_map(holder => holder).sorted() == placed.sorted()
    expect held.all(a => held.all(b => a == b or are_apart(stock, a, b)))
  }
}

test "a job is added exactly when trying everything finds a way" {
  var rng = random.new(each(0..400))
  spares = List.filled_by(rng.between(2, 5), _ => random_spare(edit rng))
  expect_exact(edit rng, spares, 5)
}

// Some of these have all the pieces of another, and more.
fn irregular_pieces(edit rng: random.Rng, depth: Int) -> List<Part> {
  possible = [part("cam"), part("valve"), part("cam"), part("pump")]
  var pieces = possible.filter(_ => rng.chance(0.4))
  if depth > 0 and rng.chance(0.4) {
    pieces.push(
      part(if rng.chance(0.7) { "boiler" } else { "group" }, irregular_pieces(edit rng, depth - 1))
    )
  }

  pieces
}

test "that holds for assemblies with the same number and different pieces too" {
  var rng = random.new(each(0..1000))
  spares = List.filled_by(rng.between(2, 4), _ => part("group", irregular_pieces(edit rng, 1)))
  expect_exact(edit rng, spares, each(4, 5))
}

test "asking the market never changes which jobs are added, or the items that they get" {
  set_time_limit(120s)
  var shortages = 0
  for seed in 0..1500 {
    var rng = random.new(seed)
    stock = Stock(shop(spares: List.filled_by(rng.between(3, 8), _ => {
      if seed % 2 == 0 {
        random_spare(edit rng)
      } else {
        part("group", irregular_pieces(edit rng, 1))
      }
    })))

    demands = List.filled_by(6, _ => rng.sample(stock.by_entry, rng.between(1, 2)).join([]))
    var eager = Matching(stock, demands), plain = Matching(stock, demands)
    (eager.shortages, plain.shortages) = (with_patience(0), with_patience(Int.max_value()))
    for _ in 0..16 {
      needs = List.filled_by(rng.between(1, 2), _ => rng.below(demands.size))
      expect eager.add(needs) == plain.add(needs)
      expect (seed, eager.holders) == (seed, plain.holders)
    }

    shortages += count_known(eager.shortages)
  }

  expect shortages > 1000
}
