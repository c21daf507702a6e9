// A slow and obvious planner for small workshops, which calls nothing of the real one's.
import ./workshop { Donor, Euros, Part, Repair, Workshop }

// A usable part. Its place is its source, -1 for the spares, followed by its path.
pub data Usable { place: List<Int>, number: Text }

pub fn usable_parts(shop: Workshop, broken_up: [Int]) -> List<Usable> {
  var found = usable_in(shop.spares, [-1])
  for at, donor in shop.donors {
    if is_a_customers(shop, donor) { continue }
    if donor.condition is :opened or broken_up.has(at) { found += usable_in(donor.parts, [at]) }
  }

  found
}

pub fn is_a_customers(shop: Workshop, donor: Donor) -> Bool {
  in_for_repair = shop.repairs + shop.booked.map(entry => entry.repair)
  donor.owner is :customer or in_for_repair.any(repair => repair.serial == donor.serial)
}

fn usable_in(parts: [Part], outer: [Int]) -> List<Usable> {
  var found = List<Usable>()
  for at, each_part in parts {
    if each_part.condition is :missing { continue }
    place = outer + [at]
    if not has_fault(each_part) { found.push(Usable { place, number: each_part.number }) }
    found += usable_in(each_part.pieces, place)
  }

  found
}

fn has_fault(whole: Part) -> Bool { whole.condition != :good or whole.pieces.any(has_fault) }

pub fn overlap(a: [Int], b: [Int]) -> Bool {
  depth = min(a.size, b.size)
  a[..depth] == b[..depth]
}

pub fn meets(shop: Workshop, usable: Usable, repair: Repair, need: Int) -> Bool {
  shop.catalog.any(listed => {
    listed.number == usable.number
      and listed.kind == repair.needs[need]
      and listed.fits.any(fit => {
        fit.model == repair.model and fit.from <= repair.year <= fit.to
      })
  })
}

// Each need is a repair's position, and a position in its needs.
pub fn can_meet(shop: Workshop, needs: [(Int, Int)], free: [Usable]) -> Bool {
  can_pick(needs.map(((repair, need)) => {
    free
      .filter(usable => meets(shop, usable, shop.repairs[repair], need))
      .map(usable => usable.place)
  }))
}

// Whether one place can be picked from each list, with no two overlapping. Asking `are_enough` and
// starting with the shortest list only save time.
fn can_pick(lists: [List<List<Int>>]) -> Bool {
  if lists.size > 10 and not are_enough(lists) { return false }
  at = lists.find_min_by(places => places.size) else return true
  rest = lists[..at] + lists[at + 1..]
  lists[at].any(picked => {
    can_pick(rest.map(places => places.filter(place => not overlap(picked, place))))
  })
}

// Whether each list can have a different place, even if some overlap.
fn are_enough(lists: [List<List<Int>>]) -> Bool {
  var owners = Map<List<Int>, Int>()
  for at in 0..lists.size {
    var tried = Set<List<Int>>()
    if not find_room(lists, at, edit owners, edit tried) { return false }
  }

  true
}

fn find_room(
  lists: [List<List<Int>>],
  at: Int,
  edit owners: Map<List<Int>, Int>,
  edit tried: Set<List<Int>>,
) -> Bool {
  for place in lists[at] {
    if not tried.add(place) { continue }
    if owners.get(place) is some(owner) and not find_room(lists, owner, edit owners, edit tried) {
      continue
    }

    owners[place] = at
    return true
  }

  false
}

fn value(repair: Repair) -> Euros { repair.price + (repair.promise?.worth else 0) }

pub fn order(shop: Workshop) -> List<Int> {
  List.filled_by(shop.repairs.size, at => at).sorted_by(at => {
    repair = shop.repairs[at]
    (
      not repair.warranty,
      -value(repair),
      repair.promise.map(promise => "{promise.due}") else "never",
    )
  })
}

pub fn needs_of(shop: Workshop, repair: Int) -> List<(Int, Int)> {
  List.filled_by(shop.repairs[repair].needs.size, need => (repair, need))
}

// The repairs that are finished if these donors are broken up, in the order that they were entered.
pub fn finished(shop: Workshop, broken_up: [Int]) -> List<Int> {
  free = usable_parts(shop, broken_up)
  var done = List<Int>(), needs = List<(Int, Int)>()
  for at in order(shop) {
    more = needs_of(shop, at) + needs
    if can_meet(shop, more, free) {
      done.push(at)
      needs = more
    }
  }

  done.sorted()
}

pub fn gain(shop: Workshop, broken_up: [Int]) -> Euros {
  finished(shop, broken_up).sum(at => value(shop.repairs[at]))
    - broken_up.sum(at => shop.donors[at].resale)
}

// Rule 6: each machine is worth less than the repairs that would wait if it were kept whole.
pub fn is_justified(shop: Workshop, broken_up: [Int]) -> Bool {
  done = finished(shop, broken_up)
  broken_up.all(donor => {
    anyway = finished(shop, broken_up.filter(other => other != donor))
    added = done.filter(at => not anyway.has(at))
    added.sum(at => value(shop.repairs[at])) > shop.donors[donor].resale
  })
}

pub fn subsets(items: [Int]) -> List<List<Int>> {
  first = items.first() else return [[]]
  without = subsets(items[1..])
  without + without.map(rest => [first] + rest)
}
