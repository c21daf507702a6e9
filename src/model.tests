// A slow and obvious planner for small workshops, which calls nothing of the real one's.
import random
import ./samples { complete, entry, job, opened, part, promised }
import ./workshop { Amount, CatalogEntry, Donor, Euros, Name, Part, Repair, Workshop }

// A usable part. Its place is its source, -1 for the spares, followed by its path.
pub data Usable { place: List<Int>, number: Text }

pub fn usable_parts(shop: Workshop, broken_up: [Int]) -> List<Usable> {
  var found = usable_in(shop.spares, [-1])
  for at, donor in shop.donors {
    if donor.owner is :customer or shop.repairs.any(repair => repair.serial == donor.serial) {
      continue
    }

    if donor.condition is :opened or broken_up.has(at) { found += usable_in(donor.parts, [at]) }
  }

  found
}

fn usable_in(parts: [Part], outer: [Int]) -> List<Usable> {
  var found = List<Usable>()
  for at, each_part in parts {
    if each_part.condition is :missing { continue }
    place = outer + [at]
    if not has_fault(each_part) { found.push(Usable { place, number: each_part.number }) }
    found += usable_in(each_part.pieces, place)
  }

  found
}

fn has_fault(whole: Part) -> Bool { whole.condition != :good or whole.pieces.any(has_fault) }

pub fn overlap(a: [Int], b: [Int]) -> Bool {
  depth = min(a.size, b.size)
  a[..depth] == b[..depth]
}

pub fn meets(shop: Workshop, usable: Usable, repair: Repair, need: Int) -> Bool {
  shop.catalog.any(listed => {
    listed.number == usable.number
      and listed.kind == repair.needs[need]
      and listed.fits.any(fit => {
        fit.model == repair.model and fit.from <= repair.year <= fit.to
      })
  })
}

// Each need is a repair's position, and a position in its needs.
fn can_meet(shop: Workshop, needs: [(Int, Int)], free: [Usable]) -> Bool {
  (repair, need) = needs.first() else return true
  free.any(chosen => {
    meets(shop, chosen, shop.repairs[repair], need)
      and can_meet(shop, needs[1..], free.filter(other => not overlap(chosen.place, other.place)))
  })
}

fn value(repair: Repair) -> Euros { repair.price + (repair.promise?.worth else 0) }

// The repairs that are finished if these donors are broken up, in the order that they were entered.
pub fn finished(shop: Workshop, broken_up: [Int]) -> List<Int> {
  order = List.filled_by(shop.repairs.size, at => at).sorted_by(at => {
    repair = shop.repairs[at]
    (
      not repair.warranty,
      -value(repair),
      repair.promise.map(promise => "{promise.due}") else "never",
    )
  })

  free = usable_parts(shop, broken_up)
  var done = List<Int>(), needs = List<(Int, Int)>()
  for at in order {
    more = List.filled_by(shop.repairs[at].needs.size, need => (at, need)) + needs
    if can_meet(shop, more, free) {
      done.push(at)
      needs = more
    }
  }

  done.sorted()
}

pub fn gain(shop: Workshop, broken_up: [Int]) -> Euros {
  finished(shop, broken_up).sum(at => value(shop.repairs[at]))
    - broken_up.sum(at => shop.donors[at].resale)
}

pub fn subsets(items: [Int]) -> List<List<Int>> {
  first = items.first() else return [[]]
  without = subsets(items[1..])
  without + without.map(rest => [first] + rest)
}

// Few kinds, years and amounts, so that jobs compete and ties are common.
pub fn random_workshop(seed: Int) -> Workshop {
  var rng = random.new(seed)
  catalog: List<CatalogEntry> = [
    entry("early pump", "pump", 1960, 1970),
    entry("late pump", "pump", 1970, 1980),
    entry("boiler", "boiler"),
    entry("group", "group"),
    entry("cam", "cam"),
    entry("valve", "valve", 1965, 1990),
  ]

  repairs = List.filled_by(rng.between(1, 5), at => random_repair(edit rng, "R{at}"))
  spares = random_parts(edit rng, 0, 2, can_be_missing: true)
  donors = List.filled_by(rng.between(1, 5), at => random_donor(edit rng, at))
  Workshop { catalog, repairs, spares, donors }
}

fn random_amount(edit rng: random.Rng, most: Int) -> Amount {
  Euros.units(rng.between(0, most) * 10_000)
}

fn random_repair(edit rng: random.Rng, id: Name) -> Repair {
  kinds: List<Name> = ["pump", "boiler", "group", "cam", "valve"]
  needs = List.filled_by(rng.between(1, 2), _ => kinds[rng.below(5)])
  repair = Repair {
    ..job(id, random_amount(edit rng, 6), needs),
    year: 1960 + 10 * rng.below(3),
    warranty: rng.chance(0.35),
  }

  if rng.chance(0.6) { return repair }
  promised(repair, "2027-0{rng.between(1, 3)}-01", random_amount(edit rng, 2))
}

fn random_donor(edit rng: random.Rng, at: Int) -> Donor {
  // The first may be in for repair.
  serial: Name = if rng.chance(0.1) { "SR{at}" } else { "D{at}" }
  is_opened = rng.chance(0.25)
  parts = random_parts(edit rng, 1, 3, can_be_missing: is_opened)
  resale = random_amount(edit rng, 5)
  donor = if is_opened { opened(serial, parts, resale) } else { complete(serial, resale, parts) }
  Donor { ..donor, owner: if rng.chance(0.1) { :customer } else { :workshop } }
}

fn random_parts(edit rng: random.Rng, least: Int, most: Int, can_be_missing: Bool) -> List<Part> {
  group = part("group", [part("valve"), part("cam")])
  shapes = [
    part("early pump"),
    part("late pump"),
    part("cam"),
    part("boiler"),
    group,
    part("boiler", [group]),
  ]
  List.filled_by(rng.between(least, most), _ => {
    shape = shapes[rng.below(shapes.size)]
    worn(edit rng, shape, can_be_missing)
  })
}

fn worn(edit rng: random.Rng, whole: Part, can_be_missing: Bool) -> Part {
  pieces = whole.pieces.map(piece => worn(edit rng, piece, can_be_missing))
  match rng.below(12) {
    0 => Part { ..whole, pieces, condition: :broken }
    1 if can_be_missing => Part { ..whole, pieces, condition: :missing }
    else => Part { ..whole, pieces }
  }
}
