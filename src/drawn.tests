// Random workshops for tests. Each seed always gives the same one.
import random
import ./samples { complete, entry, job, opened, part, promised, shop }
import ./workshop { Amount, CatalogEntry, Donor, Euros, ModelYears, Name, Part, Repair, Workshop }

// The seeds run from small workshops to large. Below `searchable_count`, the model can try every
// choice of machines.
pub const searchable_count = 2800
pub const workshop_count = 2860

pub fn random_workshop(seed: Int) -> Workshop {
  if seed >= searchable_count { return large_workshop(seed) }
  match seed {
    0..=599 => small_workshop(seed)
    600..=1199 => mixed_workshop(seed, repair_count: 6 + seed % 7, donor_count: 6 + seed % 4)
    1200..=1799 => crowded_workshop(seed)
    else => dear_workshop(seed)
  }
}

// Warranty jobs and paying ones compete for complete machines that cost about what a job is worth,
// which is where rules 5 and 6 pull against each other.
fn crowded_workshop(seed: Int) -> Workshop {
  var rng = random.new(seed)
  kinds: List<Name> = ["pump", "boiler", "cam", "valve"]
  repairs = List.filled_by(rng.between(4, 9), at => {
    needs = List.filled_by(rng.between(1, 2), _ => kinds[rng.below(4)])
    Repair { ..job("R{at}", random_amount(edit rng, 9), needs), warranty: rng.chance(0.6) }
  })

  donors = List.filled_by(rng.between(3, 6), at => {
    parts = List.filled_by(rng.between(1, 3), _ => part(kinds[rng.below(4)]))
    complete("D{at}", random_amount(edit rng, 9), parts)
  })

  shop(repairs, [], donors)
}

// A crowded workshop in which it mostly takes several jobs to justify a machine.
fn dear_workshop(seed: Int) -> Workshop {
  var workshop = crowded_workshop(seed)
  for edit donor in workshop.donors { donor.resale += 300 }
  for edit repair in workshop.repairs {
    if repair.warranty { repair.needs.truncate(1) } else { repair.price += 400 }
  }

  workshop
}

// It has no assemblies, which would take the model too long at this size.
fn large_workshop(seed: Int) -> Workshop {
  var workshop = mixed_workshop(seed, repair_count: 24, donor_count: 28)
  workshop.spares = loose(workshop.spares)
  for edit donor in workshop.donors { donor.parts = loose(donor.parts).first_items(3) }
  workshop
}

fn loose(parts: [Part]) -> List<Part> {
  parts.flat_map(whole => [Part { ..whole, pieces: [] }] + loose(whole.pieces))
}

// Few kinds, years and amounts, so that jobs compete and ties are common.
fn small_workshop(seed: Int) -> Workshop {
  var rng = random.new(seed)
  catalog: List<CatalogEntry> = [
    entry("early pump", "pump", 1960, 1970),
    entry("late pump", "pump", 1970, 1980),
    entry("boiler", "boiler"),
    entry("group", "group"),
    entry("cam", "cam"),
    entry("valve", "valve", 1965, 1990),
  ]

  repairs = List.filled_by(rng.between(1, 5), at => random_repair(edit rng, "R{at}"))
  spares = random_parts(edit rng, 0, 2, can_be_missing: true)
  donors = List.filled_by(rng.between(1, 5), at => random_donor(edit rng, at))
  Workshop { catalog, repairs, spares, donors }
}

fn random_amount(edit rng: random.Rng, most: Int) -> Amount {
  Euros.units(rng.between(0, most) * 10_000)
}

fn random_repair(edit rng: random.Rng, id: Name) -> Repair {
  kinds: List<Name> = ["pump", "boiler", "group", "cam", "valve"]
  needs = List.filled_by(rng.between(1, 2), _ => kinds[rng.below(5)])
  repair = Repair {
    ..job(id, random_amount(edit rng, 6), needs),
    year: 1960 + 10 * rng.below(3),
    warranty: rng.chance(0.35),
  }

  if rng.chance(0.6) { return repair }
  promised(repair, "2027-0{rng.between(1, 3)}-01", random_amount(edit rng, 2))
}

fn random_donor(edit rng: random.Rng, at: Int) -> Donor {
  // The first may be in for repair.
  serial: Name = if rng.chance(0.1) { "SR{at}" } else { "D{at}" }
  is_opened = rng.chance(0.25)
  parts = random_parts(edit rng, 1, 3, can_be_missing: is_opened)
  resale = random_amount(edit rng, 5)
  donor = if is_opened { opened(serial, parts, resale) } else { complete(serial, resale, parts) }
  Donor { ..donor, owner: if rng.chance(0.1) { :customer } else { :workshop } }
}

fn random_parts(edit rng: random.Rng, least: Int, most: Int, can_be_missing: Bool) -> List<Part> {
  group = part("group", [part("valve"), part("cam")])
  shapes = [
    part("early pump"),
    part("late pump"),
    part("cam"),
    part("boiler"),
    group,
    part("boiler", [group]),
  ]
  List.filled_by(rng.between(least, most), _ => {
    shape = shapes[rng.below(shapes.size)]
    worn(edit rng, shape, can_be_missing)
  })
}

fn worn(edit rng: random.Rng, whole: Part, can_be_missing: Bool) -> Part {
  pieces = whole.pieces.map(piece => worn(edit rng, piece, can_be_missing))
  match rng.below(12) {
    0 => Part { ..whole, pieces, condition: :broken }
    1 if can_be_missing => Part { ..whole, pieces, condition: :missing }
    else => Part { ..whole, pieces }
  }
}

const models: List<Name> = ["E61", "Lambro", "Orione"]

// Three models, each with part numbers of its own that may also fit the others in some years.
fn mixed_workshop(seed: Int, repair_count: Int, donor_count: Int) -> Workshop {
  var rng = random.new(seed), catalog = List<CatalogEntry>()
  for model in models {
    for name in ["early pump", "late pump", "boiler", "group", "cam", "valve"] {
      kind = if name.ends_with("pump") { "pump" } else { name }
      catalog.push(CatalogEntry {
        number: "{model} {name}",
        kind,
        fits: random_fits(edit rng, model),
      })
    }
  }

  repairs = List.filled_by(repair_count, at => {
    var repair = Repair { ..random_repair(edit rng, "R{at}"), model: models[rng.below(3)] }
    if rng.chance(0.15) { repair.needs.push(catalog[rng.below(catalog.size)].kind) }
    repair
  })

  spares = random_parts(edit rng, 0, 3, can_be_missing: true)
    .map(spare => made_for(models[rng.below(3)], spare))
  donors = List.filled_by(donor_count, at => {
    donor = random_donor(edit rng, at)
    model = models[rng.below(3)]
    Donor { ..donor, model, parts: donor.parts.map(whole => made_for(model, whole)) }
  })

  Workshop { catalog, repairs, spares, donors }
}

fn random_fits(edit rng: random.Rng, own_model: Name) -> List<ModelYears> {
  var fits: List<ModelYears> = [ModelYears { model: own_model, from: 1960, to: 1970 }]
  for model in models {
    from = 1960 + 10 * rng.below(3)
    if rng.chance(0.7) {
      fits.push(ModelYears { model, from, to: from + 10 * rng.below(3) })
    }
  }

  fits
}

fn made_for(model: Name, whole: Part) -> Part {
  pieces = whole.pieces.map(piece => made_for(model, piece))
  Part { ..whole, number: "{model} {whole.number}", pieces }
}
