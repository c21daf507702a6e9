// The parts that a plan may use, as one flat list.
import ./sources { Customers, Source, source_of, the_spares }
import ./workshop { CatalogEntry, Euros, Part, Repair, Workshop }

// Where a part is. `donor` is a position in the workshop's donors, or none for the spares. `path`
// is a position in that list of parts, followed by one for each step down into an assembly.
pub data Location { donor: Int?, path: List<Int> }

// A part that works, along with all of its pieces. Those come right after it in the stock, up to
// but not including `end`.
pub data Item {
  location: Location,
  source: Source,
  entry: Int,      // Its position in the catalog.
  assembly: Int?,  // The item that it's a piece of, unless that assembly can't be used whole.
  end: Int,
}

// The item's donor, if it's one of these. It's inline since every choice of machines asks it of
// every item.
pub inline fn Item.donor_among(self, donors: Set<Int>) -> Int? {
  if @location.donor is some(donor) and donors.has(donor) { donor } else { none }
}

pub inline fn Item.is_from(self, donors: Set<Int>) -> Bool { @donor_among(donors) is not none }

pub type Stock {
  pub readonly items: List<Item>,
  pub readonly by_entry: List<List<Int>>,  // The items of each catalog entry.
}

// The workshop has to be valid.
pub fn Stock.new(workshop: Workshop) -> Stock {
  var entries = Map<Text, Int>()
  for at, entry in workshop.catalog { entries[entry.number] = at }

  var stock = Stock { items: [], by_entry: List.filled(entries.size, List<Int>()) }
  stock.add(workshop.spares, Location { donor: none, path: [] }, the_spares, none, entries)
  customers = Customers(workshop)
  for at, donor in workshop.donors {
    source = source_of(donor, customers) else continue
    stock.add(donor.parts, Location { donor: at, path: [] }, source, none, entries)
  }

  stock
}

fn Stock.add(
  edit self,
  parts: [Part],
  inside: Location,
  source: Source,
  assembly: Int?,
  entries: Map<Text, Int>,
) {
  // Sorting makes two equal assemblies look the same, whatever order their pieces were entered in.
  for at in List.filled_by(parts.size, at => at).sorted_by(at => parts[at].number[..]) {
    part = parts[at]
    location = Location { ..inside, path: (copy inside.path) + [at] }
    if is_sound(part) {
      entry = entries.get(part.number) else panic("a valid workshop's parts are in its catalog")
      item = @items.size
      @items.push(Item { location, source, entry, assembly, end: item })
      @by_entry[entry].push(item)
      @add(part.pieces, location, source, item, entries)
      @items[item].end = @items.size
    } else if part.condition is not :missing {
      @add(part.pieces, location, source, none, entries)
    }
  }
}

// Adds an imaginary loose item from the same source as this one, and returns it. It's only for
// counting, so no repair is ever offered it.
pub fn Stock.add_stand_in(edit self, item: Int) -> Int {
  stand_in = @items.size
  @items.push(Item { ..@items[item], assembly: none, end: stand_in + 1 })
  stand_in
}

// The items that could meet a repair's need for one kind of part, best first.
pub fn Stock.fitting(self, catalog: [CatalogEntry], kind: Str, repair: Repair) -> List<Int> {
  var found = List<Int>()
  for at, entry in catalog {
    if entry.kind == kind and fits(entry, repair) { found.extend(@by_entry[at]) }
  }

  none_spoiled = Set<Int>()
  found.sorted_by(item => @rank(item, none_spoiled))
}

// Of two items that fit, the lower rank is used first. Spares come first, then opened donors, then
// complete ones. Within each, it's the item that spoils the fewest assemblies, apart from those
// that are `spoiled` anyway, and then the cheaper donor.
pub fn Stock.rank(self, item: Int, spoiled: Set<Int>) -> (Int, Int, Euros, Int) {
  var spoils = 0, inner = item
  while @items[inner].assembly is some(outer) and not spoiled.has(outer) {
    spoils += 1
    inner = outer
  }

  (Int(@items[item].source.tier), spoils, @items[item].source.resale, item)
}

fn fits(entry: CatalogEntry, repair: Repair) -> Bool {
  entry.fits.any(years => years.model == repair.model and years.from <= repair.year <= years.to)
}

fn is_sound(part: Part) -> Bool { part.condition is :good and part.pieces.all(is_sound) }
