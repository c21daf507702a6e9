// Writes a booking, a return or a shelving into the owner's JSON. Encoding the whole workshop
// afresh would reorder its fields, spell out every default and respell its amounts, so the text is
// edited.
import json { Json, Tree }
import ./workshop { Part, Workshop }

pub data WouldNotOpen {}

pub WouldNotOpen is Shown {
  fn text(self) -> Text { "the file wouldn't open as it should afterwards" }
}

// `after` has to come from booking, returning or shelving, on the workshop that `source` holds.
pub fn rewritten(source: [u8], after: Workshop) -> Text {
  claim if succeeds { workshop.read(result) == after }

  var file = tree_of(source)
  move_shelved_parts(edit file, after)
  update_parts(edit file, "spares", after.spares)
  for at, donor in after.donors {
    edit_item(edit file, "donors", at, (edit written) => {
      _ = written.put("condition", json.from_text(donor.condition.name))
      update_parts(edit written, "parts", donor.parts)
    })
  }

  update_repairs(edit file, after)
  text = json.pretty(file.json()) + "\n"

  // This replaces the owner's only copy, so it's read back first.
  if not opens_as(text, after) { fail WouldNotOpen {} }
  text
}

fn opens_as(text: Str, expected: Workshop) -> Bool {
  (workshop.read(text) catch _ { return false }) == expected
}

// A donor that's no longer in the workshop was shelved. Its parts move as they were written.
fn move_shelved_parts(edit file: Tree, after: Workshop) {
  kept = Set.of(after.donors.map(donor => "{donor.serial}"))
  at = items(file, "donors").find_where(donor => not kept.has(serial_of(donor))) else return
  donor = file.remove_at(["donors", "{at}"]) else panic("it was just found")
  for part in items(donor, "parts") {
    if condition_of(part) != "missing" { _ = file.push_at(["spares"], part) }
  }
}

// Parts keep their positions, so only their conditions differ, and any new ones are at the end.
fn update_parts(edit holder: Tree, list: Str, parts: [Part]) {
  count = items(holder, list).size
  for at, part in parts[..count] {
    edit_item(edit holder, list, at, (edit written) => {
      if condition_of(written) != part.condition.name {
        _ = written.put("condition", json.from_text(part.condition.name))
      }

      update_parts(edit written, "pieces", part.pieces)
    })
  }

  for part in parts[count..] { _ = holder.push_at([list], encoded(part)) }
}

// Each repair is carried over as it was written, whichever list it's now in.
fn update_repairs(edit file: Tree, after: Workshop) {
  var repairs = Map<Text, Tree>(), entries = Map<Text, Tree>()
  for repair in items(file, "repairs") { repairs[id_of(repair)] = repair }
  for entry in items(file, "booked") {
    repair = entry.get("repair") else panic("a booked entry has a repair")
    repairs[id_of(repair)] = repair
    entries[id_of(repair)] = entry
  }

  _ = file.put("repairs", :list(after.repairs.map(repair => repairs[repair.id])))
  if after.booked.is_empty() and entries.is_empty() { return }
  booked = after.booked.map(entry => {
    if entries.get(entry.repair.id) is some(written) { return written }
    json.from_members([("repair", repairs[entry.repair.id]), ("parts", encoded(entry.parts))])
  })

  _ = file.put("booked", :list(booked))
}

fn id_of(repair: Tree) -> Text { repair.at("id").as_text() else panic("a repair has an id") }

fn serial_of(donor: Tree) -> Text {
  donor.at("serial").as_text() else panic("a donor has a serial")
}

fn condition_of(part: Tree) -> Text { part.at("condition").as_text() else "good" }

// A list that's left out is empty.
fn items(holder: Tree, list: Str) -> [Tree] { holder.list_at(list) else [] }

fn edit_item<E>(edit holder: Tree, list: Str, at: Int, change: fn(edit Tree) fails E) {
  holder.edit_at([list, "{at}"], change) else panic("the file holds the workshop")
}

fn encoded<T: Json>(value: T) -> Tree { tree_of(json.encode_deep(value)) }

// The default depth is less than a workshop can be read with, so this asks for the most there is.
fn tree_of(source: [u8]) -> Tree {
  json.parse_with(source, json.Options { max_depth: 10_000 }).tree()
}
