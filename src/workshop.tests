import random
import ./booking { book_all }
import ./drawn { random_workshop }
import ./samples { booked, complete, entry, job, opened, part, shop }

const sample = `
  {
    "catalog": [
      {"number": "P-1", "kind": "pump", "fits": [{"model": "E61", "from": 1961, "to": 1966}]}],
    "repairs": [{"id": "R1", "serial": "7", "model": "E61", "year": 1964, "needs": ["pump"],
      "warranty": false, "price": 120.50, "promise": {"due": "2027-02-01", "worth": 80}}],
    "donors": [{"serial": "8", "model": "E61", "owner": "workshop", "condition": "opened",
      "resale": 300, "parts": [{"number": "P-1", "condition": "broken"}]}]
  }
  `

test "a workshop is read from JSON" {
  workshop = read(sample)
  expect workshop.repairs[0].price == 120.50
  expect workshop.repairs[0].promise?.worth == 80
  expect workshop.donors[0].parts == [Part { number: "P-1", condition: :broken }]
}

test "a field that's wrong, misspelled or left out is refused" {
  (before, after) = each(
    ("120.50", "-1"),
    ("120.50", "120.505"),
    ("1966", "1960"),
    ("2027-02-01", "2027-02-30"),
    (`"R1"`, `" "`),
    (`"condition": "broken"`, `"conditon": "broken"`),
    (`"owner": "workshop",`, ""),
  )

  expect read(sample.replace(before, after)) fails json.Error { .. }
}

test "the digits that count are those after the point, however the amount is spelled" {
  refused = each("3.200", "3.200e3", "0.000", `"3.20\u0030"`)
  expect read(sample.replace("300", refused)) fails json.Error { path: "donors[0].resale", .. }
  accepted = each("3200", "3200.00", `"3200.0"`, "3.2e3", "3.20E+003")
  expect read(sample.replace("300", accepted)).donors[0].resale == 3200
}

// The path to each amount in an encoded workshop. They're the numbers that have a point, so this
// will also find a field that's added later.
fn amount_paths(node: json.Node, path: [Text]) -> List<List<Text>> {
  var found = List<List<Text>>()
  match node.value() {
    :number(written) => if written.contains(".") { found.push(copy path) }
    :list(items) => for at, item in items.list() { found += amount_paths(item, path + ["{at}"]) }
    :object(members) => for member in members {
      found += amount_paths(member.value, path + ["{member.name}"])
    }
    else => {}
  }

  found
}

test "any amount is read as it's written, and is refused by name if it has over two decimals" {
  seed = each(0..100)
  drawn = random_workshop(seed)
  var rng = random.new(seed)
  file = json.parse(json.encode_deep(each(drawn, book_all(drawn).after))).tree()
  for path in amount_paths(file.root(), []) {
    var marked = copy file
    _ = marked.put_at(path.map(step => step[..]), json.from_text("AMOUNT"))
    for places in 0..=5 {
      // Most digits are zeros, which can be dropped without changing the number.
      whole = rng.below(20)
      decimals = List.filled_by(places, _ => "{if rng.chance(0.7) { 0 } else { 7 }}").join("")
      digits = if places == 0 { "{whole}" } else { "{whole}.{decimals}" }
      written = if rng.chance(0.5) { digits } else { json.quote(digits) }
      source = marked.json().replace(`"AMOUNT"`, written)
      outcome = json.encode_deep(read(source)) catch e { "{e}" }
      if places > 2 {
        expect outcome.ends_with(
          path[path.size - 1] + `": must have at most 2 digits after the point`
        )
      } else {
        expect outcome == marked.json().replace(`"AMOUNT"`, "{whole}.{decimals.pad_end(2, '0')}")
      }
    }
  }
}

test "nothing may be entered twice" {
  pump = entry("P-1", "pump")
  expect Workshop { catalog: [pump, pump], repairs: [] }.validate() fails :repeated_number("P-1")
  expect shop([job("R1", 1, []), job("R1", 2, [])]).validate() fails :repeated_repair("R1")
  expect shop(donors: [opened("FA 61-7", []), opened("fa617", [])])
    .validate() fails :repeated_donor("fa617")
}

test "every part and piece has to be in the catalog" {
  group = part("group", [part("lever")])
  expect shop(spares: [group]).validate() fails :unknown_number("lever")
  expect shop(donors: [opened("D1", [group])]).validate() fails :unknown_number("lever")
}

test "a booked repair's id can't be used again, and its parts have to be in the catalog" {
  entered = booked("R1", [part("pump")])
  shop([job("R2", 1, [])], booked_out: [entered]).validate()
  expect shop([job("R1", 1, [])], booked_out: [entered]).validate() fails :repeated_repair("R1")
  expect shop(booked_out: [entered, entered]).validate() fails :repeated_repair("R1")

  unlisted = each(part("lever"), part("group", [part("lever")]))
  expect shop(booked_out: [booked("R1", [unlisted])]).validate() fails :unknown_number("lever")
}

test "only an opened donor may have a missing piece" {
  group = part("group", [Part { number: "cam", condition: :missing }])
  shop(donors: [opened("D1", [group])]).validate()
  expect shop(donors: [complete("D1", 1, [group])]).validate() fails :complete_with_missing_part(
    "D1"
  )
}

test "amounts that would overflow are refused" {
  huge: Amount = 90_000_000_000_000_000
  shop([job("R1", huge, [])]).validate()
  expect shop([job("R1", huge, [])], donors: [complete("D1", huge, [])])
    .validate() fails :amounts_too_large
}

test "a serial's key is its letters and digits in order, whatever their case or encoding" {
  expect serial_key(each("FA 61-0042", " f.a/610042 ", "fa610042")) == "fa610042"
  expect serial_key(each("È-9", "e\u{300}9")) == "è9"
}
