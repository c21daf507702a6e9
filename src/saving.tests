import random
import ./booking { book_all }
import ./drawn { random_workshop }
import ./refusal { Refusal }
import ./returning { take_back }
import ./shelving { shelve }

// Its fields are in no usual order, and it spells out some defaults and leaves out others.
const written = `{"repairs":[`
  + `{"price":120.5,"id":"R","serial":"7","model":"M","year":1,"needs":["g"],"warranty":false},`
  + `{"id":"W","serial":"8","model":"M","year":1,"needs":["x"],"warranty":true,"price":0,`
  + `"promise":null}],`
  + `"donors":[{"parts":[{"pieces":[{"condition":"good","number":"C"}],"number":"G"},`
  + `{"number":"C"}],"serial":"È 1","model":"M","condition":"complete","owner":"workshop",`
  + `"resale":10.00}],`
  + `"catalog":[{"kind":"g","number":"G","fits":[{"to":2,"from":1,"model":"M"}]},`
  + `{"number":"C","kind":"c","fits":[]}]}`

const moved =
  `{"price":120.5,"id":"R","serial":"7","model":"M","year":1,"needs":["g"],"warranty":false}`

fn group(condition: Str) -> Text {
  `{"number":"G","condition":"`
    + condition
    + `","pieces":[{"number":"C","condition":"good","pieces":[]}]}`
}

test "all that a booking or a return doesn't change stays as it was written, but is indented" {
  stripped = written
    .replace(moved + ",", "")
    .replace(`"good","number":"C"}],"number":"G"`, `"missing","number":"C"}],"number":"G"`)
    .replace(`"number":"G"},`, `"number":"G","condition":"missing"},`)
    .replace("complete", "opened")
    .trim_suffix("}")
  entry = `{"repair":` + moved + `,"parts":[{"part":` + group("good") + `,"from":"È 1"}]}`
  booked = rewritten(each("", "\u{feff}") + written, book_all(workshop.read(written)).after)
  expect booked == json.pretty(stripped + `,"booked":[` + entry + "]}") + "\n"

  expected =
    stripped.replace("null}", "null}," + moved) + `,"booked":[],"spares":[` + group("broken") + "]}"
  expect rewritten(booked, take_back(workshop.read(booked), "R", ["G"]).after)
    == json.pretty(expected) + "\n"
}

test "booking nothing adds nothing" {
  source = `{"catalog":[],"repairs":[]}`
  expect rewritten(source, workshop.read(source)) == json.pretty(source) + "\n"
}

test "the text opens as the new workshop after each booking and return" {
  seed = each(0..1200)
  var shop = random_workshop(seed), rng = random.new(seed)
  var text = json.encode_deep(shop)
  for _ in 0..2 {
    shop = book_all(shop).after
    text = rewritten(text, shop)
    expect workshop.read(text) == shop

    entry = rng.choice(shop.booked) else return
    broken = entry.parts.filter(_ => rng.chance(0.3)).map(held => "{held.part.number}")
    shop = take_back(shop, entry.repair.id, broken).after
    text = rewritten(text, shop)
    expect workshop.read(text) == shop
  }
}

fn donor_with(serial: Str, parts: Str) -> Text {
  `{"parts":[`
    + parts
    + `],"serial":"`
    + serial
    + `","model":"M","condition":"opened",`
    + `"owner":"workshop","resale":10.50}`
}

fn file_with(donors: [Text], rest: Str = "") -> Text {
  `{"catalog":[{"number":"C","kind":"c","fits":[]}],"donors":[`
    + donors.join(",")
    + `],"repairs":[]`
    + rest
    + "}"
}

test "shelved parts and the other donors stay as they were written" {
  (lost, plain) = (`{"condition":"missing","number":"C"}`, `{"number":"C"}`)
  assembly = `{"pieces":[` + lost + `,{"condition":"good","number":"C"}],"number":"C"}`
  (first, last) = (donor_with("A", plain), donor_with("Z", lost))
  source = file_with([first, donor_with(`\u00c8 1`, [assembly, lost, plain].join(",")), last])
  expect rewritten(source, shelve(workshop.read(source), "è1").after)
    == json.pretty(file_with([first, last], `,"spares":[` + assembly + "," + plain + "]")) + "\n"

  emptied = file_with([last])
  expect rewritten(emptied, shelve(workshop.read(emptied), "Z").after)
    == json.pretty(file_with([])) + "\n"
}

test "the text opens as the new workshop after each shelving" {
  var shop = book_all(random_workshop(each(0..1200))).after
  var text = json.encode_deep(shop)
  for donor in copy shop.donors {
    shop = (shelve(shop, donor.serial) catch Refusal(_) { continue }).after
    text = rewritten(text, shop)
    expect workshop.read(text) == shop
  }
}

fn nested(depth: Int) -> Text {
  spare = `{"number":"G","pieces":[`.repeat(depth) + "]}".repeat(depth)
  written.replace(`"donors"`, `"spares":[` + spare + `],"donors"`)
}

test "the deepest assembly that can be read can be booked and returned" {
  expect workshop.read(nested(257)) fails json.Error { .. }
  shop = book_all(workshop.read(nested(256))).after
  booked = rewritten(nested(256), shop)
  expect workshop.read(booked) == shop
  after = take_back(shop, "R").after
  expect workshop.read(rewritten(booked, after)) == after
}

test "the deepest assembly that can be read can be shelved" {
  source = file_with([donor_with("D", `{"number":"C","pieces":[`.repeat(256) + "]}".repeat(256))])
  after = shelve(workshop.read(source), "D").after
  expect workshop.read(rewritten(source, after)) == after
}
