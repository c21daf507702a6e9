// The workshops that tests give to the command.
import ./samples { add_five_machines, complete, entry, job, part }
import ./workshop { Amount, Workshop }

pub const example: [u8] = embed "../examples/officina.json"
pub const example_sheet: [u8] = embed "../examples/officina.txt"

const fits = `"fits": [{"model": "Faema E61", "from": 1961, "to": 1974}]`

const catalog = `
  [
    {"number": "GR-61", "kind": "group head", FITS},
    {"number": "CAM-61", "kind": "cam", FITS},
    {"number": "VLV-4", "kind": "valve", FITS},
    {"number": "PMP-A", "kind": "pump", FITS},
    {"number": "BLR-11", "kind": "boiler", FITS}]
  `.replace("FITS", fits)

// Conti and Greco justify FA-5566 together. Villa waits, since "fa 6120" is Greco's own machine.
pub const busy_shop = `
  {
    "catalog": CATALOG,
    "repairs": [
      {"id": "Conti", "serial": "FA-7702", "model": "Faema E61", "year": 1968,
        "needs": ["boiler"], "warranty": false, "price": 900},
      {"id": "Greco", "serial": "FA-6120", "model": "Faema E61", "year": 1968,
        "needs": ["group head", "pump"], "warranty": false, "price": 550,
        "promise": {"due": "2027-02-05", "worth": 150.5}},
      {"id": "Villa", "serial": "FA-9004", "model": "Faema E61", "year": 1968,
        "needs": ["cam"], "warranty": false, "price": 200},
      {"id": "Ferri", "serial": "FA-3310", "model": "Faema E61", "year": 1968,
        "needs": ["valve"], "warranty": true, "price": 0}],
    "spares": [{"number": "PMP-A"}],
    "donors": [
      {"serial": "FA-1042", "model": "Faema E61", "owner": "workshop", "condition": "opened",
        "resale": 250, "parts": [{"number": "GR-61",
          "pieces": [{"number": "CAM-61", "condition": "broken"}, {"number": "VLV-4"}]}]},
      {"serial": "FA-5566", "model": "Faema E61", "owner": "workshop", "condition": "complete",
        "resale": 1400, "parts": [
          {"number": "GR-61", "pieces": [{"number": "CAM-61"}, {"number": "VLV-4"}]},
          {"number": "BLR-11"}]},
      {"serial": "fa 6120", "model": "Faema E61", "owner": "workshop", "condition": "opened",
        "resale": 0, "parts": [{"number": "CAM-61"}]}]
  }
  `.replace("CATALOG", catalog)

// Rossi is only finished because Bianchi takes the spare, and so justifies the donor.
pub const two_pumps = `
  {
    "catalog": [
      {"number": "PMP-A", "kind": "pump", FITS},
      {"number": "PMP-B", "kind": "pump",
        "fits": [{"model": "Faema E61", "from": 1961, "to": 1965}]}],
    "repairs": [
      {"id": "Bianchi", "serial": "FA-2871", "model": "Faema E61", "year": 1970,
        "needs": ["pump"], "warranty": false, "price": 650},
      {"id": "Rossi", "serial": "FA-3310", "model": "Faema E61", "year": 1963,
        "needs": ["pump"], "warranty": true, "price": 0}],
    "spares": [{"number": "PMP-A"}],
    "donors": [{"serial": "FA-800", "model": "Faema E61", "owner": "workshop",
      "condition": "complete", "resale": 100, "parts": [{"number": "PMP-B"}]}]
  }
  `.replace("FITS", fits)

// FA-1042 has a missing part, a broken one and an assembly that lacks a piece.
pub const half_stripped = `
  {
    "catalog": CATALOG,
    "repairs": [
      {"id": "Greco", "serial": "FA-6120", "model": "Faema E61", "year": 1968,
        "needs": ["group head"], "warranty": false, "price": 550},
      {"id": "Villa", "serial": "FA-9004", "model": "Faema E61", "year": 1968,
        "needs": ["cam", "pump"], "warranty": false, "price": 200}],
    "spares": [{"number": "PMP-A"}],
    "donors": [
      {"serial": "FA-1042", "model": "Faema E61", "owner": "workshop", "condition": "opened",
        "resale": 250, "parts": [
          {"number": "BLR-11", "condition": "missing"},
          {"number": "GR-61",
            "pieces": [{"number": "VLV-4", "condition": "missing"}, {"number": "CAM-61"}]},
          {"number": "PMP-A", "condition": "broken"}]},
      {"serial": "FA-5566", "model": "Faema E61", "owner": "workshop", "condition": "complete",
        "resale": 1400, "parts": [
          {"number": "GR-61", "pieces": [{"number": "CAM-61"}, {"number": "VLV-4"}]},
          {"number": "BLR-11"}]}]
  }
  `.replace("CATALOG", catalog)

// FA-2210's only part is booked out, and there's no list of spares.
pub const bare_frame = `
  {
    "catalog": CATALOG,
    "repairs": [],
    "donors": [
      {"serial": "FA-2210", "model": "Faema E61", "owner": "workshop", "condition": "opened",
        "resale": 100, "parts": [{"number": "BLR-11", "condition": "missing"}]},
      {"serial": "FA-3307", "model": "Faema E61", "owner": "workshop", "condition": "opened",
        "resale": 300, "parts": [
          {"number": "GR-61", "condition": "broken", "pieces": [{"number": "VLV-4"}]},
          {"number": "PMP-A"}]}],
    "booked": [{
      "repair": {"id": "Conti", "serial": "FA-7702", "model": "Faema E61", "year": 1968,
        "needs": ["boiler"], "warranty": false, "price": 900},
      "parts": [{"part": {"number": "BLR-11"}, "from": "FA-2210"}]}]
  }
  `.replace("CATALOG", catalog)

// The donor's €3,200 is written the Italian way.
pub const lever_shop = `
  {
    "catalog": [{"number": "LVR-2", "kind": "lever",
      "fits": [{"model": "Gaggia Orione", "from": 1961, "to": 1974}]}],
    "repairs": [{"id": "Marino", "serial": "GO-118", "model": "Gaggia Orione", "year": 1968,
      "needs": ["lever"], "warranty": false, "price": 400}],
    "donors": [{"serial": "GO-007", "model": "Gaggia Orione", "owner": "workshop",
      "condition": "complete", "resale": 3.200, "parts": [{"number": "LVR-2"}]}]
  }
  `

// Villa's cam was booked out of a donor that has since turned out to be a customer's.
pub const not_ours = `
  {
    "catalog": CATALOG,
    "repairs": [],
    "spares": [{"number": "PMP-A", "condition": "missing"}],
    "donors": [
      {"serial": "fa 1042", "model": "Faema E61", "owner": "customer", "condition": "opened",
        "resale": 250, "parts": [{"number": "CAM-61", "condition": "missing"}]},
      {"serial": "FA-5566", "model": "Faema E61", "owner": "workshop", "condition": "opened",
        "resale": 1400, "parts": [{"number": "BLR-11", "condition": "missing"}]}],
    "booked": [
      {"repair": {"id": "Villa", "serial": "FA-9004", "model": "Faema E61", "year": 1968,
          "needs": ["pump", "cam"], "warranty": false, "price": 700},
        "parts": [{"part": {"number": "PMP-A"}}, {"part": {"number": "CAM-61"}, "from": "FA-1042"}]},
      {"repair": {"id": "Conti", "serial": "FA-7702", "model": "Faema E61", "year": 1968,
          "needs": ["boiler"], "warranty": false, "price": 900},
        "parts": [{"part": {"number": "BLR-11"}, "from": "FA-5566"}]}]
  }
  `.replace("CATALOG", catalog)

// The cam's donor is no longer entered, but that machine is in for repair.
pub const in_for_repair = `
  {
    "catalog": CATALOG,
    "repairs": [{"id": "Greco", "serial": "fa1042", "model": "Faema E61", "year": 1968,
      "needs": ["boiler"], "warranty": false, "price": 550}],
    "booked": [{
      "repair": {"id": "Villa", "serial": "FA-9004", "model": "Faema E61", "year": 1968,
        "needs": ["cam"], "warranty": false, "price": 700},
      "parts": [{"part": {"number": "CAM-61"}, "from": "FA-1042"}]}]
  }
  `.replace("CATALOG", catalog)

// The warranty jobs justify FA-700 together. With FA-400 broken up too, it would only add Rossi.
pub const second_source_of_cams = `
  {
    "catalog": CATALOG,
    "repairs": [
      {"id": "Conti", "serial": "FA-7702", "model": "Faema E61", "year": 1968,
        "needs": ["cam"], "warranty": false, "price": 700},
      {"id": "Ferri", "serial": "FA-5401", "model": "Faema E61", "year": 1968,
        "needs": ["cam"], "warranty": true, "price": 300},
      {"id": "Rossi", "serial": "FA-3310", "model": "Faema E61", "year": 1968,
        "needs": ["pump"], "warranty": true, "price": 500}],
    "donors": [
      {"serial": "FA-400", "model": "Faema E61", "owner": "workshop", "condition": "complete",
        "resale": 400, "parts": [{"number": "CAM-61"}, {"number": "CAM-61"}]},
      {"serial": "FA-700", "model": "Faema E61", "owner": "workshop", "condition": "complete",
        "resale": 700, "parts": [{"number": "PMP-A"}, {"number": "CAM-61"}]}]
  }
  `.replace("CATALOG", catalog)

// There's one boiler and no lever, and the only pump is in a machine that Rossi doesn't justify.
pub const four_ways_to_wait = `
  {
    "catalog": CATALOG,
    "repairs": [
      {"id": "Villa", "serial": "FA-9004", "model": "Faema E61", "year": 1968,
        "needs": ["boiler"], "warranty": false, "price": 200},
      {"id": "Conti", "serial": "FA-7702", "model": "Faema E61", "year": 1968,
        "needs": ["pump"], "warranty": false, "price": 5000},
      {"id": "Marino", "serial": "FA-1180", "model": "Faema E61", "year": 1968,
        "needs": ["boiler", "lever"], "warranty": false, "price": 600},
      {"id": "Greco", "serial": "FA-6120", "model": "Faema E61", "year": 1968,
        "needs": ["boiler"], "warranty": false, "price": 550},
      {"id": "Rossi", "serial": "FA-3310", "model": "Faema E61", "year": 1968,
        "needs": ["pump"], "warranty": true, "price": 0}],
    "spares": [{"number": "BLR-11"}],
    "donors": [
      {"serial": "FA-800", "model": "Faema E61", "owner": "workshop", "condition": "complete",
        "resale": 100, "parts": [{"number": "PMP-A"}]}]
  }
  `.replace("CATALOG", catalog)

// Every job is worth €300, and each part that they need has several sources.
pub const equal_jobs = `
  {
    "catalog": CATALOG,
    "repairs": [
      {"id": "Neri", "serial": "FA-4455", "model": "Faema E61", "year": 1968,
        "needs": [], "warranty": false, "price": 300},
      {"id": "Villa", "serial": "FA-9004", "model": "Faema E61", "year": 1968,
        "needs": ["pump"], "warranty": false, "price": 250,
        "promise": {"due": "2027-03-01", "worth": 50}},
      {"id": "Bianchi", "serial": "FA-2871", "model": "Faema E61", "year": 1968,
        "needs": ["boiler"], "warranty": false, "price": 300},
      {"id": "Greco", "serial": "FA-6120", "model": "Faema E61", "year": 1968,
        "needs": ["cam"], "warranty": false, "price": 200,
        "promise": {"due": "2027-02-01", "worth": 100}}],
    "spares": [{"number": "GR-61", "pieces": [{"number": "CAM-61"}]}, {"number": "CAM-61"}],
    "donors": [
      {"serial": "FA-100", "model": "Faema E61", "owner": "workshop", "condition": "complete",
        "resale": 0, "parts": [{"number": "PMP-A"}, {"number": "BLR-11"}]},
      {"serial": "FA-200", "model": "Faema E61", "owner": "workshop", "condition": "opened",
        "resale": 300, "parts": [{"number": "PMP-A"}, {"number": "BLR-11"}]},
      {"serial": "FA-300", "model": "Faema E61", "owner": "workshop", "condition": "opened",
        "resale": 100, "parts": [{"number": "BLR-11", "condition": "broken"}, {"number": "PMP-A"}]}]
  }
  `.replace("CATALOG", catalog)

// The only donor is Conti's own machine. Greco holds two pumps, and a head from a donor that's
// gone.
pub const only_donor_in_for_repair = `
  {
    "catalog": CATALOG,
    "repairs": [
      {"id": "Conti", "serial": "FA-7702", "model": "Faema E61", "year": 1968,
        "needs": ["boiler"], "warranty": false, "price": 900}],
    "spares": [{"number": "PMP-A", "condition": "missing"}],
    "donors": [
      {"serial": "fa 7702", "model": "Faema E61", "owner": "workshop", "condition": "opened",
        "resale": 0, "parts": [{"number": "BLR-11"}]}],
    "booked": [{
      "repair": {"id": "Greco", "serial": "FA-6120", "model": "Faema E61", "year": 1968,
        "needs": ["pump", "group head", "pump"], "warranty": false, "price": 550},
      "parts": [
        {"part": {"number": "PMP-A"}},
        {"part": {"number": "GR-61", "pieces": [{"number": "CAM-61"}]}, "from": "FA-5566"},
        {"part": {"number": "PMP-A"}, "from": "FA-5566"}]}]
  }
  `.replace("CATALOG", catalog)

// The two donors' serials only differ in how they're spelled.
pub const serial_entered_twice = `
  {
    "catalog": CATALOG,
    "repairs": [
      {"id": "Conti", "serial": "FA-7702", "model": "Faema E61", "year": 1968,
        "needs": ["boiler"], "warranty": false, "price": 900}],
    "donors": [
      {"serial": "FA-1042", "model": "Faema E61", "owner": "workshop", "condition": "opened",
        "resale": 250, "parts": [{"number": "BLR-11"}]},
      {"serial": "fa1042", "model": "Faema E61", "owner": "workshop", "condition": "opened",
        "resale": 250, "parts": [{"number": "BLR-11"}]}]
  }
  `.replace("CATALOG", catalog)

// Each pair of five dear machines would finish a job, and fifteen cheap ones each pay for
// themselves. All twenty have a gasket, which Ferri needs.
pub fn linked_by_a_gasket() -> Workshop {
  var linked = Workshop { catalog: [entry("GSK", "gasket")], repairs: [] }
  add_five_machines(edit linked, resale: 2900, price: 1000, extras: [part("GSK")])
  for at in 1..=15 {
    linked.catalog.push(entry("B-{at}", "part {at}"))
    linked.repairs.push(job("Q{at}", 1000, ["part {at}"]))
    resale: Amount = if at == 1 { 400 } else { 500 }
    linked.donors.push(complete("DB-{at}", resale, [part("B-{at}"), part("GSK")]))
  }

  linked.repairs.push(job("Ferri", 20.50, ["gasket"]))
  linked
}
