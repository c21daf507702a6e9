{
  "catalog": [
    {"number": "GR-61", "kind": "group head", "fits": [{"model": "Faema E61", "from": 1961, "to": 1974}]},
    {"number": "CAM-61", "kind": "cam", "fits": [{"model": "Faema E61", "from": 1961, "to": 1974}]},
    {"number": "VLV-4", "kind": "valve", "fits": [
      {"model": "Faema E61", "from": 1961, "to": 1974},
      {"model": "Gaggia Orione", "from": 1966, "to": 1980}]},
    {"number": "PMP-A", "kind": "pump", "fits": [{"model": "Faema E61", "from": 1961, "to": 1965}]},
    {"number": "BLR-11", "kind": "boiler", "fits": [{"model": "Faema E61", "from": 1961, "to": 1974}]},
    {"number": "LVR-2", "kind": "lever", "fits": [{"model": "Gaggia Orione", "from": 1966, "to": 1980}]}
  ],
  "repairs": [
    {"id": "Rossi", "serial": "FA-3310", "model": "Faema E61", "year": 1963, "needs": ["pump"],
      "warranty": true, "price": 0, "promise": {"due": "2027-01-20", "worth": 300}},
    {"id": "Bianchi", "serial": "FA-2871", "model": "Faema E61", "year": 1962, "needs": ["pump", "cam"],
      "warranty": false, "price": 650},
    {"id": "Conti", "serial": "FA-7702", "model": "Faema E61", "year": 1970, "needs": ["boiler"],
      "warranty": false, "price": 900},
    {"id": "Greco", "serial": "FA-6120", "model": "Faema E61", "year": 1968, "needs": ["group head"],
      "warranty": false, "price": 550, "promise": {"due": "2027-02-05", "worth": 150}},
    {"id": "Marino", "serial": "GO-118", "model": "Gaggia Orione", "year": 1972, "needs": ["lever"],
      "warranty": false, "price": 400},
    {"id": "Ferri", "serial": "GO-540", "model": "Gaggia Orione", "year": 1969, "needs": ["valve"],
      "warranty": false, "price": 120},
    {"id": "Villa", "serial": "FA-9004", "model": "Faema E61", "year": 1973, "needs": ["pump", "cam"],
      "warranty": false, "price": 700}
  ],
  "spares": [{"number": "PMP-A"}],
  "donors": [
    {"serial": "FA-1042", "model": "Faema E61", "owner": "workshop", "condition": "opened", "resale": 250,
      "parts": [
        {"number": "GR-61", "pieces": [{"number": "CAM-61", "condition": "broken"}, {"number": "VLV-4"}]},
        {"number": "BLR-11", "condition": "missing"}]},
    {"serial": "FA-5566", "model": "Faema E61", "owner": "workshop", "condition": "complete", "resale": 1400,
      "parts": [
        {"number": "GR-61", "pieces": [{"number": "CAM-61"}, {"number": "VLV-4"}]},
        {"number": "BLR-11"}]},
    {"serial": "GO-007", "model": "Gaggia Orione", "owner": "workshop", "condition": "complete", "resale": 3200,
      "parts": [{"number": "LVR-2"}, {"number": "VLV-4"}]},
    {"serial": "GO-222", "model": "Gaggia Orione", "owner": "customer", "condition": "opened", "resale": 0,
      "parts": [{"number": "LVR-2"}]}
  ]
}
