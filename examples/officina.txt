Dismantling list
  FA-1042, Faema E61: already opened
    #1 GR-61 > #2 VLV-4 (valve) -> Ferri
  FA-5566, Faema E61: BREAK UP this complete machine, worth €1400.00
    #1 GR-61 (group head, with all its pieces) -> Greco
    #2 BLR-11 (boiler) -> Conti

From the spares
  #1 PMP-A (pump) -> Rossi

Repairs that get all their parts
  Rossi, Faema E61 1963, worth €300.00, warranty, promised for 2027-01-20
  Conti, Faema E61 1970, worth €900.00
  Greco, Faema E61 1968, worth €700.00, promised for 2027-02-05
  Ferri, Gaggia Orione 1969, worth €120.00

Still waiting
  Villa, Faema E61 1973, worth €700.00
    not enough usable parts for: pump
  Bianchi, Faema E61 1962, worth €650.00
    jobs ahead of it get what there is for: pump, cam
  Marino, Gaggia Orione 1972, worth €400.00
    it would take breaking up GO-007 (€3200.00), which isn't justified

Customers' machines, not used as donors
  GO-222, Gaggia Orione
