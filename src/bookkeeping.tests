// Books, returns and shelves parts through the command, and checks all that it prints.
import json
import server/scenarios { CommandResult, read_file, run_command, write_file }
import ./main { error_from, printed_by, with_file }
import ./workshop_files {
  bare_frame, busy_shop, half_stripped, in_for_repair, not_ours, only_donor_in_for_repair,
  two_pumps,
}

// Booking.

test "parts are booked, listed and returned, and each next sheet follows" with scenarios {
  with_file(busy_shop, () => {
    expect printed_by("in --book Greco") == """
      Dismantling list
        FA-5566, Faema E61: BREAK UP this complete machine, worth €1400.00
          #1 GR-61 (group head, with all its pieces) -> Greco

      From the spares
        #1 PMP-A (pump) -> Greco

      Booked: Greco

      """

    expect printed_by("in") == """
      Dismantling list
        FA-1042, Faema E61: already opened
          #1 GR-61 > #2 VLV-4 (valve) -> Ferri
        FA-5566, Faema E61: already opened
          #2 BLR-11 (boiler) -> Conti

      From the spares
        none

      Repairs that get all their parts
        Ferri, Faema E61 1968, worth €0.00, warranty
        Conti, Faema E61 1968, worth €900.00

      Still waiting
        Villa, Faema E61 1968, worth €200.00
          not enough usable parts for: cam

      Customers' machines, not used as donors
        fa 6120, Faema E61

      """

    expect printed_by("in --book-all") == """
      Dismantling list
        FA-1042, Faema E61: already opened
          #1 GR-61 > #2 VLV-4 (valve) -> Ferri
        FA-5566, Faema E61: already opened
          #2 BLR-11 (boiler) -> Conti

      From the spares
        none

      Booked: Ferri, Conti

      """

    expect printed_by("in --booked") == """
      Booked out
        Greco: GR-61 (group head) from FA-5566
        Greco: PMP-A (pump) from the spares
        Ferri: VLV-4 (valve) from FA-1042
        Conti: BLR-11 (boiler) from FA-5566

      """

    expect printed_by("in --return Greco --broken GR-61") == """
      Back in the spares
        #2 GR-61 (group head): broken
        #3 PMP-A (pump): good

      """

    expect printed_by("in") == """
      Dismantling list
        none

      From the spares
        #2 GR-61 > #1 CAM-61 (cam) -> Villa

      Repairs that get all their parts
        Villa, Faema E61 1968, worth €200.00

      Still waiting
        Greco, Faema E61 1968, worth €700.50, promised for 2027-02-05
          not enough usable parts for: group head

      Customers' machines, not used as donors
        fa 6120, Faema E61

      """
  })
}

test "a job that would make another wait is only booked along with it" with scenarios {
  with_file(two_pumps, () => {
    expect error_from("in --book Bianchi", 1)
      == "donors: these would then have to wait, so book them too: Rossi\n"
    expect printed_by("in --book Bianchi --book Rossi") == """
      Dismantling list
        FA-800, Faema E61: BREAK UP this complete machine, worth €100.00
          #1 PMP-B (pump) -> Rossi

      From the spares
        #1 PMP-A (pump) -> Bianchi

      Booked: Rossi, Bianchi

      """
  })
}

test "listing changes nothing, and deleting a booked entry frees no part" with scenarios {
  with_file(busy_shop, () => {
    expect run_command("--booked", input: busy_shop)
      == CommandResult { stdout: "Booked out\n  none\n" }
    expect printed_by("in --booked") == "Booked out\n  none\n" and read_file("in") == busy_shop[..]

    _ = printed_by("in --book Greco --book Greco")
    var file = json.parse(read_file("in") else "").tree()
    _ = file.remove("booked")
    _ = file.push_at(["repairs"], json.parse(busy_shop).at("repairs").item(1).tree())
    write_file("in", file.json())
    expect printed_by("in").contains("not enough usable parts for: group head, pump")
  })
}

// Returning.

test "a return that has a customer's part is refused, even if it's broken" with scenarios {
  arguments = each("in --return Villa", "in --return Villa --broken CAM-61")
  with_file(each(not_ours, in_for_repair), () => {
    expect error_from(arguments, 1)
      == "donors: a customer's parts can't go to the spares: CAM-61 from FA-1042\n"
  })
}

test "a customer's part doesn't stop another repair from being returned" with scenarios {
  with_file(not_ours, () => {
    expect printed_by("in --return Conti") == "Back in the spares\n  #2 BLR-11 (boiler): good\n"
  })
}

test "the return goes through once that part, or its `from`, is deleted" with scenarios {
  (deleted, cam_line) = each(
    (`, {"part": {"number": "CAM-61"}, "from": "FA-1042"}`, ""),
    (`, "from": "FA-1042"`, "  #3 CAM-61 (cam): good\n"),
  )

  with_file(not_ours.replace(deleted, ""), () => {
    expect printed_by("in --return Villa")
      == "Back in the spares\n  #2 PMP-A (pump): good\n{cam_line}"
  })
}

test "the first pump comes back broken, after a booking of nothing and two refusals"
    with scenarios {
  with_file(only_donor_in_for_repair, () => {
    expect printed_by("in --book-all") == """
      Dismantling list
        none

      From the spares
        none

      Booked: none

      """

    expect error_from("in --shelve FA-7702", 1)
      == "donors: donor fa 7702 is a customer's machine, so it can't be shelved\n"
    expect error_from("in --return Greco --broken CAM-61", 1)
      == "donors: the repair has too few parts numbered CAM-61 to mark as broken\n"
    expect printed_by("in --return Greco --broken PMP-A") == """
      Back in the spares
        #2 PMP-A (pump): broken
        #3 GR-61 (group head): good
        #4 PMP-A (pump): good

      """
  })
}

// Shelving.

test "a donor is shelved once, and the next sheet finds its parts in the spares" with scenarios {
  with_file(half_stripped, () => {
    expect printed_by(`in --shelve "fa 1042"`) == """
      Shelved from FA-1042
        #2 GR-61 (group head): good
        #3 PMP-A (pump): broken

      """

    expect printed_by("in") == """
      Dismantling list
        none

      From the spares
        #1 PMP-A (pump) -> Villa
        #2 GR-61 > #2 CAM-61 (cam) -> Villa

      Repairs that get all their parts
        Villa, Faema E61 1968, worth €200.00

      Still waiting
        Greco, Faema E61 1968, worth €550.00
          it would take breaking up FA-5566 (€1400.00), which isn't justified

      """

    expect error_from("in --shelve FA-1042", 1) == "donors: there's no donor FA-1042\n"
    expect error_from("in --shelve FA-5566", 1)
      == "donors: donor FA-5566 is complete, so it can't be shelved\n"
  })
}

test "a part booked out of a shelved donor is still listed, and can be returned" with scenarios {
  with_file(bare_frame, () => {
    expect printed_by("in --shelve FA-2210") == "Shelved from FA-2210\n  none\n"
    expect error_from("in --shelve FA-3307 --book-all", 2).contains("can't be mixed")
    expect printed_by("in --shelve FA-3307") == """
      Shelved from FA-3307
        #1 GR-61 (group head): broken
        #2 PMP-A (pump): good

      """

    expect printed_by("in --booked") == "Booked out\n  Conti: BLR-11 (boiler) from FA-2210\n"
    expect printed_by("in --return Conti") == "Back in the spares\n  #3 BLR-11 (boiler): good\n"
  })
}
