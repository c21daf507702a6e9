// These tests run the real main on a simulated machine.
import json
import server/scenarios {
  CommandResult, check_all_or_nothing, check_concurrent, main_host, read_file, run_command,
  write_file,
}
import ./samples { pairs_of_five }
import ./workshop_files {
  bare_frame, busy_shop, example, example_sheet, half_stripped, in_for_repair, lever_shop,
  linked_by_a_gasket, not_ours, two_pumps,
}

test "the example is planned from a file or from standard input" with scenarios {
  expected = CommandResult { stdout: example_sheet.utf8_lossy() }
  with_file(example.utf8_lossy(), () => {
    expect run_command("in") == expected
    expect run_command(each("", "-"), input: example) == expected
  })
}

test "a mistake in the workshop exits with 1, and a missing file with 2" with scenarios {
  with_file(example.utf8_lossy(), () => {
    expect run_command("", input: `{"catalog": [], "repairs": [], "spares": [{"number": "X"}]}`)
      == CommandResult { exit_code: 1, stderr: "donors: part X isn't in the catalog\n" }
    expect run_command("", input: `{"catalog": [], "repairs": [{"id": 3}]}`)
      == CommandResult { exit_code: 1, stderr: "donors: \"repairs[0].id\": must be a string\n" }
    expect run_command("x")
      == CommandResult { exit_code: 2, stderr: "donors: \"x\": no such file or folder\n" }
  })
}

test "a line break in a name can't add a line to the sheet" {
  sheet = work_sheet(example.replace("Rossi", `Rossi\nBREAK UP`))
  expect sheet.count("\n") == work_sheet(example).count("\n")
}

test "damaged input is planned or refused, and never panics" (position: u16, new_byte: u8?) {
  var input = copy example
  index = Int(position) % input.size
  if new_byte is some(byte) { input[index] = byte } else { input.truncate(index) }
  _ = work_sheet(input) catch _ { return }
}

fn with_file(contents: Str, scene: fn()) {
  scenarios.run(main, autostart: false, files: [("in", contents)], scene)
}

fn printed_by(arguments: Str) -> Text {
  ended = run_command(arguments)
  expect (ended.exit_code, ended.stderr) == (0, "")
  ended.stdout
}

// Checks that the command prints nothing and leaves the file alone. Returns its message.
fn error_from(arguments: Str, exit_code: Int) -> Text {
  before = read_file("in")
  ended = run_command(arguments, input: busy_shop)
  expect (ended.exit_code, ended.stdout) == (exit_code, "")
  expect read_file("in") == before
  ended.stderr
}

test "parts are booked, listed and returned, and each next sheet follows" with scenarios {
  with_file(busy_shop, () => {
    expect printed_by("in --book Greco") == """
      Dismantling list
        FA-5566, Faema E61: BREAK UP this complete machine, worth €1400.00
          #1 GR-61 (group head, with all its pieces) -> Greco

      From the spares
        #1 PMP-A (pump) -> Greco

      Booked: Greco

      """

    expect printed_by("in") == """
      Dismantling list
        FA-1042, Faema E61: already opened
          #1 GR-61 > #2 VLV-4 (valve) -> Ferri
        FA-5566, Faema E61: already opened
          #2 BLR-11 (boiler) -> Conti

      From the spares
        none

      Repairs that get all their parts
        Ferri, Faema E61 1968, worth €0.00, warranty
        Conti, Faema E61 1968, worth €900.00

      Still waiting
        Villa, Faema E61 1968, worth €200.00
          not enough usable parts for: cam

      Customers' machines, not used as donors
        fa 6120, Faema E61

      """

    expect printed_by("in --book-all") == """
      Dismantling list
        FA-1042, Faema E61: already opened
          #1 GR-61 > #2 VLV-4 (valve) -> Ferri
        FA-5566, Faema E61: already opened
          #2 BLR-11 (boiler) -> Conti

      From the spares
        none

      Booked: Ferri, Conti

      """

    expect printed_by("in --booked") == """
      Booked out
        Greco: GR-61 (group head) from FA-5566
        Greco: PMP-A (pump) from the spares
        Ferri: VLV-4 (valve) from FA-1042
        Conti: BLR-11 (boiler) from FA-5566

      """

    expect printed_by("in --return Greco --broken GR-61") == """
      Back in the spares
        #2 GR-61 (group head): broken
        #3 PMP-A (pump): good

      """

    expect printed_by("in") == """
      Dismantling list
        none

      From the spares
        #2 GR-61 > #1 CAM-61 (cam) -> Villa

      Repairs that get all their parts
        Villa, Faema E61 1968, worth €200.00

      Still waiting
        Greco, Faema E61 1968, worth €700.50, promised for 2027-02-05
          not enough usable parts for: group head

      Customers' machines, not used as donors
        fa 6120, Faema E61

      """
  })
}

test "a job that would make another wait is only booked along with it" with scenarios {
  with_file(two_pumps, () => {
    expect error_from("in --book Bianchi", 1)
      == "donors: these would then have to wait, so book them too: Rossi\n"
    expect printed_by("in --book Bianchi --book Rossi") == """
      Dismantling list
        FA-800, Faema E61: BREAK UP this complete machine, worth €100.00
          #1 PMP-B (pump) -> Rossi

      From the spares
        #1 PMP-A (pump) -> Bianchi

      Booked: Rossi, Bianchi

      """
  })
}

test "a donor is shelved once, and the next sheet finds its parts in the spares" with scenarios {
  with_file(half_stripped, () => {
    expect printed_by(`in --shelve "fa 1042"`) == """
      Shelved from FA-1042
        #2 GR-61 (group head): good
        #3 PMP-A (pump): broken

      """

    expect printed_by("in") == """
      Dismantling list
        none

      From the spares
        #1 PMP-A (pump) -> Villa
        #2 GR-61 > #2 CAM-61 (cam) -> Villa

      Repairs that get all their parts
        Villa, Faema E61 1968, worth €200.00

      Still waiting
        Greco, Faema E61 1968, worth €550.00
          it would take breaking up FA-5566 (€1400.00), which isn't justified

      """

    expect error_from("in --shelve FA-1042", 1) == "donors: there's no donor FA-1042\n"
    expect error_from("in --shelve FA-5566", 1)
      == "donors: donor FA-5566 is complete, so it can't be shelved\n"
  })
}

test "a part booked out of a shelved donor is still listed, and can be returned" with scenarios {
  with_file(bare_frame, () => {
    expect printed_by("in --shelve FA-2210") == "Shelved from FA-2210\n  none\n"
    expect error_from("in --shelve FA-3307 --book-all", 2).contains("can't be mixed")
    expect printed_by("in --shelve FA-3307") == """
      Shelved from FA-3307
        #1 GR-61 (group head): broken
        #2 PMP-A (pump): good

      """

    expect printed_by("in --booked") == "Booked out\n  Conti: BLR-11 (boiler) from FA-2210\n"
    expect printed_by("in --return Conti") == "Back in the spares\n  #3 BLR-11 (boiler): good\n"
  })
}

test "a refusal exits with 1, even if nothing could be saved" with scenarios {
  (arguments, message) = each(
    ("--book Ferri --book Neri", "there's no repair Neri"),
    ("--book Ferri --book Villa", "repair Villa is still waiting for parts"),
    ("--book Ferri --book Greco", "repair Greco is already booked"),
    ("--return Ferri", "repair Ferri isn't booked"),
    (
      "--return Greco --broken CAM-61",
      "the repair has too few parts numbered CAM-61 to mark as broken",
    ),
    ("--shelve FA-104", "there's no donor FA-104"),
    ("--shelve FA-6120", "donor fa 6120 is a customer's machine, so it can't be shelved"),
  )

  is_full = each(false, true)
  with_file(busy_shop, () => {
    _ = printed_by("in --book Greco")
    if is_full { main_host().edit_disk(disk => disk.free_bytes = 0) }
    expect error_from("in {arguments}", 1) == "donors: {message}\n"
  })
}

test "a wrong mix of options, or no real file to save, exits with 2" with scenarios {
  arguments = each(
    "in --book Greco --book-all",
    "in --book Greco --return Greco",
    "in --book Greco --booked",
    "in --book-all --return Greco",
    "in --book-all --booked",
    "in --return Greco --booked",
    "in --return Greco --return Conti",
    "in --broken GR-61",
    "in --book Greco --broken GR-61",
    "--book Greco",
    "- --book-all",
    "--return Greco",
    "absent --book-all",
    ". --book-all",
    "in --shelve FA-1042 --shelve FA-1042",
    "in --shelve FA-1042 --book Greco",
    "in --shelve FA-1042 --book-all",
    "in --shelve FA-1042 --return Greco",
    "in --shelve FA-1042 --booked",
    "in --shelve FA-1042 --broken GR-61",
    "in --shelve",
    "--shelve FA-1042",
    "- --shelve FA-1042",
    "absent --shelve FA-1042",
    ". --shelve FA-1042",
  )

  with_file(busy_shop, () => expect error_from(arguments, 2) != "")
}

test "a failed save exits with 3" with scenarios {
  arguments = each("in --book-all", "in --shelve FA-1042")
  with_file(busy_shop, () => {
    main_host().edit_disk(disk => disk.free_bytes = 0)
    expect error_from(arguments, 3).starts_with("donors: the save failed")
  })
}

test "listing changes nothing, and deleting a booked entry frees no part" with scenarios {
  with_file(busy_shop, () => {
    expect run_command("--booked", input: busy_shop)
      == CommandResult { stdout: "Booked out\n  none\n" }
    expect printed_by("in --booked") == "Booked out\n  none\n" and read_file("in") == busy_shop[..]

    _ = printed_by("in --book Greco --book Greco")
    var file = json.parse(read_file("in") else "").tree()
    _ = file.remove("booked")
    _ = file.push_at(["repairs"], json.parse(busy_shop).at("repairs").item(1).tree())
    write_file("in", file.json())
    expect printed_by("in").contains("not enough usable parts for: group head, pump")
  })
}

test "a crash or a failing disk leaves the old file or the new one" with scenarios {
  arguments = each("in --book Conti", "in --return Greco --broken GR-61", "in --shelve FA-5566")
  with_file(busy_shop, () => {
    _ = printed_by("in --book Greco")
    check_all_or_nothing(arguments)
  })
}

test "two runs at once take turns, so neither's change is lost" with scenarios {
  second = each("in --book Conti", "in --book Ferri", "in --book-all", "in --return Greco")
  with_file(busy_shop, () => {
    _ = printed_by("in --book Greco")
    check_concurrent("in --book Conti", second)
  })
}

test "a shelving takes turns with another run, even one that wants the same parts" with scenarios {
  second =
    each("in --shelve FA-1042", "in --shelve FA-5566", "in --book Ferri", "in --return Greco")
  with_file(busy_shop, () => {
    _ = printed_by("in --book Greco")
    check_concurrent("in --shelve FA-1042", second)
  })
}

test "an amount written the Italian way is refused, and not read as a thousandth of itself"
    with scenarios {
  arguments = each("in", "in --book Marino", "in --book-all")
  with_file(lever_shop, () => {
    expect error_from(arguments, 1)
      == "donors: \"donors[0].resale\": must have at most 2 digits after the point\n"
  })
}

test "a booked repair's price written the Italian way is refused too, even in quotes"
    with scenarios {
  arguments = each("in --booked", "in --return Conti", "in --shelve FA-2210")
  with_file(bare_frame.replace("900", `"1.900"`), () => {
    expect error_from(arguments, 1)
      == "donors: \"booked[0].repair.price\": must have at most 2 digits after the point\n"
  })
}

test "a return that has a customer's part is refused, even if it's broken" with scenarios {
  arguments = each("in --return Villa", "in --return Villa --broken CAM-61")
  with_file(each(not_ours, in_for_repair), () => {
    expect error_from(arguments, 1)
      == "donors: a customer's parts can't go to the spares: CAM-61 from FA-1042\n"
  })
}

test "a customer's part doesn't stop another repair from being returned" with scenarios {
  with_file(not_ours, () => {
    expect printed_by("in --return Conti") == "Back in the spares\n  #2 BLR-11 (boiler): good\n"
  })
}

test "the return goes through once that part, or its `from`, is deleted" with scenarios {
  (deleted, cam_line) = each(
    (`, {"part": {"number": "CAM-61"}, "from": "FA-1042"}`, ""),
    (`, "from": "FA-1042"`, "  #3 CAM-61 (cam): good\n"),
  )

  with_file(not_ours.replace(deleted, ""), () => {
    expect printed_by("in --return Villa")
      == "Back in the spares\n  #2 PMP-A (pump): good\n{cam_line}"
  })
}

test "five machines aren't broken up at a loss because a gasket links them to fifteen others" {
  var pulled = "", finished = "", waiting = ""
  for at in 1..=15 {
    resale = if at == 1 { 400 } else { 500 }
    pulled += "  DB-{at}, E61: BREAK UP this complete machine, worth €{resale}.00\n"
    pulled += "    #1 B-{at} (part {at}) -> Q{at}\n"
    if at == 1 { pulled += "    #2 GSK (gasket) -> Ferri\n" }
    finished += "  Q{at}, E61 1970, worth €1000.00\n"
  }

  for pair in pairs_of_five {
    named = "DA-{pair / 10} (€2900.00) and DA-{pair % 10} (€2900.00)"
    waiting += "  P{pair}, E61 1970, worth €1000.00\n"
    waiting += "    it would take breaking up {named}, which isn't justified\n"
  }

  expect work_sheet(json.encode_deep(linked_by_a_gasket())) == """
    Dismantling list
    {pulled}
    From the spares
      none

    Repairs that get all their parts
    {finished}  Ferri, E61 1970, worth €20.50

    Still waiting
    {waiting}
    There were too many complete donors to try every combination of them.

    """
}
