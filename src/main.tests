// These tests run the real main on a simulated machine. Those of what booking, returning and
// shelving print are in src/bookkeeping.tests.
import json
import server/scenarios {
  CommandResult, check_all_or_nothing, check_concurrent, main_host, read_file, run_command,
}
import ./samples { pairs_of_five }
import ./workshop_files {
  bare_frame, busy_shop, example, example_sheet, equal_jobs, four_ways_to_wait, lever_shop,
  linked_by_a_gasket, second_source_of_cams, serial_entered_twice,
}

// The file's name is "in".
pub fn with_file(contents: Str, scene: fn()) {
  scenarios.run(main, autostart: false, files: [("in", contents)], scene)
}

pub fn printed_by(arguments: Str) -> Text {
  ended = run_command(arguments)
  expect (ended.exit_code, ended.stderr) == (0, "")
  ended.stdout
}

// Checks that the command prints nothing and leaves the file alone. Returns its message.
pub fn error_from(arguments: Str, exit_code: Int) -> Text {
  before = read_file("in")
  ended = run_command(arguments, input: busy_shop)
  expect (ended.exit_code, ended.stdout) == (exit_code, "")
  expect read_file("in") == before
  ended.stderr
}

// The sheet.

test "the example is planned from a file or from standard input" with scenarios {
  expected = CommandResult { stdout: example_sheet.utf8_lossy() }
  with_file(example.utf8_lossy(), () => {
    expect run_command("in") == expected
    expect run_command(each("", "-"), input: example) == expected
  })
}

test "a machine that would pay is ruled out if a warranty job's would then be unjustified"
    with scenarios {
  with_file(second_source_of_cams, () => {
    expect printed_by("in") == """
      Dismantling list
        FA-700, Faema E61: BREAK UP this complete machine, worth €700.00
          #1 PMP-A (pump) -> Rossi
          #2 CAM-61 (cam) -> Ferri

      From the spares
        none

      Repairs that get all their parts
        Rossi, Faema E61 1968, worth €500.00, warranty
        Ferri, Faema E61 1968, worth €300.00, warranty

      Still waiting
        Conti, Faema E61 1968, worth €700.00
          breaking up FA-400 (€400.00) would pay, but is ruled out to protect a warranty job or another complete machine

      """
  })
}

test "each waiting job is given its own reason" with scenarios {
  with_file(four_ways_to_wait, () => {
    expect printed_by("in") == """
      Dismantling list
        none

      From the spares
        #1 BLR-11 (boiler) -> Greco

      Repairs that get all their parts
        Greco, Faema E61 1968, worth €550.00

      Still waiting
        Rossi, Faema E61 1968, worth €0.00, warranty
          it would take breaking up FA-800 (€100.00), which isn't justified
        Conti, Faema E61 1968, worth €5000.00
          breaking up FA-800 (€100.00) would supply a job that waits ahead of it instead
        Marino, Faema E61 1968, worth €600.00
          not enough usable parts for: lever
        Villa, Faema E61 1968, worth €200.00
          jobs ahead of it get what there is for: boiler

      """
  })
}

test "equal jobs go by their dates, and take loose spares and then the cheaper opened donor"
    with scenarios {
  with_file(equal_jobs, () => {
    expect printed_by("in") == """
      Dismantling list
        FA-200, Faema E61: already opened
          #2 BLR-11 (boiler) -> Bianchi
        FA-300, Faema E61: already opened
          #2 PMP-A (pump) -> Villa

      From the spares
        #2 CAM-61 (cam) -> Greco

      Repairs that get all their parts
        Greco, Faema E61 1968, worth €300.00, promised for 2027-02-01
        Villa, Faema E61 1968, worth €300.00, promised for 2027-03-01
        Neri, Faema E61 1968, worth €300.00
        Bianchi, Faema E61 1968, worth €300.00

      Still waiting
        none

      """
  })
}

test "a line break in a name can't add a line to the sheet" {
  sheet = work_sheet(example.replace("Rossi", `Rossi\nBREAK UP`))
  expect sheet.count("\n") == work_sheet(example).count("\n")
}

test "five machines aren't broken up at a loss because a gasket links them to fifteen others" {
  var pulled = "", finished = "", waiting = ""
  for at in 1..=15 {
    resale = if at == 1 { 400 } else { 500 }
    pulled += "  DB-{at}, E61: BREAK UP this complete machine, worth €{resale}.00\n"
    pulled += "    #1 B-{at} (part {at}) -> Q{at}\n"
    if at == 1 { pulled += "    #2 GSK (gasket) -> Ferri\n" }
    finished += "  Q{at}, E61 1970, worth €1000.00\n"
  }

  for pair in pairs_of_five {
    named = "DA-{pair / 10} (€2900.00) and DA-{pair % 10} (€2900.00)"
    waiting += "  P{pair}, E61 1970, worth €1000.00\n"
    waiting += "    it would take breaking up {named}, which isn't justified\n"
  }

  expect work_sheet(json.encode_deep(linked_by_a_gasket())) == """
    Dismantling list
    {pulled}
    From the spares
      none

    Repairs that get all their parts
    {finished}  Ferri, E61 1970, worth €20.50

    Still waiting
    {waiting}
    There were too many complete donors to try every combination of them.

    """
}

// Mistakes in the workshop or the options.

test "a mistake in the workshop exits with 1, and a missing file with 2" with scenarios {
  with_file(example.utf8_lossy(), () => {
    expect run_command("", input: `{"catalog": [], "repairs": [], "spares": [{"number": "X"}]}`)
      == CommandResult { exit_code: 1, stderr: "donors: part X isn't in the catalog\n" }
    expect run_command("", input: `{"catalog": [], "repairs": [{"id": 3}]}`)
      == CommandResult { exit_code: 1, stderr: "donors: \"repairs[0].id\": must be a string\n" }
    expect run_command("x")
      == CommandResult { exit_code: 2, stderr: "donors: \"x\": no such file or folder\n" }
  })
}

test "a donor's serial can't be entered twice, however it's spelled" with scenarios {
  with_file(serial_entered_twice, () => {
    expect error_from("in", 1) == "donors: donor fa1042 is entered twice\n"
  })
}

test "damaged input is planned or refused, and never panics" (position: u16, new_byte: u8?) {
  var input = copy example
  index = Int(position) % input.size
  if new_byte is some(byte) { input[index] = byte } else { input.truncate(index) }
  _ = work_sheet(input) catch _ { return }
}

test "an amount written the Italian way is refused, and not read as a thousandth of itself"
    with scenarios {
  arguments = each("in", "in --book Marino", "in --book-all")
  with_file(lever_shop, () => {
    expect error_from(arguments, 1)
      == "donors: \"donors[0].resale\": must have at most 2 digits after the point\n"
  })
}

test "a booked repair's price written the Italian way is refused too, even in quotes"
    with scenarios {
  arguments = each("in --booked", "in --return Conti", "in --shelve FA-2210")
  with_file(bare_frame.replace("900", `"1.900"`), () => {
    expect error_from(arguments, 1)
      == "donors: \"booked[0].repair.price\": must have at most 2 digits after the point\n"
  })
}

test "a wrong mix of options, or no real file to save, exits with 2" with scenarios {
  arguments = each(
    "in --book Greco --book-all",
    "in --book Greco --return Greco",
    "in --book Greco --booked",
    "in --book-all --return Greco",
    "in --book-all --booked",
    "in --return Greco --booked",
    "in --return Greco --return Conti",
    "in --broken GR-61",
    "in --book Greco --broken GR-61",
    "--book Greco",
    "- --book-all",
    "--return Greco",
    "absent --book-all",
    ". --book-all",
    "in --shelve FA-1042 --shelve FA-1042",
    "in --shelve FA-1042 --book Greco",
    "in --shelve FA-1042 --book-all",
    "in --shelve FA-1042 --return Greco",
    "in --shelve FA-1042 --booked",
    "in --shelve FA-1042 --broken GR-61",
    "in --shelve",
    "--shelve FA-1042",
    "- --shelve FA-1042",
    "absent --shelve FA-1042",
    ". --shelve FA-1042",
  )

  with_file(busy_shop, () => expect error_from(arguments, 2) != "")
}

test "mixed commands are named as the mistake before a stray --broken is" with scenarios {
  with_file(busy_shop, () => {
    expect error_from("in --book-all --booked --broken GR-61", 2)
      == "donors: --book, --book-all, --return, --shelve and --booked can't be mixed (see --help)\n"
    expect error_from("--book-all --broken GR-61", 2)
      == "donors: --broken needs --return (see --help)\n"
  })
}

// Saving.

test "a refusal exits with 1, even if nothing could be saved" with scenarios {
  (arguments, message) = each(
    ("--book Ferri --book Neri", "there's no repair Neri"),
    ("--book Ferri --book Villa", "repair Villa is still waiting for parts"),
    ("--book Ferri --book Greco", "repair Greco is already booked"),
    ("--return Ferri", "repair Ferri isn't booked"),
    (
      "--return Greco --broken CAM-61",
      "the repair has too few parts numbered CAM-61 to mark as broken",
    ),
    ("--shelve FA-104", "there's no donor FA-104"),
    ("--shelve FA-6120", "donor fa 6120 is a customer's machine, so it can't be shelved"),
  )

  is_full = each(false, true)
  with_file(busy_shop, () => {
    _ = printed_by("in --book Greco")
    if is_full { main_host().edit_disk(disk => disk.free_bytes = 0) }
    expect error_from("in {arguments}", 1) == "donors: {message}\n"
  })
}

test "a failed save exits with 3" with scenarios {
  arguments = each("in --book-all", "in --shelve FA-1042")
  with_file(busy_shop, () => {
    main_host().edit_disk(disk => disk.free_bytes = 0)
    expect error_from(arguments, 3).starts_with("donors: the save failed")
  })
}

test "a crash or a failing disk leaves the old file or the new one" with scenarios {
  arguments = each("in --book Conti", "in --return Greco --broken GR-61", "in --shelve FA-5566")
  with_file(busy_shop, () => {
    _ = printed_by("in --book Greco")
    check_all_or_nothing(arguments)
  })
}

test "two runs at once take turns, so neither's change is lost" with scenarios {
  second = each("in --book Conti", "in --book Ferri", "in --book-all", "in --return Greco")
  with_file(busy_shop, () => {
    _ = printed_by("in --book Greco")
    check_concurrent("in --book Conti", second)
  })
}

test "a shelving takes turns with another run, even one that wants the same parts" with scenarios {
  second =
    each("in --shelve FA-1042", "in --shelve FA-5566", "in --book Ferri", "in --return Greco")
  with_file(busy_shop, () => {
    _ = printed_by("in --book Greco")
    check_concurrent("in --shelve FA-1042", second)
  })
}
