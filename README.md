# Donor machines for espresso repairs

This program is for a workshop that restores old espresso machines, whose parts are no longer made. Those parts have to come from its loose spares, or out of other old machines, called donors. A complete donor could be sold, so stripping one has a cost.

You list your repairs, spares and donors in one file. The program prints a sheet that says which donors to strip, where each part goes, and why the other repairs have to wait. It can then book those parts out, take them back, and shelve what's left of a donor. It's a library with a small command.

## Try it
Run these from this folder. They build the command, write a small workshop to tmp/shop.json, and print its sheet.

```sh
stet build
cat > tmp/shop.json <<'END'
{
  "catalog": [
    {"number": "PMP-A", "kind": "pump", "fits": [{"model": "Faema E61", "from": 1961, "to": 1974}]},
    {"number": "BLR-11", "kind": "boiler", "fits": [{"model": "Faema E61", "from": 1961, "to": 1974}]}
  ],
  "repairs": [
    {"id": "Villa", "serial": "FA-9004", "model": "Faema E61", "year": 1973,
      "needs": ["pump"], "warranty": false, "price": 400},
    {"id": "Rossi", "serial": "FA-3310", "model": "Faema E61", "year": 1963,
      "needs": ["pump"], "warranty": true, "price": 300},
    {"id": "Conti", "serial": "FA-7702", "model": "Faema E61", "year": 1970,
      "needs": ["boiler"], "warranty": false, "price": 900}
  ],
  "spares": [{"number": "PMP-A"}],
  "donors": [
    {"serial": "FA-1042", "model": "Faema E61", "owner": "workshop", "condition": "complete",
      "resale": 600, "parts": [{"number": "BLR-11"}]},
    {"serial": "FA-5566", "model": "Faema E61", "owner": "workshop", "condition": "complete",
      "resale": 1400, "parts": [{"number": "PMP-A"}]}
  ]
}
END
tmp/main tmp/shop.json
```

```text
Dismantling list
  FA-1042, Faema E61: BREAK UP this complete machine, worth €600.00
    #1 BLR-11 (boiler) -> Conti

From the spares
  #1 PMP-A (pump) -> Rossi

Repairs that get all their parts
  Rossi, Faema E61 1963, worth €300.00, warranty
  Conti, Faema E61 1970, worth €900.00

Still waiting
  Villa, Faema E61 1973, worth €400.00
    it would take breaking up FA-5566 (€1400.00), which isn't justified
```

Rossi is under warranty, and so gets the only spare pump. Conti pays more than FA-1042 would sell for, so that machine is broken up. Villa doesn't pay enough for FA-5566, and waits. `#1` means the first part in the list where it was entered, and on other sheets a `>` goes down into an assembly.

Printing the sheet changes nothing. When you're ready to pull a repair's parts, book it:

```sh
tmp/main tmp/shop.json --book Conti
```

```text
Dismantling list
  FA-1042, Faema E61: BREAK UP this complete machine, worth €600.00
    #1 BLR-11 (boiler) -> Conti

From the spares
  none

Booked: Conti
```

That saves tmp/shop.json, so the next sheet knows that FA-1042 is opened and its boiler is gone. There's a larger workshop in [examples/officina.json](examples/officina.json), whose sheet is [examples/officina.txt](examples/officina.txt). Copy it before you book from it.

## What you enter
The workshop is one JSON file, with these lists.

| List | Each entry has |
|-|-|
| `catalog` | A part `number`, its `kind` (such as "pump"), and what it `fits`: each a `model` and the years `from` and `to`, both included |
| `repairs` | An `id`, the machine's `serial`, `model` and `year`, the kinds that it `needs`, `warranty` (true or false) and a `price`. It may have a `promise`, with a `due` date and what keeping it is `worth` |
| `spares` | One physical part: its `number`, a `condition` (`good` if left out, `broken` or `missing`), and if it's an assembly its `pieces`, which are parts too |
| `donors` | A `serial`, `model`, `owner` (`workshop` or `customer`), `condition` (`complete` or `opened`), `resale` value, and `parts` written like the spares |
| `booked` | Written by booking: the `repair`, and its `parts` in the order of its needs. Each has the `part`, and the serial of the donor that it's `from`, which is left out for a spare |

Amounts are euros, with up to two decimals, as in `3200` or `3200.50`. One with more, such as `3.200`, is refused by its field's name, even in quotes or in a booked repair.

Price a warranty job at what leaving it undone would cost you. At 0 it still gets parts first, but it justifies breaking up no machine.

A machine is a customer's if its `owner` says so, or if any repair, booked or not, has its serial. Serials are compared by their letters and digits, ignoring case. A customer's machine is never used as a donor, and the sheet lists it as set aside.

## How it decides
- A job is worth its price plus its promise. Warranty jobs are served first, and then the others. Within each group, the job that's worth more goes first, then the one promised sooner, then the one entered first.
- A job is finished if all its parts can be found along with those of the jobs ahead, even if those have to switch to other parts. Otherwise it gets nothing.
- Parts come from the spares first, then opened donors, then complete ones.
- Complete machines are chosen for the greatest gain: what the finished jobs are worth, less those machines' resale value. On a tie, they stay whole. That's done for the warranty jobs alone first, and the final choice has to finish at least those warranty jobs. It may finish more.
- A choice is ruled out if any of its machines is worth as much as the repairs that it adds, even one that a warranty job needs. Breaking up more machines at a loss doesn't rescue such a choice.
- If up to 14 complete donors have a wanted part, every combination is tried. With more, the choice is improved step by step, and the sheet says so. Each chosen machine still has to pay for itself, but a better choice may exist.
- Machines can each be justified and still lose money together, so every group of the chosen ones has to pay too, unless a warranty job needs it. If up to 14 chosen machines are linked by jobs or parts, every group of them is tried. Among more, about 16,000 promising groups are tried, and then the one that would be best to keep whole if jobs, machines and parts could be divided. That weighs any number of machines at once, and finds the losing group when the jobs don't compete for parts and each part has one source.

**The limit that remains.** Where more than 14 chosen machines are linked, and their jobs do compete for parts or can get them from several machines, that estimate can be wrong. A group that loses money could then still be missed. Ruling that out could take trying every group, which doubles in time with each machine.

## Commands
| Command | What it does |
|-|-|
| `FILE` | It prints the sheet. With no FILE, it reads standard input. |
| `FILE --book ID` | It books out the parts that the sheet gives this repair, and prints what to pull. The option may be repeated. |
| `FILE --book-all` | It does the same for every repair that gets all its parts. |
| `FILE --booked` | It lists the parts that are booked out, and changes nothing. |
| `FILE --return ID` | It takes back a booked repair and its parts. Each `--broken NUMBER` marks one more of those parts as broken. |
| `FILE --shelve SERIAL` | It moves what's left of an opened donor to the spares, and removes the donor. |

Booking, returning and shelving save FILE, indented, and print only after that. If one is refused, none of it is done, and FILE is untouched.

| Exit code | What it means |
|-|-|
| 1 | The workshop has a mistake, or a booking, a return or a shelving was refused. |
| 2 | The file can't be read, or an option is wrong. That includes mixing the commands above, giving `--return` or `--shelve` twice, and having no real FILE to save. |
| 3 | The save failed, or output was lost. |

### Booking
Booking takes the very parts that the sheet gives those repairs. It marks each one `missing` where it was, along with its pieces, and marks its donor `opened`. The repairs move to the end of `booked`, in the order that they're served. Once a job is done you may delete its entry. That frees no part, but its serial no longer marks that machine as a customer's.

It's refused for an id that's unknown, still waiting or already booked. It's also refused if the next sheet would leave waiting a job that this one finishes. The message names those jobs, so to go on, book them too.

### Returning
A return puts the repair at the end of `repairs` and its parts at the end of `spares`, and changes no donor.

It's refused if the repair isn't booked, or has too few parts with a number that's given as `--broken`. It's also refused if any of its parts, even a broken one, is `from` a machine that's now a customer's. The message gives each such part and its serial. To go on, put the part back on its machine and delete it from the booked entry, or delete its `from` if it really is yours. A machine that's no longer in the file, as a donor or a repair, can't be recognized.

### Shelving
Shelving moves each of the donor's parts that isn't `missing` to the end of `spares`, in order. Broken ones move too, and an assembly keeps its pieces just as they are. The donor's entry then goes, even if nothing was left. Its missing parts go with it, and so do their pieces, even if those are marked `good`. Parts that were booked out of it stay booked, and can still be returned.

It's refused if no donor has the serial, or if the donor is complete or a customer's, even one with no parts left. If a customer's machine has become yours, you can go on once you set its `owner`, and delete any repair that has its serial, booked or not.

## How long it takes
These are times for generated workshops, on one core.

| Workshop | Usually | Slowest seen |
|-|-|-|
| 60 repairs, 10 opened donors and 14 complete ones, whose group heads hold cams and valves of three editions | under 0.1 s | 2 s |
| The same, if the complete donors are all cheap, or all worth about as much as they'd earn | 1 to 3 s | 10 s |
| 130 repairs and 40 opened donors of 12 models, whose group heads also fit the next model | under 0.1 s | 0.1 s |
| The same, if all 40 are complete | 2 s | 15 s |
| 400 repairs and 200 group heads that list different pieces | 0.3 s | 1 s |
| 1,000 repairs and 300 opened donors with 16 parts each | 1 s | 3 s |
| 100 repairs and 30 such donors, most of them complete | 0.5 s | 1 s |
| 130 repairs and 40, most of them complete | 3 s | 13 s |
| 300 repairs and 100, most of them complete | 30 s | a minute |
| 500 repairs and 150, most of them complete | 2 to 3 minutes | 3 minutes |
| 1,000 repairs and 300, most of them complete | ten minutes or more | stopped after 35 minutes |

**What's still slow** is choosing among many complete donors that may pay, since the jobs are served again for each of thousands of choices. The search for parts is also exact, so it has no limit on its time. It stops early if there wouldn't be enough even if assemblies could be shared out in fractions, but a workshop that only falls short in whole ones could still take far longer. `--book` makes two plans, so it can take twice as long.

## As a library
In another Stet project, run `stet add DIR officina/donors`, where DIR is this folder. [donors.stet](donors.stet) has all that you can then use:

```stet
import officina/donors

fn print_destinations(json: Str) {
  shop = donors.read(json)  // Or build a donors.Workshop yourself.
  plan = donors.make_plan(shop)
  for transfer in plan.transfers() {
    repair = shop.repairs[transfer.repair]
    source = transfer.from.donor.map(at => "{shop.donors[at].serial}") else "the spares"
    Console.print("{repair.id} gets a {repair.needs[transfer.need]} from {source}")
  }
}

fn book_and_return(json: Str) {
  booking = donors.book(donors.read(json), ["Greco"])  // Or donors.book_all(shop).
  returned = donors.take_back(booking.after, "Greco", ["GR-61"])  // That part came back broken.
  for line in donors.render_return(returned).lines() { Console.print(line) }
}

fn make_room(json: Str) {
  shelving = donors.shelve(donors.read(json), "FA-1042")
  for line in donors.render_shelving(shelving).lines() { Console.print(line) }
}
```

`plan.outcomes` has each repair's parts or its reason to wait, and `donors.render(shop, plan)` gives the sheet. `make_plan`, `book` and `book_all` take `exhaustive_up_to`, which changes the 14 complete donors among which every combination is tried. It doesn't change the 14 linked machines among which every group is tried. Booking, returning and shelving touch no file: keep the workshop in the result's `after`. They fail with a `Refusal`, or a `Mistake` in the workshop.

## What's proved, and what's only tested
Each rule below has one of these three marks.
- **Proved** means that it holds for every input, on each call that returns.
- **Checked** means that the program tests its own answer on every call, and it's proved that no answer that breaks the rule gets through. A bad plan would stop the program with a panic.
- **Only tested** means that it has held on examples and on randomly drawn workshops.

A program that left every job waiting, or refused every workshop, would also pass the proofs. So it's only tested that jobs do get finished, that valid workshops, bookings and returns are accepted, and that the planner finishes without a panic.

### The rules that must always hold
The numbers are those in [NOTES.md](NOTES.md), which gives each rule in full.

| | Rule | Mark | What's still only tested |
|-|-|-|-|
| 1 | No part is used twice, or along with an assembly that it's in. | Checked | |
| 2 | A repair only gets parts that are there, that work and that fit. | Checked | |
| 3 | A plan takes nothing from a customer's machine. | Checked | Ignoring case in serials is left to Stet's Unicode library. |
| 3 | A return or a shelving leaves customers' machines untouched, and moves no part of one to the spares. | Proved | A return relies on booking having recorded the right `from`. |
| 4 | A repair gets a part for every need, or gets nothing. | Checked | |
| 5 | A warranty job never waits because of a paying job. | Proved of the choice of machines | The proof trusts the code that leaves out the paying jobs. See also the paragraph below. |
| 6 | Each machine that's broken up is worth less than the repairs that it adds. | Proved of the choice of machines | One repair can count toward several machines, so the proof doesn't show that they pay as a group. See also the paragraph below. |
| 7 | No part is pulled from a complete machine while a spare or an opened donor has a free one. | Checked | |
| 8 | Booking, returning and shelving never lose or copy a part. | Proved | The proof counts the parts of each number, with their pieces unless the assembly is `missing`. It doesn't show that a booking or a return puts each in the right place. |
| 9 | Booking some jobs never makes another wait. | Checked on `--book`, which is refused otherwise | `--book-all` has no check, since it books every finished job. |
| 10 | The file is only written by Stet's all-or-nothing update, and a change is only printed once it's saved. | Proved | The proof doesn't show that a refusal, a crash or a second run at the same time does the file no harm. |
| 10 | The new text opens as the new workshop. | Checked, and refused otherwise | The proof doesn't show that the checked text is what's saved. |
| 11 | Shelving never changes the condition of a part or a piece. | Proved | |
| 12 | No amount that's written with more than two decimals is used. | Only tested | |

The proofs of rules 5 and 6 hold whether or not every combination is tried. But they trust the code that works out what a job is worth, and which jobs a set of donors would finish. A check on every call sees that the plan then follows the choice. That code and that check are only tested.

### Other things that are proved
- The serving order has each repair once, with the warranty jobs first.
- If a job's reason is that certain donors aren't justified or are ruled out, then breaking those up too would finish it. This trusts the same code as rules 5 and 6.
- `plan.transfers()` lists just the plan's parts, each with its repair and need.
- Apart from ignoring case, serials are compared by their letters and the digits 0 to 9.
- A return is only refused for a customer's part if it has one.
- Shelving removes a donor with that serial, and puts its parts that weren't missing after the spares, in order. Nothing else changes, and no complete machine is touched.
- In a valid workshop, shelving is only refused if no donor has the serial, or that donor is complete or a customer's.

### Other things that are only tested
- Jobs are served in the right order within each group, and just those that can be finished are.
- When every combination is tried, no choice that the rules allow gains more.
- No group of machines is broken up at a loss unless a warranty job needs it, within the limit given above.
- No assembly is spoiled while another free part would spare it.
- Each waiting job is given the right reason, and donors that are called unjustified or ruled out really are.
- The shortcuts, which skip searches and choices that can't succeed, change no answer.
- Booking and returning move just the right repairs, lose none, and mark the right things `broken` or `opened`.
- Shelving leaves the same jobs finished.
- A saved file stays as it was written, apart from the change.
- The file is read correctly, and all that's printed is right, including the messages and the exit codes.

### How it's tested
`stet prove` proves the claims, and `stet test --scripts` runs the tests.

Plans, reasons and bookings are compared with slow, plain models on 2,860 drawn workshops, and each sheet is read back and compared with its plan. Of those workshops, 2,800 have up to 12 repairs and 9 donors, so the model can try every choice of machines. The other 60 have 24 repairs and 28 donors, but no assemblies. Runs of bookings, returns and shelvings are tried on 1,200 of them.

The tests look for losing groups in another 242 workshops of about 15 to 50 donors. The search for parts is run with and without the price shortcut on 1,500 stocks. Sixty workshops that are shaped like the first and third in the table of times are planned under a time limit, and compared with models of their own. Every amount in 100 workshops is tried with too many decimals.

The scripts in test/ run both examples on this page. They also plan and book 300 repairs with 100 donors, and shelve 10,000 parts.
