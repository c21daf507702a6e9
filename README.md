# Donor machines for espresso repairs

Decides which old espresso machines to strip, and which waiting repairs get their parts. It's a library with a small command, which prints the dismantling list, each part's destination, and the jobs still waiting with the reason for each.

    stet build
    tmp/main examples/officina.json

That prints [examples/officina.txt](examples/officina.txt). With no file, it reads standard input. It exits with 1 for a mistake in the workshop, 2 for a wrong option or an unreadable file, and 3 if output was lost.

## What you enter
One JSON file, like [examples/officina.json](examples/officina.json). Amounts are euros, with up to two decimals.

| List | Each entry has |
|-|-|
| `catalog` | A part `number`, its `kind` (such as "pump"), and what it `fits`: each a `model` and the years `from` and `to`, both included |
| `repairs` | An `id`, the machine's `serial`, `model` and `year`, the kinds that it `needs`, `warranty` (true or false) and a `price`. It may have a `promise`, with a `due` date and what keeping it is `worth` |
| `spares` | One physical part: its `number`, a `condition` (`good` if left out, `broken` or `missing`), and if it's an assembly its `pieces`, which are parts too |
| `donors` | A `serial`, `model`, `owner` (`workshop` or `customer`), `condition` (`complete` or `opened`), `resale` value, and `parts` written like the spares |

## How it decides
- A job is worth its price plus its promise. Warranty jobs are served first, and then the others. Within each group, the job that's worth more goes first, then the one promised sooner, then the one entered first.
- A job is finished if all its parts can be found along with those of the jobs ahead, even if those have to switch to other parts. Otherwise it gets nothing.
- Parts come from the spares first, then opened donors, then complete ones.
- Complete machines are chosen for the greatest gain: what the finished jobs are worth, less those machines' resale value. On a tie, they stay whole. That's done for the warranty jobs alone first, and the final choice has to finish at least those warranty jobs. It may finish more.
- A choice is ruled out if any of its machines is worth as much as the repairs that it adds, even one that a warranty job needs. Breaking up more machines at a loss doesn't rescue such a choice.
- If up to 14 complete donors have a wanted part, every combination is tried. With more, the choice is improved step by step, and the sheet says so. Each chosen machine still has to pay for itself, and so does each group of them if at most 10 are chosen, but a better choice may exist.

On generated workshops, 100 repairs and 30 donors took up to about 2 seconds, 300 and 100 up to about 3, and 1,000 and 300 about 35. The search for parts is exact, so a large stock of irregular assemblies that are nearly all wanted could take far longer.

## As a library
From a module in src/:

```stet
import ./planner
import ./workshop

fn print_destinations(json: Str) {
  shop = workshop.read(json)  // Or build a workshop.Workshop yourself.
  plan = planner.make_plan(shop)
  for transfer in plan.transfers() {
    repair = shop.repairs[transfer.repair]
    source = transfer.from.donor.map(at => "{shop.donors[at].serial}") else "the spares"
    Console.print("{repair.id} gets a {repair.needs[transfer.need]} from {source}")
  }
}
```

`plan.outcomes` has each repair's parts or its reason to wait, and `report.render(shop, plan)` gives the sheet. `make_plan` takes `exhaustive_up_to` to change the 14.

## What's proved, checked and tested
**Checked on every call.** Before a plan is returned, it's checked against what was entered, and the program panics if the check fails. It's proved that no plan skips the check, and that a plan passes only if:
- No part is used twice, or along with an assembly that it's in.
- Each repair gets a suitable part for every need, or gets nothing.
- No part is from a customer's machine.

The short functions that say what's suitable (it's there, works and fits) and whose machine it is, by comparing serials, are only tested.

**Proved.** The serving order has every repair in it, with the warranty jobs ahead of all the others. That parts are then handed out in this order is only tested.

**Only tested.** Against a brute-force model on small random workshops: which jobs are finished, that no warranty job waits because of a paying one, that break-ups are justified and the best choice, and that spares and opened donors come first. By examples: reading the file, the reasons for waiting, and the printed sheet.
