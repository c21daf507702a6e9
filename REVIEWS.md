# Reviews
The bugs in these two reviews have since been fixed, and so have the second one's first two gaps, within the limits that README.md gives. The owner has settled the other gaps as built.

## 2027-01-08, after shelving was added
I found one bug, which is about time. I saw no wrong plan, no lost part and no panic.

### Bug: a sheet for 60 repairs and 24 donors takes two minutes
**Input.** One model, whose group heads hold a cam and a valve, each made in three editions by decade. There are 60 repairs, 10 opened donors and 14 complete ones, with two group heads each. Save the script below as slow.py, and run `python3 slow.py 84 60 10 14 > shop.json; tmp/main shop.json`.

```python
import json, random, sys
seed, jobs, opened, complete = map(int, sys.argv[1:])
r = random.Random(seed)
def entry(number, kind, a, b): return dict(number=number, kind=kind, fits=[{"model": "E61", "from": a, "to": b}])
catalog = [entry("G", "head", 1960, 1989)] + [
  entry(f"{k}{e}", k, 1960 + 10 * e, 1969 + 10 * e) for k in ("cam", "valve") for e in range(3)]
repairs = [dict(id=f"R{i}", serial=f"C{i}", model="E61", year=r.randrange(1960, 1990), warranty=False,
  needs=r.choices(["head", "cam", "valve"], [3, 1, 1], k=r.choice([1, 1, 2, 2, 3])),
  price=50 * r.randrange(2, 18)) for i in range(jobs)]
def head(): return dict(number="G", pieces=[dict(number=f"{k}{r.randrange(3)}") for k in ("cam", "valve")])
donors = [dict(serial=f"D{i}", model="E61", owner="workshop", condition="opened" if i < opened else "complete",
  resale=100 * r.randrange(6, 30), parts=[head(), head()]) for i in range(opened + complete)]
print(json.dumps(dict(catalog=catalog, repairs=repairs, donors=donors)))
```

**Right answer.** The sheet, in seconds. README.md says that 100 repairs and 30 donors take about a second, and that its slow case, with 80 uneven group heads, takes up to ten. This shop has only 48 heads. With one more complete donor (`84 60 10 15`), the same dismantling list and the same jobs come out in 0.2 s, though that search doesn't try every combination.

**What it did.** It printed nothing for 112 s in one run and 129 s in another, and then gave the sheet. Seeds 54 and 152 took 90 s and 95 s, and `84 100 16 14` took 142 s. These are the slow end of 160 seeds: seeds 1 to 4 took from 1 to 25 s. Booking has to make the same plan.

### Gaps for the owner to decide
README.md or NOTES.md allows each of these, so they aren't counted as bugs.
1. **Unrelated machines can make a job wait that would pay.** A €1,500 job needs two pumps and a cam. Four complete donors have a pump (€800), a pump and a cam (€800), a cam (€500) and a pump (€200). The second and the last would finish it, at a gain of €500. But add 11 donors at €5,000 that only an unrelated €10 job wants, and it waits. Its line says that it "would take breaking up" the other three, "which isn't justified", and the only warning is the sheet's last line. With 15 such donors added, 79 of 6,000 small workshops got a different gain. Should machines that share no job or part count toward the same limit of 14?
2. **Shelving deletes a piece that's marked `good` if its assembly is `missing`,** and doesn't mention it. If you mark a group head as missing but kept its cam, the cam's only record goes. Should that be refused, or printed?
3. **A serial with no letter or digit matches any other like it.** `--shelve ""` shelved a donor whose serial was `?`, and removed its entry. Should an empty serial be refused?
4. **Already settled, and still so.** A free warranty job keeps a €1 machine whole, and so blocks a €5,000 job that needs the same part. And donor FA-012, entered as the workshop's, is stripped while FA-12 is in for repair.

### What I tried
- 20,000 small workshops with nested assemblies, against a brute-force model of my own: which jobs finish, rule 6, and the greatest gain where no job is under warranty. 4,000 of them then went through eight random bookings, returns and shelvings, with the parts counted and the next sheet compared after each.
- Rule 5 on 500 workshops of 12 to 20 complete donors, and timings on about 2,000 of up to 100 repairs and 30 donors.
- Odd files: nulls, repeated keys, a byte order mark, CRLF, escapes, Latin-1, amounts in other spellings, bad and distant dates, and ids with commas or dashes. Also a file that's empty, cut short or doubled, and the sheet piped back in.
- Saving through a symbolic link, to a file that's replaced during the run, with six runs at once, and with standard output on a full disk.
- The library from another project, with `exhaustive_up_to` from -1 to 1,000, and its new workshop written as JSON and read back.
- I didn't build a case of more than 14 linked machines that lose money as a group, which README.md says could be missed.

## 2027-01-08, a second review, looking where the first didn't
I found two bugs, one in reading amounts and one about time. I saw no lost part and no panic. The program hasn't changed since the review above, so its bug is still open.

### Bug 1: €3,200 written the Italian way is read as €3.20, and the machine is broken up
**Input.** `sed 's/"resale": 3200/"resale": 3.200/' examples/officina.json > shop.json; tmp/main shop.json`

**Right answer.** A refusal, with exit 1. README.md allows "up to two decimals", and this has three. It's how an Italian workshop writes 3,200, and the result can't be undone at the bench.

**What it did.** It exited with 0, and printed `GO-007, Gaggia Orione: BREAK UP this complete machine, worth €3.20`, for a €400 job. The amount in that line is the only sign. `--book Marino` then booked it, and the saved file still says `3.200`. `3.201` is refused, but any round amount gets through: `3.250`, `3.000`, `12.000`, and `"3.200"` in quotes. Prices do too: with `1.900` for Conti, that job is worth €1.90, and both Conti and Greco wait.

### Bug 2: a sheet for 130 repairs takes four minutes, with no complete donor to choose
**Input.** There are 12 models, and each one's group head also fits the next model. Every head holds one cam and one valve, which come in two families. There are 130 repairs, and 40 opened donors with two heads each. Save the script below as heads.py, and run `python3 heads.py 29 130 40 12 > shop.json; tmp/main shop.json`.

```python
import json, random, sys
seed, jobs, donors, models = map(int, sys.argv[1:])
r = random.Random(seed)
def entry(number, kind, ms):
  return dict(number=number, kind=kind, fits=[{"model": f"M{m % models}", "from": 1960, "to": 1989} for m in ms])
catalog = [entry(f"G{m}", "head", [m, m + 1]) for m in range(models)] + [
  entry(f"{k}{e}", k, range(e, models, 2)) for k in ("cam", "valve") for e in range(2)]
repairs = [dict(id=f"R{i}", serial=f"C{i}", model=f"M{r.randrange(models)}", year=1970, warranty=False,
  needs=r.sample(["head", "cam", "valve"], r.choice([1, 1, 2])), price=50 * r.randrange(2, 18)) for i in range(jobs)]
def donor(i, m): return dict(serial=f"D{i}", model=f"M{m}", owner="workshop", condition="opened", resale=100,
  parts=2 * [dict(number=f"G{m}", pieces=[dict(number=f"{k}{m % 2}") for k in ("cam", "valve")])])
print(json.dumps(dict(catalog=catalog, repairs=repairs, donors=[donor(i, r.randrange(models)) for i in range(donors)])))
```

**Right answer.** The sheet, in seconds. README.md says that 80 group heads that list different pieces take up to ten seconds, and that 300 repairs with 100 donors take up to 20. This shop has 80 heads, and just two lists of pieces.

**What it did.** It printed nothing for 265 s in one run and 252 s in another, and then gave the sheet. Seeds 1, 5 and 19 took 89 to 104 s. Of seeds 1 to 40, half took under 3 s, and 12 took over 12 s. With `100 30 12`, five of 300 seeds took 15 to 44 s. I stopped `1 160 50 12` after nine minutes with no sheet. Unlike the first review's slow case, there are no combinations of complete donors to try here, so test a fix on both.

### Gaps for the owner to decide
README.md or NOTES.md allows each of these, so they aren't counted as bugs.
1. **Five machines worth €14,500 are broken up for €10,000 of repairs.** This is the losing group that README.md says could be missed, and 20 complete donors are enough. Five are worth €2,900, and each has four of a part of its own. For each pair of them, a €1,000 job needs a part from both. Another 15 are worth €500, and each has the only part for a €1,000 job. All 20 have a gasket, which one €20 job needs. The sheet breaks up all 20 and gains €3,020, where keeping the five whole would gain €7,520. Without the gasket job, or with 14 of the cheap ones, the five stay whole. The only warning is the sheet's last line, which is there in those cases too. It also happened in 4 of 1,500 random workshops, at a loss of €30 to €180. Should the sheet say when it couldn't rule out such a loss?
2. **A return puts a customer's part among the spares.** Book a job from a donor, find out that the donor is a customer's, correct its `owner`, and `--return` the job. The part goes to the spares with no warning, and the next sheet gives it to another repair, while listing that donor as "not used". Shelving is refused for this very reason. Should such a return be refused, or say whose part it is?
3. **Deleting a done job can expose its machine.** If a customer's machine is also entered as the workshop's donor, only the repair's serial protects it. README.md says that you may delete a done job's entry, and after that the sheet says BREAK UP. Should a donor whose `owner` contradicts a repair be refused, so that it gets corrected?
4. **Text that looks the same can differ.** `Nº 1042` isn't `N° 1042`, since `º` is a letter, so that donor was stripped while its machine was in for repair. A model with a space at its end, or with `è` typed as two characters, fits nothing. A warranty job entered that way was told "not enough usable parts", and its part went to a paying job. Should the sheet point out a model that's nowhere in the catalog?

### What I tried
- 1,500 workshops of 16 to 40 complete donors linked by jobs, against an exact minimum cut. In 782, more than 14 were broken up. In 95 a better choice existed, by up to €1,240, which README.md allows.
- 3,000 workshops of 16 to 26 complete donors, with assemblies and warranty jobs. Rule 5 held, and no plan lost money overall. All 42 reasons that said "ruled out" were true. I booked one finished job in each that had any, adding the jobs that a refusal named until it was accepted. That took up to five refusals, and rule 9 held.
- Timings on about 1,600 workshops with only opened donors: several models, overlapping editions, assemblies four levels deep, and different assemblies that share pieces. Also 5,000 catalog entries, 20,000 spares and 10,000 booked repairs, which took under 2 s.
- Saving a file with a 255-character name, and one with its own permissions, which are kept. A save cut off by a limit on file size left the old file whole. A second hard link keeps the old contents.
- Options that are repeated, shortened, joined by `=` or short of a value, and `--broken` with a piece's number.
