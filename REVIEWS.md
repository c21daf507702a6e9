# Reviews

## 2027-01-08, after shelving was added
I found one bug, which is about time. I saw no wrong plan, no lost part and no panic.

### Bug: a sheet for 60 repairs and 24 donors takes two minutes
**Input.** One model, whose group heads hold a cam and a valve, each made in three editions by decade. There are 60 repairs, 10 opened donors and 14 complete ones, with two group heads each. Save the script below as slow.py, and run `python3 slow.py 84 60 10 14 > shop.json; tmp/main shop.json`.

```python
import json, random, sys
seed, jobs, opened, complete = map(int, sys.argv[1:])
r = random.Random(seed)
def entry(number, kind, a, b): return dict(number=number, kind=kind, fits=[{"model": "E61", "from": a, "to": b}])
catalog = [entry("G", "head", 1960, 1989)] + [
  entry(f"{k}{e}", k, 1960 + 10 * e, 1969 + 10 * e) for k in ("cam", "valve") for e in range(3)]
repairs = [dict(id=f"R{i}", serial=f"C{i}", model="E61", year=r.randrange(1960, 1990), warranty=False,
  needs=r.choices(["head", "cam", "valve"], [3, 1, 1], k=r.choice([1, 1, 2, 2, 3])),
  price=50 * r.randrange(2, 18)) for i in range(jobs)]
def head(): return dict(number="G", pieces=[dict(number=f"{k}{r.randrange(3)}") for k in ("cam", "valve")])
donors = [dict(serial=f"D{i}", model="E61", owner="workshop", condition="opened" if i < opened else "complete",
  resale=100 * r.randrange(6, 30), parts=[head(), head()]) for i in range(opened + complete)]
print(json.dumps(dict(catalog=catalog, repairs=repairs, donors=donors)))
```

**Right answer.** The sheet, in seconds. README.md says that 100 repairs and 30 donors take about a second, and that its slow case, with 80 uneven group heads, takes up to ten. This shop has only 48 heads. With one more complete donor (`84 60 10 15`), the same dismantling list and the same jobs come out in 0.2 s, though that search doesn't try every combination.

**What it did.** It printed nothing for 112 s in one run and 129 s in another, and then gave the sheet. Seeds 54 and 152 took 90 s and 95 s, and `84 100 16 14` took 142 s. These are the slow end of 160 seeds: seeds 1 to 4 took from 1 to 25 s. Booking has to make the same plan.

### Gaps for the owner to decide
README.md or NOTES.md allows each of these, so they aren't counted as bugs.
1. **Unrelated machines can make a job wait that would pay.** A €1,500 job needs two pumps and a cam. Four complete donors have a pump (€800), a pump and a cam (€800), a cam (€500) and a pump (€200). The second and the last would finish it, at a gain of €500. But add 11 donors at €5,000 that only an unrelated €10 job wants, and it waits. Its line says that it "would take breaking up" the other three, "which isn't justified", and the only warning is the sheet's last line. With 15 such donors added, 79 of 6,000 small workshops got a different gain. Should machines that share no job or part count toward the same limit of 14?
2. **Shelving deletes a piece that's marked `good` if its assembly is `missing`,** and doesn't mention it. If you mark a group head as missing but kept its cam, the cam's only record goes. Should that be refused, or printed?
3. **A serial with no letter or digit matches any other like it.** `--shelve ""` shelved a donor whose serial was `?`, and removed its entry. Should an empty serial be refused?
4. **Already settled, and still so.** A free warranty job keeps a €1 machine whole, and so blocks a €5,000 job that needs the same part. And donor FA-012, entered as the workshop's, is stripped while FA-12 is in for repair.

### What I tried
- 20,000 small workshops with nested assemblies, against a brute-force model of my own: which jobs finish, rule 6, and the greatest gain where no job is under warranty. 4,000 of them then went through eight random bookings, returns and shelvings, with the parts counted and the next sheet compared after each.
- Rule 5 on 500 workshops of 12 to 20 complete donors, and timings on about 2,000 of up to 100 repairs and 30 donors.
- Odd files: nulls, repeated keys, a byte order mark, CRLF, escapes, Latin-1, amounts in other spellings, bad and distant dates, and ids with commas or dashes. Also a file that's empty, cut short or doubled, and the sheet piped back in.
- Saving through a symbolic link, to a file that's replaced during the run, with six runs at once, and with standard output on a full disk.
- The library from another project, with `exhaustive_up_to` from -1 to 1,000, and its new workshop written as JSON and read back.
- I didn't build a case of more than 14 linked machines that lose money as a group, which README.md says could be missed.
