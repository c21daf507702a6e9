# Notes

## Open questions about the spec
- **Does a warranty job justify breaking up any machine, however valuable?** Here it doesn't, because stripping can't be undone. It gets parts first, but counts toward a break-up only for its price and its promise, like any other job. So a free warranty job with no promise doesn't justify even a €1 machine. To force one, give the promise a high enough worth.
- **May a complete machine be broken up for a paying job, if a warranty job is waiting for the same part?** Here the part would go to the warranty job. So if that job alone doesn't justify the machine, both wait.
- **Should a paying job wait so that a warranty job's machine stays justified?** Say that two warranty jobs justify a €700 machine together. Breaking up a second one for a paying job would cover one of them too, and leave the first adding only €500. Here rule 6 wins, so the second stays whole and the paying job waits, however much it pays. Its line on the sheet says that the machine would pay, but is ruled out. To get past that, raise the worth of the promise on the job that needs the first machine.
- **Should a plan break up more than 14 linked machines at once?** Here it may, though not every group of them can then be tried, and one that loses money together could be missed. The alternative is to stop at 14, and leave the other jobs for the next plan.
- **Is a serial enough to identify a machine?** Here it is, whatever the model, since a misspelled model mustn't expose a customer's machine. So two donors from different makers with the same serial are refused, and a donor is set aside if another maker's machine with its serial is in for repair. Put the maker's initials in front to tell them apart. Leading zeros count, so FA-012 isn't FA-12, and only its `owner` protects a donor that's entered that way.
- **Does an opened donor lose value when more is taken from it?** Here it doesn't. Its resale value only decides which opened donor is used first.
- **What is a promise worth?** The spec gives no scale, so the owner puts an amount on each one. Its date only breaks ties.

## Rules that must always hold
1. No physical part is sent to two repairs, and no piece is sent anywhere if its assembly is.
2. A repair only gets parts that are there, that work, and that fit its machine's model and year.
3. Nothing is taken from a customer's machine.
4. Nothing is taken for a job that would still be missing a part.
5. A warranty job never waits because of a paying job: if it would be finished with no paying jobs in the shop, it's finished.
6. A complete machine is broken up only if the repairs that this adds are worth more than it is. Those are the finished repairs that would wait if just that machine were kept whole.
7. No part is pulled from a complete machine while a spare or an opened donor has a free one that fits.

## Other rules
- A donor is a customer's if its `owner` says so, or if any repair has its serial. It's skipped, and listed on the sheet. That holds even if a warranty job could use it and it's only in for a paying repair: rule 3 comes before rule 5.
- Serials are compared by their letters and digits, ignoring case. Models, kinds, part numbers and repair ids have to match exactly.
- An assembly with a broken or missing piece can't be used whole, but its good pieces can. A broken assembly's pieces can be used too, and a missing one's can't.
- Each need takes a part of its own. A repair that needs a group head and a cam doesn't get the cam from inside that group head.
- Among spares, among opened donors and among complete ones, a part that would spoil a good assembly is used last, and a cheaper donor is used before a dearer one. A piece of an assembly that's being taken apart anyway spoils nothing. This is judged one part at a time, so moving several at once might spare another assembly.
- A job isn't passed over to finish two lesser ones, even if they're worth more together.
- A machine that a warranty job justifies is broken up even if finishing that job takes a spare from a paying job that's worth more.
- Two repairs on the same machine are separate jobs. A repair that needs no parts counts as finished, and one that needs a kind that isn't in the catalog waits.
- A workshop is refused if it has an unknown field, a negative amount, amounts too large to add up, a part that isn't in the catalog, a complete donor with a missing part, or the same part number, repair id or donor serial twice.
- A waiting job's reason names one set of complete donors that has what it lacks, which may not be the cheapest. It says whether breaking those up would finish this job but gain nothing, would finish it at a gain but is ruled out by rule 5 or 6, or would supply a job that waits ahead of it instead.
- On the sheet, `#2` is the second part in the list where it was entered, and `>` goes down into an assembly.
- Nothing is saved. After stripping, the owner marks the donor `opened` and its parts `missing`.
