# Notes

## Open questions about the spec
None.

## Rules that must always hold
1. No physical part is sent to two repairs, and no piece is sent anywhere if its assembly is.
2. A repair only gets parts that are there, that work, and that fit its machine's model and year.
3. Nothing is taken from a customer's machine, and neither shelving nor a return puts a part of one among the spares.
4. Nothing is taken for a job that would still be missing a part.
5. A warranty job never waits because of a paying job: if it would be finished with no paying jobs in the shop, it's finished.
6. A complete machine is broken up only if the repairs that this adds are worth more than it is. Those are the finished repairs that would wait if just that machine were kept whole.
7. No part is pulled from a complete machine while a spare or an opened donor has a free one that fits.
8. Booking, returning and shelving never lose or copy a part. Each one that was there is in exactly one place afterwards: a donor, the spares or one booked repair.
9. Booking some jobs never makes another that the sheet finished wait.
10. The file is saved whole or not at all, and still opens. A refusal leaves it untouched.
11. Shelving never changes the condition of a part or a piece.
12. No amount that's written with more than two decimals is used.

## Other rules
These are the ones that neither SPEC.md nor README.md gives.

### Reading the workshop
- A workshop is refused if it has an unknown field, a negative amount, amounts too large to add up, a part that isn't in the catalog, a complete donor with a missing part, or the same part number, repair id or donor serial twice. Booked repairs' ids and parts count too. Their amounts are only added up once they're returned, so a return is refused if the total would then be too large.
- An amount's decimals are the digits between its point and any exponent. So `3.2e3` is €3,200, and `3.200e3` is refused.
- Models, kinds, part numbers and repair ids have to match exactly.
- A serial identifies a machine whatever its model, so put the maker's initials in front if two makers share one. Leading zeros count, so FA-012 isn't FA-12, and only its `owner` protects a donor that's entered that way. Serials that have no letter or digit all count as the same.
- Two repairs on the same machine are separate jobs. A repair that needs no parts counts as finished, and one that needs a kind that isn't in the catalog waits.

### Choosing parts
- An assembly with a broken or missing piece can't be used whole, but its good pieces can. A broken assembly's pieces can be used too, and a missing one's can't.
- Each need takes a part of its own. A repair that needs a group head and a cam doesn't get the cam from inside that group head.
- Among spares, among opened donors and among complete ones, a part that would spoil a good assembly is used last, and a cheaper donor is used before a dearer one. A piece of an assembly that's being taken apart anyway spoils nothing. This is judged one part at a time, so moving several at once might spare another assembly.
- A job isn't passed over to finish two lesser ones, even if they're worth more together.

### Choosing machines
- Rule 3 comes before rule 5. A machine that's only in for a paying repair is still not used for a warranty job.
- An opened donor loses no value when more is taken from it.
- A warranty job counts toward a break-up only for its price and its promise, but gets that machine's parts first. So if it would take the part and doesn't justify the machine, a paying job that needs that part waits too.
- A machine that a warranty job justifies is broken up, even if finishing that job takes a spare from a paying job that's worth more. A paying job also waits, however much it pays, if breaking up a machine for it would leave a warranty job's machine unjustified. To get past that, raise what the warranty job is worth.
- A group of machines loses money if keeping them all whole would gain at least as much, counting any waiting job that would then get parts. Only what a warranty job needs of it is broken up. A plan may break up more than 14 linked machines at once.
- A waiting job's reason names one set of complete donors that has what it lacks, which may not be the cheapest. It says whether breaking those up would finish this job but gain nothing, would finish it at a gain but is ruled out by rule 5 or 6, or would supply a job that waits ahead of it instead.

### Keeping the books
- A booked repair isn't on the sheet, and gets no more parts, even if its needs are edited. Rule 5 is about the repairs on the sheet, so a later warranty job doesn't get a part that's booked to a paying job. To free the part, return the paying job.
- Rule 6 is about the whole sheet, so booking one job may open a machine that only pays along with others. Nothing holds those others' parts until they're booked.
- A refusal under rule 9 names the jobs in serving order. A refused return names the customers' parts in the order booked, and a part from the very machine that's being repaired is one of them.
- Each `--broken` marks the earliest of the repair's parts with that number that's still good, and never a piece.
- The list of booked parts gives each one's kind from the catalog, and the serial that its donor had when it was booked.
- A saved file keeps the order of its fields, and its numbers and shelved parts as they were written. Booking no repairs still saves it.
- Runs that change the same file take turns.
