# Notes

## Open questions about the spec
None.

## Rules that must always hold
1. No physical part is sent to two repairs, and no piece is sent anywhere if its assembly is.
2. A repair only gets parts that are there, that work, and that fit its machine's model and year.
3. Nothing is taken from a customer's machine, and neither shelving nor a return puts a part of one among the spares.
4. Nothing is taken for a job that would still be missing a part.
5. A warranty job never waits because of a paying job: if it would be finished with no paying jobs in the shop, it's finished.
6. A complete machine is broken up only if the repairs that this adds are worth more than it is. Those are the finished repairs that would wait if just that machine were kept whole.
7. No part is pulled from a complete machine while a spare or an opened donor has a free one that fits.
8. Booking, returning and shelving never lose or copy a part. Each one that was there is in exactly one place afterwards: a donor, the spares or one booked repair.
9. Booking some jobs never makes another that the sheet finished wait.
10. The file is saved whole or not at all, and still opens. A refusal leaves it untouched.
11. Shelving never changes the condition of a part or a piece.
12. No amount that's written with more than two decimals is used.

## Other rules
- A donor is a customer's if its `owner` says so, or if any repair, booked or not, has its serial. It's skipped, and listed on the sheet. That holds even if a warranty job could use it and it's only in for a paying repair: rule 3 comes before rule 5.
- A serial identifies a machine whatever its model, so two makers' machines with the same serial count as one. Put the maker's initials in front to tell them apart.
- Serials are compared by their letters and digits, ignoring case. Leading zeros count, so FA-012 isn't FA-12, and only its `owner` protects a donor that's entered that way. Models, kinds, part numbers and repair ids have to match exactly.
- An assembly with a broken or missing piece can't be used whole, but its good pieces can. A broken assembly's pieces can be used too, and a missing one's can't.
- Each need takes a part of its own. A repair that needs a group head and a cam doesn't get the cam from inside that group head.
- Among spares, among opened donors and among complete ones, a part that would spoil a good assembly is used last, and a cheaper donor is used before a dearer one. A piece of an assembly that's being taken apart anyway spoils nothing. This is judged one part at a time, so moving several at once might spare another assembly.
- An opened donor loses no value when more is taken from it. Its resale value only decides which opened donor is used first.
- A promise is worth the amount that the owner puts on it. Its date only breaks ties.
- A warranty job gets parts first, but counts toward a break-up only for its price and its promise, like any other job.
- A part from a machine that's broken up goes to a warranty job before a paying one. So if the warranty job alone doesn't justify the machine, both wait.
- A paying job waits, however much it pays, if breaking up a machine for it would leave a warranty job's machine unjustified. Its line on the sheet says that the machine would pay, but is ruled out. To get past that, raise what the warranty job is worth.
- A group of machines loses money if keeping them all whole would gain at least as much, counting any waiting job that would then get parts. It stays whole, apart from what a warranty job needs under rule 5. A plan may still break up more than 14 linked machines at once, though README.md's limit then applies.
- A job isn't passed over to finish two lesser ones, even if they're worth more together.
- A machine that a warranty job justifies is broken up even if finishing that job takes a spare from a paying job that's worth more.
- Two repairs on the same machine are separate jobs. A repair that needs no parts counts as finished, and one that needs a kind that isn't in the catalog waits.
- A workshop is refused if it has an unknown field, a negative amount, amounts too large to add up, a part that isn't in the catalog, a complete donor with a missing part, or the same part number, repair id or donor serial twice. Booked repairs' ids and parts count too, but their amounts aren't added up.
- An amount's decimals are the digits between its point and any exponent. So `3.2e3` is €3,200, and `3.200e3` is refused.
- A waiting job's reason names one set of complete donors that has what it lacks, which may not be the cheapest. It says whether breaking those up would finish this job but gain nothing, would finish it at a gain but is ruled out by rule 5 or 6, or would supply a job that waits ahead of it instead.
- On the sheet, `#2` is the second part in the list where it was entered, and `>` goes down into an assembly.
- Booking takes the very parts that the sheet gives those repairs. Each is marked `missing` where it was, with its pieces, and a complete donor that gives one becomes `opened`. The repairs move to the end of `booked`, in serving order.
- Booking is refused as a whole for an id that's unknown, waiting or already booked. A refusal under rule 9 names the jobs that would wait, in serving order.
- A warranty job that comes in later doesn't get a part that's booked to a paying job, since it may already be fitted. So rule 5 is about the repairs on the sheet. To free the part, return the paying job.
- Booking one job may open a machine that only pays along with others, so rule 6 is about the whole sheet. The other jobs are still finished by the next sheet, but nothing holds their parts until they're booked.
- A booked repair isn't on the sheet, and gets no more parts, even if its needs are edited. Deleting its entry frees no part.
- Returning puts a repair at the end of `repairs` and its parts at the end of `spares`, and changes no donor. Each `--broken` marks the earliest of its parts with that number that's still good, and never a piece. It's refused if the repair isn't booked, or has too few such parts.
- A return that's refused under rule 3 names every part that's a customer's, in the order booked. A part from the very machine that's being repaired is one too.
- Shelving moves each of a donor's parts that isn't `missing` to the end of `spares`, in the order entered and as it was written. Broken ones move too, and an assembly keeps all its pieces, even missing ones. The donor's entry goes even if nothing was left. Its missing parts go with it, and so do their pieces, however those are marked.
- Shelving is refused if no donor has that serial, or if the donor is complete or a customer's, even one with no parts left. If the machine has become the workshop's, set its `owner`, and delete any repair that has its serial, booked or not.
- Parts that were booked out of a shelved donor stay booked, and can still be returned.
- The list of booked parts gives each one's kind from the catalog, and the serial that its donor had when it was booked.
- A saved file keeps the order of its fields, and its numbers as they were written. Booking no repairs still saves it.
- A return is refused if the amounts would then be too large to add up, since the file wouldn't open.
- Runs that change the same file take turns. The file is saved before anything is printed, so it stays saved if the output is lost.
