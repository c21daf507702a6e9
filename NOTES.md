# Notes

## Open questions about the spec
- **Does a warranty job justify breaking up any machine, however valuable?** Here it doesn't, because stripping can't be undone. It gets parts first, but counts toward a break-up only for its price and its promise, like any other job. To force one, give the promise a high enough worth.
- **May a complete machine be broken up for a paying job, if a warranty job is waiting for the same part?** Here the part would go to the warranty job. So if that job alone doesn't justify the machine, both wait.
- **Does an opened donor lose value when more is taken from it?** Here it doesn't. Its resale value only decides which opened donor is used first.
- **What is a promise worth?** The spec gives no scale, so the owner puts an amount on each one. Its date only breaks ties.

## Rules that must always hold
1. No physical part is sent to two repairs, and no piece is sent anywhere if its assembly is.
2. A repair only gets parts that are there, that work, and that fit its machine's model and year.
3. Nothing is taken from a customer's machine.
4. Nothing is taken for a job that would still be missing a part.
5. A warranty job never waits because of a paying job: if it would be finished with no paying jobs in the shop, it's finished.
6. A complete machine is broken up only if the repairs that this adds are worth more than it is.
7. No part is pulled from a complete machine while a spare or an opened donor has a free one that fits.
