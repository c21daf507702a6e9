// Finds the best choice among a few machines, by trying every combination of them.
part of breakup

// Tries `chosen` with each subset of `rest`. Each set comes after its own subsets, so a choice
// that's accepted is never ruled out later, and it's safe to skip what can't beat it.
fn Search.try_every_set(self, chosen: [Int], rest: [Int], edit found: Findings) {
  claim if @allows_all(old found) { @allows_all(found) }

  to_beat = found.best().gain
  if @ceiling - @cost(chosen) < to_beat or not @outlook.could_reach(to_beat, chosen, rest) {
    return
  }

  if @outlook.could_reach(to_beat, chosen, []) and @evaluate(chosen) is some(choice) {
    _ = @offer(choice, edit found)
  }

  for at, donor in rest { @try_every_set([donor] + chosen, rest[..at], edit found) }
}
