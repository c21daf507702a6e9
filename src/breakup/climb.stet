// Improves a choice one move at a time, when there are too many machines to try every combination.
part of breakup

// Makes any move that leads to a better choice, until none does.
fn Search.climb(self, edit found: Findings) {
  claim if @allows_all(old found) { @allows_all(found) }

  loop {
    var has_moved = false
    for group in @moves(found.best().broken_up) {
      current = found.best().broken_up
      is_chosen = group.all(donor => current.has(donor))
      moved = @candidates.filter(donor => {
        if group.has(donor) { not is_chosen } else { current.has(donor) }
      })

      if @try_move(moved, edit found) { has_moved = true }
    }

    if not has_moved { return }
  }
}

// The groups of donors to try adding or removing: each one, and those that a job is waiting for.
fn Search.moves(self, broken_up: [Int]) -> List<List<Int>> {
  var groups = @candidates.map(donor => List.filled(1, donor))
  for donors in waiting.wanted_donors(@queue, kept_whole(@donors, broken_up)) {
    groups.push_unique(donors)
  }

  groups
}

// A move can make other machines needless, so it's judged after sparing those, dearest first. That
// turns adding a machine into a swap, and removing one into removing the others that its jobs used.
fn Search.try_move(self, broken_up: [Int], edit found: Findings) -> Bool {
  claim if @allows_all(old found) { @allows_all(found) }

  var choice = @evaluate(broken_up) else return false

  // The new machines are tried last, or the move would often just be undone.
  for donor in broken_up.reversed().sorted_by(donor => not found.best().broken_up.has(donor)) {
    fewer = @evaluate(without(choice.broken_up, donor)) else continue
    if fewer.beats(choice) { choice = fewer }
  }

  @offer(choice, edit found)
}
