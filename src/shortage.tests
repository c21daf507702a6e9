// These let src/matching.tests compare searches with and without the shortcut.
pub fn with_patience(patience: Int) -> Shortages { Shortages { patience } }

pub fn count_known(shortages: Shortages) -> Int { shortages.known.size }
