part of ranking

spec fn are_distinct(entries: [Entry]) -> Bool {
  every place, entry in entries {
    every earlier in 0..place { entries[earlier].pattern != entry.pattern }
  }
}

spec fn are_best_first(entries: [Entry]) -> Bool {
  every place, entry in entries {
    every earlier in 0..place { entries[earlier].score >= entry.score }
  }
}

spec fn count_from(entries: [Entry], lowest: Int) -> Int {
  entries.count(entry => entry.score >= lowest)
}

spec fn has_or_outranks(entries: [Entry], limit: Int, pattern: Pattern) -> Bool {
  (any entry in entries { entry.pattern == pattern })
    or count_from(entries, worth(pattern)) >= limit
}

proof fn the_best_are_counted_first(entries: [Entry], limit: Int, lowest: Int) {
  require are_best_first(entries), count_from(entries, lowest) >= limit >= 1
  claim entries.size >= limit and entries[limit - 1].score >= lowest
}
