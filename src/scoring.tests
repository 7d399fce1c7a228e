import ./avoiding
import ./plain
import ./state { Limits }

test "the score is the plain one, and no pattern is given up on too soon" (_run: u16) {
  (query, longest) = plain.any_search()
  for found in plain.patterns(query, 1, longest) {
    expect score(found) == plain.score(found)
    target = Target {
      balls: query.limits.balls,
      period: found.period(),
      allowed: query.limits.allowed(),
      lowest_score: score(found),
    }

    var tally = Tally {}
    for beat, throw in found.throws {
      expect tally.may_meet(target, found.period() - beat)
      tally = tally.plus(throw)
    }

    expect tally.may_meet(target, 0)
    expect not tally.may_meet(Target { ..target, lowest_score: score(found) + 1 }, 0)
  }
}

test "a period's best score is known before any throw is tried" {
  target = Target { balls: 5, period: 11, allowed: 0xfff, lowest_score: 36 }
  expect Tally {}.may_meet(target, 11)
  expect not Tally {}.may_meet(Target { ..target, lowest_score: 37 }, 11)
}

// Returns the best score of any throws that average the balls. Their order doesn't matter, since
// Hall showed that some order of such throws can always be juggled.
fn best_score(limits: Limits, period: Size) -> Int? {
  total = Int(limits.balls) * period
  var best: Int? = none

  // For a number of throws and their sum: the most that their heights and rests can be worth.
  var worth = Map.of_pairs([((0, 0), 0)])
  for throw in 0..=Int(limits.height) {
    if has(limits.avoided, throw) { continue }
    for (count, sum), so_far in copy worth {
      for times in 1..=period - count {
        key = (count + times, sum + times * throw)
        if key.1 > total { break }
        more = so_far + if throw is 0 | 2 { -6 * times } else { 10 }
        worth[key] = max(more, worth.get(key) else more)
        if key == (period, total) {
          ending_here = more - 4 * period - 2 * (throw - limits.balls)
          best = max(ending_here, best else ending_here)
        }
      }
    }
  }

  best
}

// If a higher score seemed possible, the search would try every order of the throws to find it.
// That costs nothing below period 3, where the bound may be a little high.
test "the bound is the best score that the throws can add up to, with or without rests" {
  (balls, avoided) = (each(3..7), avoiding.these(each("", "0", "2", "0 2")))
  for height in [balls + 2, 2 * balls - 1, 2 * balls + 2] {
    limits = Limits { balls: Throw(balls), height: Throw(height), avoided }
    for period in 3..=14 {
      lowest_score = best_score(limits, period) else panic("the plain pattern has a score")
      target = Target { balls: limits.balls, period, allowed: limits.allowed(), lowest_score }
      expect Tally {}.may_meet(target, period)
      expect not Tally {}.may_meet(Target { ..target, lowest_score: lowest_score + 1 }, period)
    }
  }
}
