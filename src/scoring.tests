import ./plain

test "the score is the plain one, and no pattern is given up on too soon" (_run: u16) {
  (query, longest) = plain.any_search()
  for found in plain.patterns(query, 1, longest) {
    expect score(found) == plain.score(found)
    target = Target {
      balls: query.limits.balls,
      period: found.period(),
      allowed: query.limits.allowed(),
      lowest_score: score(found),
    }

    var tally = Tally {}
    for beat, throw in found.throws {
      expect tally.may_meet(target, found.period() - beat)
      tally = tally.plus(throw)
    }

    expect tally.may_meet(target, 0)
    expect not tally.may_meet(Target { ..target, lowest_score: score(found) + 1 }, 0)
  }
}

test "a period's best score is known before any throw is tried" {
  target = Target { balls: 5, period: 11, allowed: 0xfff, lowest_score: 36 }
  expect Tally {}.may_meet(target, 11)
  expect not Tally {}.may_meet(Target { ..target, lowest_score: 37 }, 11)
}
