import sim
import ./avoiding
import ./sync_model { Toss }

fn name_of(toss: Toss) -> Name { Name(toss.0 + Int(toss.1)) }

// Calls visit with every way to add `count` of the choices to the throws, in no order.
fn each_finish(tosses: [Toss], count: Int, choices: [Toss], visit: fn([Toss])) {
  if count == 0 { return visit(tosses) }
  for index, toss in choices {
    each_finish(tosses + [toss], count - 1, choices[index..], visit)
  }
}

test "the bound is just the best score of any throws that add up" (_run: u16) {
  height = 2 * (1 + Sim.below(17))
  all = sync_model.up_to(height)
  choices = Set.of(List.filled_by(1 + Sim.below(7), _ => sim.one_of(all))).keys()
  period = 2 * (1 + Sim.below(5))
  begun = List.filled_by(Sim.below(period + 1), _ => sim.one_of(choices))
  var tally = Tally {}
  for toss in begun { tally = tally.plus(name_of(toss)) }

  var best = List<Int?>.filled(height + 1, none)
  each_finish(begun, period - begun.size, choices, tosses => {
    sum = tosses.sum(toss => toss.0)
    if sum % period == 0 and tosses.count(toss => toss.1) % 2 == 0 {
      points = sync_model.score_with(tosses, sum / period)
      best[sum / period] = max(points, best[sum / period] else points)
    }
  })

  for balls, points in best {
    target = Target { balls: Throw(balls), period, allowed: avoiding.set_of(choices) }

    meets = tally.may_meet(target, period - begun.size, points else target.worst_score())
    expect meets == (points is not none)
    if points is some(most) {
      expect tally.may_meet(target, period - begun.size)
      expect not tally.may_meet(target, period - begun.size, most + 1)
      expect target.worst_score() <= most <= target.perfect_score()
    }
  }
}

test "evenly spaced throws are seen not to add up, however long the period" {
  (balls, throws) = each((3, "0 4 4x 8"), (3, "2 6 ax e"), (5, "4x 6 8x a"), (3, "2x 8"))
  allowed = avoiding.these(throws)
  expect not Tally {}.may_meet(Target { balls: Throw(balls), period: 1006, allowed }, 1006)
  expect Tally {}.may_meet(Target { balls: Throw(balls), period: 1008, allowed }, 1008)
}
