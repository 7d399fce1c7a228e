import sim
import ./avoiding
import ./state { Limits }

test "the best are the first of the whole list, at periods too long for the model" (_run: u16) {
  (balls, height, longest) =
    sim.one_of([(1, 8, 16), (2, 6, 10), (3, 4, 16), (3, 8, 8), (5, 6, 10), (7, 12, 6)])
  a_few = avoiding.any_set(height, :synchronous) & avoiding.any_set(height, :synchronous)
  avoided = sim.one_of([0, avoiding.these("0 2"), a_few])
  limits = Limits { balls: Throw(balls), height: Throw(height), avoided, timing: :synchronous }
  query = Query { limits, only_prime: Sim.below(3) == 0 }
  shortest = 1 + Sim.below(longest)
  var all = List<Pattern>()
  each_ranked(query, shortest, longest, found => all.push(found))
  for limit in [1, 2 + Sim.below(10), 1 + Sim.below(all.size + 2)] {
    expect best(query, shortest, longest, limit) == all.first_items(limit)
  }
}

test "the search for the best stops at a period that's too long to score well" {
  query = Query { limits: Limits { balls: 5, height: 10, timing: :synchronous } }
  expect best(query, 1, 1 << 56, 3) == best(query, 1, 12, 3)
}
