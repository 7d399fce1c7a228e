import sim
import ./avoiding
import ./numbering { Numbering }
import ./sync_model

// Counts the sequences of that many pairs that lead from a state back to itself.
fn closed_walks(limits: Limits, pair_count: Int) -> Int {
  numbering = Numbering.new(limits.balls, limits.height)
  allowed = sync_model.up_to(limits.height).filter(toss => not avoiding.has(limits.avoided, toss))
  var next = List.filled(numbering.size, List<Int>())
  sync_model.each_sequence(2, allowed, tosses => {
    throws = pairs.read(sync_model.written(tosses))
    for number in 0..numbering.size {
      if numbering.state_at(number).after_all(throws) is some(state) {
        next[number].push(numbering.number_of(state))
      }
    }
  })

  var total = 0
  for start in 0..numbering.size {
    var ways = List.filled_by(numbering.size, number => Int(number == start))
    for _ in 0..pair_count {
      var later = List.filled(numbering.size, 0)
      for number, count in ways {
        for to in next[number] { later[to] += count }
      }

      ways = later
    }

    total += ways[start]
  }

  total
}

// Every closed walk is a reading of just one pattern, which may have to be repeated to fill it.
test "at long periods, the patterns account for every closed walk in the state graph" (_run: u16) {
  height = 2 * (1 + Sim.below(4))
  drawn = avoiding.any_set(height, :synchronous)
  avoided = sim.one_of([0, u64(1) << Sim.below(height + 2), drawn, drawn])
  limits = Limits {
    balls: Throw(1 + Sim.below(height)),
    height: Throw(height),
    avoided,
    timing: :synchronous,
  }

  var pair_count = 1
  while pair_count < 14 and closed_walks(limits, pair_count + 1) < 10_000 { pair_count += 1 }

  var readings = 0
  for size in 1..=pair_count {
    if pair_count % size != 0 { continue }
    var found = List<List<sync_model.Toss>>()
    each_pattern(Query { limits }, 2 * size, one => found.push(sync_model.read(one.text())))
    expect found == Set.of(found).keys().sorted().reversed()
    for tosses in found {
      expect tosses == sync_model.listed_reading(tosses) and not sync_model.is_repeat(tosses)
      readings += Set.of(sync_model.all_readings(tosses)).size
    }
  }

  expect readings == closed_walks(limits, pair_count)
}

// Each of these has a great many paths that lead nowhere, through only a few states.
test "a dead end isn't searched again" {
  (balls, height, throws, lowest_score) =
    each((4, 10, "2 a ax", -10_000), (2, 10, "0 2 4 4x 6 6x 8 8x a ax", -670))
  avoided = avoiding.all_but(throws)
  limits = Limits { balls: Throw(balls), height: Throw(height), avoided, timing: :synchronous }
  var walk = Walk.new(Query { limits }, 100)
  for _ in 0..3 { expect walk.next(lowest_score) is not none }
}
