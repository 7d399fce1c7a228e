import sim
import ./avoiding
import ./model
import ./numbering { Numbering }
import ./search { Search }
import ./state { Landings }
import ./sync_model { Toss }

fn link(from: Str, to: Str, height: Throw) -> Text {
  (first, second) = (Pattern.parse(from), Pattern.parse(to))
  found = shortest(first, second, Limits { balls: Throw(first.balls()), height })
  found?.text(first, second) else "none"
}

test "the transitions that jugglers know" {
  expect link("3", "51", 5) == "3 [4] 51"
  expect link("51", "3", 5) == "51 [2] 3"
  expect link("4", "71", 7) == "4 [56] 71"
  expect link("3", "153", 5) == "3 [] 531"
  expect link("0", "0", 0) == "0 [] 0"
}

// Returns the size of the transition, after checking with the model that it can be juggled.
fn checked_size(from: Str, to: Str, limits: Limits) -> Int? {
  (first, second) = (Pattern.parse(from), Pattern.parse(to))
  found = try shortest(first, second, limits)
  before = model.rotations(model.read(from))[found.leaves_at]
  after = model.rotations(model.read(to))[found.joins_at]
  expect model.joins(before, found.throws.map(throw => Int(throw)), after, limits.height)
  expect found.throws.all(throw => avoiding.throws_left(limits.avoided, limits.height).has(throw))
  found.throws.size
}

fn small_patterns(balls: Int, height: Int) -> List<Text> {
  [1, 2, 3].flat_map(period => model.patterns(balls, period, model.up_to(height)))
}

test "it's as short as the shortest of all sequences" {
  (balls, height) = each((1, 3), (2, 4), (2, 6), (3, 5), (3, 6), (4, 6))
  limits = Limits { balls: Throw(balls), height: Throw(height) }
  patterns = small_patterns(balls, height)
  for from in patterns {
    for to in patterns {
      expect model.transition_size(
        model.read(from),
        model.read(to),
        model.up_to(height),
        height,
        height,
      ) == checked_size(from, to, limits)
    }
  }
}

// With 2 balls up to a height of 4 there are 6 states, so no shortest way has more than 5 throws.
test "with throws to avoid, it's still the shortest, or else there's none" {
  avoided = u64(each(1..32))
  choices = avoiding.throws_left(avoided, 4)
  patterns = small_patterns(2, 4)
  for from in patterns {
    for to in patterns {
      expect checked_size(from, to, Limits { balls: 2, height: 4, avoided })
        == model.transition_size(model.read(from), model.read(to), choices, 4, 5)
    }
  }
}

test "every two states are bridged, in as few beats as a full search takes" {
  height = each(0..9)
  for balls in 0..=height {
    limits = Limits { balls: Throw(balls), height: Throw(height) }
    numbering = Numbering.new(limits.balls, limits.height)
    states = List.filled_by(numbering.size, number => numbering.state_at(number))
    for start in states {
      var search = Search.new(limits, [start])
      while search.newest_count() > 0 { search.advance() }
      for goal in states {
        throws = bridge(smallest_gap([start], [goal], :usual), limits.height)
        expect start.after_all(throws) == goal and throws.all(throw => throw <= height)
        expect throws.size == search.way_to(goal).1.size
      }
    }
  }
}

test "states of the greatest height are bridged" (landings: Landings, turn: u8) {
  // Turning the bits around gives another state with as many balls.
  shift = Int(turn) % max_throw
  goal = State {
    landings: (landings >> shift) | ((landings <<% (max_throw - shift)) % (1 << max_throw)),
  }

  start = State { landings }
  expect start.after_all(bridge(smallest_gap([start], [goal], :usual), max_throw)) == goal
}

test "a graph of billions of states needs no search" {
  expect checked_size("h", "x1", Limits { balls: 17, height: 35 }) == 15
}

test "graphs of over a hundred million states are searched" {
  limits = Limits { balls: 12, height: 32, avoided: avoiding.these("0 2 d") }
  (fountain, shower) = (Pattern.parse("c"), Pattern.parse("n1"))
  expect shortest(fountain, shower, limits)?.text(fountain, shower) == "c [fcfghijklm] n1"
  expect shortest(shower, fountain, limits)?.text(shower, fountain) == "n1 [41456789ab] c"

  // An even throw stays in its hand, and these two share the balls between the hands differently.
  odd_throws = avoiding.these("1 3 5 7 9 b d f h j l n p r t v")
  expect checked_size("b", "l1", Limits { balls: 11, height: 32, avoided: odd_throws }) is none
}

// Returns the size of the transition, after checking with the model that what it prints can be
// juggled.
fn checked_pairs(from: [Toss], to: [Toss], height: Int, avoided: [Toss]) -> Int? {
  first = Pattern.parse(sync_model.written(from))
  second = Pattern.parse(sync_model.written(to))
  limits = Limits {
    balls: Throw(first.balls()),
    height: Throw(height),
    avoided: avoiding.set_of(avoided),
    timing: :synchronous,
  }

  found = try shortest(first, second, limits)
  parts =
    found.text(first, second).split(' ').map(part => sync_model.read(part.trim_chars(brackets)))
  expect sync_model.rotations(from).has(parts[0]) and sync_model.rotations(to).has(parts[2])
  expect sync_model.joins(parts[0], parts[1], parts[2])
  expect parts[1].all(toss => sync_model.up_to(height).has(toss) and not avoided.has(toss))
  parts[1].size
}

const brackets = ascii_set("[]")

fn small_pairs(balls: Int, height: Int) -> List<List<Toss>> {
  [2, 4].flat_map(period => sync_model.readings(balls, period, sync_model.up_to(height)))
}

test "a transition of pairs is as short as the shortest of all sequences" (_run: u16) {
  (balls, height) = sim.one_of([(1, 4), (1, 6), (2, 4), (2, 6), (3, 4), (3, 6), (4, 6), (5, 6)])
  patterns = small_pairs(balls, height)
  for _ in 0..8 {
    (from, to) = (sim.one_of(patterns), sim.one_of(patterns))
    size = checked_pairs(from, to, height, []) else panic("there's always a way")
    expect sync_model.transition_size(from, to, sync_model.up_to(height), size - 2) is none
  }
}

// With 1 or 3 balls up to a height of 4 there are 4 states, so no shortest way has over 3 pairs.
test "with throws to avoid, a transition of pairs is still the shortest, or else there's none" {
  mask = each(1..32)
  all = sync_model.up_to(4)
  avoided = model.up_to(4).filter(index => (mask >> index) & 1 == 1).map(index => all[index])
  choices = all.filter(toss => not avoided.has(toss))
  for balls in [1, 3] {
    patterns = sync_model.readings(balls, 2, all)
    for from in patterns {
      for to in patterns {
        expect checked_pairs(from, to, 4, avoided)
          == sync_model.transition_size(from, to, choices, 6)
      }
    }
  }
}

test "every two states are as many pairs apart as a full search takes" {
  height = each(0, 2, 4, 6, 8)
  for balls in 0..=height {
    limits = Limits { balls: Throw(balls), height: Throw(height), timing: :synchronous }
    numbering = Numbering.new(limits.balls, limits.height)
    states = List.filled_by(numbering.size, number => numbering.state_at(number))
    for start in states {
      var search = Search.new(limits, [start])
      while search.newest_count() > 0 { search.advance() }
      for goal in states {
        (_, throws) = shortest_way([start], [goal], limits) else panic("there's always a way")
        expect start.after_all(throws) == goal and throws.size == search.way_to(goal).1.size
      }
    }
  }
}

test "graphs of billions of states are searched by pairs" {
  (fountain, shower) = (sync_model.read("(i,g)"), sync_model.read("(wx,2x)"))
  expect checked_pairs(fountain, shower, 34, []) == 16
  expect checked_pairs(fountain, shower, 34, [(18, true), (20, false)]) == 16

  // With no crossing throws, no ball can change hands.
  expect checked_pairs(fountain, shower, 34, sync_model.up_to(34).filter(toss => toss.1)) is none
}
