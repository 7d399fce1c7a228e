import sim
import ./avoiding
import ./numbering { Numbering }
import ./pairs
import ./pattern { Pattern }
import ./state { Timing }
import ./state_sets { OutOfRoom }

// With no room for sets, this is the search that goes a state at a time.
fn layers(limits: Limits, origin: State, room: Size) -> List<Layer> {
  var all = List<Layer>()
  each_layer(limits, origin, room, layer => all.push(layer))
  all
}

const ample_room = 1 << 24

test "the layers are the same, whenever the sets run out of room" (
  size: u8,
  count: u8,
  avoided: u16,
  pick: u16,
  room: u8,
) {
  height = size % 13
  limits = Limits { balls: count % (height + 1), height, avoided }
  numbering = Numbering.new(limits.balls, height)
  origin = numbering.state_at(pick % numbering.size)
  expected = layers(limits, origin, 0)
  expect layers(limits, origin, ample_room) == expected
  expect layers(limits, origin, 4 * Int(room)) == expected
}

test "the layers are the same at the greatest height" {
  balls = Throw(each(0, 1, 2, 33, 35))
  even_throws = avoiding.these("2 4 6 8 a c e g i k m o q s u w y")
  avoided = each(0, avoiding.these("0 1 2"), even_throws, avoiding.all_but("0 y z"))
  limits = Limits { balls, height: 35, avoided }
  expect layers(limits, State.ground(balls), ample_room) == layers(limits, State.ground(balls), 0)
}

test "the largest graph is searched in a little room" {
  limits = Limits { balls: 17, height: 35 }
  var total = 0
  each_layer_by_sets(limits, State.ground(17), 4096, layer => { total += layer.count })
  expect total == 4_537_567_650 and limits.state_count() == total
}

fn any_states(numbering: Numbering) -> List<State> {
  List.filled_by(1 + Sim.below(3), _ => numbering.state_at(Sim.below(numbering.size)))
}

test "sets give the very way that the search by states does, in either timing" (
  size: u8,
  room: u8,
) {
  for (timing, small, greatest) in [
    (Timing.usual, size % 13, 35),
    (Timing.synchronous, size % 6 * 2, 34),
  ] {
    height = sim.one_of([Int(small), greatest])
    balls = if height == greatest { sim.one_of([1, 2, height - 1]) } else { Sim.below(height + 1) }
    numbering = Numbering.new(Throw(balls), Throw(height))
    for _ in 0..4 {
      avoided = avoiding.any_set(height, timing)
      limits = Limits { balls: Throw(balls), height: Throw(height), avoided, timing }
      expect_the_same_way(limits, any_states(numbering), any_states(numbering), room)
    }
  }
}

fn expect_the_same_way(limits: Limits, starts: [State], goals: [State], room: Size) {
  expected = way_by_states(limits, starts, goals)
  expect way_by_sets(limits, starts, goals, ample_room) == expected
  expect shortest_way(limits, starts, goals, room) == expected

  (start, throws) = expected else return
  expect goals.any(goal => start.after_all(throws) == goal)
  if limits.timing is :synchronous {
    expect pairs.are_pairs(throws)
    expect pairs.names_of(throws)
      .all(name => name <= limits.height + 1 and not has(limits.avoided, name))
  }
}

// Three throws are too few for the sets of these 10 million states.
const scattered = Limits { balls: 13, height: 26, avoided: avoiding.all_but("0 g p") }

// Memory that's freed again counts too, so the most that's held at one time is no more than this.
test "sets that fill their room have taken less than a byte for each state" {
  bytes = sim.bytes_allocated(() => {
    expect each_layer_by_sets(
      scattered,
      State.ground(13),
      room_for(scattered),
      _ => {},
    ) fails OutOfRoom {}
  })

  expect bytes < scattered.state_count()
}

test "the sets of the largest graph's 4.5 billion states take less than a megabyte" {
  limits = Limits { balls: 17, height: 35, avoided: avoiding.these("i") }
  (ground, shower) = (State.ground(17), Pattern.parse("x1").start)
  bytes = sim.bytes_allocated(() => {
    each_layer_by_sets(limits, ground, room_for(limits), _ => {})
    expect way_by_sets(limits, [ground], [shower], room_for(limits)) is not none
  })

  expect bytes < 1 << 20
}

test "a search of a million states, one by one, takes 1.25 bytes for each and little more" {
  limits = Limits { balls: 11, height: 23, avoided: avoiding.all_but("0 e m") }
  bytes = sim.bytes_allocated(() => {
    // No throw is high enough to reach this goal, so the search goes as far as it can.
    expect way_by_states(limits, [State.ground(11)], [State { landings: 0x7f_f000 }]) is none
  })

  expect bytes < limits.state_count() * 5 / 4 + 100_000
}

test "a search of a million states by pairs takes 2.25 bytes for each and little more" {
  limits = Limits {
    balls: 9,
    height: 24,
    avoided: avoiding.all_but("0 8x e"),
    timing: :synchronous,
  }

  bytes = sim.bytes_allocated(() => {
    expect way_by_states(limits, [State.ground(9)], [State { landings: 0xff_8000 }]) is none
  })

  expect bytes < limits.state_count() * 9 / 4 + 100_000
}
