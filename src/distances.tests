import sim
import ./numbering { Numbering }
import ./state { ThrowSet, any_throw }

// With no room for sets, this is the search that goes a state at a time.
fn layers(limits: Limits, origin: State, room: Size) -> List<Layer> {
  var all = List<Layer>()
  each_layer(limits, origin, room, layer => all.push(layer))
  all
}

const ample_room = 1 << 24

test "the layers are the same, whenever the sets run out of room" (
  size: u8,
  count: u8,
  avoided: u16,
  pick: u16,
  room: u8,
) {
  height = size % 13
  limits = Limits { balls: count % (height + 1), height, avoided }
  numbering = Numbering.new(limits.balls, height)
  origin = numbering.state_at(pick % numbering.size)
  expected = layers(limits, origin, 0)
  expect layers(limits, origin, ample_room) == expected
  expect layers(limits, origin, 4 * Int(room)) == expected
}

test "the layers are the same at the greatest height" {
  balls = Throw(each(0, 1, 2, 33, 35))
  avoided: ThrowSet = each(0, 0b111, 0x5_5555_5554, any_throw ^ 0xc_0000_0001)
  limits = Limits { balls, height: 35, avoided }
  expect layers(limits, State.ground(balls), ample_room) == layers(limits, State.ground(balls), 0)
}

test "the largest graph is searched in a little room" {
  limits = Limits { balls: 17, height: 35 }
  var total = 0
  each_layer_by_sets(limits, State.ground(17), 4096, layer => { total += layer.count })
  expect total == 4_537_567_650 and limits.state_count() == total
}

fn any_states(numbering: Numbering) -> List<State> {
  List.filled_by(1 + Sim.below(3), _ => numbering.state_at(Sim.below(numbering.size)))
}

test "sets give the very way that the search by states does" (size: u8, room: u8) {
  height = Throw(sim.one_of([Int(size % 13), 35]))
  balls = Throw(if height == 35 { sim.one_of([1, 2, 34]) } else { Sim.below(height + 1) })
  numbering = Numbering.new(balls, height)
  for _ in 0..4 {
    limits = Limits { balls, height, avoided: u64(Sim.below(2 << Int(height))) }
    (starts, goals) = (any_states(numbering), any_states(numbering))
    expected = way_by_states(limits, starts, goals)
    expect way_by_sets(limits, starts, goals, ample_room) == expected
    expect shortest_way(limits, starts, goals, room) == expected
  }
}
