fn listed(throws: ThrowSet) -> List<Throw> {
  var list = List<Throw>()
  each_throw(throws, throw => list.push(throw))
  list
}

test "a caught ball can go to any free beat" {
  allowed = Limits { balls: 3, height: 5 }.allowed()
  expect listed(State.ground(3).throws() & allowed) == [3, 4, 5]
  expect listed(State { landings: 0b1011 }.throws() & allowed) == [2, 4, 5]
  expect listed(State.ground(max_throw).throws()) == [max_throw]
}

test "an empty hand can only wait" {
  expect listed(State { landings: 0b110 }.throws()) == [0]
  expect State { landings: 0b110 }.after(0) == State.ground(2)
}

test "531 comes back to the ground state" {
  expect State.ground(3).after_all([5]) == State { landings: 0b10011 }
  expect State.ground(3).after_all([5, 3, 1]) == State.ground(3)
}

test "a collision, a dropped ball and a throw from an empty hand are refused" {
  expect State.ground(3).after_all([4, 3]) is none
  expect State.ground(3).after_all([0]) is none
  expect State.ground(1).after_all([3, 1]) is none
}
