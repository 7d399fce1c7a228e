import ./routine { routine_of }

pub fn any_juggler() -> Juggler {
  tricks: List<Str> = each(
    ["0"],
    ["3"],
    ["441", "51", "450", "423"],
    ["97531", "91"],
    ["z", "z"],
    ["1", "z" + "0".repeat(34)],
  )
  Juggler.new(routine_of(tricks))
}

test "the balls land just where the state says, round after round" {
  var juggler = any_juggler()
  whole = juggler.routine.pattern
  var state = whole.start
  for beat in 0..3 * whole.period() {
    state = state.after(juggler.routine.throw_at(beat))
    expect juggler.balls.size == whole.balls()
    for ahead in 0..max_throw {
      landing = juggler.balls.count(ball => ball.lands_on() == beat + 1 + ahead)
      expect landing == Int(state.lands_on(ahead))
    }

    juggler.play_beat()
  }
}

test "no ball jumps, whether it's thrown, caught or held" {
  var juggler = any_juggler()
  squash = 1.0 / max(peak(juggler.routine.pattern.height()), 1.0)
  var before = juggler.balls.map(ball => ball.position(0.0, squash))
  for beat in 0..juggler.routine.pattern.period() {
    for step in 0..50 {
      now = juggler.balls.map(ball => ball.position(F64(beat) + F64(step) / 50.0, squash))
      for index, point in now {
        expect (point.x - before[index].x).abs() < 0.1 and (point.y - before[index].y).abs() < 0.1
      }

      before = now
    }

    juggler.play_beat()
  }
}

test "odd throws cross, and even ones come back to the same hand" {
  throw = Throw(each(1..=max_throw))
  ball = Ball { thrown_on: 0, throw }
  expect ball.position(0.0, 1.0).x > 0.0
  expect (ball.position(F64(throw), 1.0).x > 0.0) == (throw % 2 == 0)
}
