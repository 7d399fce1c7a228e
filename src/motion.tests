import ./routine { routine_of }

pub fn any_juggler() -> Juggler {
  tricks: List<Str> = each(
    ["0"],
    ["3"],
    ["441", "51", "450", "423"],
    ["97531", "91"],
    ["z", "z"],
    ["1", "z" + "0".repeat(34)],
    ["(0,0)"],
    ["(2x,2x)", "(2,2)", "(4,0)"],
    ["(4,2x)*", "(4x,2x)", "(2x,4x)", "(6x,0)*"],
    ["(yx,yx)", "(y,y)"],
    ["(2x,0)*", "(yx,0)" + "(0,0)".repeat(16) + "*"],
  )
  Juggler.new(routine_of(tricks))
}

test "the balls land just where the state says, round after round" {
  var juggler = any_juggler()
  whole = juggler.routine.pattern
  var state = whole.start
  for beat in 0..3 * whole.period() {
    move = whole.timing.move_start(beat)
    if move == beat {
      state = state.after_all(juggler.routine.move_at(beat)) else panic("dropped")
    }

    next = move + whole.timing.move_size
    expect juggler.balls.size == whole.balls()
    for ahead in 0..max_throw {
      landing = juggler.balls.count(ball => ball.lands_on() == next + ahead)
      expect landing == Int(state.lands_on(ahead))
    }

    juggler.play_beat()
  }
}

test "no ball jumps, whether it's thrown, caught or held" {
  var juggler = any_juggler()
  squash = 1.0 / max(peak(juggler.routine.pattern.height()), 1.0)
  var before = juggler.balls.map(ball => ball.position(0.0, squash))
  for beat in 0..juggler.routine.pattern.period() {
    for step in 0..50 {
      now = juggler.balls.map(ball => ball.position(F64(beat) + F64(step) / 50.0, squash))
      for index, point in now {
        expect (point.x - before[index].x).abs() < 0.1 and (point.y - before[index].y).abs() < 0.1
      }

      before = now
    }

    juggler.play_beat()
  }
}

test "odd throws cross, and even ones come back to the same hand" {
  throw = Throw(each(1..=max_throw))
  ball = Ball { thrown_on: 0, throw }
  expect ball.position(0.0, 1.0).x > 0.0
  expect (ball.position(F64(throw), 1.0).x > 0.0) == (throw % 2 == 0)
}

test "both hands throw together, and each ball goes to the hand that its pair says" {
  (height, x) = (2 * each(1..=17), each("", "x"))
  symbols = "{pattern.notation([Throw(height)])}{x}"
  var juggler = Juggler.new(routine_of(["({symbols},{symbols})"]))
  for _ in 0..2 { juggler.play_beat() }
  thrown = juggler.balls.filter(ball => ball.thrown_on >= 2).sorted_by(ball => ball.thrown_on)
  expect thrown.size == 2
  for hand, ball in thrown {
    expect (ball.position(2.0, 1.0).x < 0.0) == (hand == 0)
    expect (ball.position(F64(2 + height), 1.0).x < 0.0) == ((hand == 0) == (x == ""))
    expect not ball.is_in_air(1.99) and not ball.is_in_air(F64(1 + height))
    is_held = symbols == "2"
    expect ball.is_in_air(2.0) != is_held and ball.is_in_air(F64(height) + 0.99) != is_held
  }
}
