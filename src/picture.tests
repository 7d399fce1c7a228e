import ./motion { any_juggler }
import ./routine { routine_of }

fn drawn(juggler: Juggler, size: (Int, Int)) -> Text {
  var frame = tui.Frame.new(size)
  draw(edit frame, juggler, 0.5)
  frame.text()
}

test "every ball stays in the picture" {
  var juggler = any_juggler()
  (columns, rows) = each((80, 20), (30, 8), (20, 60), (250, 70))
  stage = Stage.new(columns, rows, peak(juggler.routine.pattern.height()))
  for beat in 0..juggler.routine.pattern.period() {
    for ball in juggler.balls {
      for step in 0..8 {
        (x, y) = stage.place(ball.position(F64(beat) + F64(step) / 8.0, stage.squash))
        expect stage.ball_radius <= x <= F64(2 * columns) - stage.ball_radius
        expect stage.ball_radius <= y <= F64(4 * rows) - stage.ball_radius
      }
    }

    juggler.play_beat()
  }
}

test "the schedule shows the throws to come, and a landing for each ball" {
  var juggler = Juggler.new(routine_of(["3", "51"]))
  for _ in 0..18 { juggler.play_beat() }
  lines = drawn(juggler, (24, 12)).lines().map(line => "{line.trim_end()}")
  expect lines[0] == " 3 balls  into 51"
  expect lines[10] == " throws    4 5 1 5 1 5"
  expect lines[11] == " landings    ● ● · ● ·"
}

test "the schedule shows the pairs to come, and each hand's landings, for both beats of a pair" {
  var juggler = Juggler.new(routine_of(["(4x,2x)", "(2x,4x)"]))
  for _ in 0..each(18, 19) { juggler.play_beat() }
  lines = drawn(juggler, (42, 12)).lines().map(line => "{line.trim_end()}")
  expect lines[0] == " 3 balls  into (2x,4x)"
  expect lines[10] == " throws    (2,4x)(2x,4x)(2x,4x)(2x,4x)"
  expect lines[11] == " landings        (● ,● )(● ,· )"
}

test "a tiny window is no trouble" {
  expect drawn(
    Juggler.new(routine_of([each("0", "531", "(4,2x)*")])),
    (each(0..4), each(0..6)),
  ) succeeds
}
