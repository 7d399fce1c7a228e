// Draws one moment of a routine: a title, the juggler, and the beats to come.
import math { tau }
import extra/tui
import ./dots { Dots, Pen }
import ./motion { Juggler, Point, hand_position, peak }
import ./pairs
import ./pattern { notation }
import ./state { Timing }

const ball_colors: List<u8> = [196, 220, 39, 46, 201, 208, 51, 141, 211, 154, 27, 180]
const dim = tui.Style { dim: true }
const body_pen = Pen { layer: :scenery, style: dim }

const title_rows = 1
const schedule_rows = 2

// `phase` is how much of the juggler's beat has passed, from 0 to 1.
pub fn draw(edit frame: tui.Frame, juggler: Juggler, phase: F64) {
  rows = max(frame.rows - title_rows - schedule_rows, 0)
  stage = Stage.new(frame.columns, rows, peak(juggler.routine.pattern.height()))
  time = F64(juggler.beat) + phase
  timing = juggler.routine.pattern.timing
  var dots = Dots.new(frame.columns, rows)
  draw_body(edit dots, stage, time, timing)
  draw_balls(edit dots, stage, juggler, time)
  dots.put_on(edit frame, title_rows)
  draw_title(edit frame, juggler)
  top = title_rows + rows
  frame.put(1, top, "throws", dim)
  frame.put(1, top + 1, "landings", dim)
  match timing {
    :usual => draw_schedule(edit frame, juggler, top)
    :synchronous => draw_pair_schedule(edit frame, juggler, top)
  }
}

// Where the juggler stands, in dots. `unit` is the size of 1 in a Point.
type Stage { middle: F64, hands: F64, unit: F64, ball_radius: F64, squash: F64 }

fn Stage.new(columns: Size, rows: Size, highest_peak: F64) -> Stage {
  (width, height) = (F64(2 * columns), F64(4 * rows))

  // The juggler shrinks to make room for high throws, but only so far.
  unit = min(height / (highest_peak + 1.1).clamp(3.2, 5.5), width / 3.6)
  ball_radius = max(0.13 * unit, 1.5)
  hands = height - 1.0 - 0.6 * unit
  headroom = (hands - ball_radius) / unit - 0.2
  Stage {
    middle: width / 2.0,
    hands,
    unit,
    ball_radius,
    squash: headroom / max(highest_peak, headroom),
  }
}

fn Stage.place(self, point: Point) -> (F64, F64) {
  (@middle + point.x * @unit, @hands - point.y * @unit)
}

fn draw_body(edit dots: Dots, stage: Stage, time: F64, timing: Timing) {
  dots.curve(2.0 * stage.unit, body_pen, done => {
    stage.place(Point { x: 0.24 * (tau * done).cos(), y: 1.22 + 0.3 * (tau * done).sin() })
  })

  for hand in 0..2 {
    center = hand_position(hand, time, timing)
    side = if center.x > 0.0 { 1.0 } else { -1.0 }
    shoulder = Point { x: side * 0.5, y: 0.75 }
    palm = Point { x: center.x, y: center.y - 0.2 }
    elbow = Point { x: side * 0.45 + 0.35 * palm.x, y: -0.05 + 0.2 * center.y }
    waist = Point { x: side * 0.28, y: -0.6 }
    for (from, to) in [
      (Point { x: 0.0, y: 0.82 }, shoulder),
      (shoulder, waist),
      (waist, Point { x: 0.0, y: waist.y }),
      (shoulder, elbow),
      (elbow, palm),
      (Point { ..palm, x: palm.x - 0.14 }, Point { ..palm, x: palm.x + 0.14 }),
    ] {
      dots.line(stage.place(from), stage.place(to), body_pen)
    }
  }
}

fn ball_style(index: Size) -> tui.Style {
  tui.Style { color: :numbered(ball_colors[index % ball_colors.size]) }
}

fn draw_balls(edit dots: Dots, stage: Stage, juggler: Juggler, time: F64) {
  for index, ball in juggler.balls {
    for step in 1..=6 {
      earlier = time - 0.08 * F64(step)
      if not ball.is_in_air(earlier) { continue }
      (x, y) = stage.place(ball.position(earlier, stage.squash))
      dots.plot(x, y, Pen { layer: :trail, style: ball_style(index) })
    }

    center = stage.place(ball.position(time, stage.squash))
    dots.disc(center, stage.ball_radius, Pen { layer: :ball, style: ball_style(index) })
  }
}

fn draw_title(edit frame: tui.Frame, juggler: Juggler) {
  stretch = juggler.routine.stretch_at(juggler.beat)
  frame.put(1, 0, "{juggler.balls.size.with_noun("ball", "balls")}  ", dim)
  frame.append(
    if stretch.is_transition { "into {stretch.trick}" } else { stretch.trick },
    beat_style(juggler, juggler.beat),
  )
}

fn beat_style(juggler: Juggler, beat: Int) -> tui.Style {
  if juggler.routine.stretch_at(beat).is_transition {
    tui.Style { color: :yellow, bold: true, underline: true }
  } else {
    tui.Style {}
  }
}

// The throws scroll by, and below them is the state: which ball lands on each of the next beats.
fn draw_schedule(edit frame: tui.Frame, juggler: Juggler, top: Int) {
  for ahead in 0..(frame.columns - 11) / 2 {
    (column, beat) = (11 + 2 * ahead, juggler.beat + ahead)
    style = tui.Style { ..beat_style(juggler, beat), reverse: ahead == 0 }
    frame.put(column, top, notation([juggler.routine.throw_at(beat)]), style)
    if 1 <= ahead <= juggler.routine.pattern.height() {
      draw_landing(edit frame, column, top + 1, juggler, beat)
    }
  }
}

// Each hand's landing is below its own throw, as in (●,·) below (4,2).
fn draw_pair_schedule(edit frame: tui.Frame, juggler: Juggler, top: Int) {
  now = Timing.synchronous.move_start(juggler.beat)
  var column = 11, beat = now
  loop {
    text = pairs.notation(juggler.routine.move_at(beat))
    if column + text.size > frame.columns { return }
    frame.put(column, top, text, tui.Style { ..beat_style(juggler, beat), reverse: beat == now })
    if now < beat <= now + juggler.routine.pattern.height() {
      comma = text.find(',') else panic("a pair has a comma")
      for at in [0, comma, text.size - 1] { frame.put(column + at, top + 1, text[at..at + 1], dim) }
      draw_landing(edit frame, column + 1, top + 1, juggler, beat)
      draw_landing(edit frame, column + comma + 1, top + 1, juggler, beat + 1)
    }

    (column, beat) = (column + text.size, beat + 2)
  }
}

fn draw_landing(edit frame: tui.Frame, column: Int, row: Int, juggler: Juggler, beat: Int) {
  if juggler.ball_landing_on(beat) is some(index) {
    frame.put(column, row, "●", ball_style(index))
  } else {
    frame.put(column, row, "·", dim)
  }
}
