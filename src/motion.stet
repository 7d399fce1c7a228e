// Follows each ball through a routine, and says where it is between the beats.
//
// Time is counted in beats. A point's x is its distance to the right of the juggler's middle, and
// its y is its height above the hands. The juggler is about 2 tall from the waist up.
import math { pi }
import ./pattern
import ./routine { Routine }
import ./state { Throw, Timing, max_throw }

pub data Point { x: F64, y: F64 }

// A ball's latest throw. Its beats are a state's, so a pair's right hand has the second of them,
// though it throws at the time of the first.
pub data Ball { thrown_on: Int, throw: Throw, timing: Timing = :usual }

// `beat` is the beat that was played last. A ball keeps its place in the list.
pub type Juggler {
  pub readonly routine: Routine,
  pub readonly beat: Int,
  pub readonly balls: List<Ball>,
}

// Starts on beat 0, with the balls where they'd be if the routine had been going on already.
pub fn Juggler.new(take routine: Routine) -> Juggler {
  latest = routine.pattern.timing.move_size - 1
  throws = List.filled_by(max_throw, ago => Ball.of(routine, latest - ago))
  Juggler { routine, beat: 0, balls: throws.filter(ball => ball.lands_on() > latest) }
}

fn Ball.of(routine: Routine, beat: Int) -> Ball {
  Ball { thrown_on: beat, throw: routine.throw_at(beat), timing: routine.pattern.timing }
}

pub fn Juggler.play_beat(edit self) {
  claim @balls.size == old @balls.size

  @beat += 1
  timing = @routine.pattern.timing
  if timing.move_start(@beat) != @beat { return }
  for beat in @beat..@beat + timing.move_size {
    thrown = Ball.of(@routine, beat)
    if thrown.throw == 0 { continue }
    caught = @ball_landing_on(beat) else panic("a routine never throws from an empty hand")
    @balls[caught] = thrown
  }
}

pub fn Juggler.ball_landing_on(self, beat: Int) -> Int? {
  @balls.find_where(ball => ball.lands_on() == beat)
}

pub fn Ball.lands_on(self) -> Int { @thrown_on + @throw }

// Where the hand that plays the given beat is. It throws from the inside, swings up and out to
// catch a beat later, and scoops the ball back in.
pub fn hand_position(beat: Int, time: F64, timing: Timing) -> Point {
  angle = pi * (time - F64(timing.move_start(beat)))

  // A usual pattern begins on the right, and a pair on the left.
  side = if (beat.floor_mod(2) == 0) == (timing is :usual) { 1.0 } else { -1.0 }
  Point { x: side * (0.95 - 0.5 * angle.cos()), y: 0.2 * angle.sin() }
}

// A ball is caught a beat before it's thrown again. There isn't time for that with a 1, and a 2
// never leaves its hand.
fn airtime(throw: Throw) -> F64 {
  match throw {
    0 | 2 => 0.0
    1 => 0.5
    else => F64(throw - 1)
  }
}

// A 2x isn't held, since it has to change hands.
fn Ball.airtime(self) -> F64 {
  height = pattern.height_of(@throw, @thrown_on.floor_mod(2), @timing)
  if height == 2 and @throw != 2 { 1.0 } else { airtime(height) }
}

fn Ball.thrown_at(self) -> F64 { F64(@timing.move_start(@thrown_on)) }

// How high a throw goes if there's room. Real heights grow with the square of the airtime, which
// would leave a 3 too low to see on a screen that also has to fit a 9.
pub fn peak(throw: Throw) -> F64 { peak_after(airtime(throw)) }

fn peak_after(beats_in_air: F64) -> F64 { 0.8 * beats_in_air.pow(1.3) }

pub fn Ball.is_in_air(self, time: F64) -> Bool { 0.0 <= time - @thrown_at() < @airtime() }

// `squash` scales the heights of the throws, so that the highest one fits.
pub fn Ball.position(self, time: F64, squash: F64) -> Point {
  if not @is_in_air(time) { return hand_position(@lands_on(), time, @timing) }

  from = hand_position(@thrown_on, @thrown_at(), @timing)
  to = hand_position(@lands_on(), @thrown_at() + @airtime(), @timing)
  done = (time - @thrown_at()) / @airtime()
  rise = 4.0 * done * (1.0 - done) * peak_after(@airtime()) * squash
  Point { x: from.x + done * (to.x - from.x), y: from.y + done * (to.y - from.y) + rise }
}
