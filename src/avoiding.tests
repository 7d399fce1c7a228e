// Turns a test's choice of throws into an --avoid, or into the set that Limits has. It goes by the
// models, and not by the program's own way of reading --avoid.
import sim
import ./model
import ./state { ThrowSet, Timing, any_throw }
import ./sync_model { Toss }

// Every throw up to the height. A usual throw is a Toss that doesn't cross.
pub fn choices(height: Int, timing: Timing) -> List<Toss> {
  match timing {
    :usual => model.up_to(height).map(throw => (throw, false))
    :synchronous => sync_model.up_to(height)
  }
}

pub fn option(avoided: [Toss]) -> Text {
  "--avoid={avoided.map(toss => sync_model.symbols(toss)).join("")}"
}

// The option that leaves only the kept throws, of those up to the height.
pub fn option_to_keep(kept: [Toss], height: Int, timing: Timing) -> Text {
  option(choices(height, timing).filter(toss => not kept.has(toss)))
}

pub fn set_of(tosses: [Toss]) -> ThrowSet {
  Set.of(tosses).keys().sum(toss => sync_model.bit(toss))
}

// These two take throws with spaces between them, such as "0 8x e".
pub fn these(throws: Str) -> ThrowSet { set_of(sync_model.read(throws)) }

pub fn all_but(throws: Str) -> ThrowSet { any_throw ^ these(throws) }

// Draws a set of throws up to the height. A crossing throw's bit is one above its height.
pub fn any_set(height: Int, timing: Timing) -> ThrowSet {
  u64(Sim.below(if timing is :usual { 2 << height } else { 4 << height }))
}

pub fn has(set: ThrowSet, toss: Toss) -> Bool { set & sync_model.bit(toss) != 0 }

// The usual throws up to the height that aren't avoided.
pub fn throws_left(avoided: ThrowSet, height: Int) -> List<Int> {
  model.up_to(height).filter(throw => not has(avoided, (throw, false)))
}

test "throws are turned into sets and options" {
  expect these("") == 0 and these("0 2 2x") == 0b1101 and all_but("0 y z") == 0x3_ffff_fffe
  expect throws_left(these("0 2"), 4) == [1, 3, 4]
  expect option_to_keep([(3, false)], 4, :usual) == "--avoid=0124"
  expect option_to_keep([(2, false)], 4, :synchronous) == "--avoid=02x44x"
}
