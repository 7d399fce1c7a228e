import sim
import ./plain
import ./state { Timing, any_throw }
import ./sync_cycles

// These searches know nothing of the limit, so they'd find any pattern that's beyond it.
test "two throws allow no pattern beyond the longest period" (_run: u16) {
  timing = sim.one_of([Timing.usual, Timing.synchronous])
  allowed = (u64(1) << Sim.below(12)) | (u64(1) << Sim.below(12))
  limits = Limits { balls: Throw(Sim.below(11)), height: 10, avoided: any_throw ^ allowed, timing }
  for period in last_period(Query { limits }, 50) + 1..50 {
    if timing is :usual {
      expect plain.patterns(Query { limits }, period, period).is_empty()
    } else {
      var walk = sync_cycles.Walk.new(Query { limits }, period)
      expect walk.next() is none
    }
  }
}
