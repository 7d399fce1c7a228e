// Requests whose answers are short, but whose periods or graphs are far too large to search in
// full. If find tried to, the test would run out of time.
import sim
import server/scenarios { run_command }
import ../avoiding
import ../main { list_of, listed, printed, sync_list_of, with_tool }
import ../model
import ../pattern { Pattern }
import ../plain
import ../primes { period_by_period }
import ../query { Query }
import ../state { Limits, Throw, Timing, any_throw }
import ../sync_model

fn sync_option(timing: Timing) -> Str {
  if timing is :synchronous { " --sync" } else { "" }
}

fn any_kind_of_list() -> Str { sim.one_of(["", " --unranked", " --top 3", " --top 100000"]) }

// Makes each throw of a pattern that much higher.
fn raised(text: Str, lift: Int) -> Text {
  if not text.starts_with("(") {
    return model.written(model.read(text).map(throw => throw + lift))
  }

  sync_model.written(sync_model.read(text).map(toss => (toss.0 + lift, toss.1)))
}

// A prime pattern is in each state once at most, so a longer period has nothing more to search.
test "prime patterns take no longer for any period beyond the number of states" with scenarios {
  (balls, height, states) = each((0, 3, 1), (3, 3, 1), (1, 6, 6), (2, 5, 10), (4, 6, 15))
  kind = each("", " --top 7", " --unranked")
  command = "find {balls} {height} --prime{kind}"
  query = Query { limits: Limits { balls: Throw(balls), height: Throw(height) }, only_prime: true }
  with_tool(() => {
    expected = if kind == " --unranked" {
      plain.patterns(query, 1, states + 3)
    } else {
      plain.ranked(query, 1, states + 3)
    }

    expect run_command("{command} -p 1-{1 << 56}")
      == list_of(if kind == " --top 7" { expected.first_items(7) } else { expected[..] })
    expect run_command("{command} -p {states + 1}-{1 << 56}") == list_of([])
  })
}

// These periods are far too long to search, so each kind of list has to see it from the throws.
test "find says so at once if evenly spaced throws can't average the balls" (_run: u16)
    with scenarios {
  step = 2 + Sim.below(4)
  lowest = Sim.below(step)
  balls = lowest + step + 1 + Sim.below(step - 1)
  period = step * (100 + Sim.below(100)) + 1
  avoid = avoiding.option(avoiding.choices(35, :usual).filter(toss => toss.0 % step != lowest))
  kind = sim.one_of(["", " --top 3", " --unranked", " --prime"])
  with_tool(() => {
    expect run_command("find {balls} 35 -p {period} {avoid}{kind}") == list_of([])
  })
}

test "with no throw below the number of balls, or none above, find answers at once" with scenarios {
  with_tool(() => {
    expect listed("9 20 --avoid 012345678 --prime -p 1-1000") == ["9"]
    expect listed("3 3 -p 1-100000") == ["3"]
    expect listed("10 35 -p 1-35 --avoid bcdefghijklmnopqrstuvwxyz") == ["a"]
    expect run_command("find 12 35 -p 20 --avoid 0123456789ab") == list_of([])
    expect run_command("find 0 0 -p 72057594037927936") == list_of([])
  })
}

// The throws average the number of balls, so with none on one side of that, they all equal it.
test "throws that are all on one side of the balls give just the plain pattern, in any period" (
  _run: u16,
) with scenarios {
  (balls, side, timing) = (Sim.below(36), sim.one_of([-1, 1]), sim.one_of(Timing.all))
  prime = sim.one_of(["", " --prime"])
  shortest = sim.one_of([1, 1, 2, 3 + Sim.below(40), 1 << 56])
  all = avoiding.choices(35, timing)
  var kept = all.filter(toss => (toss.0 - balls).sign() != side and Sim.below(4) > 0)

  // Pairs such as (4,4) and (4x,4x) can be mixed without end, unless a pattern has to be prime.
  if prime == "" and kept.has((balls, true)) { kept.retain(toss => toss != (balls, false)) }
  avoid = avoiding.option_to_keep(kept, 35, timing)
  options = "{sync_option(timing)}{prime}{any_kind_of_list()}"
  plains = kept.filter(toss => toss.0 == balls).reversed()
  expected = if timing is :synchronous and shortest <= 2 {
    sync_list_of(plains.map(toss => [toss, toss]))
  } else {
    list_of(plains.filter(_ => shortest == 1).map(_ => Pattern.parse(model.written([balls]))))
  }

  with_tool(() => {
    expect run_command("find {balls} 35 -p {shortest}-{1 << 56} {avoid}{options}") == expected
  })
}

test "--top answers at once for a row of nines" with scenarios {
  with_tool(() => {
    expect run_command("find 3 7 -p 1-999999999 --top 1") == printed(["6411531      ground    16"])
  })
}

// The list may be full long before period 100, or never, if the throws allow only a few patterns.
test "--top needs no upper end to its period, whatever the throws" (_run: u16) with scenarios {
  (height, timing) = (Sim.below(9), sim.one_of(Timing.all))
  all = avoiding.choices(height, timing)
  kept = List.filled_by(sim.one_of([2, 2, 3, 20]), _ => sim.one_of(all))
  avoid = avoiding.option_to_keep(kept, height, timing)
  options = "{sync_option(timing)}{sim.one_of(["", "", " --prime"])}"
  command = "find {Sim.below(height + 1)} {height} {avoid}{options}"
  request = "{command} --top {1 + Sim.below(5)} -p {1 + Sim.below(4)}"
  with_tool(() => {
    expected = run_command("{request}-100")
    expect expected.exit_code != 2 and run_command("{request}-{1 << 56}") == expected
  })
}

test "four prime patterns are soon found among 31,824 states" with scenarios {
  command = "find 7 18 --sync --avoid 022x44x688xaaxccxeg --prime -p 1-1000 --unranked"
  with_tool(() => {
    expect run_command(command) == printed([
      "(ex,6x){"(6x,6x)".repeat(3)} ground   -26",
      "(gx,6x){"(6x,6x)".repeat(4)} ground   -38",
      "(ix,6x){"(6x,6x)".repeat(5)} ground   -50",
      "(i,6x){"(6x,6x)".repeat(5)}(6x,i){"(6x,6x)".repeat(5)} ground   -98",
    ])
  })
}

// If every throw is made higher by the same amount, a pattern has that many more balls. So a small
// graph has just the same patterns as one with a great many states, most of which lead nowhere.
test "a short list is quick however many throws are avoided, and however long the period" (
  _run: u16,
) with scenarios {
  timing = sim.one_of(Timing.all)
  (balls, height) = sim.one_of([(1, 6), (2, 4), (2, 6), (5, 6)])
  (lift, only_prime) = (2 * Sim.below(15), Sim.below(3) > 0)
  kept = avoiding.choices(height, timing).filter(_ => Sim.below(3) > 0)
  avoided = any_throw ^ avoiding.set_of(kept)
  limits = Limits { balls: Throw(balls), height: Throw(height), avoided, timing }

  // The small graph has 15 states at most, so no prime pattern has more than 30 throws.
  expected = period_by_period(Query { limits, only_prime }, 1, if only_prime { 30 } else { 8 })
    .map(found => raised(found.text(), lift))

  avoid = avoiding.option_to_keep(kept.map(toss => (toss.0 + lift, toss.1)), 35, timing)
  kind = sim.one_of(["", " --unranked", " --top 100000"])
  periods = if only_prime { "--prime -p 1-{1 << 56}" } else { "-p 1-8" }
  command = "find {balls + lift} 35{kind} {avoid} {periods}{sync_option(timing)}"
  with_tool(() => {
    result = run_command(command)
    expect result.exit_code == u8(Int(expected.is_empty()))
    expect result.stdout.lines().map(line => "{line.cut(' ').0}").sorted() == expected.sorted()
  })
}
