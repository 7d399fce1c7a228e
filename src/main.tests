// These tests run the real main on a simulated machine.
import sim
import tasks
import extra/tui
import server/scenarios { CommandResult, HostProcess, becomes_true, run_command, start_command }
import ./avoiding
import ./model
import ./plain
import ./primes { period_by_period }
import ./state { any_throw }
import ./sync_model { Toss }

fn with_tool(scene: fn()) { scenarios.run(main, autostart: false, scene) }

test "it has help" with scenarios {
  with_tool(() => { expect run_command("--help").stdout.contains("usage") })
}

fn printed(lines: [Str]) -> CommandResult { CommandResult { stdout: lines.join("\n") + "\n" } }

fn refused(exit_code: u8, message: Str) -> CommandResult {
  CommandResult { exit_code, stderr: "juggle: {message}\n" }
}

// Runs find, and returns the first column.
fn listed(arguments: Str) -> List<Text> {
  result = run_command("find {arguments}")
  expect result.exit_code == 0 and result.stderr == ""
  result.stdout.lines().map(line => "{line.cut(' ').0}")
}

test "find lists the patterns that were asked for" with scenarios {
  with_tool(() => {
    expect listed("3 5 -p 1-2 --unranked") == ["3", "51", "42"]
    expect listed("3 5 -p 3 --avoid 02") == ["531", "441"]
    expect listed("3 4 -p 3 --prime") == ["441"]
    expect listed("3 4 -p 2 --top {Int.max_value()}") == ["42"]
    expect listed("0 0") == ["0"]
  })
}

test "find puts the best first, with its kind and its score" with scenarios {
  with_tool(() => {
    expect run_command("find 3 5 -p 1-3 --top 3") == printed([
      "531          ground    14",
      "51           excited    8",
      "3            ground     6",
    ])
    expect run_command("find 3 5 {each("--top 0", "--top 2 --unranked")}").exit_code == 2
  })
}

// The claims begin at a query and end at its answer, so this covers the code on either side.
test "each kind of list prints what the plain version does, for any options" (_run: u16)
    with scenarios {
  (query, longest) = plain.any_search()
  Limits { balls, height, avoided, .. } = query.limits
  shortest = 1 + Sim.below(longest)
  avoid =
    avoiding.option(avoiding.choices(height, :usual).filter(toss => avoiding.has(avoided, toss)))
  var command = "find {balls} {height} -p {shortest}-{longest} {avoid}"
  if query.only_prime { command.add(" --prime") }

  ranked = plain.ranked(query, shortest, longest)
  with_tool(() => {
    expect run_command(command) == list_of(ranked)
    expect run_command("{command} --top 7") == list_of(ranked.first_items(7))
    expect run_command("{command} --unranked") == list_of(plain.patterns(query, shortest, longest))
  })
}

// A prime pattern is in each state once at most, so a longer period has nothing more to search.
test "prime patterns take no longer for any period beyond the number of states" with scenarios {
  (balls, height, states) = each((0, 3, 1), (3, 3, 1), (1, 6, 6), (2, 5, 10), (4, 6, 15))
  kind = each("", " --top 7", " --unranked")
  command = "find {balls} {height} --prime{kind}"
  query = Query { limits: Limits { balls: Throw(balls), height: Throw(height) }, only_prime: true }
  with_tool(() => {
    expected = if kind == " --unranked" {
      plain.patterns(query, 1, states + 3)
    } else {
      plain.ranked(query, 1, states + 3)
    }

    expect run_command("{command} -p 1-{1 << 56}")
      == list_of(if kind == " --top 7" { expected.first_items(7) } else { expected[..] })
    expect run_command("{command} -p {states + 1}-{1 << 56}") == list_of([])
  })
}

fn list_of(patterns: [Pattern]) -> CommandResult {
  if patterns.is_empty() { return refused(1, "there's no such pattern") }
  CommandResult { stdout: patterns.map(found => "{plain.line(found)}\n").join("") }
}

test "a second --avoid adds to the first" with scenarios {
  with_tool(() => {
    expect listed("3 5 -p 3 --avoid 0 --avoid 2") == ["531", "441"]
    expect run_command("link 3 51 --avoid 4 --avoid 0") == printed(["3 [52] 51  (2 throws)"])
  })
}

test "every command avoids all that it's asked to, however that's written" (_run: u16)
    with scenarios {
  command = sim.one_of([
    "find 3 7",
    "find 3 7 --top 9",
    "find 3 7 --unranked",
    "find 3 7 --show",
    "link 3 711 51 3",
    "show 3 711",
    "map 3 7",
  ])

  all = avoiding.choices(7, :usual)
  groups = List.filled_by(2 + Sim.below(2), _ => List.filled_by(Sim.below(3), _ => sim.one_of(all)))
  apart = groups.map(group => avoiding.option(group)).join(" ")
  together = avoiding.option(all.filter(toss => groups.any(group => group.has(toss))))
  with_tool(() => {
    result = run_command("{command} {apart}")
    expect result.exit_code != 2 and result == run_command("{command} {together}")
  })
}

test "find says when there's nothing to find" with scenarios {
  with_tool(() => {
    expect run_command("find 3 3 -p 2") == refused(1, "there's no such pattern")
    expect run_command("find 4 3")
      == refused(2, "the highest throw has to be at least the number of balls, 4")
  })
}

// These periods are far too long to search, so each kind of list has to see it from the throws.
test "find says so at once if evenly spaced throws can't average the balls" (_run: u16)
    with scenarios {
  step = 2 + Sim.below(4)
  lowest = Sim.below(step)
  balls = lowest + step + 1 + Sim.below(step - 1)
  period = step * (100 + Sim.below(100)) + 1
  avoid = avoiding.option(avoiding.choices(35, :usual).filter(toss => toss.0 % step != lowest))
  kind = sim.one_of(["", " --top 3", " --unranked", " --prime"])
  with_tool(() => {
    expect run_command("find {balls} 35 -p {period} {avoid}{kind}") == list_of([])
  })
}

test "with no throw below the number of balls, or none above, find answers at once" with scenarios {
  with_tool(() => {
    expect listed("9 20 --avoid 012345678 --prime -p 1-1000") == ["9"]
    expect listed("3 3 -p 1-100000") == ["3"]
    expect listed("10 35 -p 1-35 --avoid bcdefghijklmnopqrstuvwxyz") == ["a"]
    expect run_command("find 12 35 -p 20 --avoid 0123456789ab") == list_of([])
    expect run_command("find 0 0 -p 72057594037927936") == list_of([])
  })
}

fn sync_option(timing: Timing) -> Str {
  if timing is :synchronous { " --sync" } else { "" }
}

fn any_kind_of_list() -> Str { sim.one_of(["", " --unranked", " --top 3", " --top 100000"]) }

// The throws average the number of balls, so with none on one side of that, they all equal it.
test "throws that are all on one side of the balls give just the plain pattern, in any period" (
  _run: u16,
) with scenarios {
  (balls, side, timing) = (Sim.below(36), sim.one_of([-1, 1]), sim.one_of(Timing.all))
  prime = sim.one_of(["", " --prime"])
  shortest = sim.one_of([1, 1, 2, 3 + Sim.below(40), 1 << 56])
  all = avoiding.choices(35, timing)
  var kept = all.filter(toss => (toss.0 - balls).sign() != side and Sim.below(4) > 0)

  // Pairs such as (4,4) and (4x,4x) can be mixed without end, unless a pattern has to be prime.
  if prime == "" and kept.has((balls, true)) { kept.retain(toss => toss != (balls, false)) }
  avoid = avoiding.option_to_keep(kept, 35, timing)
  options = "{sync_option(timing)}{prime}{any_kind_of_list()}"
  plains = kept.filter(toss => toss.0 == balls).reversed()
  expected = if timing is :synchronous and shortest <= 2 {
    sync_list_of(plains.map(toss => [toss, toss]))
  } else {
    list_of(plains.filter(_ => shortest == 1).map(_ => Pattern.parse(model.written([balls]))))
  }

  with_tool(() => {
    expect run_command("find {balls} 35 -p {shortest}-{1 << 56} {avoid}{options}") == expected
  })
}

test "--top answers at once for a row of nines" with scenarios {
  with_tool(() => {
    expect run_command("find 3 7 -p 1-999999999 --top 1") == printed(["6411531      ground    16"])
  })
}

// The list may be full long before period 100, or never, if the throws allow only a few patterns.
test "--top needs no upper end to its period, whatever the throws" (_run: u16) with scenarios {
  (height, timing) = (Sim.below(9), sim.one_of(Timing.all))
  all = avoiding.choices(height, timing)
  kept = List.filled_by(sim.one_of([2, 2, 3, 20]), _ => sim.one_of(all))
  avoid = avoiding.option_to_keep(kept, height, timing)
  options = "{sync_option(timing)}{sim.one_of(["", "", " --prime"])}"
  command = "find {Sim.below(height + 1)} {height} {avoid}{options}"
  request = "{command} --top {1 + Sim.below(5)} -p {1 + Sim.below(4)}"
  with_tool(() => {
    expected = run_command("{request}-100")
    expect expected.exit_code != 2 and run_command("{request}-{1 << 56}") == expected
  })
}

test "a number that's out of range is refused" with scenarios {
  arguments = each("3 36", "-1 5", "3 5 -p 0", "3 5 -p 4-3", "3 5 -p 2-", "3 5 --avoid 1,2")
  with_tool(() => {
    result = run_command("find {arguments}")
    expect result.exit_code == 2 and result.stdout == ""
  })
}

test "map counts the states at each distance" with scenarios {
  with_tool(() => {
    expect run_command("map 3 5") == printed([
      "throws         states  the lowest of them",
      "     0              1  xxx--",
      "     1              2  xx-x-",
      "     2              3  x-xx-",
      "     3              4  -xxx-",
      "10 of 10 states can be reached from the ground state",
    ])
    expect run_command("map 3 5 --avoid 5").stdout.contains("4 of 10 states")
  })
}

test "link prints the way from each pattern into the next" with scenarios {
  with_tool(() => {
    expect run_command("link 3 51 441 531")
      == printed(["3 [4] 51  (1 throw)", "51 [] 414  (0 throws)", "441 [] 531  (0 throws)"])
    expect run_command("link 51 3 --avoid 2") == printed(["51 [41] 3  (2 throws)"])
    expect run_command("link 3 51 --avoid 45").exit_code == 1
    expect run_command("link 3 51 --avoid 45 --height 6") == printed(["3 [63] 15  (2 throws)"])
  })
}

test "link says why it can't" with scenarios {
  with_tool(() => {
    expect run_command("link 51 3 --avoid 012")
      == refused(1, "the allowed throws don't lead from 51 into 3")
    expect run_command("link 3 4") == refused(2, "3 has 3 balls, but 4 has 4")
    expect run_command("link 3 51 --height 4") == refused(2, "51 has a throw above 4")
    expect run_command("link 3 513")
      == refused(2, "\"513\" isn't a pattern: throws 1 and 2 would land on the same beat")
    expect run_command("link 3").exit_code == 2
  })
}

fn screen(app: HostProcess) -> Text {
  var pane = tui.Pane.new(80, 24, 0)
  _ = pane.push(app.terminal_output().bytes)
  pane.frame(0).text()
}

fn title_after(app: HostProcess, wait: Duration) -> Text {
  _ = tasks.sleep(wait)
  "{screen(app).lines()[0].trim()}"
}

test "show plays each trick and each transition, at three beats a second" with scenarios {
  with_tool(() => {
    app = start_command("show 3 51", has_terminal: true)
    expect title_after(app, 1s) == "3 balls  3"
    expect title_after(app, 5200ms) == "3 balls  into 51"
    expect title_after(app, 1s) == "3 balls  51"
    app.type_text("q")
    expect app.wait_for_exit(1s) == 0
  })
}

test "the keys pause, step and change the tempo" with scenarios {
  with_tool(() => {
    app = start_command("show 3 51", has_terminal: true)
    app.type_text(" ")
    expect becomes_true(1s, () => screen(app).contains("play"))
    paused = screen(app)
    expect title_after(app, 10s) == "3 balls  3" and screen(app) == paused

    app.type_text("\u{1b}[C")
    expect becomes_true(1s, () => screen(app) != paused)

    // More presses than there are tempos leave it at the fastest, and then the slowest.
    app.type_text("\u{1b}[A".repeat(9) + " ")
    expect title_after(app, 3s) == "3 balls  51"
    app.type_text("\u{1b}[B".repeat(9))
    expect title_after(app, 7s) == "3 balls  51"
    app.type_text("q")
    expect app.wait_for_exit(1s) == 0
  })
}

test "without a terminal, show prints one picture" with scenarios {
  with_tool(() => {
    expect run_command("show 531").stdout.starts_with(" 3 balls  531\n")
    lines = run_command("find 3 7 --show").stdout.lines().map(line => "{line}")
    expect lines[0].starts_with("531 ") and lines[5] == " 3 balls  531"
    expect run_command("show 3 51 --avoid 012")
      == refused(1, "the allowed throws don't lead from 51 into 3")
  })
}

test "show prints one picture if its input isn't a terminal, though its output is" with scenarios {
  command = each("show 531 441", "show 3", "find 3 7 --top 2 --show")
  with_tool(() => {
    app = start_command(command, piped_input: "", has_terminal: true)
    expect app.wait_for_exit(1s) == 0
    expect app.terminal_output().lines() == run_command(command).stdout.lines()
  })
}

test "link takes synchronous patterns, and keeps their hands as typed" with scenarios {
  with_tool(() => {
    expect run_command("link (4,2x)* (4x,2x) (2x,4x) --avoid 2")
      == printed(["(4,2x)(2x,4) [] (4x,2x)  (0 throws)", "(4x,2x) [(4,2x)] (2x,4x)  (2 throws)"])
    expect run_command("link (6X,4)* (8x,2x) --avoid 4x --avoid 6x")
      == printed(["(4,6x)(6x,4) [(8x,6)] (8x,2x)  (2 throws)"])
    expect run_command("link (4x,2x) (2x,4x) --avoid 022x")
      == refused(1, "the allowed throws don't lead from (4x,2x) into (2x,4x)")
  })
}

test "--height allows a synchronous transition the even throws up to it" with scenarios {
  command = "link (4x,2x) (2x,4x) --avoid 44x --height"
  with_tool(() => {
    expect run_command("{command} 3") == refused(2, "(4x,2x) has a throw above 3")
    expect run_command("{command} {each(4, 5)}").exit_code == 1
    expect run_command("{command} {each(6, 7, 35)}").exit_code == 0
  })
}

test "a wrong synchronous pattern is refused, and so is a mixture" with scenarios {
  command = each("link", "show")
  with_tool(() => {
    expect run_command("{command} (4,4x) (4,4)") == refused(
      2,
      "\"(4,4x)\" isn't a pattern: throws 1 and 2 would land in the same hand on the same beat",
    )
    expect run_command("{command} 3 (4,2x)*")
      == refused(2, "3 and (4,2x)(2x,4) can't be mixed, as only one is synchronous")
    expect run_command("{command} (4,4) (4,4) 3")
      == refused(2, "(4,4) and 3 can't be mixed, as only one is synchronous")
    expect run_command("{command} (4,4) (4,2)") == refused(2, "(4,4) has 4 balls, but (4,2) has 3")
  })
}

test "show plays synchronous tricks, and the transitions between them" with scenarios {
  with_tool(() => {
    expect run_command("show (4,2x)*").stdout.starts_with(" 3 balls  (4,2x)(2x,4)\n")
    app = start_command("show (4x,2x) (2x,4x)", has_terminal: true)
    expect title_after(app, 1s) == "3 balls  (4x,2x)"
    expect title_after(app, 5300ms) == "3 balls  into (2x,4x)"
    expect title_after(app, 1s) == "3 balls  (2x,4x)"
    app.type_text("q")
    expect app.wait_for_exit(1s) == 0
  })
}

test "in a usual request, an x in --avoid is still 33" with scenarios {
  with_tool(() => {
    expect run_command("find 3 4 --period 3 --avoid 2x") == printed(["441          ground     6"])
    expect listed("33 34 -p 1-2 --avoid 2x") == ["yw"]
  })
}

// Returns a `find --sync` that's small enough for the model, and its tricks by period. One with few
// throws to choose from gets longer periods.
fn any_sync_search() -> (Text, List<List<Toss>>) {
  height = sim.one_of([Sim.below(5), 4 + Sim.below(6), 4 + Sim.below(6), 10 + Sim.below(26)])
  all = sync_model.up_to(height)
  kept = sim.one_of([3, 4, 6, all.size])
  choices = all.filter(_ => Sim.below(all.size) < kept)
  average = choices.sum(toss => toss.0) / max(choices.size, 1)
  balls = sim.one_of([Sim.below(height + 1), average, average, min(height, 1 + Sim.below(4))])
  var longest = 2
  while max(choices.size, 2).pow(longest + 2) <= 70_000 { longest += 2 }
  (shortest, only_prime) = (1 + Sim.below(longest), Sim.below(3) == 0)
  longest += Sim.below(2)

  avoid = avoiding.option_to_keep(choices, height, :synchronous)
  prime = if only_prime { " --prime" } else { "" }
  var tricks = List<List<Toss>>()
  for period in shortest..=longest {
    tricks.append(sync_model.tricks(balls, period, choices, only_prime))
  }

  ("find {balls} {height} --sync -p {shortest}-{longest} {avoid}{prime}", tricks)
}

fn sync_list_of(tricks: [List<Toss>]) -> CommandResult {
  if tricks.is_empty() { return list_of([]) }
  CommandResult { stdout: tricks.map(trick => "{sync_model.line(trick)}\n").join("") }
}

test "each kind of synchronous list has what trying every sequence finds" (_run: u16)
    with scenarios {
  (command, tricks) = any_sync_search()
  ranked = tricks.sorted_by(trick => -sync_model.score(trick))
  with_tool(() => {
    expect run_command("{command} --unranked") == sync_list_of(tricks)
    expect run_command(command) == sync_list_of(ranked)
    for count in [1, 2 + Sim.below(30)] {
      expect run_command("{command} --top {count}") == sync_list_of(ranked.first_items(count))
    }
  })
}

test "odd periods have no synchronous patterns, and an odd height allows the throws below it"
    with scenarios {
  with_tool(() => {
    expect run_command("find {each("3 6 -p 3", "5 5", "35 35")} --sync") == list_of([])
    expect listed("4 5 --sync -p 1-3") == ["(4x,4x)", "(4,4)"]
    expect listed("0 1 --sync") == ["(0,0)"]
    expect run_command("find 5 4 --sync").exit_code == 2
  })
}

test "find --sync puts the best first, then the shorter, and then the greater" with scenarios {
  with_tool(() => {
    expect run_command("find 3 4 --sync") == printed([
      "(4x,2x)                      ground    10",
      "(4x,2x)(2,4)                 ground     6",
      "(4x,2)(4,2x)                 ground     6",
      "(4,2x)(2x,4)                 ground     2",
      "(4x,4x)(4,0)                 ground    -4",
      "(4,2)                        ground    -6",
      "(4,4)(4,0)                   ground   -14",
      "(4x,2)(2,4x)                 ground   -20",
    ])
  })
}

test "find --sync takes all of find's options" with scenarios {
  with_tool(() => {
    expect run_command("find 4 7 --sync --period 3-6 --avoid 0126x --prime --top 4") == printed([
      "(6,4x)(2x,4)                 ground    20",
      "(6,4)(4x,2x)                 ground    20",
      "(6,4x)(2x,6)(2x,4x)          ground     2",
      "(6,4)(6,2x)(2x,4)            ground     2",
    ])
    expect listed("3 4 --sync -p 2 --top {Int.max_value()}") == ["(4x,2x)", "(4,2)"]
    lines = run_command("find 3 4 --sync --show").stdout.lines().map(line => "{line}")
    expect lines[4].starts_with("(4x,4x)(4,0) ") and lines[5] == " 3 balls  (4x,2x)"
  })
}

test "a prime synchronous pattern may have a pair for every state" with scenarios {
  with_tool(() => {
    expect listed("1 2 --sync --prime -p 1-{1 << 56}") == ["(2x,0)(0,2x)", "(2,0)"]
  })
}

test "four prime patterns are soon found among 31,824 states" with scenarios {
  command = "find 7 18 --sync --avoid 022x44x688xaaxccxeg --prime -p 1-1000 --unranked"
  with_tool(() => {
    expect run_command(command) == printed([
      "(ex,6x){"(6x,6x)".repeat(3)} ground   -26",
      "(gx,6x){"(6x,6x)".repeat(4)} ground   -38",
      "(ix,6x){"(6x,6x)".repeat(5)} ground   -50",
      "(i,6x){"(6x,6x)".repeat(5)}(6x,i){"(6x,6x)".repeat(5)} ground   -98",
    ])
  })
}

// Makes each throw of a pattern that much higher.
fn raised(text: Str, lift: Int) -> Text {
  if not text.starts_with("(") {
    return model.written(model.read(text).map(throw => throw + lift))
  }

  sync_model.written(sync_model.read(text).map(toss => (toss.0 + lift, toss.1)))
}

// If every throw is made higher by the same amount, a pattern has that many more balls. So a small
// graph has just the same patterns as one with a great many states, most of which lead nowhere.
test "a short list is quick however many throws are avoided, and however long the period" (
  _run: u16,
) with scenarios {
  timing = sim.one_of(Timing.all)
  (balls, height) = sim.one_of([(1, 6), (2, 4), (2, 6), (5, 6)])
  (lift, only_prime) = (2 * Sim.below(15), Sim.below(3) > 0)
  kept = avoiding.choices(height, timing).filter(_ => Sim.below(3) > 0)
  avoided = any_throw ^ avoiding.set_of(kept)
  limits = Limits { balls: Throw(balls), height: Throw(height), avoided, timing }

  // The small graph has 15 states at most, so no prime pattern has more than 30 throws.
  expected = period_by_period(Query { limits, only_prime }, 1, if only_prime { 30 } else { 8 })
    .map(found => raised(found.text(), lift))

  avoid = avoiding.option_to_keep(kept.map(toss => (toss.0 + lift, toss.1)), 35, timing)
  kind = sim.one_of(["", " --unranked", " --top 100000"])
  periods = if only_prime { "--prime -p 1-{1 << 56}" } else { "-p 1-8" }
  command = "find {balls + lift} 35{kind} {avoid} {periods}{sync_option(timing)}"
  with_tool(() => {
    result = run_command(command)
    expect result.exit_code == u8(Int(expected.is_empty()))
    expect result.stdout.lines().map(line => "{line.cut(' ').0}").sorted() == expected.sorted()
  })
}

test "link --routine goes back to the first trick, and then prints it all on one line"
    with scenarios {
  with_tool(() => {
    expect run_command("link 3 51 --routine 2")
      == printed(["3 [4] 51  (1 throw)", "51 [2] 3  (1 throw)", "routine: 33451512  (8 throws)"])
    expect run_command("link 3 441 531 --routine 1") == printed([
      "3 [] 441  (0 throws)",
      "441 [] 531  (0 throws)",
      "531 [] 3  (0 throws)",
      "routine: 3441531  (7 throws)",
    ])
  })
}

test "a routine may have 100 rounds, and its count is in plain digits" with scenarios {
  with_tool(() => {
    expect run_command("link 97531 66661 --routine 100").stdout
      .ends_with("\nroutine: {"97531".repeat(100)}{"66661".repeat(100)}  (1000 throws)\n")
  })
}

test "a routine's transitions keep to --avoid and --height" with scenarios {
  with_tool(() => {
    expect run_command("link 15 3 --avoid 4 --routine 3") == printed([
      "51 [2] 3  (1 throw)",
      "3 [52] 51  (2 throws)",
      "routine: 515151233352  (12 throws)",
    ])
    expect run_command("link 5 91 97531 --avoid 0 --routine 2") == printed([
      "5 [678] 91  (3 throws)",
      "91 [234] 97531  (3 throws)",
      "97531 [] 5  (0 throws)",
      "routine: 5567891912349753197531  (22 throws)",
    ])
    expect run_command("link 3 51 --avoid 45 --height 6 --routine 2") == printed([
      "3 [63] 15  (2 throws)",
      "51 [2] 3  (1 throw)",
      "routine: 3363151512  (10 throws)",
    ])
  })
}

test "a synchronous routine is written in pairs, in full, and counted in throws" with scenarios {
  with_tool(() => {
    expect run_command("link (4x,2x) (2x,4x) --avoid 2 --routine 2") == printed([
      "(4x,2x) [(4,2x)] (2x,4x)  (2 throws)",
      "(2x,4x) [(2x,4)] (4x,2x)  (2 throws)",
      "routine: (4x,2x)(4x,2x)(4,2x)(2x,4x)(2x,4x)(2x,4)  (12 throws)",
    ])
    expect run_command("link (4,2x)* (4x,2x) --routine 1") == printed([
      "(4,2x)(2x,4) [] (4x,2x)  (0 throws)",
      "(4x,2x) [] (4,2x)(2x,4)  (0 throws)",
      "routine: (4,2x)(2x,4)(4x,2x)  (6 throws)",
    ])
  })
}

test "a trick that's typed as a repeat gets no needless part of a round" with scenarios {
  with_tool(() => {
    expect run_command("link 3 51 441441 --routine 1") == printed([
      "3 [4] 51  (1 throw)",
      "51 [] 414414  (0 throws)",
      "441441 [] 3  (0 throws)",
      "routine: 345141441441  (12 throws)",
    ])
    expect run_command("link 003 120120 120120 --routine 1").stdout
      .ends_with("\nroutine: 030012012012012030  (18 throws)\n")
    expect run_command("link (4,4) (4x,2)(6,4x)(4x,2)(6,4x) (6,4x)(4x,2) --routine 1") == printed([
      "(4,4) [] (6,4x)(4x,2)(6,4x)(4x,2)  (0 throws)",
      "(4x,2)(6,4x)(4x,2)(6,4x) [] (4x,2)(6,4x)  (0 throws)",
      "(6,4x)(4x,2) [] (4,4)  (0 throws)",
      "routine: (4,4)(6,4x)(4x,2)(6,4x)(4x,2)(6,4x)(4x,2)(6,4x)(4x,2)  (18 throws)",
    ])
  })
}

test "there's no routine if a transition is impossible, even the way back" with scenarios {
  with_tool(() => {
    expect run_command("link {each("3 51", "3 51 3 441")} --avoid 012 --routine 1")
      == CommandResult {
        ..refused(1, "the allowed throws don't lead from 51 into 3"),
        stdout: "3 [4] 51  (1 throw)\n",
      }
  })
}

test "--routine takes 1 to 100 rounds of at least two patterns, and only in link" with scenarios {
  command = each(
    "link 3 51 --routine 0",
    "link 3 51 --routine 101",
    "link 3 51 --routine -1",
    "link 3 51 --routine 1.5",
    "link 3 51 --routine a",
    "link 3 51 --routine",
    "link 3 --routine 2",
    "show 3 51 --routine 2",
    "find 3 5 --routine 2",
    "map 3 5 --routine 2",
  )

  with_tool(() => {
    result = run_command(command)
    expect result.exit_code == 2 and result.stdout == ""
  })
}

test "only link's help has --routine" with scenarios {
  command = each("find", "link", "show", "map")
  with_tool(() => {
    expect run_command("{command} --help").stdout.contains("--routine N") == (command == "link")
  })
}

// Returns a few tricks with the same balls and timing, each written from any of its beats, and some
// of them as repeats.
fn any_tricks(is_sync: Bool) -> List<Text> {
  balls = 1 + Sim.below(4)
  rounds = List.filled_by(2 + Sim.below(4), _ => if is_sync {
    period = 2 + 2 * Sim.below(2)
    sync_model.written(sim.one_of(sync_model.readings(balls, period, sync_model.up_to(6))))
  } else {
    name = sim.one_of(model.patterns(balls, 1 + Sim.below(4), model.up_to(7)))
    model.written(sim.one_of(model.rotations(model.read(name))))
  })

  rounds.map(round => round.repeat(1 + Sim.below(3)))
}

// Copies link's lines together, as one would by hand. After a transition, the trick on the right
// goes on until it reads as it does on the left of the next line.
fn copied_together(lines: [Str], rounds: Int) -> Text {
  var text = ""
  for index, line in lines {
    [left, way, right, ..] = line.words().list() else panic("not a transition")
    next = lines[(index + 1) % lines.size].cut(' ').0
    extra = right.repeat(2).find_bytes(next) else panic("not the same trick")
    text.add("{left.repeat(rounds)}{way[1..way.size - 1]}{right[..extra]}")
  }

  text
}

test "any routine is link's own lines copied together, and can be juggled over and over" (_run: u16)
    with scenarios {
  is_sync = Sim.below(2) == 0
  tricks = any_tricks(is_sync)
  rounds = sim.one_of([1, 2, 1 + Sim.below(100)])
  height = sim.one_of(["", " --height 9"])
  avoid = avoiding.option(avoiding.choices(9, :usual).filter(_ => Sim.below(6) == 0))
  command = "link {avoid}{height} {tricks.join(" ")}"
  with_tool(() => {
    var expected = run_command("{command} {tricks[0]}")
    expect expected.exit_code != 2
    if expected.exit_code == 0 {
      line = copied_together(expected.stdout.lines(), rounds)
      count = if is_sync { sync_model.read(line).size } else { line.size }
      expect if is_sync {
        sync_model.is_pattern(sync_model.read(line))
      } else {
        model.is_pattern(model.read(line))
      }

      expected.stdout.add("routine: {line}  ({count} throws)\n")
    }

    expect run_command("{command} --routine {rounds}") == expected
  })
}

test "find ranks the patterns of a range of periods" with scenarios {
  with_tool(() => {
    expect run_command("find 3 5 --period 1-3") == printed([
      "531          ground    14",
      "51           excited    8",
      "3            ground     6",
      "441          ground     6",
      "423          ground     0",
      "450          excited   -2",
      "42           ground    -6",
      "522          ground   -18",
    ])
  })
}

test "--top keeps the order of patterns that tie" with scenarios {
  with_tool(() => {
    expect run_command("find 5 9 -p 3-6 --avoid 02 --top 6") == printed([
      "867315       ground    30",
      "863751       ground    30",
      "786315       ground    30",
      "783561       ground    30",
      "758613       ground    30",
      "685713       ground    30",
    ])
  })
}

test "an unranked list of prime patterns has the shorter first, across both of its searches"
    with scenarios {
  with_tool(() => {
    expect run_command("find 3 6 --prime -p 11-1000 --unranked --avoid 1 --avoid 3") == printed([
      "66206056002  ground   -66",
      "66205066020  ground   -66",
      "62620660500  ground   -66",
      "62560064040  ground   -50",
      "62560055040  ground   -50",
      "662060266020 ground   -86",
      "662050660500 ground   -70",
      "646004606400 ground   -64",
      "566005066020 ground   -70",
      "6620602660500 ground   -80",
      "6266005066020 ground   -80",
      "5660050660500 ground   -74",
      "66206062066020 ground  -100",
      "64600640606400 ground   -78",
      "64600550606400 ground   -68",
      "62660050660500 ground   -84",
      "662060620660500 ground   -94",
    ])
  })
}

test "find --sync lists the mixtures of (4,4) and (4x,4x)" with scenarios {
  with_tool(() => {
    expect run_command("find 4 4 --sync -p 1-6") == printed([
      "(4x,4x)(4,4)                 ground     4",
      "(4x,4x)                      ground     2",
      "(4,4)                        ground     2",
      "(4x,4x)(4x,4x)(4,4)          ground    -4",
      "(4x,4x)(4,4)(4,4)            ground    -4",
    ])
  })
}

test "link reads capitals, and goes above the patterns' own throws" with scenarios {
  with_tool(() => {
    expect run_command("link 6 A2 --avoid 9A --height 12") == printed(["6 [b67] a2  (3 throws)"])
  })
}

test "a routine ends with the first trick's part of a round" with scenarios {
  with_tool(() => {
    expect run_command("link 441 3 51 --routine 2") == printed([
      "441 [] 3  (0 throws)",
      "3 [4] 51  (1 throw)",
      "51 [] 414  (0 throws)",
      "routine: 441441334515141  (15 throws)",
    ])
  })
}

test "map reaches every state by the throws that are left" with scenarios {
  with_tool(() => {
    expect run_command("map 4 7 --avoid 16") == printed([
      "throws         states  the lowest of them",
      "     0              1  xxxx---",
      "     1              2  xxx-x--",
      "     2              6  xx-xx--",
      "     3             10  x-xxx--",
      "     4             15  -xxxx--",
      "     5              1  --x-xxx",
      "35 of 35 states can be reached from the ground state",
    ])
  })
}

test "find --sync --show prints the list, and then a picture of its first trick" with scenarios {
  with_tool(() => {
    expect run_command("find 3 6 --sync --top 2 --show") == printed([
      "(4x,2x)                      ground    10",
      "(4x,2x)(2,4)                 ground     6",
      " 3 balls  (4x,2x)",
      "",
      "",
      "",
      "",
      "                                 ⠄",
      "                       ⠸⠿        ⠐",
      "                       ⠈         ⠈",
      "                       ⡁         ⠈⡀",
      "                      ⢀⣀⣀⡀        ⡀",
      "                      ⡀  ⠘⡄       ⣤⡄",
      "                      ⠱⣀⢀⡰⠁       ⠉⠁",
      "                 ⣀⡀⠠⡤⠌⠄⠚⠛⠢⠤⠤⡄",
      "                 ⠛⠃⡸⢸  ⠁⠂  ⢸⠸⡀",
      "                  ⡴⠁⠘⡄     ⡜ ⠱⡄",
      "             ⠠⠤⠤⠤⠜   ⡇     ⡇  ⠘⠤⠤⠤⠤",
      "                     ⢸    ⢸",
      "                     ⠘⣄⣀⣀⣀⡜",
      " throws    (4x,2x)(4x,2x)(4x,2x)(4x,2x)(4x,2x)",
      " landings         (● ,● )(· ,● )",
    ])
  })
}
