// What find lists with --sync.
import sim
import server/scenarios { run_command }
import ../avoiding
import ../main { list_of, listed, printed, sync_list_of, with_tool }
import ../sync_model { Toss }

// Returns a `find --sync` that's small enough for the model, and its tricks by period. One with few
// throws to choose from gets longer periods.
fn any_sync_search() -> (Text, List<List<Toss>>) {
  height = sim.one_of([Sim.below(5), 4 + Sim.below(6), 4 + Sim.below(6), 10 + Sim.below(26)])
  all = sync_model.up_to(height)
  kept = sim.one_of([3, 4, 6, all.size])
  choices = all.filter(_ => Sim.below(all.size) < kept)
  average = choices.sum(toss => toss.0) / max(choices.size, 1)
  balls = sim.one_of([Sim.below(height + 1), average, average, min(height, 1 + Sim.below(4))])
  var longest = 2
  while max(choices.size, 2).pow(longest + 2) <= 70_000 { longest += 2 }
  (shortest, only_prime) = (1 + Sim.below(longest), Sim.below(3) == 0)
  longest += Sim.below(2)

  avoid = avoiding.option_to_keep(choices, height, :synchronous)
  prime = if only_prime { " --prime" } else { "" }
  var tricks = List<List<Toss>>()
  for period in shortest..=longest {
    tricks.append(sync_model.tricks(balls, period, choices, only_prime))
  }

  ("find {balls} {height} --sync -p {shortest}-{longest} {avoid}{prime}", tricks)
}

test "find --sync puts the best first, then the shorter, and then the greater" with scenarios {
  with_tool(() => {
    expect run_command("find 3 4 --sync") == printed([
      "(4x,2x)                      ground    10",
      "(4x,2x)(2,4)                 ground     6",
      "(4x,2)(4,2x)                 ground     6",
      "(4,2x)(2x,4)                 ground     2",
      "(4x,4x)(4,0)                 ground    -4",
      "(4,2)                        ground    -6",
      "(4,4)(4,0)                   ground   -14",
      "(4x,2)(2,4x)                 ground   -20",
    ])
  })
}

test "find --sync takes all of find's options" with scenarios {
  with_tool(() => {
    expect run_command("find 4 7 --sync --period 3-6 --avoid 0126x --prime --top 4") == printed([
      "(6,4x)(2x,4)                 ground    20",
      "(6,4)(4x,2x)                 ground    20",
      "(6,4x)(2x,6)(2x,4x)          ground     2",
      "(6,4)(6,2x)(2x,4)            ground     2",
    ])
    expect listed("3 4 --sync -p 2 --top {Int.max_value()}") == ["(4x,2x)", "(4,2)"]
    lines = run_command("find 3 4 --sync --show").stdout.lines().map(line => "{line}")
    expect lines[4].starts_with("(4x,4x)(4,0) ") and lines[5] == " 3 balls  (4x,2x)"
  })
}

test "find --sync lists the mixtures of (4,4) and (4x,4x)" with scenarios {
  with_tool(() => {
    expect run_command("find 4 4 --sync -p 1-6") == printed([
      "(4x,4x)(4,4)                 ground     4",
      "(4x,4x)                      ground     2",
      "(4,4)                        ground     2",
      "(4x,4x)(4x,4x)(4,4)          ground    -4",
      "(4x,4x)(4,4)(4,4)            ground    -4",
    ])
  })
}

test "each kind of synchronous list has what trying every sequence finds" (_run: u16)
    with scenarios {
  (command, tricks) = any_sync_search()
  ranked = tricks.sorted_by(trick => -sync_model.score(trick))
  with_tool(() => {
    expect run_command("{command} --unranked") == sync_list_of(tricks)
    expect run_command(command) == sync_list_of(ranked)
    for count in [1, 2 + Sim.below(30)] {
      expect run_command("{command} --top {count}") == sync_list_of(ranked.first_items(count))
    }
  })
}

test "odd periods have no synchronous patterns, and an odd height allows the throws below it"
    with scenarios {
  with_tool(() => {
    expect run_command("find {each("3 6 -p 3", "5 5", "35 35")} --sync") == list_of([])
    expect listed("4 5 --sync -p 1-3") == ["(4x,4x)", "(4,4)"]
    expect listed("0 1 --sync") == ["(0,0)"]
    expect run_command("find 5 4 --sync").exit_code == 2
  })
}

test "a prime synchronous pattern may have a pair for every state" with scenarios {
  with_tool(() => {
    expect listed("1 2 --sync --prime -p 1-{1 << 56}") == ["(2x,0)(0,2x)", "(2,0)"]
  })
}
