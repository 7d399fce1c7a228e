import sim
import server/scenarios { CommandResult, run_command }
import ../avoiding
import ../main { printed, refused, with_tool }
import ../model
import ../sync_model

// Returns a few tricks with the same balls and timing, each written from any of its beats, and some
// of them as repeats.
fn any_tricks(is_sync: Bool) -> List<Text> {
  balls = 1 + Sim.below(4)
  rounds = List.filled_by(2 + Sim.below(4), _ => if is_sync {
    period = 2 + 2 * Sim.below(2)
    sync_model.written(sim.one_of(sync_model.readings(balls, period, sync_model.up_to(6))))
  } else {
    name = sim.one_of(model.patterns(balls, 1 + Sim.below(4), model.up_to(7)))
    model.written(sim.one_of(model.rotations(model.read(name))))
  })

  rounds.map(round => round.repeat(1 + Sim.below(3)))
}

// Copies link's lines together, as one would by hand. After a transition, the trick on the right
// goes on until it reads as it does on the left of the next line.
fn copied_together(lines: [Str], rounds: Int) -> Text {
  var text = ""
  for index, line in lines {
    [left, way, right, ..] = line.words().list() else panic("not a transition")
    next = lines[(index + 1) % lines.size].cut(' ').0
    extra = right.repeat(2).find_bytes(next) else panic("not the same trick")
    text.add("{left.repeat(rounds)}{way[1..way.size - 1]}{right[..extra]}")
  }

  text
}

test "link --routine goes back to the first trick, and then prints it all on one line"
    with scenarios {
  with_tool(() => {
    expect run_command("link 3 51 --routine 2")
      == printed(["3 [4] 51  (1 throw)", "51 [2] 3  (1 throw)", "routine: 33451512  (8 throws)"])
    expect run_command("link 3 441 531 --routine 1") == printed([
      "3 [] 441  (0 throws)",
      "441 [] 531  (0 throws)",
      "531 [] 3  (0 throws)",
      "routine: 3441531  (7 throws)",
    ])
  })
}

test "a routine ends with the first trick's part of a round" with scenarios {
  with_tool(() => {
    expect run_command("link 441 3 51 --routine 2") == printed([
      "441 [] 3  (0 throws)",
      "3 [4] 51  (1 throw)",
      "51 [] 414  (0 throws)",
      "routine: 441441334515141  (15 throws)",
    ])
  })
}

test "a routine may have 100 rounds, and its count is in plain digits" with scenarios {
  with_tool(() => {
    expect run_command("link 97531 66661 --routine 100").stdout
      .ends_with("\nroutine: {"97531".repeat(100)}{"66661".repeat(100)}  (1000 throws)\n")
  })
}

test "a routine's transitions keep to --avoid and --height" with scenarios {
  with_tool(() => {
    expect run_command("link 15 3 --avoid 4 --routine 3") == printed([
      "51 [2] 3  (1 throw)",
      "3 [52] 51  (2 throws)",
      "routine: 515151233352  (12 throws)",
    ])
    expect run_command("link 5 91 97531 --avoid 0 --routine 2") == printed([
      "5 [678] 91  (3 throws)",
      "91 [234] 97531  (3 throws)",
      "97531 [] 5  (0 throws)",
      "routine: 5567891912349753197531  (22 throws)",
    ])
    expect run_command("link 3 51 --avoid 45 --height 6 --routine 2") == printed([
      "3 [63] 15  (2 throws)",
      "51 [2] 3  (1 throw)",
      "routine: 3363151512  (10 throws)",
    ])
  })
}

test "a synchronous routine is written in pairs, in full, and counted in throws" with scenarios {
  with_tool(() => {
    expect run_command("link (4x,2x) (2x,4x) --avoid 2 --routine 2") == printed([
      "(4x,2x) [(4,2x)] (2x,4x)  (2 throws)",
      "(2x,4x) [(2x,4)] (4x,2x)  (2 throws)",
      "routine: (4x,2x)(4x,2x)(4,2x)(2x,4x)(2x,4x)(2x,4)  (12 throws)",
    ])
    expect run_command("link (4,2x)* (4x,2x) --routine 1") == printed([
      "(4,2x)(2x,4) [] (4x,2x)  (0 throws)",
      "(4x,2x) [] (4,2x)(2x,4)  (0 throws)",
      "routine: (4,2x)(2x,4)(4x,2x)  (6 throws)",
    ])
  })
}

test "a trick that's typed as a repeat gets no needless part of a round" with scenarios {
  with_tool(() => {
    expect run_command("link 3 51 441441 --routine 1") == printed([
      "3 [4] 51  (1 throw)",
      "51 [] 414414  (0 throws)",
      "441441 [] 3  (0 throws)",
      "routine: 345141441441  (12 throws)",
    ])
    expect run_command("link 003 120120 120120 --routine 1").stdout
      .ends_with("\nroutine: 030012012012012030  (18 throws)\n")
    expect run_command("link (4,4) (4x,2)(6,4x)(4x,2)(6,4x) (6,4x)(4x,2) --routine 1") == printed([
      "(4,4) [] (6,4x)(4x,2)(6,4x)(4x,2)  (0 throws)",
      "(4x,2)(6,4x)(4x,2)(6,4x) [] (4x,2)(6,4x)  (0 throws)",
      "(6,4x)(4x,2) [] (4,4)  (0 throws)",
      "routine: (4,4)(6,4x)(4x,2)(6,4x)(4x,2)(6,4x)(4x,2)(6,4x)(4x,2)  (18 throws)",
    ])
  })
}

test "there's no routine if a transition is impossible, even the way back" with scenarios {
  with_tool(() => {
    expect run_command("link {each("3 51", "3 51 3 441")} --avoid 012 --routine 1")
      == CommandResult {
        ..refused(1, "the allowed throws don't lead from 51 into 3"),
        stdout: "3 [4] 51  (1 throw)\n",
      }
  })
}

test "--routine takes 1 to 100 rounds of at least two patterns, and only in link" with scenarios {
  command = each(
    "link 3 51 --routine 0",
    "link 3 51 --routine 101",
    "link 3 51 --routine -1",
    "link 3 51 --routine 1.5",
    "link 3 51 --routine a",
    "link 3 51 --routine",
    "link 3 --routine 2",
    "show 3 51 --routine 2",
    "find 3 5 --routine 2",
    "map 3 5 --routine 2",
  )

  with_tool(() => {
    result = run_command(command)
    expect result.exit_code == 2 and result.stdout == ""
  })
}

test "any routine is link's own lines copied together, and can be juggled over and over" (_run: u16)
    with scenarios {
  is_sync = Sim.below(2) == 0
  tricks = any_tricks(is_sync)
  rounds = sim.one_of([1, 2, 1 + Sim.below(100)])
  height = sim.one_of(["", " --height 9"])
  avoid = avoiding.option(avoiding.choices(9, :usual).filter(_ => Sim.below(6) == 0))
  command = "link {avoid}{height} {tricks.join(" ")}"
  with_tool(() => {
    var expected = run_command("{command} {tricks[0]}")
    expect expected.exit_code != 2
    if expected.exit_code == 0 {
      line = copied_together(expected.stdout.lines(), rounds)
      count = if is_sync { sync_model.read(line).size } else { line.size }
      expect if is_sync {
        sync_model.is_pattern(sync_model.read(line))
      } else {
        model.is_pattern(model.read(line))
      }

      expected.stdout.add("routine: {line}  ({count} throws)\n")
    }

    expect run_command("{command} --routine {rounds}") == expected
  })
}
