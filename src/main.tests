// These tests run the real main on a simulated machine. Here are the helpers for that, and the
// tests that cover several commands. Each command's own tests are in commands/.
import sim
import server/scenarios { CommandResult, run_command }
import ./avoiding
import ./plain
import ./sync_model { Toss }

pub fn with_tool(scene: fn()) { scenarios.run(main, autostart: false, scene) }

pub fn printed(lines: [Str]) -> CommandResult { CommandResult { stdout: lines.join("\n") + "\n" } }

pub fn refused(exit_code: u8, message: Str) -> CommandResult {
  CommandResult { exit_code, stderr: "juggle: {message}\n" }
}

// Runs find, and returns the first column.
pub fn listed(arguments: Str) -> List<Text> {
  result = run_command("find {arguments}")
  expect result.exit_code == 0 and result.stderr == ""
  result.stdout.lines().map(line => "{line.cut(' ').0}")
}

pub fn list_of(patterns: [Pattern]) -> CommandResult {
  if patterns.is_empty() { return refused(1, "there's no such pattern") }
  CommandResult { stdout: patterns.map(found => "{plain.line(found)}\n").join("") }
}

pub fn sync_list_of(tricks: [List<Toss>]) -> CommandResult {
  if tricks.is_empty() { return list_of([]) }
  CommandResult { stdout: tricks.map(trick => "{sync_model.line(trick)}\n").join("") }
}

test "it has help" with scenarios {
  with_tool(() => { expect run_command("--help").stdout.contains("usage") })
}

test "only link's help has --routine" with scenarios {
  command = each("find", "link", "show", "map")
  with_tool(() => {
    expect run_command("{command} --help").stdout.contains("--routine N") == (command == "link")
  })
}

test "a second --avoid adds to the first" with scenarios {
  with_tool(() => {
    expect listed("3 5 -p 3 --avoid 0 --avoid 2") == ["531", "441"]
    expect run_command("link 3 51 --avoid 4 --avoid 0") == printed(["3 [52] 51  (2 throws)"])
  })
}

test "every command avoids all that it's asked to, however that's written" (_run: u16)
    with scenarios {
  command = sim.one_of([
    "find 3 7",
    "find 3 7 --top 9",
    "find 3 7 --unranked",
    "find 3 7 --show",
    "link 3 711 51 3",
    "show 3 711",
    "map 3 7",
  ])

  all = avoiding.choices(7, :usual)
  groups = List.filled_by(2 + Sim.below(2), _ => List.filled_by(Sim.below(3), _ => sim.one_of(all)))
  apart = groups.map(group => avoiding.option(group)).join(" ")
  together = avoiding.option(all.filter(toss => groups.any(group => group.has(toss))))
  with_tool(() => {
    result = run_command("{command} {apart}")
    expect result.exit_code != 2 and result == run_command("{command} {together}")
  })
}

test "a wrong synchronous pattern is refused, and so is a mixture" with scenarios {
  command = each("link", "show")
  with_tool(() => {
    expect run_command("{command} (4,4x) (4,4)") == refused(
      2,
      "\"(4,4x)\" isn't a pattern: throws 1 and 2 would land in the same hand on the same beat",
    )
    expect run_command("{command} 3 (4,2x)*")
      == refused(2, "3 and (4,2x)(2x,4) can't be mixed, as only one is synchronous")
    expect run_command("{command} (4,4) (4,4) 3")
      == refused(2, "(4,4) and 3 can't be mixed, as only one is synchronous")
    expect run_command("{command} (4,4) (4,2)") == refused(2, "(4,4) has 4 balls, but (4,2) has 3")
  })
}
