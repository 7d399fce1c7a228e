// The animation, from show and from find --show.
import tasks
import extra/tui
import server/scenarios { HostProcess, becomes_true, run_command, start_command }
import ../main { printed, refused, with_tool }

fn screen(app: HostProcess) -> Text {
  var pane = tui.Pane.new(80, 24, 0)
  _ = pane.push(app.terminal_output().bytes)
  pane.frame(0).text()
}

fn title_after(app: HostProcess, wait: Duration) -> Text {
  _ = tasks.sleep(wait)
  "{screen(app).lines()[0].trim()}"
}

test "show plays each trick and each transition, at three beats a second" with scenarios {
  with_tool(() => {
    app = start_command("show 3 51", has_terminal: true)
    expect title_after(app, 1s) == "3 balls  3"
    expect title_after(app, 5200ms) == "3 balls  into 51"
    expect title_after(app, 1s) == "3 balls  51"
    app.type_text("q")
    expect app.wait_for_exit(1s) == 0
  })
}

test "show plays synchronous tricks, and the transitions between them" with scenarios {
  with_tool(() => {
    expect run_command("show (4,2x)*").stdout.starts_with(" 3 balls  (4,2x)(2x,4)\n")
    app = start_command("show (4x,2x) (2x,4x)", has_terminal: true)
    expect title_after(app, 1s) == "3 balls  (4x,2x)"
    expect title_after(app, 5300ms) == "3 balls  into (2x,4x)"
    expect title_after(app, 1s) == "3 balls  (2x,4x)"
    app.type_text("q")
    expect app.wait_for_exit(1s) == 0
  })
}

test "the keys pause, step and change the tempo" with scenarios {
  with_tool(() => {
    app = start_command("show 3 51", has_terminal: true)
    app.type_text(" ")
    expect becomes_true(1s, () => screen(app).contains("play"))
    paused = screen(app)
    expect title_after(app, 10s) == "3 balls  3" and screen(app) == paused

    app.type_text("\u{1b}[C")
    expect becomes_true(1s, () => screen(app) != paused)

    // More presses than there are tempos leave it at the fastest, and then the slowest.
    app.type_text("\u{1b}[A".repeat(9) + " ")
    expect title_after(app, 3s) == "3 balls  51"
    app.type_text("\u{1b}[B".repeat(9))
    expect title_after(app, 7s) == "3 balls  51"
    app.type_text("q")
    expect app.wait_for_exit(1s) == 0
  })
}

test "without a terminal, show prints one picture" with scenarios {
  with_tool(() => {
    expect run_command("show 531").stdout.starts_with(" 3 balls  531\n")
    lines = run_command("find 3 7 --show").stdout.lines().map(line => "{line}")
    expect lines[0].starts_with("531 ") and lines[5] == " 3 balls  531"
    expect run_command("show 3 51 --avoid 012")
      == refused(1, "the allowed throws don't lead from 51 into 3")
  })
}

test "show prints one picture if its input isn't a terminal, though its output is" with scenarios {
  command = each("show 531 441", "show 3", "find 3 7 --top 2 --show")
  with_tool(() => {
    app = start_command(command, piped_input: "", has_terminal: true)
    expect app.wait_for_exit(1s) == 0
    expect app.terminal_output().lines() == run_command(command).stdout.lines()
  })
}

test "find --sync --show prints the list, and then a picture of its first trick" with scenarios {
  with_tool(() => {
    expect run_command("find 3 6 --sync --top 2 --show") == printed([
      "(4x,2x)                      ground    10",
      "(4x,2x)(2,4)                 ground     6",
      " 3 balls  (4x,2x)",
      "",
      "",
      "",
      "",
      "                                 ⠄",
      "                       ⠸⠿        ⠐",
      "                       ⠈         ⠈",
      "                       ⡁         ⠈⡀",
      "                      ⢀⣀⣀⡀        ⡀",
      "                      ⡀  ⠘⡄       ⣤⡄",
      "                      ⠱⣀⢀⡰⠁       ⠉⠁",
      "                 ⣀⡀⠠⡤⠌⠄⠚⠛⠢⠤⠤⡄",
      "                 ⠛⠃⡸⢸  ⠁⠂  ⢸⠸⡀",
      "                  ⡴⠁⠘⡄     ⡜ ⠱⡄",
      "             ⠠⠤⠤⠤⠜   ⡇     ⡇  ⠘⠤⠤⠤⠤",
      "                     ⢸    ⢸",
      "                     ⠘⣄⣀⣀⣀⡜",
      " throws    (4x,2x)(4x,2x)(4x,2x)(4x,2x)(4x,2x)",
      " landings         (● ,● )(· ,● )",
    ])
  })
}
