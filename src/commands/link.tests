import server/scenarios { run_command }
import ../main { printed, refused, with_tool }

test "link prints the way from each pattern into the next" with scenarios {
  with_tool(() => {
    expect run_command("link 3 51 441 531")
      == printed(["3 [4] 51  (1 throw)", "51 [] 414  (0 throws)", "441 [] 531  (0 throws)"])
    expect run_command("link 51 3 --avoid 2") == printed(["51 [41] 3  (2 throws)"])
    expect run_command("link 3 51 --avoid 45").exit_code == 1
    expect run_command("link 3 51 --avoid 45 --height 6") == printed(["3 [63] 15  (2 throws)"])
  })
}

test "link reads capitals, and goes above the patterns' own throws" with scenarios {
  with_tool(() => {
    expect run_command("link 6 A2 --avoid 9A --height 12") == printed(["6 [b67] a2  (3 throws)"])
  })
}

test "link says why it can't" with scenarios {
  with_tool(() => {
    expect run_command("link 51 3 --avoid 012")
      == refused(1, "the allowed throws don't lead from 51 into 3")
    expect run_command("link 3 4") == refused(2, "3 has 3 balls, but 4 has 4")
    expect run_command("link 3 51 --height 4") == refused(2, "51 has a throw above 4")
    expect run_command("link 3 513")
      == refused(2, "\"513\" isn't a pattern: throws 1 and 2 would land on the same beat")
    expect run_command("link 3").exit_code == 2
  })
}

test "link takes synchronous patterns, and keeps their hands as typed" with scenarios {
  with_tool(() => {
    expect run_command("link (4,2x)* (4x,2x) (2x,4x) --avoid 2")
      == printed(["(4,2x)(2x,4) [] (4x,2x)  (0 throws)", "(4x,2x) [(4,2x)] (2x,4x)  (2 throws)"])
    expect run_command("link (6X,4)* (8x,2x) --avoid 4x --avoid 6x")
      == printed(["(4,6x)(6x,4) [(8x,6)] (8x,2x)  (2 throws)"])
    expect run_command("link (4x,2x) (2x,4x) --avoid 022x")
      == refused(1, "the allowed throws don't lead from (4x,2x) into (2x,4x)")
  })
}

test "--height allows a synchronous transition the even throws up to it" with scenarios {
  command = "link (4x,2x) (2x,4x) --avoid 44x --height"
  with_tool(() => {
    expect run_command("{command} 3") == refused(2, "(4x,2x) has a throw above 3")
    expect run_command("{command} {each(4, 5)}").exit_code == 1
    expect run_command("{command} {each(6, 7, 35)}").exit_code == 0
  })
}
