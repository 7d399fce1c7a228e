import server/scenarios { run_command }
import ../main { printed, with_tool }

test "map counts the states at each distance" with scenarios {
  with_tool(() => {
    expect run_command("map 3 5") == printed([
      "throws         states  the lowest of them",
      "     0              1  xxx--",
      "     1              2  xx-x-",
      "     2              3  x-xx-",
      "     3              4  -xxx-",
      "10 of 10 states can be reached from the ground state",
    ])
    expect run_command("map 3 5 --avoid 5").stdout.contains("4 of 10 states")
  })
}

test "map reaches every state by the throws that are left" with scenarios {
  with_tool(() => {
    expect run_command("map 4 7 --avoid 16") == printed([
      "throws         states  the lowest of them",
      "     0              1  xxxx---",
      "     1              2  xxx-x--",
      "     2              6  xx-xx--",
      "     3             10  x-xxx--",
      "     4             15  -xxxx--",
      "     5              1  --x-xxx",
      "35 of 35 states can be reached from the ground state",
    ])
  })
}
