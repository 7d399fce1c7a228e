// What find lists, for usual patterns.
import sim
import server/scenarios { run_command }
import ../avoiding
import ../main { list_of, listed, printed, refused, with_tool }
import ../plain
import ../state { Limits }

test "find lists the patterns that were asked for" with scenarios {
  with_tool(() => {
    expect listed("3 5 -p 1-2 --unranked") == ["3", "51", "42"]
    expect listed("3 5 -p 3 --avoid 02") == ["531", "441"]
    expect listed("3 4 -p 3 --prime") == ["441"]
    expect listed("3 4 -p 2 --top {Int.max_value()}") == ["42"]
    expect listed("0 0") == ["0"]
  })
}

test "find ranks the patterns of a range of periods" with scenarios {
  with_tool(() => {
    expect run_command("find 3 5 --period 1-3") == printed([
      "531          ground    14",
      "51           excited    8",
      "3            ground     6",
      "441          ground     6",
      "423          ground     0",
      "450          excited   -2",
      "42           ground    -6",
      "522          ground   -18",
    ])
  })
}

test "find puts the best first, with its kind and its score" with scenarios {
  with_tool(() => {
    expect run_command("find 3 5 -p 1-3 --top 3") == printed([
      "531          ground    14",
      "51           excited    8",
      "3            ground     6",
    ])
    expect run_command("find 3 5 {each("--top 0", "--top 2 --unranked")}").exit_code == 2
  })
}

test "--top keeps the order of patterns that tie" with scenarios {
  with_tool(() => {
    expect run_command("find 5 9 -p 3-6 --avoid 02 --top 6") == printed([
      "867315       ground    30",
      "863751       ground    30",
      "786315       ground    30",
      "783561       ground    30",
      "758613       ground    30",
      "685713       ground    30",
    ])
  })
}

test "an unranked list of prime patterns has the shorter first, across both of its searches"
    with scenarios {
  with_tool(() => {
    expect run_command("find 3 6 --prime -p 11-1000 --unranked --avoid 1 --avoid 3") == printed([
      "66206056002  ground   -66",
      "66205066020  ground   -66",
      "62620660500  ground   -66",
      "62560064040  ground   -50",
      "62560055040  ground   -50",
      "662060266020 ground   -86",
      "662050660500 ground   -70",
      "646004606400 ground   -64",
      "566005066020 ground   -70",
      "6620602660500 ground   -80",
      "6266005066020 ground   -80",
      "5660050660500 ground   -74",
      "66206062066020 ground  -100",
      "64600640606400 ground   -78",
      "64600550606400 ground   -68",
      "62660050660500 ground   -84",
      "662060620660500 ground   -94",
    ])
  })
}

// The claims begin at a query and end at its answer, so this covers the code on either side.
test "each kind of list prints what the plain version does, for any options" (_run: u16)
    with scenarios {
  (query, longest) = plain.any_search()
  Limits { balls, height, avoided, .. } = query.limits
  shortest = 1 + Sim.below(longest)
  avoid =
    avoiding.option(avoiding.choices(height, :usual).filter(toss => avoiding.has(avoided, toss)))
  var command = "find {balls} {height} -p {shortest}-{longest} {avoid}"
  if query.only_prime { command.add(" --prime") }

  ranked = plain.ranked(query, shortest, longest)
  with_tool(() => {
    expect run_command(command) == list_of(ranked)
    expect run_command("{command} --top 7") == list_of(ranked.first_items(7))
    expect run_command("{command} --unranked") == list_of(plain.patterns(query, shortest, longest))
  })
}

test "in a usual request, an x in --avoid is still 33" with scenarios {
  with_tool(() => {
    expect run_command("find 3 4 --period 3 --avoid 2x") == printed(["441          ground     6"])
    expect listed("33 34 -p 1-2 --avoid 2x") == ["yw"]
  })
}

test "find says when there's nothing to find" with scenarios {
  with_tool(() => {
    expect run_command("find 3 3 -p 2") == refused(1, "there's no such pattern")
    expect run_command("find 4 3")
      == refused(2, "the highest throw has to be at least the number of balls, 4")
  })
}

test "a number that's out of range is refused" with scenarios {
  arguments = each("3 36", "-1 5", "3 5 -p 0", "3 5 -p 4-3", "3 5 -p 2-", "3 5 --avoid 1,2")
  with_tool(() => {
    result = run_command("find {arguments}")
    expect result.exit_code == 2 and result.stdout == ""
  })
}
