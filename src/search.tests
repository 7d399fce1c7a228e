// The plain version: a Map from each state that can be reached to its distance.
fn plain_distances(limits: Limits, origins: [State]) -> Map<u64, Int> {
  var distances = Map<u64, Int>(), queue = Deque<State>()
  for state in origins {
    distances[state.landings] = 0
    queue.push_back(state)
  }

  while queue.pop_front() is some(state) {
    distance = distances.get(state.landings) else panic("it was queued")
    for throw in 0..=Int(limits.height) {
      if (limits.avoided >> throw) & 1 == 1 { continue }
      next = state.after_all([Throw(throw)]) else continue
      if distances.has(next.landings) { continue }
      distances[next.landings] = distance + 1
      queue.push_back(next)
    }
  }

  distances
}

test "it reaches each state when the plain version does, and knows the way" (
  size: u8,
  count: u8,
  avoided: u16,
  picks: (u16, u16),
) {
  height = size % 11
  limits = Limits { balls: count % (height + 1), height, avoided }
  numbering = Numbering.new(limits.balls, height)
  origins = [
    numbering.state_at(picks.0 % numbering.size),
    numbering.state_at(picks.1 % numbering.size),
  ]
  distances = plain_distances(limits, origins)

  var search = Search.new(limits, origins)
  while search.lowest_newest() is some(lowest) {
    expected = distances.keys().filter(landings => distances.get(landings) == search.depth)
    expect search.newest_count() == expected.size and expected.min() == lowest.landings
    search.advance()
  }

  for number in 0..numbering.size {
    goal = numbering.state_at(number)
    expect search.has_reached(goal) == distances.has(goal.landings)
    if not search.has_reached(goal) { continue }
    (start, throws) = search.way_to(goal)
    expect origins.has(start) and start.after_all(throws) == goal
    expect distances.get(goal.landings) == throws.size
    expect throws.all(throw => throw <= height and (avoided >> Int(throw)) & 1 == 0)
  }
}
