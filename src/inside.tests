test "the states inside a window are numbered in order" {
  inside = Inside.new(Window { balls: 4, low: 2, high: 6 })
  states = List.filled_by(inside.size(), number => inside.state_at(number))
  expect states.map(state => state.text(7))
    == ["xxxx---", "xxx-x--", "xx-xx--", "xxx--x-", "xx-x-x-", "xx--xx-"]
  expect states.map(state => inside.number_of(state)) == [0, 1, 2, 3, 4, 5]
}

test "a window's count is known without numbering its states" (window: Window) {
  expect window.state_count() == Inside.new(window).size()
}
