fn avoided(texts: [Str], timing: Timing) -> List<Throw> {
  var throws = List<Throw>()
  set = all_avoided(texts.map(text => Avoided.read(text) else panic("not throws")), timing)
  state.each_throw(set, throw => throws.push(throw))
  throws
}

test "in a synchronous request, an x straight after an even throw above 0 names the crossing one" {
  expect avoided(["02"], :synchronous) == [0, 2]
  expect avoided(["2x"], :synchronous) == [3]
  expect avoided(["22xYX"], :synchronous) == [2, 3, 35]
  expect avoided(["0x", "4xx"], :synchronous) == [0, 5]
  expect avoided(["2", "x"], :synchronous) == [2]
}

test "in a synchronous request, odd throws change nothing" {
  expect avoided([each("1", "3", "3x", "x", "xx", "z")], :synchronous) == []
  expect avoided(["23x"], :synchronous) == [2]
}

test "in a usual request, each character is a throw" {
  expect avoided(["2x", "3"], :usual) == [2, 3, 33]
}
