import ./avoiding

fn listed(limits: Limits, period: Size) -> List<Text> {
  var starts = Starts.new(limits, period), texts = List<Text>()
  while starts.next() is some(start) { texts.push(start.text(limits.height)) }
  texts
}

test "each lane has one ball, then more, and last of all none" {
  limits = Limits { balls: 3, height: 5 }
  expect listed(limits, 1) == ["xxx--"]
  expect listed(limits, 2) == ["xx-x-", "xxx--", "x-x-x"]
  expect listed(limits, 3) == ["xxx--", "xx--x", "xx-x-", "x-xx-"]
  expect listed(limits, each(5, 35, 1000)) == ["xxx--", "xx-x-", "xx--x", "x-xx-", "x-x-x", "x--xx"]
  expect listed(Limits { balls: 0, height: 2 }, 3) == ["--"]
}

test "a start has a ball on each beat before the lowest throw, and none after the highest" {
  limits = Limits { balls: 3, height: 6, avoided: avoiding.these("0 1 6") }
  expect listed(limits, 3) == ["xxx---", "xx--x-", "xx-x--"]
}
