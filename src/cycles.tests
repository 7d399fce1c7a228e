import ./avoiding
import ./model
import ./plain

fn found(query: Query, period: Period) -> List<Text> {
  var texts = List<Text>()
  each_pattern(query, period, pattern => texts.push(pattern.text()))
  texts
}

// A pattern that was found twice is here twice.
fn names(query: Query, period: Period) -> List<Text> {
  found(query, period).map(text => model.name(model.read(text))).sorted()
}

test "the well-known tricks are read from their usual beats" {
  query = Query { limits: Limits { balls: 3, height: 5 } }
  expect found(query, 1) == ["3"]
  expect found(query, 2).sorted() == ["42", "51"]
  expect found(query, 3).sorted() == ["423", "441", "450", "522", "531"]
}

test "it finds what trying every sequence finds" {
  height = each(0..7)
  period = each(1..6)
  for balls in 0..=height {
    expected = model.patterns(balls, period, model.up_to(height))
    query = Query { limits: Limits { balls: Throw(balls), height: Throw(height) } }
    expect names(query, period) == expected
    expect names(Query { ..query, only_prime: true }, period)
      == expected.filter(name => model.is_prime(model.read(name)))
  }
}

test "long patterns, which pass through their lowest state several times" {
  period = each(6..9)
  expect names(Query { limits: Limits { balls: 2, height: 3 } }, period)
    == model.patterns(2, period, model.up_to(3))
}

test "the highest throws" {
  balls = each(1, 17, 34, 35)
  period = each(1..4)
  expect names(Query { limits: Limits { balls: Throw(balls), height: 35 } }, period)
    == model.patterns(balls, period, model.up_to(35))
}

test "avoiding throws drops just the patterns that have them" (avoided: u8, size: u8) {
  period = Int(size % 4) + 1
  choices = avoiding.throws_left(avoided, 6)
  expect names(Query { limits: Limits { balls: 3, height: 6, avoided } }, period)
    == model.patterns(3, period, choices)
}

// Buhler, Eisenbud, Graham and Wright showed that with no limit on the height, there are
// (b + 1)^n - b^n sequences of n throws for b balls. If n is a prime number, one of those is the
// plain pattern, and the rest are n readings of each other pattern.
test "the counts agree with the formula" {
  (balls, period) = each((3, 7), (4, 7), (7, 5), (2, 11))
  var count = 0
  each_pattern(Query { limits: Limits { balls: Throw(balls), height: 35 } }, period, _ => {
    count += 1
  })

  expect count * period + 1 == (balls + 1).pow(period) - balls.pow(period)
}

test "it finds what the plain version does, in the same order" (_run: u16) {
  (query, period) = plain.any_search()
  expect found(query, period) == plain.patterns(query, period, period).map(other => other.text())
}
