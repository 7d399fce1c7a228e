import ./model

test "a pattern has its balls, height and states" {
  shower = Pattern.parse("51")
  expect shower.balls() == 3 and shower.height() == 5 and shower.period() == 2
  expect shower.states().map(state => state.landings) == [0b01011, 0b10101]
  expect Pattern.parse("531").round_from(1) == [3, 1, 5]
}

test "letters are the throws from 10 up" {
  expect Pattern.parse("DB97531").text() == "db97531"
  expect Pattern.parse("z").start == State.ground(35)
  expect Pattern.parse("0").balls() == 0
}

test "what isn't a pattern is refused, with the reason" {
  expect Pattern.parse("") fails :empty
  expect Pattern.parse("5 1") fails :not_a_throw(2)
  expect Pattern.parse("3é") fails :not_a_throw(2)
  expect Pattern.parse("513") fails :collision(1, 2)
}

fn check_against_model(throws: [Int]) {
  pattern = Pattern.parse(model.written(throws)) catch _ {
    expect not model.is_pattern(throws)
    return
  }

  expect model.is_pattern(throws)
  expect pattern.balls() * throws.size == throws.sum()
}

test "it accepts just the short sequences that can be juggled" {
  model.each_sequence(each(1..5), model.up_to(6), throws => check_against_model(throws))
}

test "it accepts just the high sequences that can be juggled" (throws: List<Throw>) {
  check_against_model(throws.map(throw => Int(throw)))
}
