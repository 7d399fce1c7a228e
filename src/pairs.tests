import ./avoiding
import ./pattern { Pattern }
import ./sync_model

test "a pair is two usual throws" {
  expect read("(4,2x)(2x,4)") == [4, 1, 3, 4]
  expect read("(yx,yx)") == [35, 33]
}

test "a pattern is printed in full, in lower case" {
  expect Pattern.parse("(4,2x)*").text() == "(4,2x)(2x,4)"
  expect Pattern.parse("(AX,2X)").text() == "(ax,2x)"
  expect Pattern.parse("(4x,2x)(4,2x)*").text() == "(4x,2x)(4,2x)(2x,4x)(2x,4)"
}

test "a crossing throw is as high as its number" {
  box = Pattern.parse("(4,2x)*")
  expect box.balls() == 3 and box.period() == 4 and box.is_ground()
  expect Pattern.parse(each("(4x,2x)", "(2x,4x)")).height() == 4
  expect Pattern.parse("(yx,yx)").balls() == 34
}

test "what isn't a synchronous pattern is refused, with the reason" {
  expect Pattern.parse(each("(3,3)", "(4,x)", "(4,z)", "(xx,2)")) fails :odd_throw(1)
  expect Pattern.parse("(4,4)(0x,4)") fails :crossing_zero(2)
  expect Pattern.parse("(4,4x)") fails :collision_in_a_hand(1, 2)
}

test "a malformed pair is refused" {
  first = each("(", "()", "(4)", "(4,", "(4,4", "(44)", "(4, 4)", "(4xx,4)", "(4,4,4)", "(é,4)")
  expect Pattern.parse(first) fails :not_a_pair(1)
  expect Pattern.parse("(4,4){each("4", " ", "**", "*(4,4)", ")")}") fails :not_a_pair(2)
}

fn check_against_model(tosses: [sync_model.Toss]) {
  text = sync_model.written(tosses)
  found = Pattern.parse(text) catch _ {
    expect not sync_model.is_pattern(tosses)
    return
  }

  expect sync_model.is_pattern(tosses) and found.text() == text
  expect found.balls() == sync_model.balls(tosses) and found.height() == sync_model.height(tosses)
  expect found.is_ground() == sync_model.is_ground(tosses)
}

test "it accepts just the pairs that can be juggled" {
  (size, height) = each((2, 34), (4, 8), (6, 4))
  sync_model.each_sequence(size, sync_model.up_to(height), tosses => check_against_model(tosses))
}

test "a set of names is converted as each of them would be" (names: Names) {
  hand = each(Hand.left, Hand.right)
  tosses = sync_model.up_to(34).filter(toss => avoiding.has(names, toss))
  written = avoiding.set_of(tosses)
  throws = tosses.map(toss => throw_of(name_for(Throw(toss.0), toss.1), hand))
  expect throws_in(written, hand) == throws.sum(throw => u64(1) << Int(throw))
  expect names_in(throws_in(written, hand), hand) == written
  for height in 0..=max_throw {
    count = tosses.count(toss => toss.0 == height)
    expect has(heights_in(written), height) == (count > 0)
    expect have_both(written, Throw(height)) == (count == 2)
  }
}
