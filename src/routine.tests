import ./cycles
import ./model
import ./query { Query }
import ./state { Limits }

fn linked(texts: [Str]) -> (List<Pattern>, List<Transition>) {
  tricks = texts.map(text => Pattern.parse(text))
  height = tricks.map(trick => trick.height()).max() else panic("no tricks")
  limits = Limits { balls: Throw(tricks[0].balls()), height, timing: tricks[0].timing }
  transitions = List.filled_by(tricks.size, index => {
    transition.shortest(tricks[index], tricks[(index + 1) % tricks.size], limits)
      else panic("no way")
  })

  (tricks, transitions)
}

pub fn routine_of(texts: [Str]) -> Routine {
  (tricks, transitions) = linked(texts)
  Routine.new(tricks, transitions)
}

test "a routine goes into each trick, and back to the first" {
  routine = routine_of(["3", "51"])
  expect routine.pattern.text() == "3".repeat(18) + "4" + "51".repeat(9) + "2"
  expect routine.stretch_at(17) == Stretch { trick: "3", is_transition: false, end: 18 }
  expect routine.stretch_at(18) == Stretch { trick: "51", is_transition: true, end: 19 }
  expect routine.stretch_at(-1) == Stretch { trick: "3", is_transition: true, end: 38 }
  expect routine.throw_at(-1) == 2 and routine.throw_at(38 + 18) == 4
}

test "one trick is a routine" { expect routine_of(["531"]).pattern.text() == "531".repeat(6) }

test "any tricks make a routine that can be juggled" (first: u16, others: List<u16>) {
  var all = List<Text>()
  for period in 1..=4 {
    query = Query { limits: Limits { balls: 3, height: 9 } }
    cycles.each_pattern(query, period, found => all.push(found.text()))
  }

  texts = ([first] + others.first_items(5)).map(pick => all[pick % all.size][..])
  routine = routine_of(texts)
  expect model.is_pattern(routine.pattern.throws.map(throw => Int(throw)))
  for text in texts { expect routine.pattern.text().contains(text.repeat(2)) }
}

test "a synchronous routine goes from trick to trick by whole pairs" {
  expect routine_of(["(4x,2x)", "(2x,4x)"]).pattern.text()
    == "(4x,2x)".repeat(9) + "(2,4x)" + "(2x,4x)".repeat(9) + "(2x,4)"
}

fn line_of(texts: [Str], rounds: Rounds) -> Text {
  (tricks, transitions) = linked(texts)
  pattern.notation_for(written_out(tricks, transitions, rounds), tricks[0].timing)
}

test "a written routine has each trick's rounds, and then its way out" {
  expect line_of(["3", "51"], 1) == "34512"
  expect line_of(["15", "3"], 100) == "51".repeat(100) + "2" + "3".repeat(100) + "4"
}

test "a trick that's joined and left on different beats gets part of a round as well" {
  expect line_of(["3", "51", "441"], 2) == "33" + "4" + "5151" + "41" + "441441"
}

test "if that's the first trick, the part comes last, so that the routine can be repeated" {
  expect line_of(["441", "3", "51"], 2) == "441441" + "33" + "4" + "5151" + "41"
}

test "a trick gets its rounds as it was typed, and each time that it was typed" {
  expect line_of(["3", "3"], 2) == "3333"
  expect line_of(["3", "5151", "3"], 2) == "33" + "4" + "51515151" + "2" + "33"
  expect line_of(["3", "51", "441441"], 1) == "3" + "4" + "51" + "41" + "441441"
}

// As usual throws this is 645645, which reads the same again in the middle of a pair.
test "the part of a synchronous round is made of whole pairs" {
  trick = Pattern.parse("(6,4)(4x,6)(4,6x)")
  expect fewest_throws(trick.throws, trick.round_from(4), :synchronous) == 4
}
