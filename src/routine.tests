import ./cycles { Query }
import ./model
import ./state { Limits }

pub fn routine_of(texts: [Str]) -> Routine {
  tricks = texts.map(text => Pattern.parse(text))
  height = tricks.map(trick => trick.height()).max() else panic("no tricks")
  limits = Limits { balls: Throw(tricks[0].balls()), height, timing: tricks[0].timing }
  transitions = List.filled_by(tricks.size, index => {
    transition.shortest(tricks[index], tricks[(index + 1) % tricks.size], limits)
      else panic("no way")
  })

  Routine.new(tricks, transitions)
}

test "a routine goes into each trick, and back to the first" {
  routine = routine_of(["3", "51"])
  expect routine.pattern.text() == "3".repeat(18) + "4" + "51".repeat(9) + "2"
  expect routine.part_at(17) == Part { trick: "3", is_transition: false, end: 18 }
  expect routine.part_at(18) == Part { trick: "51", is_transition: true, end: 19 }
  expect routine.part_at(-1) == Part { trick: "3", is_transition: true, end: 38 }
  expect routine.throw_at(-1) == 2 and routine.throw_at(38 + 18) == 4
}

test "one trick is a routine" { expect routine_of(["531"]).pattern.text() == "531".repeat(6) }

test "any tricks make a routine that can be juggled" (first: u16, others: List<u16>) {
  var all = List<Text>()
  for period in 1..=4 {
    query = Query { limits: Limits { balls: 3, height: 9 } }
    cycles.each_pattern(query, period, found => all.push(found.text()))
  }

  texts = ([first] + others.first_items(5)).map(pick => all[pick % all.size][..])
  routine = routine_of(texts)
  expect model.is_pattern(routine.pattern.throws.map(throw => Int(throw)))
  for text in texts { expect routine.pattern.text().contains(text.repeat(2)) }
}

test "a synchronous routine goes from trick to trick by whole pairs" {
  expect routine_of(["(4x,2x)", "(2x,4x)"]).pattern.text()
    == "(4x,2x)".repeat(9) + "(2,4x)" + "(2x,4x)".repeat(9) + "(2x,4)"
}
