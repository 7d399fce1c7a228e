// juggle
//
// Invents juggling patterns, finds the shortest ways between them, and animates them. It exits with
// 1 if a search finds nothing, and with 2 if the command line is wrong.
import cli
import io
import system
import ./distances
import ./finder { Finder }
import ./options { Avoided, Command, Find, Link, Number, all_avoided }
import ./pattern { Pattern, notation_for }
import ./player
import ./printing { Printer }
import ./query { Query }
import ./routine { Rounds, Routine }
import ./state { Limits, State, Throw, Timing }
import ./transition { Transition }

const tricks_in_a_show = 5

// Each of these holds the message for the user.
type Failure = nothing_found(Text) | bad_request(Text)

fn no_such_pattern() -> Failure { :nothing_found("there's no such pattern") }

fn limits_of(balls: Number, height: Number, avoided: [Avoided], timing: Timing) -> Limits {
  if height < balls {
    fail Failure.bad_request("the highest throw has to be at least the number of balls, {balls}")
  }

  // Synchronous throws are even, and no pattern has more balls than its highest throw.
  highest = height - height % timing.move_size
  if highest < balls { fail no_such_pattern() }
  Limits {
    balls: Throw(balls),
    height: Throw(highest),
    avoided: all_avoided(avoided, timing),
    timing,
  }
}

fn find(limits: Limits, options: Find) {
  query = Query { limits, only_prime: options.prime }
  finder = Finder.new(query, options.period.shortest, options.period.longest)
  limit: Int? = if options.show { options.top else tricks_in_a_show } else { options.top }
  var printer = Printer.new()
  if limit is some(count) {
    best = finder.best(count)
    for found in best { printer.print(found) }
    if options.show and not best.is_empty() { show(best, limits) }
  } else if options.unranked {
    finder.each_unranked(found => printer.print(found))
  } else {
    finder.print_ranked(edit printer)
  }

  if printer.is_empty { fail no_such_pattern() }
}

fn read_patterns(texts: [Text]) -> List<Pattern> {
  texts.map(text => Pattern.parse(text) catch e {
    fail Failure.bad_request("\"{text}\" isn't a pattern: {e.message()}")
  })
}

// Returns the limits for the transitions between the patterns.
fn shared_limits(patterns: [Pattern], options: Link) -> Limits {
  first = patterns[0]
  if patterns.first_where(other => other.timing != first.timing) is some(other) {
    fail Failure.bad_request(
      "{first.text()} and {other.text()} can't be mixed, as only one is synchronous"
    )
  }

  if patterns.first_where(other => other.balls() != first.balls()) is some(other) {
    balls = first.balls().with_noun("ball", "balls")
    fail Failure.bad_request("{first.text()} has {balls}, but {other.text()} has {other.balls()}")
  }

  highest = patterns.max_by(other => other.height()) else panic("there's a first pattern")
  height = options.height else Number(highest.height())
  if height < highest.height() {
    fail Failure.bad_request("{highest.text()} has a throw above {height}")
  }

  limits_of(Number(first.balls()), height, options.avoid, first.timing)
}

fn transition_between(from: Pattern, to: Pattern, limits: Limits) -> Transition {
  transition.shortest(from, to, limits) else fail Failure.nothing_found(
    "the allowed throws don't lead from {from.text()} into {to.text()}"
  )
}

fn link(tricks: [Pattern], options: Link, routine_rounds: Rounds?) {
  limits = shared_limits(tricks, options)
  if routine_rounds is some(rounds) {
    transitions = print_transitions(tricks + tricks[..1], limits)
    throws = routine.written_out(tricks, transitions, rounds)
    Console.print("routine: {notation_for(throws, limits.timing)}  ({throws.size} throws)")
  } else {
    _ = print_transitions(tricks, limits)
  }
}

// Prints each one as it's found, so those before an impossible one are printed too.
fn print_transitions(patterns: [Pattern], limits: Limits) -> List<Transition> {
  var transitions = List<Transition>()
  for index in 1..patterns.size {
    (from, to) = (patterns[index - 1], patterns[index])
    found = transition_between(from, to, limits)
    Console.print("{found.text(from, to)}  ({found.throws.size.with_noun("throw", "throws")})")
    transitions.push(found)
  }

  transitions
}

fn show(tricks: [Pattern], limits: Limits) {
  var transitions = List<Transition>()
  for index, trick in tricks {
    transitions.push(transition_between(trick, tricks[(index + 1) % tricks.size], limits))
  }

  player.play(Routine.new(tricks, transitions)) catch e {
    fail Failure.bad_request("can't use the terminal: {e}")
  }
}

fn print_map(limits: Limits) {
  var reached = 0
  Console.print("throws         states  the lowest of them")
  distances.each_layer(limits, State.ground(limits.balls), distances.room_for(limits), layer => {
    depth = "{layer.depth}".pad_start(6)
    count = layer.count.with_commas().pad_start(13)
    Console.print("{depth}  {count}  {layer.lowest.text(limits.height)}")
    reached += layer.count
  })

  total = limits.state_count().with_commas()
  Console.print("{reached.with_commas()} of {total} states can be reached from the ground state")
}

fn run(command: Command) {
  match command {
    :find(balls, height, options) => {
      timing: Timing = if options.sync { :synchronous } else { :usual }
      find(limits_of(balls, height, options.avoid, timing), options)
    }
    :link(from, to, options, practice) =>
      link(read_patterns([from] + to), options, practice.routine)
    :show(texts, options) => {
      tricks = read_patterns(texts)
      show(tricks, shared_limits(tricks, options))
    }
    :map(balls, height, options) => print_map(limits_of(balls, height, options.avoid, :usual))
  }
}

fn report(exit_code: u8, message: Str) -> u8 {
  io.report(exit_code, "juggle: {system.unquoted_line(message)}")
}

fn main() -> u8 {
  command = cli.read<Command>("juggle") catch e { return cli.report(e) }
  run(command) catch failure {
    return match failure {
      :nothing_found(message) => report(1, message)
      :bad_request(message) => report(2, message)
    }
  }

  0
}
