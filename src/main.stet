// juggle
//
// Invents juggling patterns, finds the shortest ways between them, and animates them. It exits with
// 1 if a search finds nothing, and with 2 if the command line is wrong.
import cli
import io
import system
import ./cycles { Query }
import ./options { Command, Find }
import ./pattern { Pattern }
import ./ranking { Ranking, score }
import ./state { Throw }

// Each of these holds the message for the user.
type Failure = nothing_found(Text) | bad_request(Text)

fn check_height(balls: Throw, height: Throw) {
  if height < balls {
    fail Failure.bad_request("the highest throw has to be at least the number of balls, {balls}")
  }
}

fn find(balls: Throw, height: Throw, options: Find) {
  check_height(balls, height)
  query = Query { balls, height, avoided: options.avoid.throws, only_prime: options.prime }
  var ranking = Ranking.new(options.top), is_empty = true
  for period in options.period.shortest..=options.period.longest {
    cycles.each_pattern(query, period, found => {
      is_empty = false
      if options.unranked { print_pattern(found) } else { ranking.add(found) }
    })
  }

  if is_empty { fail Failure.nothing_found("there's no such pattern") }
  for found in ranking.best() { print_pattern(found) }
}

fn print_pattern(found: Pattern) {
  kind = if found.is_ground() { "ground" } else { "excited" }
  Console.print("{found.text().pad_end(12)} {kind.pad_end(7)} {"{score(found)}".pad_start(4)}")
}

fn run(command: Command) {
  match command {
    :find(balls, height, options) => find(Throw(balls), Throw(height), options)
  }
}

fn report(exit_code: u8, message: Str) -> u8 {
  io.report(exit_code, "juggle: {system.unquoted_line(message)}")
}

fn main() -> u8 {
  command = cli.read<Command>("juggle") catch e { return cli.report(e) }
  run(command) catch failure {
    return match failure {
      :nothing_found(message) => report(1, message)
      :bad_request(message) => report(2, message)
    }
  }

  0
}
