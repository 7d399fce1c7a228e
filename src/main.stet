// juggle
//
// Invents juggling patterns, finds the shortest ways between them, and animates them. It exits with
// 1 if a search finds nothing, and with 2 if the command line is wrong.
import cli
import io
import system
import ./cycles { Query }
import ./options { Command, Find }
import ./state { Throw }

// Each of these holds the message for the user.
type Failure = nothing_found(Text) | bad_request(Text)

fn check_height(balls: Throw, height: Throw) {
  if height < balls {
    fail Failure.bad_request("the highest throw has to be at least the number of balls, {balls}")
  }
}

fn find(balls: Throw, height: Throw, options: Find) {
  check_height(balls, height)
  query = Query { balls, height, avoided: options.avoid.throws, only_prime: options.prime }
  var count = 0
  for period in options.period.shortest..=options.period.longest {
    cycles.each_pattern(query, period, found => {
      Console.print(found.text())
      count += 1
    })
  }

  if count == 0 { fail Failure.nothing_found("there's no such pattern") }
}

fn run(command: Command) {
  match command {
    :find(balls, height, options) => find(Throw(balls), Throw(height), options)
  }
}

fn report(exit_code: u8, message: Str) -> u8 {
  io.report(exit_code, "juggle: {system.unquoted_line(message)}")
}

fn main() -> u8 {
  command = cli.read<Command>("juggle") catch e { return cli.report(e) }
  run(command) catch failure {
    return match failure {
      :nothing_found(message) => report(1, message)
      :bad_request(message) => report(2, message)
    }
  }

  0
}
