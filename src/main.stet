// juggle
//
// Invents juggling patterns, finds the shortest ways between them, and animates them.
import cli

// Invents juggling patterns.
data Options {}

Options is cli.Cli

fn main() -> u8 {
  _ = cli.read<Options>("juggle") catch e { return cli.report(e) }
  0
}
