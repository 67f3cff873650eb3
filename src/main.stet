import cli
import io
import ./helper
import ./mystery { Fault }
import ./pages

// Starts a family of misbehaving processes. Find the culprit before your turns run out.
data Options {
  case: Fault,  // which complaint to investigate
}

Options is cli.Cli { case as "--case" }

fn main() -> u8 {
  if Env.args() is ["--helper"] {
    helper.run() catch e { return io.report(1, "helper: {e}") }
    return 0
  }

  options = cli.read<Options>("detective") catch e { return cli.report(e) }
  io.write_stdout(pages.complaint(options.case)) catch e { return io.report(1, "detective: {e}") }
  0
}
