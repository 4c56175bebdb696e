// callgraph RECORDING
import cli
import io
import system
import ./recording { Invalid, Recording }

// Counts the samples in a recording.
data Options { recording: cli.File }

Options is cli.Cli { recording as "RECORDING" }

fn report_error(exit_code: u8, message: Str) -> u8 {
  io.report(exit_code, "callgraph: {system.unquoted_line(message)}")
}

fn main() -> u8 {
  options = cli.read<Options>("callgraph") catch e { return cli.report(e) }
  name = options.recording.text()
  total = Recording.parse(io.read(options.recording.path())).total() catch e {
    return match e {
      Invalid(invalid) => report_error(1, "{name}: {invalid.reason}")
      io.Error(error) => report_error(1, "{error.unquoted()}")
    }
  }

  Console.print("{name}: {total.with_noun("sample", "samples")}")
  0
}
