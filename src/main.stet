// The command line, and all input and output.
import cli
import io
import system { Stdin }
import ./analysis
import ./chart
import ./summary

type BarCount = Int where it >= 1

// Charts which laptop setup checks fail together.
data Options {
  // a CSV file with the columns laptop, model, attempt and one for each check
  file: cli.FileOrDash,
  out: cli.File?,      // save to this file, in place of printing
  top: BarCount = 15,  // how many combinations get a bar of their own
  model: Text?,        // count only the laptops of this model
  text: Bool,          // give the numbers as plain text, in place of the SVG chart
}

Options is cli.Cli {
  file as "FILE", out as "-o --out", top as "--top N", model as "--model NAME"
}

// Each case holds the message for the user.
type Failure = bad_data(Text) | bad_option(Text) | read_failed(Text) | write_failed(Text)

fn would_replace_input(options: Options) -> Bool {
  out = options.out else return false
  if options.file.path() is some(input) { return io.is_same_file(input, out.path()) }

  :ok(redirected) = Stdin.stat_file() else return false
  io.stat(out.path()) is some(existing) and existing.is_same_file(redirected)
}

fn run(options: Options) {
  is_input = would_replace_input(options) catch e { fail Failure.bad_option("{e}") }
  if is_input { fail Failure.bad_option("--out names the input file") }

  input = io.reader_or_stdin(options.file.path()).read_all() catch e {
    fail Failure.read_failed("{e}")
  }

  findings = analysis.analyze(input, options.model, options.top) catch e {
    fail Failure.bad_data(e.message)
  }

  output = if options.text { summary.write(findings) } else { chart.draw(findings) }
  io.save_or_print(options.out?.path(), add => add(output)) catch e {
    fail Failure.write_failed("{e}")
  }
}

fn report_error(exit_code: u8, message: Str) -> u8 {
  io.report(exit_code, "together: {system.unquoted_line(message)}")
}

fn main() -> u8 {
  options = cli.read<Options>("together") catch e { return cli.report(e) }
  run(options) catch failure {
    return match failure {
      :bad_data(message) => report_error(1, message)
      :bad_option(message) | :read_failed(message) => report_error(2, message)
      :write_failed(message) => report_error(3, message)
    }
  }

  0
}
