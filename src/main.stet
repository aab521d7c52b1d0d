// The command line, and all input and output.
import cli
import io
import system { Stdin }
import ./analysis { FixesFile, Selection }
import ./chart
import ./summary

type BarCount = Int where it >= 1

// Charts which laptop setup checks fail together.
data Options {
  // a CSV file with the columns laptop, model, attempt and one for each check
  file: cli.FileOrDash,
  // plan with the fixes in this CSV file, which has the columns fix, check and model
  fixes: cli.FileOrDash?,
  out: cli.File?,      // save to this file, in place of printing
  top: BarCount = 15,  // how many combinations get a bar of their own
  model: Text?,        // count only the laptops of this model
  school: Text?,       // count only the laptops of this school
  text: Bool,          // give the numbers as plain text, in place of the SVG chart
  list: Bool,          // give a CSV list of what each laptop needs, in place of the SVG chart
}

Options is cli.Cli {
  file as "FILE",
  fixes as "--fixes FILE",
  out as "-o --out",
  top as "--top N",
  model as "--model NAME",
  school as "--school NAME"
}

// Each case holds the message for the user.
type Failure = bad_data(Text) | bad_option(Text) | read_failed(Text) | write_failed(Text)

fn would_replace(input: cli.FileOrDash, output: cli.File?) -> Bool {
  out = output else return false
  if input.path() is some(path) { return io.is_same_file(path, out.path()) }

  :ok(redirected) = Stdin.stat_file() else return false
  io.stat(out.path()) is some(existing) and existing.is_same_file(redirected)
}

// Returns why the options can't go together, if they can't.
fn clash(options: Options) -> Text? {
  if options.list and options.text { return "--list and --text can't be used together" }
  if would_replace(options.file, options.out) { return "--out names the input file" }

  fixes = try options.fixes
  if would_replace(fixes, options.out) { return "--out names the file of fixes" }
  if options.file.path() is none and fixes.path() is none {
    return "the results and the fixes can't both be on standard input"
  }

  none
}

fn read_all(file: cli.FileOrDash) -> List<u8> {
  io.reader_or_stdin(file.path()).read_all() catch e { fail Failure.read_failed("{e}") }
}

fn read_fixes(file: cli.FileOrDash) -> FixesFile {
  name = if file.path() is none { "standard input" } else { file.text() }
  FixesFile { name, contents: read_all(file) }
}

fn make_output(options: Options, take input: List<u8>, fixes_file: FixesFile?) -> Text {
  selection = Selection { model: options.model, school: options.school }
  if options.list { return analysis.list_work(input, fixes_file, selection) }

  findings = analysis.analyze(input, fixes_file, selection, options.top)
  if options.text { summary.write(findings) } else { chart.draw(findings) }
}

fn run(options: Options) {
  reason = clash(options) catch e { fail Failure.bad_option("{e}") }
  if reason is some(message) { fail Failure.bad_option(message) }

  input = read_all(options.file)
  fixes_file = options.fixes.map(file => read_fixes(file))
  output = make_output(options, input, fixes_file) catch e { fail Failure.bad_data(e.message) }
  io.save_or_print(options.out?.path(), add => add(output)) catch e {
    fail Failure.write_failed("{e}")
  }
}

fn report_error(exit_code: u8, message: Str) -> u8 {
  io.report(exit_code, "together: {system.unquoted_line(message)}")
}

fn main() -> u8 {
  options = cli.read<Options>("together") catch e { return cli.report(e) }
  run(options) catch failure {
    return match failure {
      :bad_data(message) => report_error(1, message)
      :bad_option(message) | :read_failed(message) => report_error(2, message)
      :write_failed(message) => report_error(3, message)
    }
  }

  0
}
