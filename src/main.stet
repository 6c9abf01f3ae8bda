// The command, which reads a study and prints what the search finds.
import cli
import io
import system
import ./listing
import ./report
import ./search { Findings }
import ./shortlist { Places }
import ./staying { Decision }
import ./study { Study }

const no_recommendation_code: u8 = 1
const bad_input_code: u8 = 2
const lost_output_code: u8 = 3

// Finds the spirit cuts that settle closest to a house style.
data Options {
  file: cli.FileOrDash,  // the study, in JSON, or - for standard input
  top: Places = 5,       // how many recipes to list
  csv: Bool,             // print every recipe as CSV, in place of the report
}

Options is cli.Cli { file as "STUDY", top as "-n --top" }

fn complain(exit_code: u8, message: Str) -> u8 {
  io.report(exit_code, "spirit-cut: {system.unquoted_line(message)}")
}

fn read_study(file: cli.FileOrDash) -> Study {
  reader = io.reader_or_stdin(file.path())
  study.read(reader.read_all())
}

fn print(bytes: [u8]) { io.with_stdout(add => add(bytes)) }

// Returns the exit code.
fn print_results(given: Study, options: Options) -> u8 {
  if options.csv {
    listing.write(given, print)
    return 0
  }

  findings = search.search(given, options.top)
  print_report(given, findings, staying.decide(given, findings))
}

// Returns the exit code.
fn print_report(given: Study, findings: Findings, decision: Decision?) -> u8 {
  if findings.has_wrong_forecast {
    io.print_error("spirit-cut: a forecast was wrong, so every pair was boiled in full")
  }

  print(report.text(given, findings, decision))
  if findings.shortlist.entries.is_empty() { no_recommendation_code } else { 0 }
}

fn main() -> u8 {
  options = cli.read<Options>("spirit-cut") catch e { return cli.report(e) }
  given = read_study(options.file) catch e {
    return match e {
      io.Error(error) => complain(bad_input_code, "{error}")
      study.Invalid(invalid) => complain(bad_input_code, "{options.file.text()}: {invalid.message}")
    }
  }

  print_results(given, options) catch e {
    complain(lost_output_code, "the output is incomplete: {e}")
  }
}
