// The aligntrace command. This is the only module that reads or prints.
import cli
import io
import printf
import scan
import ./analysis
import ./lowering
import ./parser
import ./paths
import ./report
import ./syntax

const exit_problems = u8(1)
const exit_bad_input = u8(2)
const exit_lost_output = u8(3)

type CauseLimit = Int where it >= 1

// Finds which accesses are safe on a processor that faults on misaligned ones.
data Options {
  file: cli.FileOrDash,    // the records and routines, or - for standard input
  entry: Text?,            // judge only what runs under the entry NAME
  problems: Bool,          // leave out the safe accesses
  causes: CauseLimit = 5,  // name up to N offsets and N strides for each problem
  layout: Bool,            // print each record's layout, and judge nothing
}

Options is cli.Cli {
  file as "FILE", entry as "--entry NAME", problems as "-p --problems"
}

data Outcome { output: Text, exit_code: u8 = 0 }

fn run(source: Str, file_name: Str, options: Options) -> Outcome {
  // A build that goes by the exit code never lets through an access that can fault, nor code that
  // wasn't judged.
  claim if succeeds and not options.layout and options.entry is none and result.exit_code == 0 {
    parser.parse(source) returns parsed
      and lowering.lower(parsed) returns lowered
      and not lowered.graph.accesses.is_empty()
      and (every call in lowered.graph.calls { paths.is_reached(call.origin, lowered.graph) })
      and every access in lowered.graph.accesses {
        paths.is_reached(access.address, lowered.graph)
          and paths.never_faults(access, lowered.graph)
      }
  }

  // With an entry, that goes for the times that an access runs under it.
  claim if succeeds
      and not options.layout
      and options.entry is some(name)
      and result.exit_code == 0 {
    parser.parse(source) returns parsed
      and lowering.lower(parsed) returns lowered
      and lowered.graph.entries.get(name) is some(entry)
      and not lowered.graph.accesses.is_empty()
      and (every call in lowered.graph.calls { paths.is_reached(call.origin, lowered.graph) })
      and every access in lowered.graph.accesses {
        paths.is_reached(access.address, lowered.graph)
          and paths.never_faults_under(entry, access, lowered.graph)
      }
  }

  description = parser.parse(source)
  program = lowering.lower(description)
  if options.layout { return Outcome { output: report.layouts(program.types) } }

  lines = scan.LineIndex.new(source)
  findings = if options.entry is some(name) {
    analysis.analyze_entry(name, program, lines, options.causes)
  } else {
    analysis.analyze(program, lines, options.causes)
  }

  writer = report.Report { program, file_name, lines }
  var outcome = Outcome { output: "" }
  for number, finding in findings {
    invariant (outcome.exit_code == 0) == findings[..number].all(done => done.verdict is :safe)

    is_problem = finding.verdict is not :safe
    if is_problem { outcome.exit_code = exit_problems }
    if is_problem or not options.problems { writer.add_finding(edit outcome.output, finding) }
  }

  outcome.output.add(report.summary(findings))
  outcome
}

// Only comments can hold anything but ASCII, and they may be in any encoding. Each line comes to
// end with LF, since comments and line numbers go by that alone.
fn decode(bytes: [u8]) -> Text {
  text = bytes.utf8_lossy()
  text.trim_prefix("\u{feff}").replace("\r\n", "\n").replace("\r", "\n")
}

// Writes all that the command has for standard output, and returns its exit code.
fn finish(outcome: Outcome) -> u8 {
  io.with_stdout(add => add(outcome.output)) catch e {
    return io.report(exit_lost_output, "aligntrace: the output is incomplete: {e}")
  }

  outcome.exit_code
}

fn main() -> u8 {
  options = cli.read<Options>("aligntrace", reject_repeats: true, prints_help: false) catch e {
    if e.reason is not :help { return cli.report(e) }
    return finish(Outcome { output: e.help.map(line => "{line.unquoted()}\n").join("") })
  }

  file_name = printf.replace_control_chars(options.file.text())
  bytes = io.reader_or_stdin(options.file.path()).read_all() catch e {
    return io.report(exit_bad_input, "aligntrace: {e}")
  }

  source = decode(bytes)
  outcome = run(source, file_name, options) catch e {
    io.print_error(match e {
      syntax.Mistake(mistake) => {
        place = scan.position(source, mistake.at)
        "{file_name}:{place.line}:{place.column}: error: {mistake.message}"
      }
      analysis.BadEntry(bad) => "aligntrace: {printf.replace_control_chars(bad.message)}"
    })

    return exit_bad_input
  }

  finish(outcome)
}
