// bundle build FOLDER --deadline WHEN [--converters N]
import cli
import error
import io
import system
import tasks
import ./appeal { Document }
import ./case_folder
import ./conversion { Converter, Outcome }
import ./deadline
import ./report
import ./stand_in { StandIn }
import ./typeset
import ./verdict

// Converts and numbers a benefits appeal's documents. FOLDER holds its case.json.
data Options { command: Command }

type Command =
  | build(folder: cli.File, Build)  // make a draft bundle, or say why it isn't ready

data Build {
  deadline: Text,               // filing time, such as 90s or 2027-03-01T16:00:00Z
  converters: ConverterCount?,  // convert at most N documents at a time, and not all at once
}

type ConverterCount = Int where it >= 1

Options is cli.Cli { command as "COMMAND" }

Build is cli.Cli {
  deadline as "--deadline WHEN", converters as "--converters N"
}

const exit_not_ready: u8 = 1
const exit_trouble: u8 = 2

fn build(path: Path, options: Build) -> u8 {
  time_left = deadline.time_until(options.deadline, Clock.now())
    else fail error.other("--deadline has to be like 90s or 2027-03-01T16:00:00Z")
  if time_left <= 0s { fail error.other("the deadline has already passed") }
  start = Clock.monotonic()

  folder = case_folder.open(path)
  case = folder.read_case()
  outcomes = with Converter = StandIn {} {
    conversion.convert_all(
      case.appeal.documents,
      case.appeal.lines_per_page,
      options.converters else tasks.unlimited,
      deadline.time_for_converters(time_left) - (Clock.monotonic() - start),
      (document, outcome) => show_progress(document, outcome),
    )
  }

  (exit_code, text) = match verdict.decide(case, none, outcomes) {
    :ready(settled) => {
      filing_list = report.filing_list(case, none, settled, outcomes)
      folder.save_ready(typeset.print_bundle(settled.edition.bundle), filing_list)
      (u8(0), filing_list)
    }
    :nothing_new(_) => panic("nothing can be sent yet")
    :not_ready(problems) => {
      explanation = report.explanation(case, problems)
      folder.save_not_ready(explanation)
      (exit_not_ready, explanation)
    }
  }

  overrun = Clock.monotonic() - start - time_left
  if overrun > 0s {
    io.print_error("bundle: finished {overrun} after the deadline")
  }

  io.write_stdout(text)
  exit_code
}

fn show_progress(document: Document, outcome: Outcome) {
  io.print_error(match outcome {
    :converted(pages) => "{document.id}: {pages.size.with_noun("page", "pages")}"
    :failed(failure) => "{document.id}: {failure.reason}"
  })
}

fn run(command: Command) -> u8 {
  match command {
    :build(folder, options) => build(folder.path(), options)
  }
}

fn main() -> u8 {
  options = cli.read<Options>("bundle") catch e { return cli.report(e) }
  run(options.command) catch e {
    io.report(exit_trouble, "bundle: {system.unquoted_line("{e}")}")
  }
}
