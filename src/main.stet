// bundle build FOLDER --deadline WHEN [--converters N] [--attempt-limit TIME]
// bundle send FOLDER
import cli
import io
import system
import tasks
import ./appeal { Case, Document }
import ./case_folder { CaseFolder }
import ./conversion { Converter, Outcome }
import ./deadline { Deadline }
import ./messages { Messages }
import ./planning { Edition }
import ./report
import ./sending
import ./stand_in { StandIn }
import ./typeset
import ./verdict

// Converts and numbers a benefits appeal's documents. FOLDER holds its case.json.
data Options { command: Command }

type Command =
  | build(folder: cli.File, Build)  // make a draft bundle, or say why it isn't ready
  | send(folder: cli.File)          // fix the draft's pages for good, for filing

data Build {
  deadline: Text,                // filing time, such as 90s or 2027-03-01T16:00:00Z
  converters: ConverterCount?,   // convert at most N documents at a time, and not all at once
  attempt_limit: AttemptLimit?,  // stop an attempt that's still running after TIME, such as 30s
}

type ConverterCount = Int where it >= 1
type AttemptLimit = Duration where it > 0s, "has to be above zero"

Options is cli.Cli { command as "COMMAND" }

Build is cli.Cli {
  deadline as "--deadline WHEN",
  converters as "--converters N",
  attempt_limit as "--attempt-limit TIME"
}

// No command goes by what was sent until the folder has been recovered.
claim before CaseFolder.last_sent(_) {
  CaseFolder.recover returned _ or CaseFolder.recover_to_build returned _
}

// A draft is the edition that `decide` made of what the folder held, with its own filing list.
claim before CaseFolder.save_ready(_, edition, filing_list, _, _) {
  last CaseFolder.read_case returned case
    and last CaseFolder.last_sent returned sent
    and last verdict.decide(case, sent, _) returned :ready(settled)
    and edition == settled.edition
    and last report.filing_list(case, sent, settled, _) returned filing_list
}

// Either kind of draft is saved with all the conversions that its verdict was reached on.
claim before CaseFolder.save_ready(_, _, _, case, outcomes) {
  last verdict.decide(case, _, outcomes) returned _
}

claim before CaseFolder.save_explanation(_, _, case, outcomes) {
  last verdict.decide(case, _, outcomes) returned _
}

// A draft is only fixed once it has passed the last check, against what the folder held just then.
claim before CaseFolder.record_as_sent(_, draft) {
  last CaseFolder.read_case returned case
    and last CaseFolder.last_sent returned sent
    and last sending.refusal(case, sent, draft) returned none
}

// Nobody is told to file an edition that a power cut could still undo.
claim before announce_sent(_) {
  CaseFolder.record_as_sent returned _ or last CaseFolder.sync returned _
}

// The edition that they're told to file is the draft that has just been checked. Or else it's the
// last one sent, and its bundle has just been read, and has exactly the pages that were fixed.
claim before announce_sent(number) {
  (last CaseFolder.record_as_sent(_, draft) returned _ and number == draft.edition.number)
    or (last CaseFolder.last_sent returned some(edition)
      and number == edition.number
      and last io.Folder.read returned printed
      and printed == typeset.print_bundle(edition.bundle).bytes)
}

// Nothing else changes the folder. Which paths these write to is only tested.
claim never uses files except [
  files.read,
  io.Folder.open_to_edit,
  io.Folder.lock,
  io.Folder.sync,
  CaseFolder.replace_draft,
  CaseFolder.record_as_sent,
  CaseFolder.finish_sending,
  CaseFolder.restore_last_sent_record,
  CaseFolder.recover_to_build,
]

const exit_not_ready: u8 = 1
const exit_not_sent: u8 = 1
const exit_trouble: u8 = 2

// How a run ends. `text` is for standard output.
data Answer { exit_code: u8, text: Text? = none }

fn build(path: Path, options: Build) -> Answer {
  // The exit code is the verdict's, and a bundle that's called ready has been saved.
  claim if succeeds {
    (result.exit_code != 0) == (last verdict.decide returned :not_ready(_))
  }

  claim if succeeds {
    not last verdict.decide returned :ready(_) or CaseFolder.save_ready returned _
  }

  // Every verdict saves a draft, and so keeps its conversions.
  claim if succeeds {
    CaseFolder.save_ready returned _ or CaseFolder.save_explanation returned _
  }

  deadline = Deadline(options.deadline)
  folder = case_folder.open_to_build(path)
  folder.recover_to_build()
  case = folder.read_case()
  sent = folder.last_sent()

  var outcomes = folder.kept_outcomes(case)
  waiting = planning.awaited_documents(case, sent).filter(document => not outcomes.has(document.id))
  new_outcomes = convert(waiting, case.appeal.lines_per_page, options, deadline)
  for id, outcome in take new_outcomes { outcomes[id] = outcome }

  answer = save_verdict(folder, case, sent, outcomes)
  if deadline.overrun() is some(overrun) {
    Messages.add("bundle: finished {overrun} after the deadline")
  }

  answer
}

fn convert(
  documents: [Document],
  lines_per_page: Int,
  options: Build,
  deadline: Deadline,
) -> Map<Text, Outcome> {
  with Converter = StandIn {} {
    conversion.convert_all(
      documents,
      lines_per_page,
      options.converters else tasks.unlimited,
      options.attempt_limit else forever,
      deadline.time_until_cutoff(),
      (document, outcome) => note_outcome(document, outcome),
    )
  }
}

fn note_outcome(document: Document, outcome: Outcome) {
  Messages.add(match outcome {
    :converted(pages) => "{document.id}: {pages.size.with_noun("page", "pages")}"
    :failed(failure) => "{document.id}: {failure.reason}"
  })
}

// Decides whether the bundle is ready, and replaces the draft accordingly.
fn save_verdict(
  folder: CaseFolder,
  case: Case,
  sent: Edition?,
  outcomes: Map<Text, Outcome>,
) -> Answer {
  proved require if sent is some(last) { last.is_sound() }

  match verdict.decide(case, sent, outcomes) {
    :ready(settled) => {
      filing_list = report.filing_list(case, sent, settled, outcomes)
      folder.save_ready(settled.edition, filing_list, case, outcomes)
      Answer { exit_code: 0, text: filing_list }
    }
    :nothing_new(last) => {
      explanation = report.nothing_new(case, last, outcomes)
      folder.save_explanation(explanation, case, outcomes)
      Answer { exit_code: 0, text: explanation }
    }
    :not_ready(problems) => {
      explanation = report.explanation(case, problems)
      folder.save_explanation(explanation, case, outcomes)
      Answer { exit_code: exit_not_ready, text: explanation }
    }
  }
}

fn send(path: Path) -> Answer {
  folder = case_folder.open(path)
  folder.recover()
  case = folder.read_case()
  sent = folder.last_sent()
  draft = folder.ready_draft() else {
    if sent is some(last) and last.appeal == case.appeal and not folder.has_draft() {
      folder.check_sent_bundle(last)
      folder.sync()
      return announce_sent(last.number)
    }

    return refuse_to_send("no draft is ready")
  }

  if sending.refusal(case, sent, draft) is some(refusal) {
    return refuse_to_send("{refusal.message}, so build it again")
  }

  folder.record_as_sent(draft)
  announce_sent(draft.edition.number)
}

fn refuse_to_send(why: Str) -> Answer {
  Messages.add("bundle: not sent: {why}")
  Answer { exit_code: exit_not_sent }
}

fn announce_sent(edition: Int) -> Answer {
  text = """
    Edition {edition} is fixed. From sent-{edition}/bundle.txt, file the pages that filing-list.txt names.
    The rest of sent-{edition} is private. Leave that folder where it is.

    """
  Answer { exit_code: 0, text }
}

fn run(command: Command) -> Answer {
  // Any print can wait for its reader. Log covers all of standard error, and a lock only logs if
  // it waits, which the case folder's doesn't.
  claim never uses Log except [io.Folder.lock]
  claim never uses Stdout
  claim before io.Folder.lock(_, wait, _) { wait == 0s }

  match command {
    :build(folder, options) => build(folder.path(), options)
    :send(folder) => send(folder.path())
  }
}

fn print_messages() {
  for line in Messages.lines() { io.print_error(line) }
}

fn main() -> u8 {
  // Printing can't turn a run that failed, or a bundle that isn't ready, into a success.
  claim if result == 0 and run called { last run returned answer and answer.exit_code == 0 }

  options = cli.read<Options>("bundle") catch e { return cli.report(e) }
  answer = run(options.command) catch e {
    print_messages()
    return io.report(exit_trouble, "bundle: {e}")
  }

  print_messages()
  if answer.text is some(text) {
    io.write_stdout(text) catch e { return io.report(exit_trouble, "bundle: {e}") }
  }

  answer.exit_code
}
