// Sends documents to the converters, many at once, and collects what has come back by a cutoff.
import backoff
import json { Json }
import tasks
import ./appeal { Document }
import ./numbering { Pages }

const max_attempts = 3

pub port Converter {
  // `attempt` counts from 1. A crash may not happen again, but a rejection would.
  convert(document: Document, lines_per_page: Int, attempt: Int) within forever
    -> converted(Pages) | crashed | rejected
}

pub table Failure | reason: Str {
  rejected        | "the converter rejected it"
  crashed         | "the converter crashed on every attempt"
  unfinished      | "its conversion hadn't finished when time ran out"
  not_started     | "no converter was free before time ran out"
  stopped         | "its conversion was stopped at the attempt limit"
}

pub type Outcome = converted(Pages) | failed(Failure)

// Why each of a draft's missing documents is missing.
pub data Failures { by_id: Map<Text, Failure> = Map() }

pub Failures is Json { is_saved = true }

pub fn Failures.among(outcomes: Map<Text, Outcome>) -> Failures {
  var failures = Failures {}
  for id, outcome in outcomes {
    if outcome is :failed(failure) { failures.by_id[id] = failure }
  }

  failures
}

// Returns each document's outcome by its id, within `time_allowed`. Essential documents
// get the converters first, so that exhibits which hang can't keep them waiting.
pub fn convert_all(
  documents: [Document],
  lines_per_page: Int,
  converters: Int,
  attempt_limit: Duration,
  time_allowed: Duration,
  report: concurrent fn(Document, Outcome),
) -> Map<Text, Outcome> {
  var jobs = List.filled_by(documents.size, at => Job { at })
  jobs.sort_by(job => not documents[job.at].essential)

  // A job that's cut short says so in its own outcome.
  _ = tasks.within(time_allowed, () => tasks.each(edit jobs, max_tasks: converters, (_, job) => {
    if not tasks.is_canceled() {
      job.outcome = convert(documents[job.at], lines_per_page, attempt_limit)
    }

    report(documents[job.at], job.outcome)
  }))

  Map.of(jobs, job => (documents[job.at].id, job.outcome))
}

data Job { at: Int, outcome: Outcome = :failed(:not_started) }

fn convert(document: Document, lines_per_page: Int, attempt_limit: Duration) -> Outcome {
  for attempt in 1..=max_attempts {
    // Even a pause of 0s lets the other conversions run, before this attempt's time starts.
    pause = if attempt == 1 { 0s } else { backoff.delay_after(attempt - 1, 100ms, 1s) }
    if tasks.sleep(pause) is not :woke { return :failed(:unfinished) }

    reply = tasks.limit_waits(attempt_limit, () => {
      Converter.convert(document, lines_per_page, attempt)
    })

    match reply {
      :converted(pages) => return :converted(pages)
      :rejected => return :failed(:rejected)
      :crashed | :malformed => {}
      // The cutoff ends a wait just as the limit does, but it also cancels this task.
      :timed_out | :canceled =>
        return :failed(if tasks.is_canceled() { :unfinished } else { :stopped })
    }
  }

  :failed(:crashed)
}
