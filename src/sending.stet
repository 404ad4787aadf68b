// The last check before a draft's pages are fixed for good. It trusts nothing about how the draft
// was made, since the folder may have been edited since then.
import ./appeal { Case }
import ./conversion { Failures, Outcome }
import ./keeping { Kept }
import ./numbering { Bundle }
import ./planning { Edition }
import ./report
import ./typeset
import ./verdict

// A ready draft, as it was read from draft/.
pub data Draft {
  edition: Edition,
  failures: Failures,
  record: List<u8>,       // edition.json
  printed: List<u8>,      // bundle.txt
  filing_list: List<u8>,  // filing-list.txt
}

pub table Refusal | message: Str {
  case_changed    | "case.json has changed since the draft was built"
  lacks_essential | "the draft lacks an essential document"
  out_of_step     | "the draft doesn't follow on from what was last sent"
  not_as_built    | "the draft's records aren't what a build makes of case.json"
  bundle_edited   | "draft/bundle.txt has been edited"
  list_edited     | "draft/filing-list.txt has been edited"
}

pub fn refusal(case: Case, sent: Edition?, draft: Draft) -> Refusal? {
  proved require if sent is some(last) { last.is_sound() }

  claim if result is none {
    every document in case.appeal.documents {
      if document.essential { draft.edition.bundle.has(:document(document.id)) }
    }
  }

  claim if result is none and sent is some(last) { draft.edition.bundle.only_adds_to(last.bundle) }

  // It's what a build makes, so all that `decide` claims is true of it, and of the files to be
  // filed.
  claim if result is none {
    outcomes_behind(case, sent, draft) is some(outcomes)
      and verdict.decide(case, sent, outcomes) is :ready(settled)
      and draft.edition == settled.edition
      and draft.printed == typeset.print_bundle(draft.edition.bundle).bytes
      and draft.filing_list == report.filing_list(case, sent, settled, outcomes).bytes
  }

  bundle = draft.edition.bundle
  if draft.edition.appeal != case.appeal { return :case_changed }
  if case.appeal.documents.any(
    document => document.essential and not bundle.has(:document(document.id))
  ) {
    return :lacks_essential
  }

  if draft.edition.number - 1 != (sent?.number else 0) { return :out_of_step }
  if sent is some(last) and not keeps_pages(last.bundle, bundle) { return :out_of_step }

  outcomes = outcomes_behind(case, sent, draft) else return :not_as_built
  :ready(settled) = verdict.decide(case, sent, outcomes) else return :not_as_built
  if draft.edition != settled.edition { return :not_as_built }
  if draft.printed != typeset.print_bundle(bundle).bytes { return :bundle_edited }
  if draft.filing_list != report.filing_list(case, sent, settled, outcomes).bytes {
    return :list_edited
  }

  none
}

// Returns none if an awaited document has neither its own pages in the draft, nor a failure.
fn outcomes_behind(case: Case, sent: Edition?, draft: Draft) -> Map<Text, Outcome>? {
  var outcomes = Kept.in_draft(draft.edition).outcomes_for(case)
  for document in planning.awaited_documents(case, sent) {
    if outcomes.has(document.id) { continue }
    outcomes[document.id] = :failed(try draft.failures.by_id.get(document.id))
  }

  outcomes
}

fn keeps_pages(sent: Bundle, next: Bundle) -> Bool {
  sent.sections.all(section => next.sections.has(section))
    and next.sections.all(section => section.first.suffix > 0 or sent.sections.has(section))
}
