// The last check before a draft's pages are fixed for good. It trusts nothing about how the draft
// was made, since the folder may have been edited since then.
import ./appeal { Appeal }
import ./numbering { Bundle }
import ./planning { Edition }
import ./typeset

// A ready draft, with the bytes of its edition.json and its bundle.txt.
pub data Draft { edition: Edition, record: List<u8>, printed: List<u8> }

pub table Refusal | message: LogLine {
  case_changed    | "case.json has changed since the draft was built"
  lacks_essential | "the draft lacks an essential document"
  out_of_step     | "the draft doesn't follow on from what was last sent"
  edited          | "draft/bundle.txt has been edited"
}

pub fn refusal(appeal: Appeal, sent: Edition?, draft: Draft) -> Refusal? {
  claim if result is none {
    every document in appeal.documents {
      if document.essential { draft.edition.bundle.has(:document(document.id)) }
    }
  }

  claim if result is none and sent is some(last) { draft.edition.bundle.only_adds_to(last.bundle) }

  bundle = draft.edition.bundle
  if draft.edition.appeal != appeal { return :case_changed }
  if appeal.documents.any(
    document => document.essential and not bundle.has(:document(document.id))
  ) {
    return :lacks_essential
  }

  if draft.edition.number - 1 != (sent?.number else 0) { return :out_of_step }
  if sent is some(last) and not keeps_pages(last.bundle, bundle) { return :out_of_step }
  if draft.printed != typeset.print_bundle(bundle).bytes { return :edited }
  none
}

fn keeps_pages(sent: Bundle, next: Bundle) -> Bool {
  sent.sections.all(section => next.sections.has(section))
    and next.sections.all(section => section.first.suffix > 0 or sent.sections.has(section))
}
