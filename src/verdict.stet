// Decides whether a bundle can be filed, from whatever the converters returned in time.
import ./appeal { Case, Citation, Document }
import ./conversion { Failure, Outcome }
import ./front_matter { argument_pages, index_pages }
import ./marking { mark_of }
import ./numbering { Bundle }
import ./planning { Edition, Plan, is_awaited, outcome_of, was_sent }
import ./references
import ./settling { Settled }

pub type Verdict = ready(Settled) | nothing_new(Edition) | not_ready(List<Problem>)

spec fn Verdict.bundle(self) -> Bundle? {
  match self {
    :ready(settled) => settled.edition.bundle
    :nothing_new(edition) => edition.bundle
    :not_ready(_) => none
  }
}

pub type Problem =
  | essential_missing(id: Text, Failure)
  | no_such_page(paragraph: Int, id: Text, cited: Int, size: Int)
  | changed_after_sending(id: Text)
  | removed_after_sending(id: Text)
  | replaced_before_sending(id: Text)
  | withdrawn_before_sending(id: Text)

// `sent` is the last edition that was sent, and `outcomes` has an entry for each awaited document.
pub fn decide(case: Case, sent: Edition?, outcomes: Map<Text, Outcome>) -> Verdict {
  proved require if sent is some(last) { last.is_sound() }

  // --- The edition ---

  // It's the next edition, and is made from today's case file.
  claim if result is :ready(settled) {
    settled.edition.appeal == case.appeal and settled.edition.number == (sent?.number else 0) + 1
  }

  // No part is in the bundle twice, and the next run will accept this edition's record.
  claim if result.bundle() is some(bundle) { bundle.has_each_part_once() }
  claim if result is :ready(settled) { settled.edition.is_sound() }

  // Each part that hasn't been sent, and so is on the filing list, has today's case number.
  claim if result is :ready(settled) {
    every section in settled.edition.bundle.sections {
      was_sent(section.content.part, sent) or section.content.case_number == case.appeal.case_number
    }
  }

  // --- Which documents it has ---

  // Unless it says "not ready", no essential document is missing, and no other is missing unmarked.
  claim if result.bundle() is some(bundle) {
    every document in case.appeal.documents {
      bundle.has(:document(document.id))
        or (not document.essential and bundle.has(:gap(document.id)))
    }
  }

  // Each later version of an essential document is there too, and none of them is withdrawn.
  claim if result.bundle() is some(bundle) {
    every document in case.appeal.documents {
      if document.essential {
        not document.withdrawn and every newer in case.appeal.documents {
          if newer.replaces == document.id { newer.essential and bundle.has(:document(newer.id)) }
        }
      }
    }
  }

  // A document that's added has the pages that came back for it. Kept ones fill no withdrawn gap.
  claim if result is :ready(settled) {
    every document in case.appeal.documents {
      if outcomes.get(document.id) is some(:converted(pages)) {
        settled.edition.bundle.holds(:document(document.id), pages)
          or (sent is some(last) and last.bundle.has(:document(document.id)))
          or (sent is some(last) and last.bundle.has(:gap(document.id)) and document.withdrawn)
      }
    }
  }

  // --- What has been sent ---

  // Every sent page keeps its number and its words, and every new one has a suffix.
  claim if result is :ready(settled) and sent is some(last) {
    settled.edition.bundle.only_adds_to(last.bundle)
  }

  // Nobody cites today's text of a document while the tribunal has another.
  claim if result is not :not_ready(_) and sent is some(last) { keeps_sent_documents(case, last) }

  // No replacement or withdrawal that has been sent is undone or altered.
  claim if result is not :not_ready(_) and sent is some(last) { keeps_sent_marks(case, last) }

  // --- References ---

  // The new index, and any new argument, are the ones written from the bundle's final numbers.
  claim if result is :ready(Settled { edition: Edition { number, bundle, .. }, .. }) {
    bundle.holds(:index(number), index_pages(case, bundle, number))
  }

  claim if result is :ready(Settled { edition: Edition { number, bundle, .. }, .. })
      and bundle.has(:argument(number)) {
    bundle.holds(:argument(number), argument_pages(case, bundle, number))
  }

  // An argument that isn't issued again has the same words, and its references are still the same.
  claim if result is :nothing_new(edition) {
    sent == edition and case.appeal.argument == edition.appeal.argument
  }

  claim if result is :ready(Settled { edition: Edition { number, bundle, .. }, .. })
      and not bundle.has(:argument(number)) {
    sent is some(last)
      and case.appeal.argument == last.appeal.argument
      and every citation: Citation {
        if case.cites(citation.id) {
          references.refer(bundle, citation) == references.refer(last.bundle, citation)
        }
      }
  }

  // --- Replacing and withdrawing ---

  // Only what has been sent is replaced or withdrawn, and a withdrawn gap is never filled.
  claim if result.bundle() is some(bundle) {
    every document in case.appeal.documents {
      may_take_effect(document, sent)
        and if document.withdrawn and bundle.has(:document(document.id)) {
          was_sent(:document(document.id), sent)
        }
    }
  }

  // No mark changes without a new index, nor a cited one without a new argument.
  claim if result is :nothing_new(last) {
    every id: Text {
      mark_of(id, case.appeal, last.bundle) == mark_of(id, last.appeal, last.bundle)
    }
  }

  claim if result is :ready(Settled { edition: Edition { number, bundle, .. }, .. })
      and not bundle.has(:argument(number))
      and sent is some(last) {
    every id: Text {
      if case.cites(id) {
        mark_of(id, case.appeal, bundle) == mark_of(id, last.appeal, last.bundle)
      }
    }
  }

  plan = Plan(case, sent, outcomes)
  var problems = missing_essentials(case, sent, outcomes)
  if sent is some(last) { problems += altered_documents(case, last) }
  problems += broken_citations(case, settling.rough_bundle(plan))
  problems += premature_changes(case, sent)

  if not problems.is_empty() { return :not_ready(problems) }
  prove every document in case.appeal.documents {
    is_awaited(document, sent)
      or was_sent(:document(document.id), sent)
      or (document.withdrawn and was_sent(:gap(document.id), sent))
  }

  if sent is some(last) and plan.adds_nothing() { return :nothing_new(last) }
  settled = settling.settle(plan)
  prove every citation: Citation {
    if not plan.has_argument and case.cites(citation.id) {
      references.refer(settled.edition.bundle, citation) == references.refer(plan.sent, citation)
    }
  } by {
    references.reference_stays(plan.sent, settled.edition.bundle, citation)
  }

  :ready(settled)
}

fn missing_essentials(case: Case, sent: Edition?, outcomes: Map<Text, Outcome>) -> List<Problem> {
  claim result.is_empty() == every document in case.appeal.documents {
    not document.essential
      or not is_awaited(document, sent)
      or outcomes.get(document.id) is some(:converted(_))
  }

  var problems = List<Problem>()
  for document in case.appeal.documents {
    if not document.essential or not is_awaited(document, sent) { continue }
    if outcome_of(document, outcomes) is :failed(failure) {
      problems.push(:essential_missing(document.id, failure))
    }
  }

  problems
}

spec fn keeps_sent_documents(case: Case, sent: Edition) -> Bool {
  every was in sent.appeal.documents {
    if sent.bundle.has(:document(was.id)) {
      any now in case.appeal.documents { now.id == was.id and now.text == was.text }
    }
  }
}

// No withdrawal or replacement that took effect in the sent edition is taken back or altered.
spec fn keeps_sent_marks(case: Case, sent: Edition) -> Bool {
  (every was in sent.appeal.documents {
    if was.withdrawn {
      any now in case.appeal.documents { now.id == was.id and now.withdrawn }
    }
  })
    and every was in sent.appeal.documents {
      if was.replaces is not none and sent.bundle.has(:document(was.id)) {
        any now in case.appeal.documents { now.id == was.id and now.replaces == was.replaces }
      }
    }
}

// If such an edit were ignored, a citation of the new text would point to the old.
fn altered_documents(case: Case, sent: Edition) -> List<Problem> {
  claim if result.is_empty() {
    keeps_sent_documents(case, sent) and keeps_sent_marks(case, sent)
  }

  sent.appeal.documents.filter_map(was => {
    has_pages = sent.bundle.has(:document(was.id))
    if not has_pages and not was.withdrawn { return none }
    now = case.appeal.documents.first_where(document => document.id == was.id)
      else return Problem.removed_after_sending(was.id)

    changed = Problem.changed_after_sending(was.id)
    if undoes_withdrawal(was, now) { return changed }

    // A gap may still be rewritten, or be made to replace something else.
    if not has_pages { return none }
    if alters_pages(was, now) or alters_replacement(was, now) { changed } else { none }
  })
}

fn undoes_withdrawal(was: Document, now: Document) -> Bool { was.withdrawn and not now.withdrawn }

fn alters_pages(was: Document, now: Document) -> Bool {
  now.label() != was.label() or now.text != was.text
}

// A sent document that replaced nothing may still gain `replaces`.
fn alters_replacement(was: Document, now: Document) -> Bool {
  was.replaces is not none and now.replaces != was.replaces
}

spec fn may_take_effect(document: Document, sent: Edition?) -> Bool {
  (if document.replaces is some(id) { was_sent(:document(id), sent) })
    and if document.withdrawn {
      was_sent(:document(document.id), sent) or was_sent(:gap(document.id), sent)
    }
}

fn premature_changes(case: Case, sent: Edition?) -> List<Problem> {
  claim result.is_empty()
    == every document in case.appeal.documents { may_take_effect(document, sent) }

  var problems = List<Problem>()
  for document in case.appeal.documents {
    if document.replaces is some(id) and not was_sent(:document(id), sent) {
      problems.push(:replaced_before_sending(id))
    }

    if document.withdrawn
        and not was_sent(:document(document.id), sent)
        and not was_sent(:gap(document.id), sent) {
      problems.push(:withdrawn_before_sending(document.id))
    }
  }

  problems
}

fn broken_citations(case: Case, bundle: Bundle) -> List<Problem> {
  var problems = List<Problem>()
  for at, paragraph in case.paragraphs {
    for piece in paragraph {
      if piece is :citation(citation) and references.refer(bundle, citation) is none {
        section = bundle.find(:document(citation.id)) else panic("a gap can always be cited")
        range = citation.pages else panic("a whole document can always be cited")
        problems.push(:no_such_page(at + 1, citation.id, range.to, section.size()))
      }
    }
  }

  problems
}
