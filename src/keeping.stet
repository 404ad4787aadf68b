// The conversions that one build leaves for the next. With these, neither a mistake nor another try
// at a gap can lose a document that was already converted, and so cost the deadline.
import json { Json }
import ./appeal { Case }
import ./conversion { Outcome }
import ./numbering { Pages }
import ./planning { Edition }
import ./typeset

pub data Kept { lines_per_page: Int, by_id: Map<Text, Pages> = Map() }

pub Kept is Json { is_saved = true }

pub fn Kept.among(case: Case, outcomes: Map<Text, Outcome>) -> Kept {
  claim result.lines_per_page == case.appeal.lines_per_page
  claim every id, outcome in outcomes {
    if outcome is :converted(pages) { result.by_id.get(id) == pages }
  }

  var kept = Kept { lines_per_page: case.appeal.lines_per_page }
  for id, outcome in outcomes {
    if outcome is :converted(pages) { kept.by_id[id] = pages }
  }

  kept
}

pub fn Kept.in_draft(draft: Edition) -> Kept {
  var kept = Kept { lines_per_page: draft.appeal.lines_per_page }
  for section in draft.bundle.sections {
    if section.content.part is :document(id) { kept.by_id[id] = section.content.pages }
  }

  kept
}

// The kept pages that are still good.
pub fn Kept.outcomes_for(self, case: Case) -> Map<Text, Outcome> {
  // Whatever was done to them, each page that's reused has its document's words of today.
  claim every id, outcome in result {
    any document in case.appeal.documents {
      document.id == id
        and outcome is :converted(pages)
        and pages == typeset.document_pages(document.text, case.appeal.lines_per_page)
    }
  }

  // None that are still good are passed over.
  claim every document in case.appeal.documents {
    if @lines_per_page == case.appeal.lines_per_page
        and @by_id.get(document.id) == typeset.document_pages(document.text, @lines_per_page) {
      result.has(document.id)
    }
  }

  var outcomes = Map<Text, Outcome>()
  if @lines_per_page != case.appeal.lines_per_page { return outcomes }

  for document in case.appeal.documents {
    pages = @by_id.get(document.id) else continue
    if pages == typeset.document_pages(document.text, case.appeal.lines_per_page) {
      outcomes[document.id] = :converted(pages)
    }
  }

  outcomes
}
