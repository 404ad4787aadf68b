// Decides whether a bundle can be filed, from whatever the converters returned in time.
import ./appeal { Case, Document }
import ./conversion { Failure, Outcome }
import ./numbering { Bundle, Content }
import ./references
import ./settling { Plan, Settled }

pub type Verdict = ready(Settled) | not_ready(List<Problem>)

pub type Problem =
  | essential_missing(id: Text, Failure)
  | no_such_page(paragraph: Int, id: Text, cited: Int, size: Int)

// `outcomes` has an entry for each document's id.
pub fn decide(case: Case, outcomes: Map<Text, Outcome>) -> Verdict {
  plan = Plan { case, exhibits: case.appeal.documents.map(document => exhibit(document, outcomes)) }
  problems = missing_essentials(case, outcomes) + broken_citations(case, plan.rough_bundle())
  if problems.is_empty() { :ready(settling.settle(plan)) } else { :not_ready(problems) }
}

fn outcome_of(document: Document, outcomes: Map<Text, Outcome>) -> read Outcome {
  outcomes.get(document.id) else panic("the document went to the converters")
}

// A document's pages, or else the sheet that marks its gap.
fn exhibit(document: Document, outcomes: Map<Text, Outcome>) -> Content {
  match outcome_of(document, outcomes) {
    :converted(pages) => Content { part: :document(document.id), title: document.label(), pages }
    :failed(_) => Content {
      part: :gap(document.id),
      title: "GAP: {document.label()}",
      pages: [["This document was missing when this page was numbered. See the index."]],
    }
  }
}

fn missing_essentials(case: Case, outcomes: Map<Text, Outcome>) -> List<Problem> {
  var problems = List<Problem>()
  for document in case.appeal.documents {
    if document.essential and outcome_of(document, outcomes) is :failed(failure) {
      problems.push(:essential_missing(document.id, failure))
    }
  }

  problems
}

fn broken_citations(case: Case, bundle: Bundle) -> List<Problem> {
  var problems = List<Problem>()
  for at, paragraph in case.paragraphs {
    for piece in paragraph {
      if piece is :citation(citation) and references.refer(bundle, citation) is none {
        section = bundle.find(:document(citation.id)) else panic("a gap can always be cited")
        range = citation.pages else panic("a whole document can always be cited")
        problems.push(:no_such_page(at + 1, citation.id, range.to, section.size()))
      }
    }
  }

  problems
}
