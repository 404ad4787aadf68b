// Works out what an edition adds to the pages that have been sent, and where that goes.
import json { Json }
import ./appeal { Appeal, Case, CaseNumber, Document }
import ./conversion { Outcome }
import ./marking { Mark, mark_of }
import ./numbering { Bundle, Content, Part }

// The whole bundle as it stands after one filing, and the case file that it was made from.
pub data Edition { number: EditionNumber, appeal: Appeal, bundle: Bundle }
  where not bundle.sections.is_empty()

type EditionNumber = Int where it >= 1

pub Edition is Json { is_saved = true }

// Whether a later edition can be built on this one. A record that was edited by hand may fail this.
pub fn Edition.is_well_formed(self) -> Bool {
  claim result == @is_sound()

  @bundle.has(:index(1))
    and @bundle.has(:argument(1))
    and not @bundle.repeats_a_part()
    and @bundle.sections.all(section => not is_later(section.content.part, @number))
}

pub spec fn Edition.is_sound(self) -> Bool { can_be_built_on(@bundle, @number) }

pub spec fn can_be_built_on(bundle: Bundle, edition: EditionNumber) -> Bool {
  bundle.has(:index(1))
    and bundle.has(:argument(1))
    and bundle.has_each_part_once()
    and every section in bundle.sections { not is_later(section.content.part, edition) }
}

fn is_later(part: Part, edition: EditionNumber) -> Bool {
  match part {
    :index(number) | :argument(number) => number > edition
    :document(_) | :gap(_) => false
  }
}

// A document or a gap sheet, and the part that it follows.
pub data Exhibit { content: Content, follows: Part }

// All that goes into an edition, apart from the pages of its index and its argument.
pub data Plan {
  case: Case,
  edition: EditionNumber,
  sent: Bundle,  // This is empty for the first edition.
  has_argument: Bool,
  changes_marks: Bool = false,
  exhibits: List<Exhibit>,
}

pub spec fn Plan.adds(self, part: Part) -> Bool {
  part == :index(@edition)
    or (@has_argument and part == :argument(@edition))
    or any exhibit in @exhibits { exhibit.content.part == part }
}

// The mark that a document will have once the plan is carried out.
pub spec fn Plan.planned_mark(self, id: Str) -> Mark? {
  marking.mark_given(id, @case.appeal.documents, part => @sent.has(part) or @adds(part))
}

// Nothing that the plan adds is in the bundle already, is added twice, or has another case number.
pub spec fn Plan.is_sound(self) -> Bool {
  are_new(@exhibits, @sent)
    and (every exhibit in @exhibits { exhibit.content.case_number == @case.appeal.case_number })
    and if @edition == 1 {
      @sent.sections.is_empty() and @has_argument
    } else {
      can_be_built_on(@sent, @edition - 1)
    }
}

spec fn are_new(exhibits: [Exhibit], sent: Bundle) -> Bool {
  every later, exhibit in exhibits {
    exhibit.content.part is :document(_) | :gap(_)
      and not sent.has(exhibit.content.part)
      and every earlier in 0..later { exhibits[earlier].content.part != exhibit.content.part }
  }
}

pub fn was_sent(part: Part, sent: Edition?) -> Bool { sent is some(last) and last.bundle.has(part) }

// Whether a document has to be converted. One that has been sent keeps the pages that it had. A
// withdrawn gap is never filled, even if the case file tries to take the withdrawal back.
pub fn is_awaited(document: Document, sent: Edition?) -> Bool {
  last = sent else return true
  if last.bundle.has(:document(document.id)) { return false }

  is_withdrawn = document.withdrawn or last.appeal.withdraws(document.id)
  not (is_withdrawn and last.bundle.has(:gap(document.id)))
}

pub fn awaited_documents(case: Case, sent: Edition?) -> List<Document> {
  case.appeal.documents.filter(document => is_awaited(document, sent))
}

// `outcomes` has an entry for each of the awaited documents.
pub fn Plan.new(case: Case, sent: Edition?, outcomes: Map<Text, Outcome>) -> Plan {
  proved require if sent is some(last) { last.is_sound() }
  claim result.case == case and result.is_sound()
  claim if sent is some(last) {
    result.sent == last.bundle
  } else {
    result.sent.sections.is_empty()
  }

  claim every document in case.appeal.documents {
    if is_awaited(document, sent) { provides(result.sent, result.exhibits, document, outcomes) }
  }

  claim if sent is some(last) and not result.has_argument {
    case.appeal.argument == last.appeal.argument and every exhibit in result.exhibits {
      not (exhibit.content.part is :document(id) | :gap(id) and case.cites(id))
    }
  }

  claim if sent is some(last) {
    every id: Text {
      if result.planned_mark(id) != mark_of(id, last.appeal, last.bundle) {
        result.changes_marks and (result.has_argument or not case.cites(id))
      }
    }
  }

  claim adds_only_awaited(result.exhibits, case, sent)

  exhibits = new_exhibits(case, sent, outcomes)
  last = sent
    else return Plan { case, edition: 1, sent: Bundle.new(), has_argument: true, exhibits }

  was = marking.marks(last.appeal, last.bundle)
  now = marking.marks_given(case.appeal, part => {
    last.bundle.has(part) or exhibits.any(exhibit => exhibit.content.part == part)
  })

  // The argument is issued again if it was reworded, or cites what this edition adds or marks.
  has_argument = case.appeal.argument != last.appeal.argument
    or exhibits.any(exhibit => {
      exhibit.content.part is :document(id) | :gap(id) and not case.paragraphs_citing(id).is_empty()
    })
    or case.paragraphs.any(paragraph => {
      paragraph.any(piece => piece is :citation(cited) and now.get(cited.id) != was.get(cited.id))
    })

  Plan {
    case,
    edition: last.number + 1,
    sent: last.bundle,
    has_argument,
    changes_marks: now != was,
    exhibits,
  }
}

pub fn Plan.adds_nothing(self) -> Bool {
  @exhibits.is_empty() and not @has_argument and not @changes_marks
}

pub fn outcome_of(document: Document, outcomes: Map<Text, Outcome>) -> read Outcome {
  outcomes.get(document.id) else panic("an awaited document goes to the converters")
}

// The document is added as it was converted, or else has a gap sheet.
pub spec fn provides(
  sent: Bundle,
  exhibits: [Exhibit],
  document: Document,
  outcomes: Map<Text, Outcome>,
) -> Bool {
  match outcomes.get(document.id) {
    some(:converted(pages)) => any exhibit in exhibits {
      exhibit.content.part == :document(document.id) and exhibit.content.pages == pages
    }
    some(:failed(_)) => sent.has(:gap(document.id))
      or any exhibit in exhibits { exhibit.content.part == :gap(document.id) }
    none => false
  }
}

spec fn adds_only_awaited(exhibits: [Exhibit], case: Case, sent: Edition?) -> Bool {
  every document in case.appeal.documents {
    is_awaited(document, sent)
      or every exhibit in exhibits { exhibit.content.part != :document(document.id) }
  }
}

// The pages or the gap sheet of each awaited document, unless that sheet has been sent already.
fn new_exhibits(case: Case, sent: Edition?, outcomes: Map<Text, Outcome>) -> List<Exhibit> {
  spec bundle = sent?.bundle else Bundle.new()
  claim every document in case.appeal.documents {
    if is_awaited(document, sent) { provides(bundle, result, document, outcomes) }
  }

  claim are_new(result, bundle)
  claim adds_only_awaited(result, case, sent)
  claim every exhibit in result { exhibit.content.case_number == case.appeal.case_number }

  var exhibits = List<Exhibit>()
  for at, document in case.appeal.documents {
    invariant every exhibit in exhibits {
      every later in at..case.appeal.documents.size {
        exhibit.content.part != :document(case.appeal.documents[later].id)
          and exhibit.content.part != :gap(case.appeal.documents[later].id)
      }
    }

    if not is_awaited(document, sent) { continue }
    content = content_of(document, outcome_of(document, outcomes), case.appeal.case_number)
    if content.part is :gap(_) and was_sent(content.part, sent) { continue }

    follows = part_to_follow(document, case.appeal.documents[..at], sent, outcomes)
    exhibits.push(Exhibit { content, follows })
  }

  exhibits
}

// A replacement goes behind the document that it replaces. Any other goes behind its own gap sheet,
// or else behind the last of the `earlier` ones in the case file, not counting replacements.
fn part_to_follow(
  document: Document,
  earlier: [Document],
  sent: Edition?,
  outcomes: Map<Text, Outcome>,
) -> Part {
  // Replacing what hasn't been sent makes the bundle not ready, but it's still laid out, so that
  // its citations can be checked.
  if document.replaces is some(id) and was_sent(:document(id), sent) { return :document(id) }
  if was_sent(:gap(document.id), sent) { return :gap(document.id) }

  previous = earlier.last_where(other => other.replaces is none) else return :argument(1)
  if will_have_pages(previous, sent, outcomes) { :document(previous.id) } else { :gap(previous.id) }
}

fn will_have_pages(document: Document, sent: Edition?, outcomes: Map<Text, Outcome>) -> Bool {
  if is_awaited(document, sent) { return outcome_of(document, outcomes) is :converted(_) }
  was_sent(:document(document.id), sent)
}

// A document's pages, or else the sheet that marks its gap.
fn content_of(document: Document, outcome: Outcome, case_number: CaseNumber?) -> Content {
  match outcome {
    :converted(pages) => Content {
      part: :document(document.id),
      title: document.label(),
      case_number,
      pages,
    }
    :failed(_) => Content {
      part: :gap(document.id),
      title: gap_title(document.label()),
      case_number,
      pages: [["This document was missing when this page was sent. See the latest index."]],
    }
  }
}

pub fn gap_title(label: Str) -> Text { "GAP: {label}" }
