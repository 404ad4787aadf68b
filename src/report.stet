// What the clinic reads at the deadline: the filing list, or why there isn't one.
import ./appeal { Case }
import ./conversion { Outcome }
import ./marking { Marking }
import ./numbering { Bundle }
import ./planning { Edition }
import ./references
import ./settling { Settled }
import ./typeset
import ./verdict { Problem }

// Lists the pages that this edition adds to `sent`, those that it marks, and every open gap.
pub fn filing_list(
  case: Case,
  sent: Edition?,
  settled: Settled,
  outcomes: Map<Text, Outcome>,
) -> Text {
  bundle = settled.edition.bundle
  var to_file = List<(Text, Text)>(), pages = 0
  for at, section in bundle.sections {
    if sent is some(last) and last.bundle.has(section.content.part) { continue }
    to_file.push(("{references.whole(bundle, at)}", section.content.title))
    pages += section.size()
  }

  gaps = open_gaps(case, bundle, outcomes)
  counts = "{pages.with_noun("page", "pages")}{if sent is none { "" } else { " to insert" }}, "
    + gaps.size.with_noun("gap", "gaps")
  summary = "READY: {counts}. The numbers settled in {settled.rounds} rounds."
  heading = "Filing list for edition {settled.edition.number}"
  warnings = if sent is some(last) { misnamed_gaps(case, last) } else { [] }
  marked = if sent is some(last) { newly_marked(last, settled.edition) } else { [] }
  join(
    case,
    summary,
    [heading] + typeset.columns(to_file) + marked + headed_list("Gaps", gaps) + warnings,
  )
}

fn newly_marked(sent: Edition, next: Edition) -> List<Text> {
  was = marking.marks(sent.appeal, sent.bundle)
  now = Marking(next.appeal, next.bundle)
  var rows = List<(Text, Text)>()
  for at, section in next.bundle.sections {
    mark = now.mark_on(section.content.part, next.bundle) else continue
    if section.content.part is :document(id) | :gap(id) and not was.has(id) {
      fate: Text = match mark {
        :withdrawn => "withdrawn"
        :replaced => {
          newest = references.whole(next.bundle, now.replaced_by(id))
          "replaced by {typeset.unbroken(newest.in_words())}"
        }
      }

      rows.push(("{references.whole(next.bundle, at)}", "{id}: {fate}."))
    }
  }

  headed_list("No longer relied on", rows)
}

pub fn nothing_new(case: Case, sent: Edition, outcomes: Map<Text, Outcome>) -> Text {
  gaps = headed_list("Gaps", open_gaps(case, sent.bundle, outcomes))
  join(
    case,
    "NOTHING NEW: there are no pages to file.",
    ["Edition {sent.number} still stands."] + gaps + misnamed_gaps(case, sent),
  )
}

fn join(case: Case, summary: Str, details: [Text]) -> Text {
  var lines = typeset.wrap(case.appeal.title)
  if case.appeal.case_number is some(number) { lines.push("Case {number}") }
  lines += typeset.wrap(summary) + [""] + details
  lines.join("\n") + "\n"
}

fn open_gaps(case: Case, bundle: Bundle, outcomes: Map<Text, Outcome>) -> List<(Text, Text)> {
  marks = marking.marks(case.appeal, bundle)
  var gaps = List<(Text, Text)>()
  for at, section in bundle.sections {
    if section.content.part is :gap(id) and not marks.has(id) and not bundle.has(:document(id)) {
      gaps.push(("{references.whole(bundle, at)}", gap_note(id, case, outcomes)))
    }
  }

  gaps
}

// Warns of each sent gap sheet that no longer has its document's name. Only a person can tell
// whether the name was corrected, or the id was given to another document.
fn misnamed_gaps(case: Case, sent: Edition) -> List<Text> {
  var rows = List<(Text, Text)>()
  for document in planning.awaited_documents(case, sent) {
    sheet = sent.bundle.find(:gap(document.id)) else continue
    if sheet.content.title == planning.gap_title(document.label()) { continue }
    warning = "{document.id} is now \"{document.label()}\", but this sheet was sent as "
      + "\"{sheet.content.title}\". If it's another document, give it a new id."
    rows.push(("{sheet.first}", warning))
  }

  headed_list("Gap sheets to check", rows)
}

fn headed_list(heading: Str, rows: [(Text, Text)]) -> List<Text> {
  if rows.is_empty() { [] } else { ["", heading] + typeset.columns(rows) }
}

fn gap_note(id: Str, case: Case, outcomes: Map<Text, Outcome>) -> Text {
  outcome = outcomes.get(id) else return "{id}: it's no longer in the case file."
  :failed(failure) = outcome else panic("only a failure leaves a gap")
  citing = case.paragraphs_citing(id).map(number => "{number}")
  cited = match citing.size {
    0 => ""
    1 => " It's cited in paragraph {citing[0]}."
    else => " It's cited in paragraphs {citing.join(", ")}."
  }

  "{id}: {failure.reason}.{cited}"
}

pub fn explanation(case: Case, problems: [Problem]) -> Text {
  reasons = problems.flat_map(problem => typeset.wrap(in_words(problem), label: "- "))
  join(case, "NOT READY: there is no bundle to file.", reasons)
}

fn in_words(problem: Problem) -> Text {
  match problem {
    :essential_missing(id, failure) => "{id} is essential, but {failure.reason}."
    :changed_after_sending(id) =>
      "{id} has changed since it was sent. Put it back, and add the new version under another id."
    :removed_after_sending(id) => "{id} has been sent, so it has to stay in the case file."
    :replaced_before_sending(id) => "{id} hasn't been sent, so it can't be replaced."
    :withdrawn_before_sending(id) => "{id} hasn't been sent, so it can't be withdrawn."
    :no_such_page(paragraph, id, cited, size) => "Paragraph {paragraph} cites page {cited} of {id}, which has {size.with_noun("page", "pages")}."
  }
}
