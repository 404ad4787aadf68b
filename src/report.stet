// What the clinic reads at the deadline: the filing list, or why there isn't one.
import ./appeal { Case }
import ./conversion { Outcome }
import ./references
import ./settling { Settled }
import ./typeset
import ./verdict { Problem }

pub fn filing_list(case: Case, settled: Settled, outcomes: Map<Text, Outcome>) -> Text {
  bundle = settled.bundle
  var to_file = List<(Text, Text)>(), gaps = List<(Text, Text)>()
  for at, section in bundle.sections {
    span = "{references.whole(bundle, at)}"
    to_file.push((span, section.content.title))
    if section.content.part is :gap(id) { gaps.push((span, gap_note(id, case, outcomes))) }
  }

  pages = bundle.sections.sum(section => section.size())
  summary = "READY: {pages.with_noun("page", "pages")}, {gaps.size.with_noun("gap", "gaps")}. "
    + "The numbers settled in {settled.rounds} rounds."
  var lines = typeset.wrap(case.appeal.title) + typeset.wrap(summary)
  lines += ["", "Filing list"] + typeset.columns(to_file)
  if not gaps.is_empty() { lines += ["", "Gaps"] + typeset.columns(gaps) }
  lines.join("\n") + "\n"
}

fn gap_note(id: Str, case: Case, outcomes: Map<Text, Outcome>) -> Text {
  some(:failed(failure)) = outcomes.get(id) else panic("only a failure leaves a gap")
  citing = case.paragraphs_citing(id).map(number => "{number}")
  cited = match citing.size {
    0 => ""
    1 => " It's cited in paragraph {citing[0]}."
    else => " It's cited in paragraphs {citing.join(", ")}."
  }

  "{id}: {failure.reason}.{cited}"
}

pub fn explanation(case: Case, problems: [Problem]) -> Text {
  var lines = typeset.wrap(case.appeal.title) + ["NOT READY: there is no bundle to file.", ""]
  for problem in problems { lines += typeset.wrap(in_words(problem), label: "- ") }
  lines.join("\n") + "\n"
}

fn in_words(problem: Problem) -> Text {
  match problem {
    :essential_missing(id, failure) => "{id} is essential, but {failure.reason}."
    :no_such_page(paragraph, id, cited, size) => "Paragraph {paragraph} cites page {cited} of {id}, which has {size.with_noun("page", "pages")}."
  }
}
