import time
import ./appeal { Appeal, Document }

fn example() -> Case {
  documents = ["decision", "gp", "diary"].map(id => {
    Document { id, title: id, kind: :letter, essential: false, text: ["words"] }
  })

  Case.of(Appeal { title: "Appeal", argument: [`{gp}`, `{decision}`, `{gp:2}`], documents })
}

test "the filing list marks each gap, says why, and says where it's cited" {
  var outcomes = Map<Text, Outcome>()
  outcomes["decision"] = :converted([["a"], ["b"]])
  outcomes["gp"] = :failed(:rejected)
  outcomes["diary"] = :failed(:unfinished)
  :ready(settled) = verdict.decide(example(), none, outcomes) else panic("it isn't ready")
  expect filing_list(example(), none, settled, outcomes) == """
    Appeal
    READY: 6 pages, 2 gaps. The numbers settled in 2 rounds.

    Filing list for edition 1
    1    Index
    2    Argument
    3-4  decision (letter)
    5    GAP: gp (letter)
    6    GAP: diary (letter)

    Gaps
    5  gp: the converter rejected it. It's cited in paragraphs 1, 3.
    6  diary: its conversion hadn't finished when time ran out.

    """
}

// What may have become of the GP's letter since its gap sheet was sent.
data Revision { title: Bool, kind: Bool, date: Bool, text: Bool, arrives: Bool, is_cited: Bool }

test "a report gives both names of a document whose gap sheet calls it something else" (
  revision: Revision,
) {
  var outcomes: Map<Text, Outcome> =
    Map.of(example().appeal.documents, document => (document.id, Outcome.failed(:rejected)))
  :ready(first) = verdict.decide(example(), none, outcomes) else panic("it isn't ready")

  var appeal = example().appeal
  if revision.title { appeal.documents[1].title = "bank" }
  if revision.kind { appeal.documents[1].kind = :form }
  if revision.date { appeal.documents[1].date = time.date(Moment.from_ms(0)) }
  if revision.text { appeal.documents[1].text = ["other words"] }
  if revision.arrives { outcomes["gp"] = :converted([["a"], ["b"]]) }
  if not revision.is_cited { appeal.argument = ["None."] }

  case = Case.of(appeal)
  report = match verdict.decide(case, first.edition, outcomes) {
    :ready(settled) => filing_list(case, first.edition, settled, outcomes)
    :nothing_new(sent) => nothing_new(case, sent, outcomes)
    :not_ready(_) => panic("a title may be corrected")
  }

  words = report.words().list().join(" ")
  expect (words.contains("GAP: gp (letter)") and words.contains(appeal.documents[1].label()))
    == (revision.title or revision.kind or revision.date)
}

test "the explanation gives every problem" {
  expect explanation(example(), [
    :essential_missing("gp", :crashed),
    :no_such_page(2, "decision", 3, 1),
  ]) == """
    Appeal
    NOT READY: there is no bundle to file.

    - gp is essential, but the converter crashed on every attempt.
    - Paragraph 2 cites page 3 of decision, which has 1 page.

    """
}
