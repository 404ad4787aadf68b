import ./appeal { Appeal }
import ./numbering { Part }

fn case_citing(paragraph: Str) -> Case {
  documents = [("decision", true), ("gp", false), ("form", true)].map(((id, essential)) => {
    Document { id, title: id, kind: :letter, essential, text: ["words"] }
  })

  Case.of(Appeal { title: "Appeal", argument: ["First.", paragraph], documents })
}

fn pages(count: Int) -> Outcome { :converted(List.filled_by(count, _ => ["words"])) }

fn outcomes(take decision: Outcome, take gp: Outcome, take form: Outcome) -> Map<Text, Outcome> {
  Map.of_pairs([("decision", decision), ("gp", gp), ("form", form)])
}

test "a missing exhibit leaves a marked gap in a ready bundle" {
  verdict = decide(
    case_citing(`See {gp:4}, {form:2}.`),
    none,
    outcomes(pages(2), :failed(each(Failure.all)), pages(3)),
  )
  :ready(settled) = verdict else panic("it isn't ready")
  sections = settled.edition.bundle.sections
  expect sections.map(section => "{section.first} {section.content.title}")
    == ["1 Index", "2 Argument", "3 decision (letter)", "5 GAP: gp (letter)", "6 form (letter)"]
  expect sections[1].content.pages[0].has("2. See [missing: see the gap at page 5], page 7.")
}

test "a missing essential document stops the bundle, even if nothing cites it" {
  failure = each(Failure.all)
  expect decide(case_citing("None."), none, outcomes(pages(2), pages(1), :failed(failure)))
    == :not_ready([:essential_missing("form", failure)])
}

test "a citation past a document's last page stops the bundle, and every problem is given" {
  expect decide(
    case_citing(`{gp:2} {gp:2-3}`),
    none,
    outcomes(:failed(:crashed), pages(2), pages(1)),
  ) == :not_ready([:essential_missing("decision", :crashed), :no_such_page(2, "gp", 3, 2)])
}

fn ready(verdict: Verdict) -> Edition {
  :ready(settled) = verdict else panic("it isn't ready")
  settled.edition
}

// Pages 3-4 are the decision, page 5 is the gap for the GP's letter, and page 6 is the form.
fn first_edition(case: Case) -> Edition {
  ready(decide(case, none, outcomes(pages(2), :failed(:unfinished), pages(1))))
}

fn lines_of(edition: Edition, part: Part) -> List<Text> {
  (edition.bundle.find(part) else return []).content.pages.flat_map(page => page)
}

test "a late document goes behind its gap, and a new index and argument point to it" {
  case = case_citing(`See {gp:2} and {form}.`)
  second = ready(decide(case, first_edition(case), Map.of_pairs([("gp", pages(3))])))
  expect lines_of(second, :index(2))[1..] == [
    "INDEX, EDITION 2, in place of any earlier one",
    "",
    "1      Index. Replaced by page 1A.",
    "1A     Index, edition 2",
    "2      Argument. Replaced by page 2A.",
    "2A     Argument, edition 2",
    "3-4    decision (letter)",
    "5      GAP: gp (letter). Replaced by pages 5A-5C.",
    "5A-5C  gp (letter)",
    "6      form (letter)",
  ]
  expect lines_of(second, :argument(2)).has("2. See page 5B and page 6.")
}

test "a new document follows the one before it, and an argument that's still right is left" {
  case = case_citing(`See {gp}.`)
  var appeal = case.appeal
  appeal.documents.insert(0, Document { ..appeal.documents[1], id: "front", title: "front" })
  appeal.documents.insert(2, Document { ..appeal.documents[0], id: "middle", title: "middle" })
  late: Map<Text, Outcome> =
    Map.of_pairs([("front", pages(1)), ("middle", :failed(:crashed)), ("gp", :failed(:crashed))])
  second = ready(decide(Case.of(appeal), first_edition(case), late))
  added = second.bundle.sections.filter(section => section.first.suffix > 0)
  expect added.map(section => "{section.first} {section.content.title}")
    == ["1A Index, edition 2", "2A front (letter)", "4A GAP: middle (letter)"]
}

test "a gap that's still open makes no new edition, unless it has become essential" {
  case = case_citing(`See {gp}.`)
  sent = first_edition(case)
  late: Map<Text, Outcome> = Map.of_pairs([("gp", Outcome.failed(:rejected))])
  expect decide(case, sent, late) == :nothing_new(sent)
  expect lines_of(ready(decide(case_citing("Reworded."), sent, late)), :argument(2))
    .has("2. Reworded.")

  var appeal = case.appeal
  appeal.documents[1].essential = true
  expect decide(Case.of(appeal), sent, late) == :not_ready([:essential_missing("gp", :rejected)])
}

test "a document that has been sent can't be changed or taken out" {
  case = case_citing("None.")
  var appeal = case.appeal
  if each(true, false) {
    appeal.documents[0].text.push("more")
  } else {
    appeal.documents[0].kind = :form
  }

  _ = appeal.documents.pop()
  expect decide(Case.of(appeal), first_edition(case), Map.of_pairs([("gp", pages(1))]))
    == :not_ready([:changed_after_sending("decision"), :removed_after_sending("form")])
}
