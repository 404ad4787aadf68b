import ./appeal { Appeal }

fn case_citing(paragraph: Str) -> Case {
  documents = [("decision", true), ("gp", false), ("form", true)].map(((id, essential)) => {
    Document { id, title: id, kind: :letter, essential, text: ["words"] }
  })

  Case.of(Appeal { title: "Appeal", argument: ["First.", paragraph], documents })
}

fn pages(count: Int) -> Outcome { :converted(List.filled_by(count, _ => ["words"])) }

fn outcomes(take decision: Outcome, take gp: Outcome, take form: Outcome) -> Map<Text, Outcome> {
  Map.of_pairs([("decision", decision), ("gp", gp), ("form", form)])
}

test "a missing exhibit leaves a marked gap in a ready bundle" {
  verdict = decide(
    case_citing(`See {gp:4}, {form:2}.`),
    outcomes(pages(2), :failed(each(Failure.all)), pages(3)),
  )
  :ready(settled) = verdict else panic("it isn't ready")
  sections = settled.bundle.sections
  expect sections.map(section => "{section.first} {section.content.title}")
    == ["1 Index", "2 Argument", "3 decision (letter)", "5 GAP: gp (letter)", "6 form (letter)"]
  expect sections[1].content.pages[0].has("2. See [missing: see the gap at page 5], page 7.")
}

test "a missing essential document stops the bundle, even if nothing cites it" {
  failure = each(Failure.all)
  expect decide(case_citing("None."), outcomes(pages(2), pages(1), :failed(failure)))
    == :not_ready([:essential_missing("form", failure)])
}

test "a citation past a document's last page stops the bundle, and every problem is given" {
  expect decide(case_citing(`{gp:2} {gp:2-3}`), outcomes(:failed(:crashed), pages(2), pages(1)))
    == :not_ready([:essential_missing("decision", :crashed), :no_such_page(2, "gp", 3, 2)])
}
