import ./appeal { Appeal, Case, Document }
import ./conversion { Outcome }

// A first edition with documents of these sizes.
fn plan(paragraph: Str, sizes: [(Str, Int)], lines_per_page: Int) -> Plan {
  documents = sizes.map(((id, _)) => {
    Document { id, title: id, kind: :letter, essential: true, text: ["words"] }
  })

  outcomes = Map.of(sizes, ((id, size)) => {
    ("{id}", Outcome.converted(List.filled_by(size, _ => ["words"])))
  })

  Plan(
    Case.of(Appeal { title: "Appeal", lines_per_page, argument: [paragraph], documents }),
    none,
    outcomes,
  )
}

fn pages_of(settled: Settled, part: Part) -> Pages {
  (settled.edition.bundle.find(part) else panic("no such part")).content.pages
}

test "the index lists every section, and the argument cites the bundle's numbers" {
  settled = settle(plan(`See {a} and {b:2}.`, [("a", 3), ("b", 7)], 48))
  expect pages_of(settled, :index(1)) == [
    [
      "Appeal", "INDEX", "", "1     Index", "2     Argument", "3-5   a (letter)",
      "6-12  b (letter)",
    ],
  ]
  expect pages_of(settled, :argument(1))
    == [["Appeal", "ARGUMENT", "", "1. See pages 3-5 and page 7."]]
  expect settled.rounds == 2
}

test "a longer index moves a citation to page 10, which lengthens the argument, which moves it again" {
  // With "page 9", this paragraph exactly fills the last line of the argument's first page.
  filler = "x".repeat(62)
  settled = settle(plan("{filler} \{b}", [("a", 6), ("b", 1)], 4))
  expect pages_of(settled, :index(1)) == [
    ["Appeal", "INDEX", "", "1-2   Index"],
    ["3-4   Argument", "5-10  a (letter)", "11    b (letter)"],
  ]
  expect pages_of(settled, :argument(1))
    == [["Appeal", "ARGUMENT", "", "1. {filler}"], ["   page 11"]]
  expect settled.rounds == 4
}
