// Replacing a sent document with a new version.
import server/scenarios { read_file }
import ./case_files { CaseFile, Document, case_file, converts, document, pages, rejects }
import ./commands {
  expect_trouble, has_changed, reasons, report_on, sent_report, sent_text, with_empty_disk,
  write_case,
}
import ./disk { text_of }

test "a document is replaced only when its replacement's pages arrive" with scenarios {
  (a, z) = (document("a", ["one", "two"]), document("z", ["one"]))
  paragraph = `See {old a:2}.`
  with_empty_disk(() => {
    _ = sent_report(case_file(paragraph, [a, z]))
    missing = document("b", ["one"], stand_in: rejects).replacing("a")
    expect sent_report(case_file(paragraph, [a, z, missing, document("late", ["one"])]))
      .ends_with("""
        1A  Index, edition 2
        4A  GAP: b (form)
        5A  late (form)

        Gaps
        4A  b: the converter rejected it.

        """)
    expect sent_text(2, "Index").contains(" 3-4 a (form) 4A GAP: b (form) 5 ")

    arrived = [Document { ..missing, stand_in: converts }, a, z, document("late", ["one"])]
    expect sent_report(case_file(paragraph, arrived)).ends_with("\n3-4  a: replaced by page 4B.\n")
    expect sent_text(3, "Argument").contains("See page 4 [replaced].")
    expect sent_text(3, "Index").contains(
      " 3-4 a (form). Replaced by page 4B. 4A GAP: b (form). Replaced by page 4B."
        + " 4B b (form). In place of pages 3-4. 5 "
    )
  })
}

test "sent documents that gain replaces stay put, and withdrawing the newest revives none"
    with scenarios {
  (a, b, c) = (document("a", ["one"]), document("b", ["one"]), document("c", ["one"]))
  with_empty_disk(() => {
    _ = sent_report(case_file("None.", [c, a, b]))
    expect sent_report(case_file("None.", [b.replacing("a"), a, c.replacing("b")])).ends_with("""
      1A  Index, edition 2

      No longer relied on
      4  a: replaced by page 3.
      5  b: replaced by page 3.

      """)
    replaced = "4 a (form). Replaced by page 3. 5 b (form). Replaced by page 3. "
    expect sent_text(2, "Index").ends_with(" 3 c (form). In place of page 5. {replaced}")

    expect sent_report(case_file("None.", [b.replacing("a"), a, c.replacing("b").as_withdrawn()]))
      .ends_with("No longer relied on\n3  c: withdrawn.\n")
    expect sent_text(3, "Index").ends_with(" 3 c (form). Withdrawn. {replaced}")
  })
}

test "a replacement needs sent pages, and that reason comes last" with scenarios {
  gap = document("a", ["one"], stand_in: rejects)
  with_empty_disk(() => {
    if each(true, false) { _ = sent_report(case_file("None.", [gap])) }
    documents = [
      document("b", ["one"]).replacing("a"),
      each(gap, document("a", ["one"])),
      document("c", ["one"], true, rejects),
    ]
    expect reasons(case_file(`{old a} {b:2}`, documents))
      == "- c is essential, but the converter rejected it. "
        + "- Paragraph 1 cites page 2 of b, which has 1 page. "
        + "- a hasn't been sent, so it can't be replaced."
  })
}

test "an essential document's missing replacement stops the bundle" with scenarios {
  a = document("a", ["one"], essential: true)
  with_empty_disk(() => {
    _ = sent_report(case_file("None.", [a]))
    expect reasons(case_file("None.", [a, document("b", ["one"], true, rejects).replacing("a")]))
      == "- b is essential, but the converter rejected it."
  })
}

test "a replacement can change while it's a gap, and is final once its pages are sent"
    with scenarios {
  (a, b, z) = (document("a", ["one"]), document("b", ["one"]), document("z", ["one"]))
  with_empty_disk(() => {
    _ = sent_report(case_file("None.", [a, z]))
    _ = sent_report(case_file("None.", [
      a,
      z,
      document("b", ["one"], stand_in: rejects).replacing("z"),
    ]))
    expect sent_report(case_file("None.", [a, z, b.replacing("a")]))
      .ends_with("\n3  a: replaced by page 3A.\n")
    expect sent_text(3, "Index").ends_with(" 4 z (form) 4A GAP: b (form). Replaced by page 3A. ")

    expect reasons(case_file("None.", [a, z, each(b, b.replacing("z"))])) == has_changed("b")
    expect reasons(case_file("None.", [a, z]))
      == "- b has been sent, so it has to stay in the case file."
  })
}

test "a replacement that's withdrawn as a gap replaces nothing, and can make way for another"
    with scenarios {
  (a, b) = (document("a", ["one"]), document("b", ["one"], stand_in: rejects))
  with_empty_disk(() => {
    _ = sent_report(case_file(`See {old a}.`, [a]))
    _ = sent_report(case_file(`See {old a}.`, [a, b.replacing("a")]))
    expect sent_report(case_file(`See {old a}.`, [a, b.replacing("a").as_withdrawn()]))
      .ends_with("1B  Index, edition 3\n\nNo longer relied on\n3A  b: withdrawn.\n")
    expect sent_report(case_file(`See {old a}.`, [
      a,
      b.as_withdrawn(),
      document("c", ["one"]).replacing("a"),
    ])).ends_with("No longer relied on\n3  a: replaced by page 3B.\n")
  })
}

test "a statement is corrected twice, and a gap is closed for good" with scenarios {
  decision = document("decision", pages(2), essential: true, title: "Decision", kind: "letter")
  statement = document("statement", pages(3), title: "Statement", kind: "statement")
  diary = document("diary", pages(2), title: "Diary", kind: "statement")
  gp = document("gp", pages(2), stand_in: rejects, title: "GP letter", kind: "letter")
  corrected = document("corrected", pages(2), title: "Corrected statement", kind: "statement")
    .replacing("statement")
  signed = document(
    "signed",
    pages(1),
    stand_in: rejects,
    title: "Signed statement",
    kind: "statement",
  ).replacing("corrected")
  nurse = document("nurse", pages(1), title: "Nurse letter", kind: "letter")
  rota = document("rota", pages(1), title: "Care rota").as_withdrawn()
  first = `See {decision:2} and {statement:3}.`
  second: List<Text> = [
    `See {decision:2} and {corrected:2}.`,
    `The month at {old statement:2} was wrong.`,
  ]
  third: List<Text> = [
    `See {decision:2} and {signed}.`,
    `The month at {old statement:2} was corrected at {old corrected:2}.`,
  ]

  with_empty_disk(() => {
    expect sent_report(case_file(first, [decision, statement, diary, gp])) == """
      Appeal
      READY: 10 pages, 1 gap. The numbers settled in 2 rounds.

      Filing list for edition 1
      1    Index
      2    Argument
      3-4  Decision (letter)
      5-7  Statement (statement)
      8-9  Diary (statement)
      10   GAP: GP letter (letter)

      Gaps
      10  gp: the converter rejected it.

      """

    list = report_on(case_file(first, [decision, statement, diary.as_withdrawn(), gp]))
    expect list == """
      Appeal
      READY: 1 page to insert, 1 gap. The numbers settled in 2 rounds.

      Filing list for edition 2
      1A  Index, edition 2

      No longer relied on
      8-9  diary: withdrawn.

      Gaps
      10  gp: the converter rejected it.

      """

    write_case(case_file(first, [decision, statement, diary, gp, corrected]))
    expect_trouble(
      "case.json: paragraph 1 of the argument cites statement, which the case file replaces or "
        + `withdraws. To mention it anyway, write {old statement:3}`
    )
    expect read_file("case/draft/filing-list.txt") == list

    documents = [
      decision,
      statement,
      diary,
      Document { ..gp, stand_in: converts }.as_withdrawn(),
      corrected,
      nurse,
    ]
    expect sent_report(CaseFile { argument: second, documents }) == """
      Appeal
      READY: 5 pages to insert, 0 gaps. The numbers settled in 2 rounds.

      Filing list for edition 2
      1A     Index, edition 2
      2A     Argument, edition 2
      7A-7B  Corrected statement (statement)
      10A    Nurse letter (letter)

      No longer relied on
      5-7  statement: replaced by pages 7A-7B.
      10   gp: withdrawn.

      """
    expect sent_text(2, "Argument")
      .ends_with(" 1. See page 4 and page 7B. 2. The month at page 6 [replaced] was wrong. ")
    expect text_of("case/sent-2/bundle.txt").contains("""
      5-7    Statement (statement). Replaced by pages 7A-7B.
      7A-7B  Corrected statement (statement). In place of pages 5-7.
      8-9    Diary (statement)
      10     GAP: GP letter (letter). Withdrawn.
      """)

    expect report_on(CaseFile { argument: third, documents: documents + [signed] }) == """
      Appeal
      READY: 3 pages to insert, 1 gap. The numbers settled in 2 rounds.

      Filing list for edition 3
      1B  Index, edition 3
      2B  Argument, edition 3
      7C  GAP: Signed statement (statement)

      Gaps
      7C  signed: the converter rejected it. It's cited in paragraph 1.

      """

    undone = [decision, statement, diary, gp, corrected, nurse, rota]
    expect report_on(CaseFile { argument: second, documents: undone }, exit_code: 1) == """
      Appeal
      NOT READY: there is no bundle to file.

      - gp has changed since it was sent. Put it back, and add the new version
        under another id.
      - rota hasn't been sent, so it can't be withdrawn.

      """
  })
}
