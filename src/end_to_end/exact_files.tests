// Two appeals whose reports and saved files are compared byte for byte.
import server/scenarios { read_file, run_command, write_file }
import ./case_files { CaseFile, Document, Script, document, rejects }
import ./commands {
  build_command, fixed, not_sent, report_on, trouble, with_empty_disk, write_case,
}
import ./disk { text_of }

const hazel_1: [u8] = embed "golden/hazel-1.txt"
const hazel_2: [u8] = embed "golden/hazel-2.txt"
const larch_draft = embed "golden/larch-draft/"

// Each document's id, title, kind and number of pages.
const papers: List<(Text, Text, Text, Size)> = [
  ("award", "Earlier award", "letter", 1),
  ("decision", "Decision", "letter", 2),
  ("diary", "Diary", "statement", 2),
  ("first", "First statement", "statement", 2),
  ("form", "Claim form", "form", 1),
  ("gp", "GP letter", "letter", 1),
  ("records", "Records", "form", 28),
  ("rota", "Care rota", "form", 1),
  ("rota-2", "New care rota", "form", 1),
  ("second", "Second statement", "statement", 1),
  ("third", "Third statement", "statement", 2),
]

fn paper(id: Str) -> Document {
  (_, title, kind, pages) = papers.first_where(row => row.0 == id) else panic("it's listed")
  text = List.filled_by(pages, at => "{title}, page {at + 1}.")
  document(id, text, essential: id is "award" | "decision", title: title, kind: kind)
}

fn hazel(argument: [Text], documents: [Document]) -> CaseFile {
  CaseFile { title: "Hazel v Secretary of State", argument, documents }
}

test "an appeal goes through two editions, and then isn't ready for five reasons" with scenarios {
  (decision, first, third) = (paper("decision"), paper("first"), paper("third"))
  opening = `See {decision:2} and {old first:2}.`
  with_empty_disk(() => {
    write_file("case/draft/notes.txt", "Ring the surgery.\n")
    write_file("case/sent-20270301/edition-status.txt", "Edition 1 is unsent.\n")
    gp = Document { ..paper("gp"), stand_in: Script { crashes: 3 } }
    expect report_on(
      hazel(
        [opening, `The GP agrees ({gp}).`, `See also {third} and {gp:1}.`],
        [decision, first, paper("second"), third, gp],
      )
    ) == """
      Hazel v Secretary of State
      READY: 10 pages, 1 gap. The numbers settled in 2 rounds.

      Filing list for edition 1
      1    Index
      2    Argument
      3-4  Decision (letter)
      5-6  First statement (statement)
      7    Second statement (statement)
      8-9  Third statement (statement)
      10   GAP: GP letter (letter)

      Gaps
      10  gp: the converter crashed on every attempt. It's cited in paragraphs
          2, 3.

      """
    expect read_file("case/set-aside-1/notes.txt") == "Ring the surgery.\n"
    expect text_of("case/draft/bundle.txt").bytes == hazel_1
    expect run_command("send case") == fixed(1)

    second = paper("second").replacing("first")
    expect report_on(
      hazel(
        [opening, `The records agree ({records:26-27}).`],
        [decision, paper("records"), first, second, third.replacing("second")],
      )
    ) == """
      Hazel v Secretary of State
      READY: 30 pages to insert, 1 gap. The numbers settled in 2 rounds.

      Filing list for edition 2
      1A      Index, edition 2
      2A      Argument, edition 2
      4A-4AB  Records (form)

      No longer relied on
      5-6  first: replaced by pages 8-9.
      7    second: replaced by pages 8-9.

      Gaps
      10  gp: it's no longer in the case file.

      """
    expect text_of("case/draft/bundle.txt").bytes == hazel_2
    expect run_command("send case") == fixed(2)

    award = Document { ..paper("award"), stand_in: rejects }
    documents = [
      decision,
      first,
      second,
      third,
      paper("rota"),
      paper("rota-2").replacing("rota"),
      award,
    ]
    expect report_on(hazel([`See {decision:3}.`], documents), exit_code: 1) == """
      Hazel v Secretary of State
      NOT READY: there is no bundle to file.

      - award is essential, but the converter rejected it.
      - records has been sent, so it has to stay in the case file.
      - third has changed since it was sent. Put it back, and add the new
        version under another id.
      - Paragraph 1 cites page 3 of decision, which has 2 pages.
      - rota hasn't been sent, so it can't be replaced.

      """
    expect run_command("send case") == not_sent("no draft is ready")
  })
}

fn larch(ids: [Text]) -> CaseFile {
  CaseFile {
    title: "Larch v Secretary of State",
    argument: [`See {decision:2} and {form}.`],
    documents: ids.map(id => paper(id)),
  }
}

test "a ready draft's files hold exactly what they always have" with scenarios {
  with_empty_disk(() => {
    _ = report_on(larch(["decision", "form"]))
    for (name, contents) in larch_draft { expect text_of("case/draft/" + name).bytes == contents }
    expect read_file("case/draft/kept-pages.json") is none
  })
}

test "a saved draft whose send was stopped becomes sent-1, and is built on" with scenarios {
  with_empty_disk(() => {
    for (name, contents) in larch_draft { write_file("case/draft/" + name, contents) }
    write_file("case/last-sent.json", text_of("case/draft/edition.json"))
    expect report_on(larch(["decision", "diary", "form"])) == """
      Larch v Secretary of State
      READY: 3 pages to insert, 0 gaps. The numbers settled in 2 rounds.

      Filing list for edition 2
      1A     Index, edition 2
      4A-4B  Diary (statement)

      """
    expect read_file("case/sent-1/edition-status.txt") == "Edition 1 is fixed.\n"
  })
}

test "a saved edition under another name stops a build" with scenarios {
  with_empty_disk(() => {
    for (name, contents) in larch_draft { write_file("case/posted/" + name, contents) }
    write_file("case/posted/edition-status.txt", "Edition 1 is fixed.\n")
    write_case(larch(["decision", "diary", "form"]))
    expect run_command(build_command) == trouble(`"posted" has to be named sent-1 again`)
  })
}
