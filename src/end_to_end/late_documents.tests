// Documents that come after an edition has been sent, and the gaps that wait for them.
import server/scenarios { CommandResult, run_command }
import ./case_files { CaseFile, Document, Script, case_file, document, hangs, usual_case }
import ./commands {
  build_and_send, build_command, fixed, not_sent, report_on, with_case, with_empty_disk, write_case,
}
import ./disk { text_of }
import ./reader

test "a document that comes after sending is filed as suffixed pages" with scenarios {
  with_case(usual_case(hangs), () => {
    build_and_send()
    write_case(usual_case(Script { crashes: 2 }))
    expect run_command(build_command) == CommandResult {
      stdout: """
        Appeal
        READY: 4 pages to insert, 0 gaps. The numbers settled in 2 rounds.

        Filing list for edition 2
        1A     Index, edition 2
        2A     Argument, edition 2
        5A-5B  gp (form)

        """,
      stderr: "gp: 2 pages\n",
    }

    for _ in 0..2 { expect run_command("send case") == fixed(2) }
    expect text_of("case/sent-2/bundle.txt").contains("1. See page 5B and page 7.\n")
    expect run_command(build_command) == CommandResult {
      stdout: "Appeal\nNOTHING NEW: there are no pages to file.\n\nEdition 2 still stands.\n",
    }

    expect run_command("send case") == not_sent("no draft is ready")
  })
}

test "a gap stays on the list, even once it has left the case file" with scenarios {
  with_case(case_file("None.", [document("gp", ["dear"], stand_in: hangs)]), () => {
    build_and_send()
    write_case(case_file("None.", []))
    expect run_command(build_command).stdout
      .ends_with("Gaps\n3  gp: it's no longer in the case file.\n")
  })
}

test "a build warns when a gap's id has been given to another document" with scenarios {
  letter = case_file(`See {gp}.`, [document("gp", ["dear"], stand_in: hangs)])
  with_case(letter, () => {
    build_and_send()
    write_case(case_file(`See {gp}.`, [document("gp", ["dear"], title: "Bank statement")]))
    expect run_command(build_command).stdout.ends_with("""
      3A  Bank statement (form)

      Gap sheets to check
      3  gp is now "Bank statement (form)", but this sheet was sent as "GAP:
         gp (form)". If it's another document, give it a new id.

      """)
    expect run_command("send case").exit_code == 0
  })
}

test "a new index gives both names of a gap that has been retitled" with scenarios {
  others: List<Document> = [document("form", ["one", "two"]), document("statement", ["one"])]
  gp = document("gp", ["dear", "doctor"], stand_in: hangs, title: "GP letter", kind: "letter")
  was = [copy gp] + others
  now = [Document { ..gp, title: "Letter from Dr Okafor", date: "2026-11-03" }] + others
  with_empty_disk(() => {
    options = "--deadline 60s --attempt-limit 500ms"
    _ = report_on(case_file(`See {form:2}.`, was), options: options)
    expect run_command("send case").exit_code == 0
    sent = reader.sheets(text_of("case/sent-1/bundle.txt"))
    expect report_on(case_file(`See {form:2}.`, now), options: options)
      .starts_with("Appeal\nNOTHING NEW")

    write_case(CaseFile {
      lines_per_page: 10,
      argument: [`See {form:2} and {gp}.`],
      documents: now,
    })

    result = run_command("build case {options}")
    sheets = reader.sheets(text_of("case/draft/bundle.txt"))
    reader.expect_numbering(sheets, sent)
    expect reader.latest(sheets, "Index").contains(
      " 3 GAP: GP letter (letter). Now called Letter from Dr Okafor (letter, 2026-11-03). 4-5 "
    )
    expect result.exit_code == 0 and result.stdout == """
      Appeal
      READY: 3 pages to insert, 1 gap. The numbers settled in 3 rounds.

      Filing list for edition 2
      1A-1B  Index, edition 2
      2A     Argument, edition 2

      Gaps
      3  gp: its conversion was stopped at the attempt limit. It's cited in
         paragraph 1.

      Gap sheets to check
      3  gp is now "Letter from Dr Okafor (letter, 2026-11-03)", but this
         sheet was sent as "GAP: GP letter (letter)". If it's another
         document, give it a new id.

      """
    expect run_command("send case").exit_code == 0
  })
}
