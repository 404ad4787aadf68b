// Withdrawing a sent document, or a sent gap.
import server/scenarios { run_command }
import ./case_files { Document, case_file, converts, document, hangs, rejects }
import ./commands {
  build_command, has_changed, reasons, report_on, sent_report, sent_text, with_empty_disk,
}
import ./disk { text_of }

test "a withdrawal alone makes an edition, and marks the argument's old citations" with scenarios {
  (diary, gp) = (document("diary", ["one", "two"]), document("gp", ["dear"], stand_in: rejects))
  paragraph = `See {old diary} and {old gp:2}.`
  with_empty_disk(() => {
    _ = sent_report(case_file(paragraph, [diary, gp]))
    expect sent_text(1, "Argument").contains("See pages 3-4 and [missing: see the gap at page 5].")

    // The gap's new title would otherwise be warned of.
    now = [diary.as_withdrawn(), Document { ..gp.as_withdrawn(), title: "Letter" }]
    expect sent_report(case_file(paragraph, now)) == """
      Appeal
      READY: 2 pages to insert, 0 gaps. The numbers settled in 2 rounds.

      Filing list for edition 2
      1A  Index, edition 2
      2A  Argument, edition 2

      No longer relied on
      3-4  diary: withdrawn.
      5    gp: withdrawn.

      """
    expect sent_text(2, "Argument").contains("See pages 3-4 [withdrawn] and page 5 [withdrawn].")
    expect sent_text(2, "Index")
      .ends_with(" 3-4 diary (form). Withdrawn. 5 GAP: gp (form). Withdrawn. ")
    expect report_on(case_file(paragraph, now)).ends_with("\nEdition 2 still stands.\n")
  })
}

test "a withdrawal needs something sent, and is final once it's sent itself" with scenarios {
  gp = document("gp", ["dear"], stand_in: each(converts, rejects))
  with_empty_disk(() => {
    expect reasons(case_file(`{old gp}`, [gp.as_withdrawn()]))
      == "- gp hasn't been sent, so it can't be withdrawn."
    _ = sent_report(case_file("None.", [gp]))
    _ = sent_report(case_file("None.", [gp.as_withdrawn()]))
    expect reasons(case_file("None.", []))
      == "- gp has been sent, so it has to stay in the case file."
    expect reasons(case_file(`{gp}`, [document("gp", ["dear"], essential: each(true, false))]))
      == has_changed("gp")

    // Even then, it doesn't go to a converter.
    expect run_command(build_command).stderr == ""
  })
}

test "kept pages don't fill a withdrawn gap, and are still there if it's taken back in time"
    with scenarios {
  hung = document("gp", ["dear"], stand_in: hangs)
  with_empty_disk(() => {
    _ = sent_report(case_file("None.", [hung]))
    filled = report_on(case_file("None.", [document("gp", ["dear"])]))
    for _ in 0..2 {
      expect report_on(case_file("None.", [hung.as_withdrawn()]))
        .ends_with("1A  Index, edition 2\n\nNo longer relied on\n3  gp: withdrawn.\n")
    }

    if each(true, false) { expect report_on(case_file("None.", [hung])) == filled }
    expect run_command("send case").exit_code == 0
  })
}

test "a filled gap's sheet still points to its document when that's withdrawn" with scenarios {
  with_empty_disk(() => {
    _ = sent_report(case_file("None.", [document("gp", ["dear"], stand_in: rejects)]))
    _ = sent_report(case_file("None.", [document("gp", ["dear"])]))
    expect sent_report(case_file("None.", [document("gp", ["dear"]).as_withdrawn()]))
      .ends_with("1B  Index, edition 3\n\nNo longer relied on\n3A  gp: withdrawn.\n")
    expect sent_text(3, "Index")
      .ends_with(" 3 GAP: gp (form). Replaced by page 3A. 3A gp (form). Withdrawn. ")
  })
}

test "a mark stays on the line of its page number" with scenarios {
  diary = document("diary", ["one", "two"])
  filler = "x".repeat(each(45..70))
  with_empty_disk(() => {
    _ = sent_report(case_file("None.", [diary]))
    _ = sent_report(case_file("{filler} \{old diary}", [diary.as_withdrawn()]))
    expect text_of("case/sent-2/bundle.txt").contains(" pages 3-4 [withdrawn]\n")
  })
}
