// What `send` refuses to fix, and what it tells a person to file.
import server/scenarios { check_all_or_nothing, read_file, remove_file, run_command, write_file }
import ./case_files { case_file, converts, document, hangs, rejects, usual_case }
import ./commands {
  build_and_send, build_command, not_as_built, not_sent, report_on, sent_report, trouble, with_case,
  with_empty_disk, write_case,
}
import ./disk { OwnFile, all_names, move, text_of }

test "a draft that's out of date, or has been tampered with, isn't sent" with scenarios {
  with_case(usual_case(hangs), () => {
    build_and_send()
    write_case(usual_case(converts))
    expect run_command("send case") == not_sent("no draft is ready")
    expect run_command(build_command).exit_code == 0

    out_of_step = "the draft doesn't follow on from what was last sent"
    (file, was, now, message) = each(
      ("case.json", "doctor", "nurse", "case.json has changed since the draft was built"),
      ("draft/bundle.txt", "Page 5B", "Page 6", "draft/bundle.txt has been edited"),
      ("draft/edition.json", `"number":2`, `"number":3`, out_of_step),
      (
        "draft/edition.json",
        `{"document":"decision"}`,
        `{"gap":"decision"}`,
        "the draft lacks an essential document",
      ),
    )
    write_file("case/" + file, text_of("case/" + file).replace(was, now))
    expect run_command("send case") == not_sent("{message}, so build it again")
  })
}

test "a draft whose gap marks have been changed isn't sent until it's built again" with scenarios {
  with_case(usual_case(hangs), () => {
    list = run_command(build_command).stdout
    write_file(
      "case/draft/filing-list.txt",
      each(
        "",
        "{list.cut_text("\nGaps").0}",
        list.replace("GAP: ", ""),
        list.replace("5  gp:", "6  gp:"),
        list.replace("hadn't", "had"),
      ),
    )
    expect run_command("send case")
      == not_sent("draft/filing-list.txt has been edited, so build it again")

    build_and_send()
    expect read_file("case/sent-1/filing-list.txt") == list
  })
}

test "a draft isn't sent even if all of its files were edited to agree" with scenarios {
  with_case(usual_case(hangs), () => {
    expect run_command(build_command).exit_code == 0
    (was, now) = each(("and page 7", "and page 6"), ("GAP: ", "See: "), ("monday", "sunday"))
    for name in ["edition.json", "bundle.txt", "filing-list.txt"] {
      edited = text_of("case/draft/" + name).replace(was, now)

      // The record's copy of case.json stays as it was.
      write_file("case/draft/" + name, edited.replace(`"text":["sunday"`, `"text":["monday"`))
    }

    expect run_command("send case") == not_sent(not_as_built)
  })
}

test "a draft with no failures.json is sent only if it has no gaps" with scenarios {
  has_gap = each(true, false)
  with_case(usual_case(if has_gap { hangs } else { converts }), () => {
    expect run_command(build_command).exit_code == 0
    remove_file("case/draft/failures.json")
    result = run_command("send case")
    expect if has_gap { result == not_sent(not_as_built) } else { result.exit_code == 0 }
  })
}

test "a sent edition that's copied back as the draft isn't sent twice" with scenarios {
  with_case(usual_case(converts), () => {
    build_and_send()
    for name in ["edition.json", "bundle.txt", "filing-list.txt"] {
      write_file("case/draft/" + name, text_of("case/sent-1/" + name))
    }

    expect run_command("send case")
      == not_sent("the draft doesn't follow on from what was last sent, so build it again")
    expect run_command(build_command).stdout.contains("NOTHING NEW")
  })
}

test "nobody is told to file a bundle that has changed since it was fixed" with scenarios {
  with_case(usual_case(converts), () => {
    build_and_send()
    path = "case/sent-1/bundle.txt"
    printed = text_of(path)
    write_file(path, each("", printed.replace("See page 6", "See page 5")))

    // This leaves the folder as a send does that's stopped before its rename.
    if each(true, false) { move("case/sent-1", "case/draft") }
    result = run_command("send case")
    expect result.stdout == "" and result.exit_code == 2
    expect result.stderr.ends_with(
      "sent-1/bundle.txt has changed since it was fixed, so put it back\n"
    )

    write_file(path, printed)
    expect run_command("send case").exit_code == 0

    // A build doesn't need that file.
    remove_file(path)
    expect run_command("send case") == trouble(`"case/sent-1/bundle.txt": no such file or folder`)
    expect run_command(build_command).exit_code == 0
  })
}

test "whatever fails, a draft is sent whole or not at all" with scenarios {
  with_case(usual_case(hangs), () => {
    if each(true, false) { build_and_send() }
    write_case(usual_case(converts))
    expect run_command(build_command).exit_code == 0

    // A build shows whether the edition is fixed. The files are compared once the send is finished.
    check_all_or_nothing("send case", reads: [build_command])
  })
}

// All that's in the files and folders that `send` names, on the lines that say to file something.
fn handed_over(instructions: Str) -> Text {
  named = instructions.lines()
    .filter(line => line.lower_ascii().contains(" file "))
    .flat_map(line => line.words().map(word => "{word.trim_suffix(",")}"))
  all_names()
    .filter(name => named.any(word => name == word or name.starts_with("{word}/")))
    .filter_map(name => read_file("case/" + name))
    .join("")
}

type Private = own_notes(OwnFile) | open_gap | withdrawn_gap | converted_then_withdrawn

test "whatever is private, nothing that send says to file has it" (private: Private)
    with scenarios {
  words = if private is :own_notes(_) { "dear" } else { "secret" }
  gap = document("gp", [words], stand_in: rejects)
  with_empty_disk(() => {
    _ = sent_report(case_file("None.", [gap]))
    if private is :converted_then_withdrawn {
      _ = report_on(case_file("None.", [document("gp", [words])]))
    }

    latest = if private is :open_gap { copy gap } else { gap.as_withdrawn() }
    _ = report_on(case_file("None.", [latest, document("diary", ["monday"])]))
    if private is :own_notes(file) { write_file("case/draft/" + file.file_name, "secret") }
    for _ in 0..2 {
      filed = handed_over(run_command("send case").stdout)
      expect filed.contains("monday") and not filed.contains("secret")
    }
  })
}
