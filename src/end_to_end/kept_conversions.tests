// What one build keeps for the next, and when that's converted again.
import server/scenarios { read_file, remove_file, run_command, write_file }
import ./case_files { CaseFile, Script, case_file, converts, document, hangs, slow, usual_case }
import ./commands { build_command, not_sent, report_on, with_case, with_empty_disk, write_case }
import ./disk { text_of }
import ./reader

// The usual appeal, with a citation of a page that the GP's letter doesn't have.
fn mistyped_case() -> CaseFile {
  CaseFile { ..usual_case(converts), argument: [`See {gp:3} and {diary:2}.`] }
}

test "building again converts only what the draft lacks, or what has been edited" with scenarios {
  with_case(usual_case(hangs), () => {
    expect run_command(build_command).exit_code == 0

    // There's no time to convert the essential decision again.
    write_case(usual_case(converts))
    retry = run_command("build case --deadline 1s")
    expect retry.exit_code == 0 and retry.stderr == "gp: 2 pages\n"

    write_case(usual_case(converts).with_text("diary", ["sunday", "monday", "tuesday"]))
    expect run_command(build_command).stderr == "diary: 3 pages\n"

    if each(true, false) {
      write_file("case/draft/edition.json", "damaged")
    } else {
      write_case(CaseFile { ..usual_case(converts), lines_per_page: 9 })
    }

    afresh = run_command(build_command)
    expect afresh.exit_code == 0 and afresh.stderr.contains("decision: 2 pages")
  })
}

test "a mistyped citation costs none of the conversions that had finished" with scenarios {
  decision = document("decision", ["one", "two"], essential: true, stand_in: slow)
  both = [copy decision, document("statement", ["one", "two", "three"], stand_in: slow)]
  with_empty_disk(() => {
    expect report_on(case_file(`See {decision:2}.`, [decision]))
      .starts_with("Appeal\nREADY: 4 pages, 0 gaps.")
    expect report_on(case_file(`See {decision:3} and {statement:3}.`, both), exit_code: 1)
      .ends_with("\n\n- Paragraph 1 cites page 3 of decision, which has 2 pages.\n")
    expect read_file("case/draft/bundle.txt") is none
    expect read_file("case/draft/filing-list.txt") is none
    expect run_command("send case") == not_sent("no draft is ready")

    corrected = case_file(`See {decision:2} and {statement:3}.`, both)
    expect report_on(corrected, options: "--deadline 1500ms") == """
      Appeal
      READY: 7 pages, 0 gaps. The numbers settled in 2 rounds.

      Filing list for edition 1
      1    Index
      2    Argument
      3-4  decision (form)
      5-7  statement (form)

      """
  })
}

// How a build's argument or its essential letter stops it, if anything does.
table Mistake | paragraph: Str | exit_code: Int {
  no_mistake  | `See {a}.`     | 0
  wrong_page  | `See {a:9}.`   | 1
  no_letter   | `See {a}.`     | 1
  wrong_id    | `See {x}.`     | 2
  stray_brace | `See {a.`      | 2
}

data Try { mistake: Mistake, rewrites_b: Bool, b_hangs: Bool, lists_c: Bool }
type Tries = List<Try> where it.size <= 8

test "whatever went wrong before, a build converts just what has never finished" (tries: Tries)
    with scenarios {
  with_empty_disk(() => {
    var finished = Set<Text>(), version = 1
    for next in tries {
      if next.rewrites_b { version += 1 }
      var listed: List<(Text, Text, Script)> = [
        ("a", "a1", converts),
        ("b", "b{version}", if next.b_hangs { hangs } else { converts }),
      ]
      if next.lists_c { listed.push(("c", "c1", converts)) }
      var documents = listed.map(((id, words, script)) => document(id, [words], stand_in: script))
      if next.mistake is :no_letter { documents.push(document("letter", ["dear"], true, hangs)) }

      write_case(case_file(next.mistake.paragraph, documents))
      result = run_command(build_command)
      expect result.exit_code == next.mistake.exit_code
      if result.exit_code == 2 { continue }

      finished.retain(kept => listed.any(((_, words, _)) => words == kept))
      for (id, words, script) in listed {
        expect result.stderr.lines().any(line => line.starts_with("{id}: "))
          == not finished.has(words)
        if script != hangs { _ = finished.add(words) }
      }

      if read_file("case/draft/bundle.txt") is some(printed) {
        own = reader.sheets(printed)[2..].filter(sheet => not sheet.title.starts_with("GAP: "))
        expect Set.of(own.map(sheet => sheet.body)) == finished
      }
    }
  })
}

test "whatever interrupts a build, the conversions from before it are kept" with scenarios {
  cases = [usual_case(converts), mistyped_case()]
  with_case(each(cases), () => {
    expect run_command(build_command).exit_code != 2
    write_case(each(cases).with_text("diary", ["sunday", "tuesday"]))
    _ = simulate(() => run_command(build_command))

    write_case(usual_case(hangs, is_gp_essential: true))
    expect run_command("build case --deadline 1s").exit_code == 0
  })
}

test "pages that were altered in the draft are converted again" with scenarios {
  with_case(usual_case(converts), () => {
    expect run_command(build_command).exit_code == 0
    printed = text_of("case/draft/bundle.txt")
    altered = each(
      `[["sunday"],["tuesday"]]`,
      `[["tuesday"],["monday"]]`,
      `[["monday","tuesday"],[]]`,
      `[["monday"]]`,
      `[[""],["monday"],["tuesday"]]`,
    )

    record = "case/draft/edition.json"
    write_file(record, text_of(record).replace(`[["monday"],["tuesday"]]`, altered))
    expect run_command("send case").exit_code == 1
    expect run_command(build_command).stderr == "diary: 2 pages\n"
    expect read_file("case/draft/bundle.txt") == printed
  })
}

test "kept pages that are damaged or altered are converted again" with scenarios {
  with_case(mistyped_case(), () => {
    expect run_command(build_command).exit_code == 1
    path = "case/draft/kept-pages.json"
    kept = text_of(path)
    match each(0..7) {
      0 => write_file(path, kept.replace("monday", "sunday"))
      1 => write_file(path, kept.replace(`["monday"],`, ""))
      2 => write_file(path, kept.replace(`[["monday"],["tuesday"]]`, "[]"))
      3 => write_file(path, kept.replace(`"lines_per_page":48`, `"lines_per_page":0`))
      4 => write_file(path, kept.first_bytes(kept.size / 2))
      5 => remove_file(path)
      else => {
        remove_file(path)
        write_file(path + "/notes.txt", "It's a folder now.")
      }
    }

    write_case(usual_case(converts))
    result = run_command(build_command)
    expect result.exit_code == 0 and result.stderr.contains("diary: 2 pages\n")
    expect reader.sheets(text_of("case/draft/bundle.txt"))[2..].map(sheet => sheet.body)
      == ["one", "two", "dear", "doctor", "monday", "tuesday"]
  })
}
