// How a document's text is set into pages, and that a form keeps its columns.
import json
import server/scenarios { read_file, run_command, write_file }
import ./case_files { case_file, document }
import ./commands {
  build_and_send, build_command, not_as_built, not_sent, report_on, sent_report, with_case,
  with_empty_disk, write_case,
}
import ./disk { move, text_of }
import ./reader

const answers = "             Yes   No\nWalk 20m?     X\nWalk 200m?          X\n"

// What's under the heading of each of a bundle's pages.
fn page_texts(path: Str) -> List<Text> {
  reader.sheets(text_of(path)).map(sheet => sheet.whole.lines()[2..].join("\n") + "\n")
}

// Earlier versions made each run of spaces one, in the pages but not in the record's case.json.
fn collapse_drafted_answers() {
  (record, bundle) = ("case/draft/edition.json", "case/draft/bundle.txt")
  collapsed = "Yes No\nWalk 20m? X\nWalk 200m? X\n"
  (was, now) = (json.encode(answers.lines()), json.encode(collapsed.lines()))
  write_file(record, text_of(record).replace(was, now))
  write_file(bundle, text_of(bundle).replace(answers, collapsed))
}

test "a full page that ends with a line break is still one page" with scenarios {
  full_page = "line\n".repeat(48)
  with_case(case_file(`See {gp:2}.`, [document("gp", [full_page, "opinion"])]), () => {
    expect run_command(build_command).exit_code == 0
    sheets = reader.sheets(text_of("case/draft/bundle.txt"))
    expect reader.latest(sheets, "Argument").contains("See page 4.")
    expect reader.turn_to(sheets, "4")[0].body == "opinion"
  })
}

test "text with Windows line breaks makes the same bundle" with scenarios {
  paragraph = "See\n\n\{gp:2}.\n"
  text: List<Text> = ["Dear\n\ndoctor\n", "\nopinion"]
  case = case_file(paragraph, [document("gp", text)])
  with_case(case, () => {
    expect run_command(build_command).exit_code == 0
    printed = text_of("case/draft/bundle.txt")

    windows_text = text.map(item => item.replace("\n", "\r\n"))
    write_case(case_file(paragraph.replace("\n", "\r\n"), [document("gp", windows_text)]))
    build_and_send()
    expect read_file("case/sent-1/bundle.txt") == printed

    // A carriage return by itself could print one word over another.
    word = each("De", "opinion")
    write_case(case.with_text("gp", text.map(item => item.replace(word, "word\r"))))
    expect run_command(build_command).stderr.contains("control character")
  })
}

test "a form's answers stay in their columns" with scenarios {
  // The first of these lines is 72 columns wide, and the second is 73.
  signed = "Signed: R. Elm{" ".repeat(48)}2026-06-02"
  witnessed = "Witness: J. Elm{" ".repeat(48)}2026-06-03"
  form = document("form", [answers, "{signed}   \n{witnessed}"], essential: true)
  entries = "Day      Metres\r\nMonday       15\r\n\r\n  Fell at the gate.\r\n"
  diary = document("diary", [entries], essential: true)
  with_empty_disk(() => {
    _ = sent_report(case_file(`She ticked No.  See {form:1}.`, [form]))
    _ = sent_report(case_file(`She ticked No.  See {form:1}.`, [form, diary]))
    expect page_texts("case/sent-2/bundle.txt")[2..] == [
      "Appeal\nARGUMENT\n\n1. She ticked No. See page 3.\n",
      answers,
      "{signed}\nWitness: J. Elm 2026-06-03\n",
      "Day      Metres\nMonday       15\n\n  Fell at the gate.\n",
    ]
  })
}

test "a form that was sent without its columns stays so, until it's replaced" with scenarios {
  form = document("form", [answers], essential: true)
  with_empty_disk(() => {
    _ = report_on(case_file(`See {form}.`, [form]))
    collapse_drafted_answers()
    move("case/draft", "case/sent-1")
    expect report_on(case_file(`See {form}.`, [form])).starts_with("Appeal\nNOTHING NEW")

    again = document("form-2", [answers], essential: true).replacing("form")
    expect sent_report(case_file(`See {form-2}.`, [form, again]))
      .ends_with("3  form: replaced by page 3A.\n")
    expect page_texts("case/sent-2/bundle.txt")[4..]
      == ["Yes No\nWalk 20m? X\nWalk 200m? X\n", answers]
  })
}

test "a draft whose form has lost its columns isn't sent until it's built again" with scenarios {
  with_case(case_file("None.", [document("form", [answers], essential: true)]), () => {
    expect run_command(build_command).exit_code == 0
    collapse_drafted_answers()
    expect run_command("send case") == not_sent(not_as_built)
    build_and_send()
    expect page_texts("case/sent-1/bundle.txt")[2] == answers
  })
}
