// The tribunal's case number, in the reports and on the pages.
import server/scenarios { run_command, write_file }
import ./case_files { CaseFile, Script, converts, document, pages, rejects, usual_case }
import ./commands {
  build_and_send, build_command, expect_trouble, fixed, not_as_built, not_sent, report_on,
  with_case, with_empty_disk, write_case,
}
import ./disk { text_of }
import ./reader

const alder = "Alder v Secretary of State"

fn alder_case(number: Str, decision_script: Script, gp_script: Script) -> CaseFile {
  CaseFile {
    title: alder,
    case_number: number,
    argument: [`The decision ({decision:2}) overlooks the GP ({gp}) and two falls ({statement}).`],
    documents: [
      document("decision", pages(2), true, decision_script, title: "Decision", kind: "letter"),
      document("gp", pages(2), stand_in: gp_script, title: "GP letter", kind: "letter"),
      document("statement", pages(1), title: "Statement", kind: "statement"),
    ],
  }
}

fn numbered_case(number: Str?, gp_script: Script) -> CaseFile {
  CaseFile { ..usual_case(gp_script), case_number: number }
}

table NumberEdit | was: Str? | now: Str? {
  added          | none      | "SC/2"
  corrected      | "SC/1"    | "SC/2"
  removed        | "SC/1"    | none
}

// The numbers of the draft's pages that show this case number.
fn pages_showing(number: Str?) -> Text {
  reader.sheets(text_of("case/draft/bundle.txt"))
    .filter(sheet => sheet.case_number() == number)
    .map(sheet => sheet.number)
    .join(" ")
}

test "a case number heads each report, and correcting it costs no conversion" with scenarios {
  list = """
    READY: 6 pages, 1 gap. The numbers settled in 2 rounds.

    Filing list for edition 1
    1    Index
    2    Argument
    3-4  Decision (letter)
    5    GAP: GP letter (letter)
    6    Statement (statement)

    Gaps
    5  gp: the converter rejected it. It's cited in paragraph 1.

    """

  with_empty_disk(() => {
    expect report_on(alder_case("SC123/27/00465", converts, rejects))
      == "{alder}\nCase SC123/27/00465\n{list}"

    // From here on, the decision would be rejected if it were converted again.
    corrected = alder_case("SC123/27/00456", rejects, rejects)
    expect report_on(corrected) == "{alder}\nCase SC123/27/00456\n{list}"

    write_case(
      alder_case(each("SC123 27 00456", "ua-2027-000123-PIP/Leeds.000301"), rejects, rejects)
    )
    expect_trouble(
      `case.json: "case_number": must be 1 to 30 characters, `
        + "each an ASCII letter, a digit, /, - or ."
    )

    write_case(corrected)
    expect run_command("send case") == fixed(1)
    expect report_on(corrected) == """
      Alder v Secretary of State
      Case SC123/27/00456
      NOTHING NEW: there are no pages to file.

      Edition 1 still stands.

      Gaps
      5  gp: the converter rejected it. It's cited in paragraph 1.

      """

    expect report_on(alder_case("SC123/27/00456", rejects, converts)) == """
      Alder v Secretary of State
      Case SC123/27/00456
      READY: 4 pages to insert, 0 gaps. The numbers settled in 2 rounds.

      Filing list for edition 2
      1A     Index, edition 2
      2A     Argument, edition 2
      5A-5B  GP letter (letter)

      """
  })
}

test "a case number follows the whole of a long title, even if the bundle isn't ready"
    with scenarios {
  title = "Ms Rosalind Alder, by her appointee Ms June Alder, v Secretary of State "
    + "for Work and Pensions"
  with_empty_disk(() => {
    case = CaseFile { ..alder_case("ua-2027-000123-PIP/Leeds.00030", rejects, converts), title }
    expect report_on(case, exit_code: 1) == """
      Ms Rosalind Alder, by her appointee Ms June Alder, v Secretary of State
      for Work and Pensions
      Case ua-2027-000123-PIP/Leeds.00030
      NOT READY: there is no bundle to file.

      - decision is essential, but the converter rejected it.

      """
  })
}

test "an edit of the case number needs a new build, but makes no edition" with scenarios {
  change = each(NumberEdit.all)
  with_case(numbered_case(change.was, converts), () => {
    expect run_command(build_command).exit_code == 0
    write_case(numbered_case(change.now, converts))
    expect run_command("send case")
      == not_sent("case.json has changed since the draft was built, so build it again")

    write_case(numbered_case(change.was, converts))
    expect run_command("send case").exit_code == 0
    expect report_on(numbered_case(change.now, converts))
      == "Appeal\n{change.now.map(number => "Case {number}\n") else ""}"
        + "NOTHING NEW: there are no pages to file.\n\nEdition 1 still stands.\n"
  })
}

test "every unsent page shows today's case number, even if its conversion was kept" with scenarios {
  change = each(NumberEdit.all)
  with_case(numbered_case(change.was, rejects), () => {
    expect run_command(build_command).exit_code == 0
    write_case(numbered_case(change.now, rejects))
    expect run_command(build_command).stderr == "gp: the converter rejected it\n"
    expect pages_showing(change.now) == "1 2 3 4 5 6 7"
  })
}

test "a sent page keeps the case number that it was sent with, or stays without one"
    with scenarios {
  change = each(NumberEdit.all)
  with_case(numbered_case(change.was, rejects), () => {
    build_and_send()
    write_case(numbered_case(change.now, converts))
    expect run_command(build_command).exit_code == 0
    expect pages_showing(change.was) == "1 2 3 4 5 6 7"
    expect pages_showing(change.now) == "1A 2A 5A 5B"
    expect run_command("send case").exit_code == 0
  })
}

test "a draft from before there were case numbers can be sent, and built on" with scenarios {
  with_case(usual_case(rejects), () => {
    expect run_command(build_command).exit_code == 0
    record = text_of("case/draft/edition.json").replace(`"case_number":null,`, "")
    expect not record.contains("case_number")
    write_file("case/draft/edition.json", record)
    expect run_command("send case").exit_code == 0

    write_case(numbered_case("SC/1", converts))
    expect run_command(build_command).exit_code == 0
    expect pages_showing("SC/1") == "1A 2A 5A 5B"
  })
}

test "a draft isn't sent if its pages and their record were given another case number"
    with scenarios {
  with_case(numbered_case("SC/1", converts), () => {
    expect run_command(build_command).exit_code == 0
    (record, bundle) = ("case/draft/edition.json", "case/draft/bundle.txt")
    write_file(record, text_of(record).replace(`"SC/1","pages"`, `"SC/2","pages"`))
    write_file(bundle, text_of(bundle).replace("SC/1", "SC/2"))
    expect run_command("send case") == not_sent(not_as_built)
  })
}
