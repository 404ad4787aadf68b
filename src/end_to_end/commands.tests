// Runs the real main on a simulated machine, where the appeal is in case/.
import json
import server/scenarios { CommandResult, read_file, run_command, write_file }
import ../main
import ./case_files { CaseFile, case_file, document }
import ./disk { text_of }
import ./reader

pub const build_command = "build case --deadline 10s"

pub fn with_case(case: CaseFile, scene: fn()) {
  source = json.encode(case)
  scenarios.run(main.main, autostart: false, files: [("case/case.json", source.bytes)], scene)
}

// The scene writes its own case file.
pub fn with_empty_disk(scene: fn()) { scenarios.run(main.main, autostart: false, scene) }

pub fn write_case(case: CaseFile, folder: Str = "case") {
  write_file(folder + "/case.json", json.encode(case))
}

// Writes a case file with a two-page document for each of these ids.
pub fn list_documents(ids: Str) {
  write_case(case_file("None.", ids.words().map(id => document(id, ["one", "two"]))))
}

pub fn build_and_send() {
  expect run_command(build_command).exit_code == 0
  expect run_command("send case").exit_code == 0
}

// Builds this case file and returns the report, which draft/ has to hold too.
pub fn report_on(case: CaseFile, exit_code: Int = 0, options: Str = "--deadline 10s") -> Text {
  write_case(case)
  result = run_command("build case {options}")
  name = if result.stdout.contains("\nREADY: ") { "filing-list.txt" } else { "nothing-to-file.txt" }
  expect result.exit_code == exit_code and read_file("case/draft/" + name) == result.stdout
  result.stdout
}

// Builds and sends this case file, and returns the report.
pub fn sent_report(case: CaseFile) -> Text {
  list = report_on(case)
  expect run_command("send case").exit_code == 0
  list
}

// Why this case file isn't ready, on one line.
pub fn reasons(case: CaseFile) -> Text {
  report_on(case, exit_code: 1).lines()[3..].map(line => line.trim()).join(" ")
}

// The words of a sent edition's newest index or argument.
pub fn sent_text(edition: Int, name: Str) -> Text {
  reader.latest(reader.sheets(text_of("case/sent-{edition}/bundle.txt")), name)
}

pub fn fixed(edition: Int) -> CommandResult {
  CommandResult {
    stdout: "Edition {edition} is fixed. From sent-{edition}/bundle.txt, "
      + "file the pages that filing-list.txt names.\n"
      + "The rest of sent-{edition} is private. Leave that folder where it is.\n",
  }
}

pub fn has_changed(id: Str) -> Text {
  "- {id} has changed since it was sent. Put it back, and add the new version under another id."
}

pub fn not_sent(message: Str) -> CommandResult {
  CommandResult { exit_code: 1, stderr: "bundle: not sent: {message}\n" }
}

pub const not_as_built =
  "the draft's records aren't what a build makes of case.json, so build it again"

pub fn trouble(message: Str) -> CommandResult {
  CommandResult { exit_code: 2, stderr: "bundle: {message}\n" }
}

// Both commands have to stop with this message.
pub fn expect_trouble(message: Str) {
  expect run_command(build_command) == trouble(message)
  expect run_command("send case") == trouble(message)
}
