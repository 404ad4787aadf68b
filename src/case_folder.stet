// An appeal's folder. It holds case.json, which the clinic writes, draft/, which a build replaces
// in one step, and sent-1/, sent-2/ and so on, which are drafts that were renamed and never change.
import error
import file_trees
import io
import json
import system
import ./appeal { Case }
import ./planning { Edition }
import ./sending { Draft }
import ./typeset

// An open folder, which no other run can use until this is dropped.
pub type CaseFolder { path: Path, lock: io.Lock }

// This doesn't wait for another run, which might keep the folder until after our deadline.
pub fn open(path: Path) -> CaseFolder {
  lock = io.lock("{path}/", wait: 0s) catch io.Error { reason: :busy, .. } {
    fail error.other("another run is busy with this appeal")
  }

  CaseFolder { path, lock }
}

pub fn CaseFolder.read_case(self) -> Case {
  appeal.parse(io.read("{@path}/case.json")) catch appeal.Invalid(invalid) {
    fail error.other("case.json: {system.unquoted_line(invalid.why)}")
  }
}

// A record that can't be read is a failure. Taking it for "never sent" would renumber the bundle.
pub fn CaseFolder.last_sent(self) -> Edition? {
  numbers =
    io.list_names(@path).filter_map(name => (try name.strip_prefix("sent-")).parse_digits(10))
  number = try numbers.max()
  edition = json.decode_saved<Edition>(
    io.read("{@path}/sent-{number}/edition.json")
  ) catch json.Error(e) {
    fail error.other("sent-{number}/edition.json is damaged: {e}")
  }

  if edition.number != number {
    fail error.other("sent-{number} holds edition {edition.number}")
  }

  edition
}

pub fn CaseFolder.has_draft(self) -> Bool { io.exists("{@path}/draft") }

// Returns none if there's no draft, or if it has no bundle to file.
pub fn CaseFolder.ready_draft(self) -> Draft? {
  record = io.read("{@path}/draft/edition.json") catch io.Error { reason: :missing, .. } {
    return none
  }

  edition = json.decode_saved<Edition>(record) catch e {
    fail error.other("draft/edition.json is damaged: {e}")
  }

  Draft { edition, printed: io.read("{@path}/draft/bundle.txt") }
}

pub fn CaseFolder.save_ready(self, edition: Edition, filing_list: Str) {
  bundle = typeset.print_bundle(edition.bundle)
  record = json.encode(edition)
  @replace_draft([
    ("bundle.txt", bundle),
    ("filing-list.txt", filing_list),
    ("edition.json", record),
  ])
}

// This takes away any earlier draft's bundle, so that nobody files it by mistake.
pub fn CaseFolder.save_explanation(self, explanation: Str) {
  @replace_draft([("nothing-to-file.txt", explanation)])
}

pub fn CaseFolder.mark_sent(self, draft: Draft) {
  io.rename_new("{@path}/draft", "{@path}/sent-{draft.edition.number}")
}

// Makes a rename last, if an earlier run was stopped before it could.
pub fn CaseFolder.sync(self) { io.sync(@path) }

fn CaseFolder.replace_draft(self, files: [(Str, Str)]) {
  options = system.TreeOptions {
    max_total_bytes: Size.largest(),
    mode: 0o666,
    replace_target: true,
  }

  file_trees.save_tree_with("{@path}/draft", options, (edit tree) => {
    for (name, text) in files { tree.add_file(name, fill: add => add(text)) }
  })
}
