// An appeal's folder. It holds case.json, which the clinic writes, and draft/, which a build
// replaces in one step, so that its files always belong together.
import error
import file_trees
import io
import system
import ./appeal { Case }

// An open folder, which no other run can use until this is dropped.
pub type CaseFolder { path: Path, lock: io.Lock }

// This doesn't wait for another run, which might keep the folder until after our deadline.
pub fn open(path: Path) -> CaseFolder {
  lock = io.lock("{path}/", wait: 0s) catch io.Error { reason: :busy, .. } {
    fail error.other("another run is busy with this appeal")
  }

  CaseFolder { path, lock }
}

pub fn CaseFolder.read_case(self) -> Case {
  appeal.parse(io.read("{@path}/case.json")) catch appeal.Invalid(invalid) {
    fail error.other("case.json: {system.unquoted_line(invalid.why)}")
  }
}

pub fn CaseFolder.save_ready(self, bundle: Str, filing_list: Str) {
  @replace_draft([("bundle.txt", bundle), ("filing-list.txt", filing_list)])
}

// This takes away any earlier draft's bundle, so that nobody files it by mistake.
pub fn CaseFolder.save_not_ready(self, explanation: Str) {
  @replace_draft([("not-ready.txt", explanation)])
}

fn CaseFolder.replace_draft(self, files: [(Str, Str)]) {
  options = system.TreeOptions {
    max_total_bytes: Size.largest(),
    mode: 0o666,
    replace_target: true,
  }

  file_trees.save_tree_with("{@path}/draft", options, (edit tree) => {
    for (name, text) in files { tree.add_file(name, fill: add => add(text)) }
  })
}
