// Reads draft/, and replaces it in one step.
part of case_folder

pub fn CaseFolder.has_draft(self) -> Bool { @top.exists("draft") }

// Returns none if there's no draft, or if it has no bundle to file.
pub fn CaseFolder.ready_draft(self) -> Draft? {
  record = try @read_if_there(in_draft(:record))
  Draft {
    edition: decode_edition(record, in_draft(:record)),
    failures: @drafted_failures(),
    record,
    printed: @top.read(in_draft(:bundle)),
    filing_list: @top.read(in_draft(:filing_list)),
  }
}

// Earlier versions wrote no failures.json, and a draft without gaps doesn't need it.
fn CaseFolder.drafted_failures(self) -> Failures {
  saved = @read_if_there(in_draft(:failures)) else return Failures {}
  decode<Failures>(saved, in_draft(:failures))
}

pub fn CaseFolder.save_ready(
  self,
  edition: Edition,
  filing_list: Str,
  case: Case,
  outcomes: Map<Text, Outcome>,
) {
  bundle = typeset.print_bundle(edition.bundle)
  record = json.encode(edition)
  reasons = json.encode(Failures.among(outcomes))
  unsent = Status.unsent(edition.number).line()
  files: List<(DraftFile, Str)> = [
    (:bundle, bundle),
    (:filing_list, filing_list),
    (:record, record),
    (:failures, reasons),
    (:status, unsent),
  ]
  @replace_draft(files, kept_pages_for(edition, case, outcomes))
}

// This takes away any earlier draft's bundle, so that nobody files it by mistake. Its
// conversions are replaced in the same step, so no interruption can lose them.
pub fn CaseFolder.save_explanation(
  self,
  explanation: Str,
  case: Case,
  outcomes: Map<Text, Outcome>,
) {
  claim before CaseFolder.replace_draft(_, _, kept) {
    last Kept.among(case, outcomes) returned all and kept == all
  }

  @replace_draft([(:explanation, explanation)], kept_pages_for(none, case, outcomes))
}

fn CaseFolder.replace_draft(self, files: [(DraftFile, Str)], kept: Kept?) {
  claim never uses files except [
    files.read,
    CaseFolder.set_aside_other_files,
    file_trees.save_tree_in_with,
    file_trees.TreeWriter.add_file,
  ]

  kept_pages = kept.map(conversions => json.encode(conversions))
  @set_aside_other_files()
  options = system.TreeOptions {
    max_total_bytes: Size.largest(),
    mode: 0o666,
    replace_target: true,
  }

  file_trees.save_tree_in_with(@top, "draft", options, (edit tree) => {
    for (file, text) in files { tree.add_file(file.file_name, fill: add => add(text)) }
    if kept_pages is some(text) {
      tree.add_file(DraftFile.kept.file_name, fill: add => add(text))
    }
  }) catch e {
    // A move to another disk removes the folder that's open.
    if @has_moved() { fail error.other("the appeal's folder has moved") }
    fail e
  }
}

// Replacing draft/ deletes all that's in it, so whatever a person put there is moved out first.
// Refusing to build would be worse, since an editor's lock file could then cost the deadline.
fn CaseFolder.set_aside_other_files(self) {
  claim never uses files except [files.read, io.Folder.make_folders, io.Folder.rename_new]

  if @top.stat("draft")?.kind != :folder { return }
  others = @top.list("draft").filter(entry => not is_draft_file(entry))
  if others.is_empty() { return }

  var number = 1
  while @top.exists("set-aside-{number}") { number += 1 }
  aside = "set-aside-{number}"
  @top.make_folders(aside)
  for entry in others {
    @top.rename_new("draft/{entry.name}", "{aside}/{entry.name}")
    Messages.add("bundle: moved draft/{entry.name} to {aside}/, since a build replaces draft/")
  }
}

fn is_draft_file(entry: io.Entry) -> Bool {
  entry.stat.kind is :file and DraftFile.all.any(file => file.file_name == entry.name)
}
