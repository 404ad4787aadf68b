// The program's own files: what they're called, and how they're read.
part of case_folder

// All that a build ever writes in draft/.
table DraftFile | file_name: Str {
  bundle        | "bundle.txt"
  filing_list   | "filing-list.txt"
  record        | "edition.json"
  failures      | "failures.json"
  status        | "edition-status.txt"
  explanation   | "nothing-to-file.txt"
  kept          | "kept-pages.json"
}

// Reads one of the program's own files. An io.Folder refuses all but an ordinary file, so this
// never waits on a named pipe.
fn CaseFolder.read_if_there(self, name: Str) -> List<u8>? {
  @top.read(name) catch io.Error { reason: :missing | :not_folder, .. } { return none }
}

fn CaseFolder.read_if_ordinary(self, name: Str) -> List<u8>? {
  @read_if_there(name) catch e {
    if is_not_ordinary(e) { none } else { fail e }
  }
}

fn is_not_ordinary(failure: io.Error) -> Bool { failure.reason is :not_file | :is_folder | :link }

fn decode(record: [u8], name: Str) -> Edition {
  edition = json.decode_saved<Edition>(record) catch e {
    fail error.other("{system.unquoted_line(name)} is damaged: {e}")
  }

  if not edition.is_well_formed() {
    fail error.other("{system.unquoted_line(name)} is damaged: no build makes such a bundle")
  }

  edition
}
