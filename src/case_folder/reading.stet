// The program's own files: what they're called, and how they're read.
part of case_folder

const last_sent_name = "last-sent.json"

// All that a build ever writes in draft/, and so all that a sent folder has of the program's.
table DraftFile | file_name: Str {
  bundle        | "bundle.txt"
  filing_list   | "filing-list.txt"
  record        | "edition.json"
  failures      | "failures.json"
  status        | "edition-status.txt"
  explanation   | "nothing-to-file.txt"
  kept          | "kept-pages.json"
}

fn DraftFile.path_in(self, folder: Str) -> Text { "{folder}/{@file_name}" }

// draft/ is never followed if it's a link.
fn in_draft(file: DraftFile) -> Text { file.path_in("draft") }

// Where to read a file of any other folder, which may be a link.
fn CaseFolder.locate(self, folder: Str, file: DraftFile) -> Text {
  file.path_in(@follow_links(folder))
}

// Reads one of the program's own files. An io.Folder refuses all but an ordinary file, so this
// never waits on a named pipe.
fn CaseFolder.read_if_there(self, name: Str) -> List<u8>? {
  @top.read(name) catch io.Error { reason: :missing | :not_folder, .. } { return none }
}

fn CaseFolder.read_if_ordinary(self, name: Str) -> List<u8>? {
  @read_if_there(name) catch e {
    if is_not_ordinary(e) { none } else { fail e }
  }
}

fn is_not_ordinary(failure: io.Error) -> Bool { failure.reason is :not_file | :is_folder | :link }

// `name` is the file's, for the message.
fn decode<T: Json + Owned>(saved: [u8], name: Str) -> T {
  json.decode_saved<T>(saved) catch e {
    fail error.other("{system.unquoted_line(name)} is damaged: {e}")
  }
}

fn decode_edition(record: [u8], name: Str) -> Edition {
  edition = decode<Edition>(record, name)
  if not edition.is_well_formed() {
    fail error.other("{system.unquoted_line(name)} is damaged: no build makes such a bundle")
  }

  edition
}
