// An appeal's folder. It holds case.json, which the clinic writes, draft/, which a build replaces
// in one step, and sent-1/, sent-2/ and so on, which are drafts that were renamed and never change.
// last-sent.json is a copy of the last one's record, and shows if that has been moved or edited.
// Each edition's folder also holds its status, by which it's known under any name.
import error
import file_details
import file_trees
import io
import json { Json }
import system
import ./appeal { Case }
import ./conversion { Failures, Outcome }
import ./keeping { Kept }
import ./messages { Messages }
import ./planning { Edition }
import ./sending { Draft }
import ./sent_folders { Entry, StatusFile }
import ./status { Status }
import ./typeset

part case_folder/reading, case_folder/links
part case_folder/sent, case_folder/fixing, case_folder/recovery
part case_folder/draft, case_folder/conversions

// An open folder, which no other run can use until this is dropped. Its path may come to mean
// another appeal's folder at any time, so every file is reached through `top`.
pub type CaseFolder {
  top: io.Folder,
  lock: io.Lock,
  path: Path,
  real_path: Text,  // where it was when it was opened
}

// Opens and locks the folder, and changes nothing in it.
pub fn open(path: Path) -> CaseFolder {
  real_path = io.real_path("{path}/")
  lock(io.Folder.open_to_edit(path), path, real_path)
}

// Like `open`, but first refuses a run from inside draft/, which couldn't save its work.
pub fn open_to_build(path: Path) -> CaseFolder {
  real_path = io.real_path("{path}/")
  top = io.Folder.open_to_edit(path)
  if is_working_in("{real_path}/draft") {
    fail error.other("a build replaces draft/, so run it from outside draft/")
  }

  lock(top, path, real_path)
}

// This doesn't wait for another run, which might keep the folder until after our deadline.
fn lock(take top: io.Folder, path: Path, real_path: Str) -> CaseFolder {
  held = top.lock(wait: 0s) catch io.Error { reason: :busy, .. } {
    fail error.other("another run is busy with this appeal")
  }

  CaseFolder { top, lock: held, path, real_path }
}

// A working folder that has been removed, or can't be looked up, mustn't stop a build.
fn is_working_in(real_path: Str) -> Bool {
  working = io.real_path(".") catch _ { return false }
  "{working}/".starts_with("{real_path}/")
}

fn CaseFolder.has_moved(self) -> Bool {
  not (io.stat(@path) is some(named) and @top.stat() is some(opened) and named.is_same_file(opened))
}

pub fn CaseFolder.read_case(self) -> Case {
  source = @top.read(@follow_links("case.json")) catch e { fail @top.error("case.json", e.reason) }
  appeal.parse(source) catch appeal.Invalid(invalid) {
    fail error.other("case.json: {system.unquoted_line(invalid.why)}")
  }
}
