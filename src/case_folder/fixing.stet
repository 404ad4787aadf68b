// Turns the draft into a sent folder, in steps that a later run can finish.
part of case_folder

// The edition is fixed as soon as last-sent.json has it. If the rename is lost, `recover` makes it.
pub fn CaseFolder.record_as_sent(self, draft: Draft) {
  // So there's never a sent folder that could be moved away unnoticed.
  claim before CaseFolder.fix_draft(_, _) {
    last io.Folder.save(_, _, saved, _, _) returned _ and saved == draft.record
  }

  claim if succeeds { io.Folder.rename_new returned _ }
  claim never uses files except [files.read, io.Folder.save, CaseFolder.fix_draft]

  number = draft.edition.number
  if @top.exists("sent-{number}") {
    fail error.other("edition {number} needs the name sent-{number}, so rename what has it now")
  }

  if not @can_save_status() {
    fail error.other("draft/edition-status.txt isn't an ordinary file")
  }

  @top.save(last_sent_name, draft.record)
  @fix_draft(number)
}

// An earlier version's draft has no status yet.
fn CaseFolder.can_save_status(self) -> Bool {
  @top.stat(in_draft(:status))?.kind is none | some(:file)
}

// Saves the draft's status as fixed, and renames it. last-sent.json has to have its record already.
fn CaseFolder.fix_draft(self, number: Int) {
  // So there's never a sent folder that could be renamed unnoticed.
  claim before io.Folder.rename_new(_, _, _, _, _) {
    last io.Folder.save(_, _, saved, _, _) returned _ and saved == Status.fixed(number).line().bytes
  }

  claim if succeeds { io.Folder.rename_new returned _ }
  claim never uses files except [io.Folder.save, io.Folder.rename_new]

  @top.save(in_draft(:status), Status.fixed(number).line())
  @top.rename_new("draft", "sent-{number}")
}

// Makes a rename last, if an earlier run was stopped before it could.
pub fn CaseFolder.sync(self) {
  claim if succeeds { io.Folder.sync returned _ }

  @top.sync()
}
