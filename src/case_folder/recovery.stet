// Brings last-sent.json and the sent folders back into step, before a run relies on them.
part of case_folder

type Repair = restore_record | finish_sending(edition: Int)

// Restores last-sent.json if it's missing, or else finishes a send that was stopped.
pub fn CaseFolder.recover(self) {
  if @needed_repair() is some(repair) { @make_repair(repair) }
}

// Like `recover`, but sets aside a draft's status that's in the way, since a build mustn't be
// stopped by anything in draft/.
pub fn CaseFolder.recover_to_build(self) {
  claim never uses files except [
    files.read,
    CaseFolder.set_aside_other_files,
    CaseFolder.finish_sending,
    CaseFolder.restore_last_sent_record,
  ]

  repair = @needed_repair() else return
  if repair is :finish_sending(_) and not @can_save_status() { @set_aside_other_files() }
  @make_repair(repair)
}

// A send was stopped if last-sent.json has the draft's record, and that edition has no folder.
fn CaseFolder.needed_repair(self) -> Repair? {
  record = @last_sent_record() else return :restore_record

  // A draft that can't be read mustn't stop a build. If it's the sent one, `last_sent` fails.
  drafted = @top.read(in_draft(:record)) catch _ { return none }
  if drafted != record { return none }

  number = decode_edition(record, last_sent_name).number
  if @top.exists("sent-{number}") { none } else { :finish_sending(number) }
}

fn CaseFolder.make_repair(self, repair: Repair) {
  match repair {
    :restore_record => @restore_last_sent_record()
    :finish_sending(number) => @finish_sending(number)
  }
}

fn CaseFolder.finish_sending(self, number: Int) {
  // Without the sync, a power cut could keep the rename and lose last-sent.json.
  claim before CaseFolder.fix_draft(_, _) { io.Folder.sync returned _ }
  claim never uses files except [io.Folder.sync, CaseFolder.fix_draft]

  @sync()
  @fix_draft(number)
  Messages.add("bundle: an earlier send fixed edition {number}, which is now in sent-{number}")
}

// Earlier versions of this program kept no last-sent.json, and someone may have deleted it.
fn CaseFolder.restore_last_sent_record(self) {
  claim never uses files except [files.read, io.Folder.save_new]

  entries = @survey()
  @check_none_fixed_after(last_edition(entries, entry => entry.edition_in_place()), entries)
  number = last_edition(entries, entry => entry.edition_by_name())
  @check_none_renamed_after(number, entries)
  if number == 0 { return }

  record = @top.read(@locate("sent-{number}", :record))
  found = recorded_number(record, "sent-{number}")
  if found != number { fail error.other("sent-{number} holds edition {found}") }
  @top.save_new(last_sent_name, record)
}
