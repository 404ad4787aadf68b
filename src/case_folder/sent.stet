// Works out what has been sent, from last-sent.json and the folders beside it. What each of those
// counts as is decided in sent_folders.stet.
part of case_folder

// A record that can't be read is a failure. Taking it for "never sent" would renumber the bundle.
pub fn CaseFolder.last_sent(self) -> Edition? {
  claim if succeeds and result is none { CaseFolder.last_sent_record returned none }
  claim if succeeds and result is some(last) { last.is_sound() }

  record = try @last_sent_record()
  edition = decode_edition(record, last_sent_name)
  number = edition.number
  filed = @read_if_there(@locate("sent-{number}", :record)) else fail error.other(
    "edition {number} has been sent, but sent-{number}/edition.json is missing, so put it back"
  )

  if filed != record {
    fail error.other("sent-{number}/edition.json and last-sent.json differ")
  }

  entries = @survey()
  last_named = last_edition(entries, entry => entry.edition_by_name())
  if last_named > number {
    fail error.other("there's a sent-{last_named}, but last-sent.json has edition {number}")
  }

  @check_none_fixed_after(number, entries)
  edition
}

// Fails unless a sent edition's bundle.txt still has the pages that were fixed.
pub fn CaseFolder.check_sent_bundle(self, edition: Edition) {
  number = edition.number
  if @top.read(@locate("sent-{number}", :bundle)) != typeset.print_bundle(edition.bundle).bytes {
    fail error.other("sent-{number}/bundle.txt has changed since it was fixed, so put it back")
  }
}

fn CaseFolder.last_sent_record(self) -> List<u8>? { @read_if_there(last_sent_name) }

fn CaseFolder.survey(self) -> List<Entry> {
  @top.list_names().map(name => Entry { name, status: @status_file(name) })
}

// What this account can't read isn't one of its editions, and nor is a link out of the folder.
fn CaseFolder.status_file(self, folder: Str) -> StatusFile {
  line = @read_if_there(@locate(folder, :status)) catch e {
    if e.reason is :denied | :invalid { return :absent }
    if is_not_ordinary(e) { return :not_ordinary(e) }
    fail e
  }

  :says(status.parse(line else return :absent) else return :absent)
}

// Returns 0 if there's none.
fn last_edition(entries: [Entry], edition_of: fn(Entry) -> Int?) -> Int {
  entries.filter_map(edition_of).max() else 0
}

// Fails if `send` fixed a later edition than this in any folder, whatever that's now called. It
// also fails if a folder that's in doubt has a later edition's record.
fn CaseFolder.check_none_fixed_after(self, edition: Int, entries: [Entry]) {
  for entry in entries {
    doubt = entry.doubt() else continue
    record = @read_if_ordinary(@locate(entry.name, :record)) else continue
    if recorded_number(record, entry.name) > edition { fail doubt }
  }

  fixed = entries.filter_map(entry => (try entry.edition_by_status(), "{entry.name}"))
  if fixed.max() is some((number, name)) and number > edition { fail renamed_error(name, number) }
}

// Fails if an earlier version, which wrote no status, fixed a later edition in a renamed folder.
fn CaseFolder.check_none_renamed_after(self, edition: Int, entries: [Entry]) {
  for entry in entries {
    if not entry.may_be_renamed() { continue }
    record = @read_if_there(@locate(entry.name, :record)) else continue
    number = recorded_number(record, entry.name)
    if number > edition { fail renamed_error(entry.name, number) }
  }
}

fn recorded_number(record: [u8], folder: Str) -> Int {
  decode_edition(record, DraftFile.record.path_in(folder)).number
}

fn renamed_error(name: Str, edition: Int) -> error.Error {
  error.other("{name} has to be named sent-{edition} again")
}
