// Works out what has been sent, from last-sent.json and the folders beside it.
part of case_folder

// A record that can't be read is a failure. Taking it for "never sent" would renumber the bundle.
pub fn CaseFolder.last_sent(self) -> Edition? {
  claim if succeeds and result is none { CaseFolder.last_sent_record returned none }
  claim if succeeds and result is some(last) { last.is_sound() }

  record = try @last_sent_record()
  edition = decode_edition(record, last_sent_name)
  number = edition.number
  filed = @read_if_there(@locate("sent-{number}", :record)) else fail error.other(
    "edition {number} has been sent, but sent-{number}/edition.json is missing, so put it back"
  )

  if filed != record {
    fail error.other("sent-{number}/edition.json and last-sent.json differ")
  }

  if @last_folder_number() is some(last) and last > number {
    fail error.other("there's a sent-{last}, but last-sent.json has edition {number}")
  }

  @check_none_fixed_after(number)
  edition
}

// Fails unless a sent edition's bundle.txt still has the pages that were fixed.
pub fn CaseFolder.check_sent_bundle(self, edition: Edition) {
  number = edition.number
  if @top.read(@locate("sent-{number}", :bundle)) != typeset.print_bundle(edition.bundle).bytes {
    fail error.other("sent-{number}/bundle.txt has changed since it was fixed, so put it back")
  }
}

fn CaseFolder.last_sent_record(self) -> List<u8>? { @read_if_there(last_sent_name) }

// A copy of an unsent draft only counts under the very name that `send` would have given it.
fn CaseFolder.last_folder_number(self) -> Int? {
  numbers = @top.list_names().filter_map(name => {
    number = try folder_number(name)
    if @status_of(name) is some(:unsent(edition)) and name != "sent-{edition}" { return none }
    number
  })

  numbers.max()
}

// The last sent-N whose status, if it has one, agrees that it's the fixed edition N.
fn CaseFolder.last_rightly_named(self) -> Int? {
  numbers = @top.list_names().filter_map(name => {
    number = try folder_number(name)
    if name != "sent-{number}" { return none }
    if @status_of(name) is some(found) and found != :fixed(number) { return none }
    number
  })

  numbers.max()
}

fn folder_number(name: Str) -> Int? { (try name.strip_prefix("sent-")).parse_digits(10) }

// Returns none for anything but an edition's folder, and for one that an earlier version made.
// What this account can't read isn't one of its editions, and nor is a link out of the folder.
fn CaseFolder.read_status(self, name: Str) -> Status? {
  line = @read_if_there(@locate(name, :status)) catch e {
    if e.reason is :denied | :invalid { return none }
    fail e
  }

  status.parse(try line)
}

// This also returns none if the status isn't an ordinary file.
fn CaseFolder.status_of(self, name: Str) -> Status? {
  @read_status(name) catch e {
    if is_not_ordinary(e) { none } else { fail e }
  }
}

// Fails if `send` fixed a later edition than this in any folder, whatever that's now called.
fn CaseFolder.check_none_fixed_after(self, edition: Int) {
  fixed = @top.list_names().filter_map(name => {
    found = @read_status(name) catch e {
      // A status that isn't an ordinary file is only needed beside a later edition's record.
      if not is_not_ordinary(e) { fail e }
      if name == "draft" { return none }
      record = try @read_if_ordinary(@locate(name, :record))
      if recorded_number(record, name) > edition { fail e }
      return none
    }

    if found is some(:fixed(number)) { (number, "{name}") } else { none }
  })

  if fixed.max() is some((number, name)) and number > edition { fail renamed_error(name, number) }
}

fn recorded_number(record: [u8], folder: Str) -> Int {
  decode_edition(record, DraftFile.record.path_in(folder)).number
}

fn renamed_error(name: Str, edition: Int) -> error.Error {
  error.other("{name} has to be named sent-{edition} again")
}

// Earlier versions of this program kept no last-sent.json, and someone may have deleted it.
fn CaseFolder.restore_last_sent_record(self) {
  claim never uses files except [files.read, io.Folder.save_new]

  @check_none_fixed_after(@last_rightly_named() else 0)

  // A folder that an earlier version fixed has no status, so its name is all there is to go by.
  number = @last_folder_number() else 0
  for name in @top.list_names() {
    if not name.starts_with("sent-") or folder_number(name) is not none { continue }
    if @status_of(name) is not none { continue }
    record = @read_if_there(@locate(name, :record)) else continue
    renamed = recorded_number(record, name)
    if renamed > number { fail renamed_error(name, renamed) }
  }

  if number == 0 { return }
  record = @top.read(@locate("sent-{number}", :record))
  found = recorded_number(record, "sent-{number}")
  if found != number { fail error.other("sent-{number} holds edition {found}") }
  @top.save_new(last_sent_name, record)
}
