// An appeal's folder. It holds case.json, which the clinic writes, draft/, which a build replaces
// in one step, and sent-1/, sent-2/ and so on, which are drafts that were renamed and never change.
// last-sent.json is a copy of the last one's record, and shows if that has been moved or edited.
// Each edition's folder also holds its status, by which it's known under any name.
import error
import file_details
import file_trees
import io
import json
import system
import ./appeal { Case }
import ./conversion { Failures }
import ./keeping { Kept }
import ./messages { Messages }
import ./planning { Edition }
import ./sending { Draft }
import ./status { Status }
import ./typeset

const max_links = 40  // Linux takes more than this for a circle of links.

// All that a build ever writes in draft/.
table DraftFile | file_name: Str {
  bundle        | "bundle.txt"
  filing_list   | "filing-list.txt"
  record        | "edition.json"
  failures      | "failures.json"
  status        | "edition-status.txt"
  explanation   | "nothing-to-file.txt"
  kept          | "kept-pages.json"
}

// An open folder, which no other run can use until this is dropped. Its path may come to mean
// another appeal's folder at any time, so every file is reached through `top`.
pub type CaseFolder {
  top: io.Folder,
  lock: io.Lock,
  path: Path,
  real_path: Text,  // where it was when it was opened
}

pub type Purpose = building | sending

// This doesn't wait for another run, which might keep the folder until after our deadline.
pub fn open(path: Path, purpose: Purpose) -> CaseFolder {
  real_path = io.real_path("{path}/")
  top = io.Folder.open_to_edit(path)
  if purpose is :building and is_working_in("{real_path}/draft") {
    fail error.other("a build replaces draft/, so run it from outside draft/")
  }

  lock = top.lock(wait: 0s) catch io.Error { reason: :busy, .. } {
    fail error.other("another run is busy with this appeal")
  }

  folder = CaseFolder { top, lock, path, real_path }
  match folder.last_sent_record() {
    some(record) => folder.finish_sending(record, purpose)
    none => folder.restore_last_sent_record()
  }

  folder
}

// A working folder that has been removed, or can't be looked up, mustn't stop a build.
fn is_working_in(real_path: Str) -> Bool {
  working = io.real_path(".") catch _ { return false }
  "{working}/".starts_with("{real_path}/")
}

pub fn CaseFolder.read_case(self) -> Case {
  source = @top.read(@follow_links("case.json")) catch e { fail @top.error("case.json", e.reason) }
  appeal.parse(source) catch appeal.Invalid(invalid) {
    fail error.other("case.json: {system.unquoted_line(invalid.why)}")
  }
}

// A record that can't be read is a failure. Taking it for "never sent" would renumber the bundle.
pub fn CaseFolder.last_sent(self) -> Edition? {
  claim if succeeds and result is none { CaseFolder.last_sent_record returned none }
  claim if succeeds and result is some(last) { last.is_sound() }

  record = try @last_sent_record()
  edition = decode(record, "last-sent.json")
  number = edition.number
  filed = @read_if_there("{@follow_links("sent-{number}")}/edition.json") else fail error.other(
    "edition {number} has been sent, but sent-{number}/edition.json is missing, so put it back"
  )

  if filed != record {
    fail error.other("sent-{number}/edition.json and last-sent.json differ")
  }

  if @last_folder_number() is some(last) and last > number {
    fail error.other("there's a sent-{last}, but last-sent.json has edition {number}")
  }

  @check_none_fixed_after(number)
  edition
}

// Fails unless a sent edition's bundle.txt still has the pages that were fixed.
pub fn CaseFolder.check_sent_bundle(self, edition: Edition) {
  number = edition.number
  if @top.read("{@follow_links("sent-{number}")}/bundle.txt")
      != typeset.print_bundle(edition.bundle).bytes {
    fail error.other("sent-{number}/bundle.txt has changed since it was fixed, so put it back")
  }
}

fn CaseFolder.last_sent_record(self) -> List<u8>? { @read_if_there("last-sent.json") }

// A copy of an unsent draft only counts under the very name that `send` would have given it.
fn CaseFolder.last_folder_number(self) -> Int? {
  numbers = @top.list_names().filter_map(name => {
    number = try folder_number(name)
    if @status_of(name) is some(:unsent(edition)) and name != "sent-{edition}" { return none }
    number
  })

  numbers.max()
}

// The last sent-N whose status, if it has one, agrees that it's the fixed edition N.
fn CaseFolder.last_rightly_named(self) -> Int? {
  numbers = @top.list_names().filter_map(name => {
    number = try folder_number(name)
    if name != "sent-{number}" { return none }
    if @status_of(name) is some(found) and found != :fixed(number) { return none }
    number
  })

  numbers.max()
}

fn folder_number(name: Str) -> Int? { (try name.strip_prefix("sent-")).parse_digits(10) }

// Returns none for anything but an edition's folder, and for one that an earlier version made.
// What this account can't read isn't one of its editions, and nor is a link out of the folder.
fn CaseFolder.read_status(self, name: Str) -> Status? {
  line = @read_if_there("{@follow_links(name)}/edition-status.txt") catch e {
    if e.reason is :denied | :invalid { return none }
    fail e
  }

  status.parse(try line)
}

// This also returns none if the status isn't an ordinary file.
fn CaseFolder.status_of(self, name: Str) -> Status? {
  @read_status(name) catch e {
    if is_not_ordinary(e) { none } else { fail e }
  }
}

// Fails if `send` fixed a later edition than this in any folder, whatever that's now called.
fn CaseFolder.check_none_fixed_after(self, edition: Int) {
  fixed = @top.list_names().filter_map(name => {
    found = @read_status(name) catch e {
      // A status that isn't an ordinary file is only needed beside a later edition's record.
      if not is_not_ordinary(e) { fail e }
      if name == "draft" { return none }
      record = try @read_if_ordinary("{@follow_links(name)}/edition.json")
      if decode(record, "{name}/edition.json").number > edition { fail e }
      return none
    }

    if found is some(:fixed(number)) { (number, "{name}") } else { none }
  })

  if fixed.max() is some((number, name)) and number > edition { fail renamed_error(name, number) }
}

fn renamed_error(name: Str, edition: Int) -> error.Error {
  error.other("{name} has to be named sent-{edition} again")
}

// Finishes a `mark_sent` that was stopped after it had saved last-sent.json.
fn CaseFolder.finish_sending(self, record: [u8], purpose: Purpose) {
  // Without the sync, a power cut could keep the rename and lose last-sent.json.
  claim before CaseFolder.fix_draft(_, _) { io.Folder.sync returned _ }
  claim never uses files except [
    files.read,
    io.Folder.sync,
    CaseFolder.set_aside_other_files,
    CaseFolder.fix_draft,
  ]

  // A draft that can't be read mustn't stop a build. If it's the sent one, `last_sent` fails.
  drafted = @top.read("draft/edition.json") catch _ { return }
  if drafted != record { return }

  number = decode(record, "last-sent.json").number
  if @top.exists("sent-{number}") { return }
  if purpose is :building and not @can_mark_draft() { @set_aside_other_files() }
  @sync()
  @fix_draft(number)
  Messages.add("bundle: an earlier send fixed edition {number}, which is now in sent-{number}")
}

// Earlier versions of this program kept no last-sent.json, and someone may have deleted it.
fn CaseFolder.restore_last_sent_record(self) {
  claim never uses files except [files.read, io.Folder.save_new]

  @check_none_fixed_after(@last_rightly_named() else 0)

  // A folder that an earlier version fixed has no status, so its name is all there is to go by.
  number = @last_folder_number() else 0
  for name in @top.list_names() {
    if not name.starts_with("sent-") or folder_number(name) is not none { continue }
    if @status_of(name) is not none { continue }
    record = @read_if_there("{@follow_links(name)}/edition.json") else continue
    renamed = decode(record, "{name}/edition.json").number
    if renamed > number { fail renamed_error(name, renamed) }
  }

  if number == 0 { return }
  record = @top.read("{@follow_links("sent-{number}")}/edition.json")
  found = decode(record, "sent-{number}/edition.json").number
  if found != number { fail error.other("sent-{number} holds edition {found}") }
  @top.save_new("last-sent.json", record)
}

// Where a name leads, since an io.Folder follows no link. It fails if that's outside the folder.
fn CaseFolder.follow_links(self, name: Str) -> Text {
  var reached = List<Text>(), ahead: List<Text> = [name], links = 0
  while ahead.pop() is some(step) {
    if step is "" | "." { continue }
    if step == ".." {
      _ = reached.pop() else fail @top.error(name, :denied)
      continue
    }

    reached.push(step)
    here = reached.join("/")
    if @top.stat(here)?.kind != :link { continue }

    links += 1
    if links > max_links { fail @top.error(name, :invalid) }
    target = system.decode_file_name(file_details.link_target_in(@top, here))
    steps = if target.starts_with("/") {
      reached.clear()
      target.strip_prefix("{@real_path}/") else fail @top.error(name, :denied)
    } else {
      _ = reached.pop()
      target[..]
    }

    ahead += steps.split('/').map(next => "{next}").reversed()
  }

  reached.join("/")
}

// Reads one of the program's own files. An io.Folder refuses all but an ordinary file, so this
// never waits on a named pipe.
fn CaseFolder.read_if_there(self, name: Str) -> List<u8>? {
  @top.read(name) catch io.Error { reason: :missing | :not_folder, .. } { return none }
}

fn CaseFolder.read_if_ordinary(self, name: Str) -> List<u8>? {
  @read_if_there(name) catch e {
    if is_not_ordinary(e) { none } else { fail e }
  }
}

fn is_not_ordinary(failure: io.Error) -> Bool { failure.reason is :not_file | :is_folder | :link }

fn decode(record: [u8], name: Str) -> Edition {
  edition = json.decode_saved<Edition>(record) catch e {
    fail error.other("{system.unquoted_line(name)} is damaged: {e}")
  }

  if not edition.is_well_formed() {
    fail error.other("{system.unquoted_line(name)} is damaged: no build makes such a bundle")
  }

  edition
}

pub fn CaseFolder.has_draft(self) -> Bool { @top.exists("draft") }

// The last build's conversions, or none if there's no draft. What isn't an ordinary file doesn't
// count, since the build will set it aside.
pub fn CaseFolder.kept(self) -> Kept? {
  saved = @read_if_ordinary("draft/kept-pages.json") else {
    record = try @read_if_ordinary("draft/edition.json")
    return Kept.in_draft(decode(record, "draft/edition.json"))
  }

  json.decode_saved<Kept>(saved) catch e {
    fail error.other("draft/kept-pages.json is damaged: {e}")
  }
}

// Returns none if there's no draft, or if it has no bundle to file.
pub fn CaseFolder.ready_draft(self) -> Draft? {
  record = try @read_if_there("draft/edition.json")
  Draft {
    edition: decode(record, "draft/edition.json"),
    failures: @drafted_failures(),
    record,
    printed: @top.read("draft/bundle.txt"),
    filing_list: @top.read("draft/filing-list.txt"),
  }
}

// Earlier versions wrote no failures.json, and a draft without gaps doesn't need it.
fn CaseFolder.drafted_failures(self) -> Failures {
  saved = @read_if_there("draft/failures.json") else return Failures {}
  json.decode_saved<Failures>(saved) catch e {
    fail error.other("draft/failures.json is damaged: {e}")
  }
}

pub fn CaseFolder.save_ready(
  self,
  edition: Edition,
  failures: Failures,
  filing_list: Str,
  kept: Kept?,
) {
  bundle = typeset.print_bundle(edition.bundle)
  record = json.encode(edition)
  reasons = json.encode(failures)
  unsent = Status.unsent(edition.number).line()
  pages = kept.map(conversions => json.encode(conversions))
  var files: List<(DraftFile, Str)> = [
    (:bundle, bundle),
    (:filing_list, filing_list),
    (:record, record),
    (:failures, reasons),
    (:status, unsent),
  ]
  if pages is some(text) { files.push((:kept, text)) }
  @replace_draft(files)
}

// This takes away any earlier draft's bundle, so that nobody files it by mistake. Its
// conversions are replaced in the same step, so no interruption can lose them.
pub fn CaseFolder.save_explanation(self, explanation: Str, kept: Kept) {
  pages = json.encode(kept)
  @replace_draft([(:explanation, explanation), (:kept, pages)])
}

// The edition is fixed as soon as last-sent.json has it. If the rename is lost, `open` makes it.
pub fn CaseFolder.mark_sent(self, draft: Draft) {
  // So there's never a sent folder that could be moved away unnoticed.
  claim before CaseFolder.fix_draft(_, _) {
    last io.Folder.save(_, _, saved, _, _) returned _ and saved == draft.record
  }

  claim if succeeds { io.Folder.rename_new returned _ }
  claim never uses files except [files.read, io.Folder.save, CaseFolder.fix_draft]

  number = draft.edition.number
  if @top.exists("sent-{number}") {
    fail error.other("edition {number} needs the name sent-{number}, so rename what has it now")
  }

  if not @can_mark_draft() {
    fail error.other("draft/edition-status.txt isn't an ordinary file")
  }

  @top.save("last-sent.json", draft.record)
  @fix_draft(number)
}

// An earlier version's draft has no status yet.
fn CaseFolder.can_mark_draft(self) -> Bool {
  @top.stat("draft/edition-status.txt")?.kind is none | some(:file)
}

// Marks the draft as fixed, and gives it its name. last-sent.json has to have its record already.
fn CaseFolder.fix_draft(self, number: Int) {
  // So there's never a sent folder that could be renamed unnoticed.
  claim before io.Folder.rename_new(_, _, _, _, _) {
    last io.Folder.save(_, _, saved, _, _) returned _ and saved == Status.fixed(number).line().bytes
  }

  claim if succeeds { io.Folder.rename_new returned _ }
  claim never uses files except [io.Folder.save, io.Folder.rename_new]

  @top.save("draft/edition-status.txt", Status.fixed(number).line())
  @top.rename_new("draft", "sent-{number}")
}

// Makes a rename last, if an earlier run was stopped before it could.
pub fn CaseFolder.sync(self) {
  claim if succeeds { io.Folder.sync returned _ }

  @top.sync()
}

fn CaseFolder.replace_draft(self, files: [(DraftFile, Str)]) {
  claim never uses files except [
    files.read,
    CaseFolder.set_aside_other_files,
    file_trees.save_tree_in_with,
    file_trees.TreeWriter.add_file,
  ]

  @set_aside_other_files()
  options = system.TreeOptions {
    max_total_bytes: Size.largest(),
    mode: 0o666,
    replace_target: true,
  }

  file_trees.save_tree_in_with(@top, "draft", options, (edit tree) => {
    for (file, text) in files { tree.add_file(file.file_name, fill: add => add(text)) }
  }) catch e {
    // A move to another disk removes the folder that's open.
    if @has_moved() { fail error.other("the appeal's folder has moved") }
    fail e
  }
}

fn CaseFolder.has_moved(self) -> Bool {
  not (io.stat(@path) is some(named) and @top.stat() is some(opened) and named.is_same_file(opened))
}

// Replacing draft/ deletes all that's in it, so whatever a person put there is moved out first.
// Refusing to build would be worse, since an editor's lock file could then cost the deadline.
fn CaseFolder.set_aside_other_files(self) {
  claim never uses files except [files.read, io.Folder.make_folders, io.Folder.rename_new]

  if @top.stat("draft")?.kind != :folder { return }
  others = @top.list("draft").filter(entry => not is_draft_file(entry))
  if others.is_empty() { return }

  var number = 1
  while @top.exists("set-aside-{number}") { number += 1 }
  aside = "set-aside-{number}"
  @top.make_folders(aside)
  for entry in others {
    @top.rename_new("draft/{entry.name}", "{aside}/{entry.name}")
    Messages.add("bundle: moved draft/{entry.name} to {aside}/, since a build replaces draft/")
  }
}

fn is_draft_file(entry: io.Entry) -> Bool {
  entry.stat.kind is :file and DraftFile.all.any(file => file.file_name == entry.name)
}
