// What counts as a sent folder. `send` leaves edition N in sent-N/, with a status that says it's
// fixed. But people rename and copy folders, and earlier versions wrote no status, so the name and
// the status are separate evidence, which may be missing or may disagree.
import io
import ./status { Status }

// Anything that's directly inside the case folder.
pub data Entry { name: Text, status: StatusFile }

// What was found as its edition-status.txt.
pub type StatusFile = absent | says(Status) | not_ordinary(io.Error)

fn Entry.number_in_name(self) -> Int? { (try @name.strip_prefix("sent-")).parse_digits(10) }

// Any name that's "sent-" and a number counts. But a copy of an unsent draft only does under the
// very name that `send` would have given it, where it may be standing in for a lost folder.
pub fn Entry.edition_by_name(self) -> Int? {
  if @status is :says(:unsent(edition)) and @name != "sent-{edition}" { return none }
  @number_in_name()
}

// A status that says it's fixed counts under any name.
pub fn Entry.edition_by_status(self) -> Int? {
  if @status is :says(:fixed(edition)) { edition } else { none }
}

// It's just as `send` left it: the name is exactly sent-N, and the status, if any, agrees.
pub fn Entry.edition_in_place(self) -> Int? {
  number = try @number_in_name()
  if @status is :says(found) and found != :fixed(number) { return none }
  if @name == "sent-{number}" { number } else { none }
}

// With a name such as "sent-2 posted" and no status, it may be one that an earlier version fixed.
// Only its record can tell.
pub fn Entry.may_be_renamed(self) -> Bool {
  @name.starts_with("sent-") and @number_in_name() is none and @status is not :says(_)
}

// Why there's no telling whether it was fixed. That's never held against draft/, since a build
// sets its status aside, and `send` checks that for itself.
pub fn Entry.doubt(self) -> io.Error? {
  if @status is :not_ordinary(failure) and @name != "draft" { failure } else { none }
}
