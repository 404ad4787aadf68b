// Case files for the tests to write. These types are apart from the program's, so that they can
// hold a mistake, and so that a change to the format is noticed. A none is left out of the JSON.
import json { Json }

pub data CaseFile {
  title: Text = "Appeal",
  case_number: Text? = none,
  lines_per_page: Int? = none,
  argument: List<Text>,
  documents: List<Document>,
}

pub CaseFile is Json

pub data Document {
  id: Text,
  title: Text,
  kind: Text,
  date: Text? = none,
  essential: Bool,
  text: List<Text>,
  stand_in: Script,
  replaces: Text? = none,
  withdrawn: Bool? = none,
}

pub data Script { seconds: F64? = none, crashes: Int? = none, ending: Text? = none }

pub const converts = Script {}
pub const slow = Script { seconds: 2 }
pub const hangs = Script { ending: "hangs" }
pub const rejects = Script { ending: "rejects" }

pub fn case_file(paragraph: Str, documents: [Document]) -> CaseFile {
  CaseFile { argument: [paragraph], documents }
}

pub fn CaseFile.with_text(self, id: Str, text: [Text]) -> CaseFile {
  var case = copy self
  edit found = case.documents.first_where(document => document.id == id) else panic("it's listed")
  found.text = text
  case
}

// Each item of `text` begins a page. The title is the id, unless another is given.
pub fn document(
  id: Str,
  text: [Text],
  essential: Bool = false,
  stand_in: Script = converts,
  title: Str? = none,
  kind: Str = "form",
) -> Document {
  Document { id, title: title else id, kind, essential, text, stand_in }
}

// A text for a test that only cares how long it is.
pub fn pages(count: Size) -> List<Text> { List.filled_by(count, at => "Page {at + 1}.") }

pub fn Document.replacing(self, id: Str) -> Document { Document { ..self, replaces: id } }

pub fn Document.as_withdrawn(self) -> Document { Document { ..self, withdrawn: true } }

// An appeal in which the GP's letter gets this script.
pub fn usual_case(gp_script: Script, is_gp_essential: Bool = false) -> CaseFile {
  case_file(`See {gp:2} and {diary:2}.`, [
    document("decision", ["one", "two"], essential: true, stand_in: slow),
    document("gp", ["dear", "doctor"], is_gp_essential, gp_script),
    document("diary", ["monday", "tuesday"], stand_in: Script { seconds: 1 }),
  ])
}
