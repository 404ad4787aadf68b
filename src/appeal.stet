// The case file, case.json: an appeal's argument and its documents, checked as they're read.
import json { Json }
import time

// Control characters are refused, since a form feed would add a page that nobody had numbered.
// A line may also end with CR LF.
type Prose = Text
  where is_printable(it) or it.lines().all(line => is_printable(line)),
    "can't have a control character, apart from a line break"

type Title = Text
  where not it.is_blank() and is_printable(it) and not it.has('\n'), "must be one line of text"

pub type CaseNumber = Text
  where 1 <= it.size <= 30
      and it.bytes.all(b => b is 'A'..='Z' | 'a'..='z' | '0'..='9' | '/' | '-' | '.'),
    "must be 1 to 30 characters, each an ASCII letter, a digit, /, - or ."

type Id = Text where is_id(it), "must be lower-case letters, digits, - or _"
type LineCount = Int where it >= 1
pub type PageInDocument = Int where it >= 1

fn is_printable(text: Str) -> Bool {
  text.char_list().all(c => c == '\n' or not c is '\u{0}'..='\u{1f}' | '\u{7f}'..='\u{9f}')
}

fn is_id(text: Str) -> Bool {
  not text.is_empty() and text.bytes.all(b => b is 'a'..='z' | '0'..='9' | '-' | '_')
}

pub data Appeal {
  title: Title,
  case_number: CaseNumber? = none,
  lines_per_page: LineCount = 48,
  argument: Paragraphs,
  documents: List<Document>,
}

pub fn Appeal.withdraws(self, id: Str) -> Bool {
  @documents.any(document => document.withdrawn and document.id == id)
}

// The id that each replacement names, by its own id.
pub fn Appeal.earlier_versions(self) -> Map<Text, Text> {
  Map.of_pairs(@documents.filter_map(document => ("{document.id}", try document.replaces)))
}

type Paragraphs = List<Prose> where it.size >= 1, "can't be empty"

pub data Document {
  id: Id,
  title: Title,
  kind: Kind,
  date: time.Date? = none,
  // This has no default, so that nobody makes a document optional by forgetting it.
  essential: Bool,
  // Each item begins a new page, and runs on for as many as it needs.
  text: Paragraphs,
  stand_in: Script = Script {},
  replaces: Text? = none,
  withdrawn: Bool = false,
}

// What the bundle calls this document.
pub fn Document.label(self) -> Text {
  if @date is some(date) { "{@title} ({@kind.name}, {date})" } else { "{@title} ({@kind.name})" }
}

pub type Kind = letter | statement | form

// How the stand-in converter treats a document.
pub data Script {
  seconds: Delay = 0s,  // how long each attempt takes
  crashes: Size = 0,    // how many attempts crash, before one ends as `ending` says
  ending: Ending = :converts,
}

type Delay = time.Seconds where it >= 0s, "can't be negative"
pub type Ending = converts | rejects | hangs

pub Appeal is Json

pub type Piece = words(Text) | citation(Citation)

// A citation of a whole document, or of some of its own pages, which count from 1.
// Only one that's written with "old" may be of a document that the case file replaces or withdraws.
pub data Citation { id: Text, pages: Range? = none, is_old: Bool = false }
pub data Range { from: PageInDocument, to: PageInDocument } where from <= to

// An appeal whose ids are all different, and whose argument cites only those.
pub type Case { pub readonly appeal: Appeal, pub readonly paragraphs: List<List<Piece>> }
  claim every later, document in @appeal.documents {
    every earlier in 0..later { @appeal.documents[earlier].id != document.id }
  }

  claim keeps_essentials(@appeal.documents)

// So every later version of an essential document is essential too, and none is withdrawn.
spec fn keeps_essentials(documents: [Document]) -> Bool {
  every document in documents {
    if document.essential {
      not document.withdrawn
        and every newer in documents { newer.essential or newer.replaces != document.id }
    }
  }
}

pub spec fn Case.cites(self, id: Str) -> Bool {
  any paragraph in @paragraphs {
    any piece in paragraph { piece is :citation(citation) and citation.id == id }
  }
}

// The numbers of the paragraphs that cite a document.
pub fn Case.paragraphs_citing(self, id: Str) -> List<Int> {
  claim result.is_empty() == not @cites(id)

  var numbers = List<Int>()
  for at, paragraph in @paragraphs {
    if paragraph.any(piece => piece is :citation(cited) and cited.id == id) { numbers.push(at + 1) }
  }

  numbers
}

pub data Invalid { why: Text }

pub fn parse(source: [u8]) -> Case {
  Case.of(json.decode_strict<Appeal>(source) catch e { fail Invalid { why: "{e}" } })
}

pub fn Case.of(take appeal: Appeal) -> Case {
  var ids = Set<Text>()
  for document in appeal.documents {
    if not ids.add(document.id) {
      fail Invalid { why: "two documents have the id {document.id}" }
    }
  }

  check_replaces_and_withdrawn(appeal.documents, ids)
  check_no_circle(appeal)
  old_ids = ids_to_cite_as_old(appeal.documents)

  var paragraphs = List<List<Piece>>()
  for at, paragraph in appeal.argument {
    paragraphs.push(split_paragraph(paragraph, ids, old_ids) catch e {
      fail Invalid { why: "paragraph {at + 1} of the argument {e.why}" }
    })
  }

  Case { appeal, paragraphs }
}

// The position of each document's replacement, by the id that it names.
fn replacements(documents: [Document], ids: Set<Text>) -> Map<Text, Int> {
  claim if succeeds {
    every at, document in documents {
      if document.replaces is some(id) { result.get(id) == at }
    }
  }

  var positions = Map<Text, Int>()
  for at, document in documents {
    id = document.replaces else continue
    if not ids.has(id) {
      fail Invalid { why: "{document.id} replaces {id}, but no document has that id" }
    }

    if positions.get(id) is some(other) {
      fail Invalid { why: "{documents[other].id} and {document.id} both replace {id}" }
    }

    positions[id] = at
  }

  positions
}

// Fails if the case file replaces or withdraws a document that can't be.
fn check_replaces_and_withdrawn(documents: [Document], ids: Set<Text>) {
  claim if succeeds { keeps_essentials(documents) }

  replacement_at = replacements(documents, ids)
  for document in documents {
    id = document.id
    if document.withdrawn and document.essential {
      fail Invalid { why: "{id} is essential, so it can't be withdrawn" }
    }

    replacement = documents[replacement_at.get(id) else continue]
    if document.withdrawn {
      fail Invalid { why: "{id} can't be both withdrawn and replaced by {replacement.id}" }
    }

    if document.essential and not replacement.essential {
      fail Invalid { why: "{id} is essential, so its replacement {replacement.id} has to be too" }
    }
  }
}

// The documents that the case file replaces or withdraws. That's more than a bundle may mark, since
// a replacement can turn out to be a gap, and the argument is checked before anything converts.
fn ids_to_cite_as_old(documents: [Document]) -> Set<Text> {
  var ids = Set<Text>()
  for document in documents {
    if document.withdrawn { _ = ids.add(document.id) }
    if document.replaces is some(id) { _ = ids.add(id) }
  }

  ids
}

// No document has two replacements, so a circle can only be entered from one of its own. Each link
// is dropped once it has been followed.
fn check_no_circle(appeal: Appeal) {
  var links = appeal.earlier_versions()
  for document in appeal.documents {
    var chain: List<Text> = [document.id]
    while links.swap_remove(chain[chain.size - 1]) is some(earlier) {
      chain.push(earlier)
      if earlier == document.id {
        fail Invalid { why: "the replacements go in a circle: {chain.join(" replaces ")}" }
      }
    }
  }
}

fn split_paragraph(paragraph: Str, ids: Set<Text>, old_ids: Set<Text>) -> List<Piece> {
  var pieces = List<Piece>(), rest = paragraph
  loop {
    (words, opened) = rest.cut('{')
    if words.has('}') { fail Invalid { why: "has a } that nothing opened" } }
    if not words.is_empty() { pieces.push(:words(words)) }

    (inside, closed) = (opened else return pieces).cut('}')
    rest = closed else fail Invalid { why: "has a \{ that is never closed" }
    citation = parse_citation(inside) else fail Invalid {
      why: "has \{{inside}}, but a citation looks like \{id}, \{id:2} or \{id:2-4}",
    }

    if not ids.has(citation.id) {
      fail Invalid { why: "cites {citation.id}, but no document has that id" }
    }

    if old_ids.has(citation.id) and not citation.is_old {
      fail Invalid {
        why: "cites {citation.id}, which the case file replaces or withdraws. "
          + "To mention it anyway, write \{old {inside}}",
      }
    }

    pieces.push(:citation(citation))
  }
}

fn parse_citation(text: Str) -> Citation? {
  is_old = text.starts_with("old ")
  (id, pages) = text.trim_prefix("old ").cut(':')
  if not is_id(id) { return none }

  (first, last) = (pages else return Citation { id, is_old }).cut('-')
  from = try PageInDocument.of(try first.parse_digits(10))
  to = try PageInDocument.of(try (last else first).parse_digits(10))
  if from <= to { Citation { id, pages: Range { from, to }, is_old } } else { none }
}
