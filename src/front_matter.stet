// The index and the argument. Both print page numbers, so both are written from a numbered bundle.
import ./appeal { Case, Piece }
import ./marking { Marking, Marks }
import ./numbering { Bundle, Content, Pages, Part }
import ./planning
import ./references
import ./typeset

// One entry for each section, in the order of their pages.
pub fn index_pages(case: Case, bundle: Bundle, edition: Int) -> Pages {
  facts = Facts(case, bundle)
  entries = List.filled_by(bundle.sections.size, at => {
    content = bundle.sections[at].content
    entry = match facts.note_on(content, bundle) {
      some(note) => "{content.title}. {note.in_words(bundle)}."
      none => content.title
    }

    ("{references.whole(bundle, at)}", entry)
  })

  pages_for(
    :index(edition),
    case,
    bundle,
    title_block(case, "INDEX", edition) + typeset.columns(entries),
  )
}

// Sent pages stay in the bundle, so the index says what has become of them. `at` is a section's
// position.
type Note = withdrawn | replaced_by(at: Int) | in_place_of(at: Int) | now_called(label: Text)

fn Note.in_words(self, bundle: Bundle) -> Text {
  match self {
    :withdrawn => "Withdrawn"
    :replaced_by(at) => "Replaced by {typeset.unbroken(references.whole(bundle, at).in_words())}"
    :in_place_of(at) => "In place of {typeset.unbroken(references.whole(bundle, at).in_words())}"
    :now_called(label) => "Now called {label}"
  }
}

// What the notes need to know of each document, by its id, so that no row searches the case file.
data Facts { labels: Map<Text, Text>, marking: Marking, earlier_versions: Map<Text, Text> }

fn Facts.new(case: Case, bundle: Bundle) -> Facts {
  claim every id: Text {
    result.marking.by_id.get(id) == marking.mark_of(id, case.appeal, bundle)
  }

  Facts {
    labels: Map.of(case.appeal.documents, document => (document.id, document.label())),
    marking: Marking(case.appeal, bundle),
    earlier_versions: case.appeal.earlier_versions(),
  }
}

fn Facts.note_on(self, content: Content, bundle: Bundle) -> Note? {
  claim if content.part is :document(id) {
    (result is some(:withdrawn)) == (@marking.by_id.get(id) == :withdrawn)
      and (result is some(:replaced_by(_))) == (@marking.by_id.get(id) == :replaced)
  }

  claim if content.part is :gap(id) {
    (result is some(:withdrawn))
      == (@marking.by_id.get(id) == :withdrawn and not bundle.has(:document(id)))
  }

  mark = @marking.mark_on(content.part, bundle)
  if mark == :withdrawn { return :withdrawn }

  match content.part {
    :index(_) => overtaken(content.part, bundle, part => part is :index(_))
    :argument(_) => overtaken(content.part, bundle, part => part is :argument(_))
    :document(id) if mark == :replaced => :replaced_by(@marking.replaced_by(id))
    :document(id) => {
      earlier = try @earlier_versions.get(id)
      :in_place_of(
        bundle.position_of(:document(earlier)) else panic("only sent pages are replaced")
      )
    }
    :gap(id) => {
      if bundle.position_of(:document(id)) is some(at) { return :replaced_by(at) }
      label = try @labels.get(id)
      if content.title == planning.gap_title(label) { none } else { :now_called(label) }
    }
  }
}

// Points to the last part of its kind, unless this is that one.
fn overtaken(part: Part, bundle: Bundle, is_same_kind: fn(Part) -> Bool) -> Note? {
  at = try bundle.sections.find_last_where(section => is_same_kind(section.content.part))
  if bundle.sections[at].content.part == part { none } else { :replaced_by(at) }
}

// Every citation has to have a reference in this bundle.
pub fn argument_pages(case: Case, bundle: Bundle, edition: Int) -> Pages {
  marks = marking.marks(case.appeal, bundle)
  var lines = title_block(case, "ARGUMENT", edition)
  for at, paragraph in case.paragraphs {
    if at > 0 { lines.push("") }
    text = paragraph.map(piece => in_words(piece, bundle, marks)).join("")
    lines.append(typeset.wrap(text, label: "{at + 1}. "))
  }

  pages_for(:argument(edition), case, bundle, lines)
}

fn title_block(case: Case, name: Str, edition: Int) -> List<Text> {
  heading: Text = if edition == 1 {
    name
  } else {
    "{name}, EDITION {edition}, in place of any earlier one"
  }

  typeset.wrap(case.appeal.title) + [heading, ""]
}

fn in_words(piece: Piece, bundle: Bundle, marks: Marks) -> Text {
  match piece {
    :words(words) => words
    :citation(citation) => {
      reference = references.refer(bundle, citation) else panic("citations are checked first")
      typeset.unbroken(reference.in_words(marks.get(citation.id)))
    }
  }
}

// A part never gives back pages that it has in the bundle. So its length can't swing back and
// forth, and settling has to end.
fn pages_for(part: Part, case: Case, bundle: Bundle, lines: [Text]) -> Pages {
  section = bundle.find(part) else panic("the part was laid out before it was written")
  typeset.paginate(lines, case.appeal.lines_per_page, at_least: section.size())
}
