// The index and the argument. Both print page numbers, so both are written from a numbered bundle.
import ./appeal { Case, Piece }
import ./marking { Marks }
import ./numbering { Bundle, Content, Pages, Part }
import ./planning
import ./references
import ./typeset

// One entry for each section, in the order of their pages.
pub fn index_pages(case: Case, bundle: Bundle, edition: Int) -> Pages {
  labels: Map<Text, Text> =
    Map.of(case.appeal.documents, document => (document.id, document.label()))
  marks = marking.marks(case.appeal)
  entries = List.filled_by(bundle.sections.size, at => {
    (
      "{references.whole(bundle, at)}",
      index_entry(bundle, bundle.sections[at].content, labels, marks),
    )
  })

  pages_for(
    :index(edition),
    case,
    bundle,
    title_block(case, "INDEX", edition) + typeset.columns(entries),
  )
}

// Sent pages stay in the bundle, so the index says which of them later pages have overtaken, and
// what an open gap's document is now called. `labels` has each document's name of today, by its id.
fn index_entry(bundle: Bundle, content: Content, labels: Map<Text, Text>, marks: Marks) -> Text {
  newest = match content.part {
    :index(_) => bundle.sections.find_last_where(section => section.content.part is :index(_))
    :argument(_) => bundle.sections.find_last_where(section => section.content.part is :argument(_))
    :gap(id) => bundle.position_of(:document(id))
    :document(_) => none
  }

  if marking.mark_on(content.part, bundle, marks) == :withdrawn {
    "{content.title}. Withdrawn."
  } else if newest is some(at) and bundle.sections[at].content.part != content.part {
    "{content.title}. Replaced by {typeset.unbroken(references.whole(bundle, at).in_words())}."
  } else if content.part is :gap(id)
      and labels.get(id) is some(label)
      and content.title != planning.gap_title(label) {
    "{content.title}. Now called {label}."
  } else {
    content.title
  }
}

// Every citation has to have a reference in this bundle.
pub fn argument_pages(case: Case, bundle: Bundle, edition: Int) -> Pages {
  marks = marking.marks(case.appeal)
  var lines = title_block(case, "ARGUMENT", edition)
  for at, paragraph in case.paragraphs {
    if at > 0 { lines.push("") }
    text = paragraph.map(piece => in_words(piece, bundle, marks)).join("")
    lines.append(typeset.wrap(text, label: "{at + 1}. "))
  }

  pages_for(:argument(edition), case, bundle, lines)
}

fn title_block(case: Case, name: Str, edition: Int) -> List<Text> {
  heading: Text = if edition == 1 {
    name
  } else {
    "{name}, EDITION {edition}, in place of any earlier one"
  }

  typeset.wrap(case.appeal.title) + [heading, ""]
}

fn in_words(piece: Piece, bundle: Bundle, marks: Marks) -> Text {
  match piece {
    :words(words) => words
    :citation(citation) => {
      reference = references.refer(bundle, citation) else panic("citations are checked first")
      typeset.unbroken(reference.in_words(marks.get(citation.id)))
    }
  }
}

// A part never gives back pages that it has in the bundle. So its length can't swing back and
// forth, and settling has to end.
fn pages_for(part: Part, case: Case, bundle: Bundle, lines: [Text]) -> Pages {
  section = bundle.find(part) else panic("the part was laid out before it was written")
  typeset.paginate(lines, case.appeal.lines_per_page, at_least: section.size())
}
