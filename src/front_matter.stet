// The index and the argument. Both print page numbers, so both are written from a numbered bundle.
import ./appeal { Case, Piece }
import ./numbering { Bundle, Pages, Part }
import ./references
import ./typeset

pub fn index_pages(case: Case, bundle: Bundle, edition: Int) -> Pages {
  entries = List.filled_by(bundle.sections.size, at => {
    ("{references.whole(bundle, at)}", bundle.sections[at].content.title)
  })

  pages_for(:index(edition), case, bundle, title_block(case, "INDEX") + typeset.columns(entries))
}

// Every citation has to have a reference in this bundle.
pub fn argument_pages(case: Case, bundle: Bundle, edition: Int) -> Pages {
  var lines = title_block(case, "ARGUMENT")
  for at, paragraph in case.paragraphs {
    if at > 0 { lines.push("") }
    text = paragraph.map(piece => in_words(piece, bundle)).join("")
    lines.append(typeset.wrap(text, label: "{at + 1}. "))
  }

  pages_for(:argument(edition), case, bundle, lines)
}

fn title_block(case: Case, name: Str) -> List<Text> {
  typeset.wrap(case.appeal.title) + typeset.wrap(name) + [""]
}

fn in_words(piece: Piece, bundle: Bundle) -> Text {
  match piece {
    :words(words) => words
    :citation(citation) => {
      reference = references.refer(bundle, citation) else panic("citations are checked first")
      reference.in_words()
    }
  }
}

// A part never gives back pages that it has in the bundle. So its length can't swing back and
// forth, and settling has to end.
fn pages_for(part: Part, case: Case, bundle: Bundle, lines: [Text]) -> Pages {
  section = bundle.find(part) else panic("the part was laid out before it was written")
  typeset.paginate(lines, case.appeal.lines_per_page, at_least: section.size())
}
