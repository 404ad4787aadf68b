// Which of a bundle's documents are no longer relied on. Their pages stay, so they're marked.
import ./appeal { Appeal }
import ./numbering { Bundle, Part }

pub type Mark = | withdrawn

// By the document's id. One that still stands has no entry.
pub type Marks = Map<Text, Mark>

pub fn marks(appeal: Appeal) -> Marks {
  var found = Marks()
  for document in appeal.documents {
    if document.withdrawn { found[document.id] = :withdrawn }
  }

  found
}

// A document's mark goes on its own pages, or on its gap sheet if it has none.
pub fn mark_on(part: Part, bundle: Bundle, by_id: Marks) -> Mark? {
  match part {
    :document(id) => by_id.get(id)
    :gap(id) => if by_id.has(id) and not bundle.has(:document(id)) { by_id.get(id) } else { none }
    :index(_) | :argument(_) => none
  }
}
