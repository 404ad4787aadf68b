// Which of a bundle's documents are no longer relied on. Their pages stay, so they're marked. The
// case file only asks for a replacement or a withdrawal, and a mark says that it has taken effect.
import ./appeal { Appeal, Document }
import ./numbering { Bundle, Part }

pub type Mark = replaced | withdrawn

pub spec fn mark_of(id: Str, appeal: Appeal, bundle: Bundle) -> Mark? {
  mark_given(id, appeal.documents, part => bundle.has(part))
}

// A document is only replaced once its replacement's own pages are in the bundle.
pub spec fn mark_given(id: Str, documents: [Document], has: fn(Part) -> Bool) -> Mark? {
  if any document in documents { document.id == id and document.withdrawn } {
    :withdrawn
  } else if any newer in documents { newer.replaces == id and has(:document(newer.id)) } {
    :replaced
  } else {
    none
  }
}

// By the document's id. One that still stands has no entry.
pub type Marks = Map<Text, Mark>

pub fn marks(appeal: Appeal, bundle: Bundle) -> Marks {
  claim every id: Text { result.get(id) == mark_of(id, appeal, bundle) }

  marks_given(appeal, part => bundle.has(part))
}

// The marks of a bundle that needn't have been laid out yet. `has` says which parts are in it.
pub fn marks_given(appeal: Appeal, has: fn(Part) -> Bool) -> Marks {
  claim every id: Text { result.get(id) == mark_given(id, appeal.documents, has) }

  var found = Marks()
  for document in appeal.documents {
    if document.withdrawn { found[document.id] = :withdrawn }
    if document.replaces is some(id) and has(:document(document.id)) {
      _ = found.get_or_insert(id, :replaced)
    }
  }

  found
}

// What the index and the filing list say of a bundle that has been laid out.
pub type Marking {
  pub readonly by_id: Marks,
  newest_at: Map<Text, Int>,  // by the id of each replaced document
}

pub fn Marking.new(appeal: Appeal, bundle: Bundle) -> Marking {
  claim every id: Text { result.by_id.get(id) == mark_of(id, appeal, bundle) }

  by_id = marks(appeal, bundle)
  newest_at = newest_versions(appeal, bundle, by_id)
  Marking { by_id, newest_at }
}

// A document's mark goes on its own pages, or on its gap sheet if it has none.
pub fn Marking.mark_on(self, part: Part, bundle: Bundle) -> Mark? {
  match part {
    :document(id) => @by_id.get(id)
    :gap(id) => if @by_id.has(id) and not bundle.has(:document(id)) { @by_id.get(id) } else { none }
    :index(_) | :argument(_) => none
  }
}

// The position in the bundle of a replaced document's newest version.
pub fn Marking.replaced_by(self, id: Str) -> Int {
  @newest_at.get(id) else panic("a replaced document has a newest version")
}

fn newest_versions(appeal: Appeal, bundle: Bundle, by_id: Marks) -> Map<Text, Int> {
  var links = appeal.earlier_versions(), newest = Map<Text, Int>()
  for at, section in bundle.sections {
    :document(id) = section.content.part else continue
    if by_id.get(id) == :replaced { continue }

    var version = id
    while links.swap_remove(version) is some(earlier) {
      newest[earlier] = at
      version = earlier
    }
  }

  newest
}
