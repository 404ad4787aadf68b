import ./appeal { Range }
import ./numbering { Content, Part }

fn cite(id: Str, pages: Range? = none, mark: Mark? = none) -> Text {
  var bundle = Bundle.new()
  parts: List<(Part, Int)> = [(:index(1), 2), (:gap("gp"), 1), (:document("form"), 8)]
  for (part, size) in parts {
    bundle.append(Content { part, title: "", pages: List.filled_by(size, _ => ["words"]) })
  }

  refer(bundle, Citation { id, pages })?.in_words(mark) else "nowhere"
}

test "a document's own pages become the bundle's" {
  expect cite("form") == "pages 4-11"
  expect cite("form", Range { from: 8, to: 8 }) == "page 11"
  expect cite("form", Range { from: 2, to: 3 }) == "pages 5-6"
}

test "a missing document is cited by its gap sheet, whichever page was meant" {
  expect cite("gp", each(none, Range { from: 4, to: 5 })) == "[missing: see the gap at page 3]"
}

test "a page that isn't there has no reference" {
  expect cite("form", Range { from: 8, to: 9 }) == "nowhere"
  expect cite("other") == "nowhere"
}

test "a withdrawn document is cited by its own pages, or its gap sheet, with a mark" {
  expect cite("form", Range { from: 2, to: 3 }, :withdrawn) == "pages 5-6 [withdrawn]"
  expect cite("gp", each(none, Range { from: 4, to: 5 }), :withdrawn) == "page 3 [withdrawn]"
}
