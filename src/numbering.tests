fn exhibit(id: Str, pages: Int) -> Content {
  Content { part: :document(id), title: id, pages: List.filled_by(pages, _ => ["words"]) }
}

fn numbers(bundle: Bundle) -> Text {
  bundle.sections
    .map(section => "{section.content.title}:{section.first}-{section.last()}")
    .join(" ")
}

test "suffixes run from A to Z, and on to AA" {
  printed =
    [0, 1, 2, 26, 27, 28, 52, 53, 702, 703].map(suffix => "{PageNumber { base: 12, suffix }}")
  expect printed.join(" ") == "12 12A 12B 12Z 12AA 12AB 12AZ 12BA 12ZZ 12AAA"
}

test "different numbers print differently" (a: PageNumber, b: PageNumber) {
  expect ("{a}" == "{b}") == (a == b)
}

test "pages are numbered from 1 without a break" {
  var bundle = Bundle.new()
  for (id, pages) in [("a", 2), ("b", 1), ("c", 9)] { bundle.append(exhibit(id, pages)) }
  expect numbers(bundle) == "a:1-2 b:3-3 c:4-12"
  expect bundle.find(:document("c"))?.number_of(2) == PageNumber { base: 5 }
  expect bundle.find(:gap("c")) is none
}

test "inserted pages take the next free suffixes" {
  var bundle = Bundle.new()
  for (id, pages) in [("a", 2), ("b", 1)] { bundle.append(exhibit(id, pages)) }
  bundle.insert(1, exhibit("back", 1))
  bundle.insert(0, exhibit("x", 25))
  bundle.insert(0, exhibit("y", 3))
  bundle.insert(1, exhibit("z", 1))
  expect numbers(bundle) == "a:1-2 x:2A-2Y y:2Z-2AB z:2AC-2AC b:3-3 back:3A-3A"
}
