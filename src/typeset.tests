import ./numbering { Content }

test "text wraps at 72 columns, under its label" {
  line = "abcdefgh ".repeat(7) + "12345"
  expect wrap("{line} next\n\nlast", "10. ") == ["10. {line}", "    next", "", "    last"]
  expect wrap("{line}6", "10. ").size == 2
  expect wrap("", "1. ") == ["1."]
}

test "pages hold every line, in order" (lines: List<Text>, height: u8) {
  if lines.is_empty() { return }
  pages = paginate(lines, Int(height) + 1)
  expect pages.flat_map(page => page) == lines
  expect pages.size == lines.size.ceil_div(Int(height) + 1)
}

table Token      | characters: Str {
  word           | "word"
  space          | " "
  no_break_space | "\u{a0}"
  wide_space     | "\u{3000}"
  line_break     | "\n"
}

test "an item's pages hold all its words, and stop at the last one" (
  tokens: List<Token>,
  height: u8,
) {
  item = "First " + tokens.map(token => token.characters).join("")
  lines = document_pages([item], Int(height) % 5 + 1).flat_map(page => page)
  expect unicode.words(lines.join(" ")) == unicode.words(item)
  expect not lines[lines.size - 1].is_blank()
}

// Something that can be typed in a line, the columns that it takes, and how it's printed.
table Key        | typed: Str | width: Int | printed: Str | is_space: Bool {
  letter         | "x"        | 1          | "x"          | false
  accented       | "e\u{301}" | 1          | "e\u{301}"   | false
  wide_letter    | "是"       | 2          | "是"         | false
  space          | " "        | 1          | " "          | true
  no_break_space | "\u{a0}"   | 1          | " "          | true
  wide_space     | "\u{3000}" | 2          | "\u{3000}"   | true
}

type Runs = List<(Key, RunLength)> where it.size <= 8
type RunLength = Int where 1 <= it <= 12

test "a document's line that fits has every word where it stood, and a longer one is wrapped" (
  runs: Runs,
  last_space: Key,
) {
  keys = runs.flat_map(((key, length)) => List.filled(length, key))
  width = keys.sum(key => key.width)

  // The line is indented so that its last word ends in this column, unless it's too long for that.
  indent = " ".repeat(max(each(0, 71, 72, 73) - width - 1, 0))
  spaces_at_end = if last_space.is_space { last_space.typed.repeat(80) } else { "" }
  line = indent + keys.map(key => key.typed).join("") + "X" + spaces_at_end
  expected: List<Text> = if indent.size + width + 1 <= 72 {
    [indent + keys.map(key => key.printed).join("") + "X"]
  } else {
    wrap(line)
  }

  item = [line, "", line].join(each("\n", "\r\n"))
  expect document_pages([item], 2).flat_map(page => page) == expected + [""] + expected
}

test "pages that were set aside and aren't needed say that they're blank" {
  expect paginate(["a"], 5, at_least: 2) == [["a"], ["[This page is blank.]"]]
}

test "each page is headed by its title and its number" {
  var bundle = Bundle.new()
  bundle.append(Content { part: :index(1), title: "Index", pages: [["a", "b"]] })
  bundle.append(Content { part: :document("d"), title: "Long".repeat(30), pages: [["c"], ["d"]] })
  rule = "-".repeat(72)
  expect print_bundle(bundle).split('\u{c}').map(page => "{page}") == [
    "Index{" ".repeat(49)}  (1 of 1)  Page 1\n{rule}\na\nb\n",
    "{"Long".repeat(12)}Lon...  (1 of 2)  Page 2\n{rule}\nc\n",
    "{"Long".repeat(12)}Lon...  (2 of 2)  Page 3\n{rule}\nd\n",
  ]
}

test "a case number goes in the line of hyphens, which stays 72 columns wide" {
  (case_number, rule) = each(
    ("7", "-- Case 7 --------------------------------------------------------------"),
    ("SC123/27/00456", "-- Case SC123/27/00456 -------------------------------------------------"),
    (
      "ua-2027-000123-PIP/Leeds.00030",
      "-- Case ua-2027-000123-PIP/Leeds.00030 ---------------------------------",
    ),
  )

  var bundle = Bundle.new()
  bundle.append(Content { part: :index(1), title: "Index", case_number, pages: [["a"], ["b"]] })
  expect print_bundle(bundle).split('\u{c}').map(page => "{page}") == [
    "Index{" ".repeat(49)}  (1 of 2)  Page 1\n{rule}\na\n",
    "Index{" ".repeat(49)}  (2 of 2)  Page 2\n{rule}\nb\n",
  ]
}
