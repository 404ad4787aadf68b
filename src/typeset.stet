// Sets plain text into lines and pages, and prints a bundle.
import unicode
import unicode/wrapping
import ./numbering { Bundle, Page, Pages, Section }

pub const line_width = 72

const no_break_space = "\u{a0}"

// Marks text that `wrap` has to keep on one line.
pub fn unbroken(text: Str) -> Text { text.replace(" ", no_break_space) }

// Wraps text behind a label, such as a paragraph's number, and indents the later lines to match.
// A word is never split.
pub fn wrap(text: Str, label: Str = "") -> List<Text> {
  label_width = unicode.display_width(label)
  var lines = without_blank_end(fill(text, line_width - label_width))
  for at, edit line in lines {
    indent: Text = if at == 0 { label } else { " ".repeat(label_width) }
    line = with_plain_spaces(indent + line)
  }

  lines
}

// The lines of one item of a document's text. A line that fits keeps its spaces, since they may be
// all that says which column an answer is in.
fn document_lines(item: Str) -> List<Text> {
  var lines = List<Text>()
  for line in item.split('\n') {
    (kept, _) = unicode.split_suffix_where(line, c => c.is_space())
    if unicode.display_width(kept) <= line_width {
      lines.push(kept)
    } else {
      lines += fill(line.trim_suffix("\r"), line_width)
    }
  }

  without_blank_end(lines).map(line => with_plain_spaces(line))
}

// Puts as many words on each line as fit, with one space between them.
fn fill(text: Str, width: Int) -> List<Text> {
  wrapping.at_spaces(text, F64(width), word => F64(unicode.display_width(word)))
}

// Blank lines at the end could add an empty page. This leaves at least one line.
fn without_blank_end(take lines: List<Text>) -> List<Text> {
  while lines.last() is some(last) and last.is_blank() { _ = lines.pop() }
  if lines.is_empty() { lines.push("") }
  lines
}

fn with_plain_spaces(line: Str) -> Text { line.replace(no_break_space, " ").trim_end() }

// Sets rows of a label and a text, with the texts lined up behind the widest label.
pub fn columns(rows: [(Text, Text)]) -> List<Text> {
  width = rows.map(((label, _)) => label.size).max() else return []
  rows.flat_map(((label, text)) => wrap(text, label: label.pad_end(width + 2)))
}

// Splits lines into pages, and adds blank ones if there would be fewer than `at_least`.
pub fn paginate(lines: [Text], lines_per_page: Int, at_least: Int = 1) -> Pages {
  require lines_per_page >= 1 and at_least >= 1
  claim result.size >= at_least

  var pages = List<Page>()
  for chunk in lines.chunks(lines_per_page) { pages.push(copy chunk) }
  while pages.size < at_least { pages.push(["[This page is blank.]"]) }
  pages
}

// A document's pages. Each item of its text begins a page, and runs on for as many as it needs.
pub fn document_pages(text: [Text], lines_per_page: Int) -> Pages {
  require text.size >= 1 and lines_per_page >= 1

  var pages = List<Page>()
  for item in text { pages.append(paginate(document_lines(item), lines_per_page)) }
  pages
}

// The whole bundle, with a form feed between pages.
pub fn print_bundle(bundle: Bundle) -> Text {
  var printed = ""
  for section in bundle.sections {
    for at, page in section.content.pages {
      if not printed.is_empty() { printed.add("\u{c}") }
      printed.add("{heading(section, at + 1)}\n{heading_rule(section)}\n")
      for line in page { printed.add("{line}\n") }
    }
  }

  printed
}

// This reads nothing but the section, so a page that was sent prints the same in every edition.
fn heading(section: Section, page: Int) -> Text {
  right = "  ({page} of {section.size()})  Page {section.number_of(page)}"
  unicode.fit(section.content.title, line_width - right.size, "...") + right
}

// The line of hyphens under the heading. This too reads nothing but the section.
fn heading_rule(section: Section) -> Text {
  claim result.size == 72
  claim if section.content.case_number is some(shown) { result.starts_with("-- Case {shown} ") }

  number = section.content.case_number else return "-".repeat(line_width)
  "-- Case {number} ".pad_end(line_width, '-')
}
