// Reads a printed bundle as a judge would, with none of the program's code.

pub data Sheet { number: Text, title: Text, body: Text, whole: Text }

pub fn sheets(printed: Str) -> List<Sheet> {
  printed.split('\u{c}').map(whole => {
    lines = whole.lines()
    Sheet {
      number: lines[0].words().last() else panic("a page has a heading"),
      title: lines[0].cut_text("  ").0,
      body: lines[2..].join(" ").words().list().join(" "),
      whole,
    }
  })
}

// 12 comes before 12A, 12Z before 12AA, and all of them before 13.
pub fn Sheet.order(self) -> (Int, Int, Text) {
  digits = @number.bytes.count(byte => byte.is_digit())
  (
    @number[..digits].to_int() else panic("it starts with digits"),
    @number.size - digits,
    @number[digits..],
  )
}

// The case number in the line of hyphens under the heading.
pub fn Sheet.case_number(self) -> Text? {
  rule = @whole.lines()[1]
  expect rule.size == 72
  if rule == "-".repeat(72) { return none }

  ["--", "Case", number, hyphens] = rule.split(' ').list() else panic("it's a case number's line")
  expect hyphens.bytes.all(byte => byte == '-')
  number
}

// The numbers of the first and last of some sheets, as a reference would give them.
pub fn span(found: [Sheet]) -> Text {
  if found.size == 1 { found[0].number } else { "{found[0].number}-{found[found.size - 1].number}" }
}

pub fn in_words(found: [Sheet]) -> Text {
  "{if found.size == 1 { "page" } else { "pages" }} {span(found)}"
}

// The text of the last index or argument, without its line and page breaks.
pub fn latest(all: [Sheet], name: Str) -> Text {
  last = all.last_where(sheet => sheet.title.starts_with(name)) else panic("there is one")
  all.filter(sheet => sheet.title == last.title).map(sheet => sheet.body).join(" ") + " "
}

pub fn expect_numbering(sheets: [Sheet], sent: [Sheet]) {
  for at in 1..sheets.size { expect sheets[at - 1].order() < sheets[at].order() }
  expect sent.all(sheet => sheets.has(sheet))
  for at, sheet in sheets {
    if sent.is_empty() {
      expect sheet.number == "{at + 1}"
    } else {
      expect sent.has(sheet) or sheet.order().1 > 0
    }
  }
}

// The sheets that a reader finds at "7" or "7-9B".
pub fn turn_to(all: [Sheet], numbers: Str) -> List<Sheet> {
  (first, last) = numbers.cut('-')
  from = all.find_where(sheet => sheet.number == first) else return []
  to = all.find_where(sheet => sheet.number == (last else first)) else return []
  if from <= to { copy all[from..to + 1] } else { [] }
}

pub fn titled(all: [Sheet], title: Str) -> List<Sheet> { all.filter(sheet => sheet.title == title) }

// A line of an index or a filing list, with any lines that it runs on to.
pub data Row { numbers: Text, text: Text }

fn rows(lines: [Text]) -> List<Row> {
  var found = List<Row>()
  for line in lines {
    if line.get(0) is some(first) and first.is_digit() {
      (numbers, text) = line.cut(' ')
      found.push(Row { numbers, text: (text else "").trim() })
    } else if line.starts_with(" ") {
      found[found.size - 1].text += " {line.trim()}"
    }
  }

  found
}

fn lines_of(text: Str) -> List<Text> { text.lines().map(line => "{line}") }

fn edition_of(title: Str) -> Int {
  (title.cut_text(", edition ").1 else return 1).to_int() else panic("it's a number")
}

// The sheets that a reader should go to in place of those with this title, if there are any.
fn replacement(all: [Sheet], title: Str) -> List<Sheet> {
  if title.strip_prefix("GAP: ") is some(missing) { return titled(all, missing) }

  name = title.cut(',').0
  newest = all
      .filter(sheet => sheet.title.starts_with("{name}, edition "))
      .max_by(sheet => edition_of(sheet.title))
    else return []
  if newest.title == title { [] } else { titled(all, newest.title) }
}

// What should be said of replacements and withdrawals.
pub data ExpectedMarks {
  notes: Map<Text, Text> = Map(),  // in the newest index, by the row's title
  listed: List<Row> = [],          // under "No longer relied on"
}

// Follows each row of each index. The newest lists every sheet, and says which have been replaced.
pub fn expect_indexes(all: [Sheet], marks: ExpectedMarks = ExpectedMarks {}) {
  titles = Set.of(all.map(sheet => sheet.title).filter(title => title.starts_with("Index")))
  expect not titles.is_empty()
  for index in titles {
    is_newest = replacement(all, index).is_empty()
    var listed = List<Sheet>()
    for row in rows(titled(all, index).flat_map(sheet => copy lines_of(sheet.whole)[2..])) {
      (title, note) = row.text.cut_text(". ")
      found = turn_to(all, row.numbers)
      expect not found.is_empty() and found == titled(all, title)
      listed += found
      if not is_newest { continue }

      newer = replacement(all, title)
      if newer.is_empty() {
        expect note == marks.notes.get(title)
      } else {
        expect note == "Replaced by {in_words(newer)}." and turn_to(all, span(newer)) == newer
      }
    }

    if is_newest { expect listed == all }
  }
}

// A clerk who follows the list files just the new sheets, and is told of each gap that's open.
pub fn expect_filing_list(
  list: Str,
  all: [Sheet],
  sent: [Sheet],
  marks: ExpectedMarks = ExpectedMarks {},
) {
  (changes, gap_list) = list.cut_text("\nGaps\n")
  (to_file, marked) = changes.cut_text("\nNo longer relied on\n")
  expect rows(lines_of(marked else "")) == marks.listed

  var filed = List<Sheet>()
  for row in rows(lines_of(to_file.cut_text("\n\n").1 else "")) {
    found = turn_to(all, row.numbers)
    expect not found.is_empty() and found == titled(all, row.text)
    filed += found
  }

  expect filed == all.filter(sheet => not sent.has(sheet))

  // In these tests, the appeal's title takes one line.
  case_number = list.lines()[1].strip_prefix("Case ")
  expect filed.all(sheet => sheet.case_number() == case_number)

  gaps = all.filter(
    sheet => sheet.title.starts_with("GAP: ")
      and replacement(all, sheet.title).is_empty()
      and not marks.notes.has(sheet.title)
  )
  gap_rows = rows(lines_of(gap_list else ""))
  expect gap_rows.map(row => row.numbers) == gaps.map(sheet => sheet.number)

  // In these tests, a document's title begins with its id.
  for at, row in gap_rows {
    expect gaps[at].title.starts_with("GAP: {row.text.cut(':').0} ")
  }

  if not filed.is_empty() {
    expect list.contains("READY: {filed.size} page") and list.contains(", {gaps.size} gap")
  }
}
