// Random histories of an appeal, checked against a model that shares no code with the program.
import random { Rng }
import server/scenarios { read_file, run_command, write_file }
import ./commands { with_empty_disk }
import ./reader { ExpectedMarks, Row, Sheet }

// A document. Each of its lines says where it belongs, as "d3v2i1l4" does: that's line 4 of item 1
// in version 2 of document 3.
data Paper {
  id: Text,
  version: Int = 1,
  item_lengths: List<Int>,
  essential: Bool,
  converts: Bool,
  citation: Citation,
  is_cited_as_old: Bool = false,
  replaces: Text? = none,
  withdrawn: Bool = false,
}

type Citation = uncited | whole | range(from: Int, to: Int)

// This is long enough that some rows of the index run on.
fn Paper.title(self) -> Text { "{@id} on walking to the corner shop" }

fn Paper.items(self) -> List<List<Text>> {
  List.filled_by(@item_lengths.size, item => {
    List.filled_by(@item_lengths[item], line => "{@id}v{@version}i{item + 1}l{line + 1}")
  })
}

// The words on each page.
fn Paper.pages(self, height: Int) -> List<Text> {
  @items().flat_map(lines => lines.chunks(height).map(page => page.join(" ")))
}

fn Paper.json(self) -> Text {
  text = @items().map(lines => "\"{lines.join(`\n`)}\"").join(",")
  ending = if @converts { "converts" } else if @version % 2 == 0 { "hangs" } else { "rejects" }
  "\{\"id\":\"{@id}\",\"title\":\"{@title()}\",\"kind\":\"form\",\"essential\":{@essential},"
    + (@replaces.map(id => "\"replaces\":\"{id}\",") else "")
    + (if @withdrawn { `"withdrawn":true,` } else { "" })
    + "\"text\":[{text}],\"stand_in\":\{\"ending\":\"{ending}\"}}"
}

data CaseFile {
  papers: List<Paper> = [],
  height: Int = 4,
  wording: Int = 1,
  next_id: Int = 1,
  number: Text? = none,
}

// The order is by id, so that moving a document doesn't reword the argument.
fn CaseFile.argument(self) -> Text {
  var words = "Wording {@wording}."
  for paper in @papers.sorted_by(paper => paper.id) {
    cited = "{if paper.is_cited_as_old { "old " } else { "" }}{paper.id}"
    match paper.citation {
      :uncited => {}
      :whole => words += " {paper.id} is at \{{cited}};"
      :range(from, to) if from == to => words += " {paper.id} is at \{{cited}:{from}};"
      :range(from, to) => words += " {paper.id} is at \{{cited}:{from}-{to}};"
    }
  }

  words
}

fn CaseFile.json(self) -> Text {
  "\{\"title\":\"Appeal\",\"lines_per_page\":{@height},\"argument\":[\"{@argument()}\"],"
    + (@number.map(number => "\"case_number\":\"{number}\",") else "")
    + "\"documents\":[{@papers.map(paper => paper.json()).join(",")}]}"
}

// A few documents are long enough to run past the suffix Z.
fn random_lengths(edit rng: Rng) -> List<Int> {
  items = if rng.below(15) == 0 { 28 } else { 1 + rng.below(4) }
  List.filled_by(items, _ => 1 + rng.below(5))
}

// A few citations end one page too late.
fn random_citation(edit rng: Rng, pages: Int) -> Citation {
  from = 1 + rng.below(pages)
  match rng.below(20) {
    0..=6 => :uncited
    7..=9 => :whole
    10 => :range(from, pages + 1)
    else => :range(from, from + rng.below(pages - from + 1))
  }
}

// A third of the time there's no number.
fn random_number(edit rng: Rng) -> Text? {
  if rng.below(3) == 0 { return none }
  "ua-2027-000123-PIP/Leeds.00030"[rng.below(30)..]
}

fn CaseFile.add_paper(edit self, edit rng: Rng) {
  var paper = Paper {
    id: "d{@next_id}",
    item_lengths: random_lengths(edit rng),
    essential: rng.below(8) == 0,
    converts: rng.below(5) < 3,
    citation: :uncited,
  }

  paper.citation = random_citation(edit rng, paper.pages(@height).size)
  @papers.insert(rng.below(@papers.size + 1), paper)
  @next_id += 1
}

type Change =
  | add
  | remove
  | reorder
  | rewrite
  | cite
  | reword
  | resize_pages
  | flip_essential
  | break_converter
  | mend_converter

fn CaseFile.change(edit self, edit rng: Rng) {
  if @papers.is_empty() { return @add_paper(edit rng) }

  at = rng.below(@papers.size)
  match Change.all[rng.below(Change.all.size)] {
    :add => @add_paper(edit rng)
    :remove => _ = @papers.remove(at)
    :reorder => rng.shuffle(edit @papers)
    :rewrite => {
      @papers[at].version += 1
      if rng.below(2) == 0 { @papers[at].item_lengths = random_lengths(edit rng) }
    }
    :cite => @papers[at].citation = random_citation(edit rng, @papers[at].pages(@height).size)
    :reword => @wording += 1
    :resize_pages => @height = 1 + rng.below(9)
    :flip_essential => @papers[at].essential = not @papers[at].essential
    :break_converter => @papers[at].converts = false
    :mend_converter =>
      @papers[@papers.find_where(paper => not paper.converts) else at].converts = true
  }
}

// Replaces or withdraws a document, or tries to take that back. Some of these edits are mistakes.
fn CaseFile.replace_or_withdraw(edit self, edit rng: Rng) {
  if @papers.is_empty() { return }

  at = rng.below(@papers.size)
  target = copy @papers[at]
  @papers[at].is_cited_as_old = rng.below(10) > 0
  match rng.below(8) {
    0..=2 => {
      @add_paper(edit rng)
      for edit paper in @papers {
        if paper.id != "d{@next_id - 1}" { continue }
        paper.replaces = target.id
        if target.essential { paper.essential = rng.below(4) > 0 }
      }
    }
    3 | 4 => @papers[rng.below(@papers.size)].replaces = target.id
    5 | 6 => @papers[at].withdrawn = true
    else => @papers[at] = Paper { ..target, replaces: none, withdrawn: false }
  }
}

fn CaseFile.find(self, id: Str) -> Paper? { @papers.first_where(paper => paper.id == id) }

fn CaseFile.has_mistake_in(self, paper: Paper) -> Bool {
  var earlier = paper.replaces
  for _ in @papers {
    id = earlier else break
    if id == paper.id { return true }
    earlier = (@find(id) else return true).replaces
  }

  is_cited_plainly = paper.citation is not :uncited and not paper.is_cited_as_old
  match @papers.filter(other => other.replaces == paper.id) {
    [] => paper.withdrawn and (paper.essential or is_cited_plainly)
    [newer] => paper.withdrawn or is_cited_plainly or (paper.essential and not newer.essential)
    else => true
  }
}

fn Paper.own_sheets(self, sheets: [Sheet]) -> List<Sheet> {
  reader.titled(sheets, "{@title()} (form)")
}

// Its own sheets, or else its gap sheet, or else none.
fn Paper.sheets_among(self, sheets: [Sheet]) -> List<Sheet> {
  own = @own_sheets(sheets)
  if own.is_empty() { reader.titled(sheets, "GAP: {@title()} (form)") } else { own }
}

// What an edition should hold: the words on each page of each document that isn't missing.
// `held_back` has the withdrawn gaps whose conversions are still kept.
data Model { case: CaseFile, pages: Map<Text, List<Text>>, held_back: Set<Text> }

fn Model.paper(self, id: Str) -> Paper? {
  if @pages.has(id) or @held_back.has(id) { @case.find(id) } else { none }
}

// `previous` is the last build's, whatever its verdict was.
fn Model.new(case: CaseFile, sent: Model?, sent_sheets: [Sheet], previous: Model?) -> Model {
  var held_back = Set<Text>()
  var pages = if sent is some(last) { copy last.pages } else { Map<Text, List<Text>>() }
  for paper in case.papers {
    is_kept = previous is some(last)
      and last.case.height == case.height
      and last.paper(paper.id)?.version == paper.version
      and last.paper(paper.id)?.item_lengths == paper.item_lengths
    if pages.has(paper.id) { continue }

    is_withdrawn = paper.withdrawn or (sent is some(last) and last.mark(paper.id) == "withdrawn")
    if is_withdrawn and not paper.sheets_among(sent_sheets).is_empty() {
      if is_kept { _ = held_back.add(paper.id) }
    } else if paper.converts or is_kept {
      pages[paper.id] = paper.pages(case.height)
    }
  }

  Model { case, pages, held_back }
}

// The newest version of a document that has been replaced.
fn Model.newest(self, id: Str) -> Paper? {
  newer = try @case.papers.first_where(paper => paper.replaces == id and @pages.has(paper.id))
  @newest(newer.id) else newer
}

fn Model.mark(self, id: Str) -> Text? {
  if @case.find(id)?.withdrawn == true { return "withdrawn" }
  if @newest(id) is none { none } else { "replaced" }
}

fn Model.allows_replaces_and_withdrawn(self, sent: Model?, sent_sheets: [Sheet]) -> Bool {
  for paper in @case.papers {
    if paper.withdrawn and paper.sheets_among(sent_sheets).is_empty() { return false }
    if paper.replaces is some(id) and not (sent is some(last) and last.pages.has(id)) {
      return false
    }
  }

  last = sent else return true
  last.case.papers.all(was => {
    now = @case.find(was.id)
    (not was.withdrawn or now?.withdrawn == true)
      and (was.replaces is none or not last.pages.has(was.id) or now?.replaces == was.replaces)
  })
}

fn Model.expected_marks(self, sent: Model?, sheets: [Sheet]) -> ExpectedMarks {
  var expected = ExpectedMarks {}
  for paper in @case.papers.sorted_by(paper => paper.sheets_among(sheets)[0].order()) {
    found = paper.sheets_among(sheets)
    note: Text = if paper.withdrawn {
      "Withdrawn."
    } else if @newest(paper.id) is some(newest) {
      "Replaced by {reader.in_words(newest.own_sheets(sheets))}."
    } else if paper.replaces is some(id) and @pages.has(paper.id) and @paper(id) is some(earlier) {
      "In place of {reader.in_words(earlier.own_sheets(sheets))}."
    } else {
      continue
    }

    expected.notes[found[0].title] = note
    if @mark(paper.id) != sent?.mark(paper.id) {
      text = "{paper.id}: {note[..1].lower_ascii()}{note[1..]}"
      expected.listed.push(Row { numbers: reader.span(found), text })
    }
  }

  expected
}

fn Model.is_ready(self, sent: Model?) -> Bool {
  if sent is some(last)
      and last.pages.any((id, _) => @paper(id)?.version != last.paper(id)?.version) {
    return false
  }

  @case.papers.all(paper => match @pages.get(paper.id) {
    some(pages) => not (paper.citation is :range(_, to) and to > pages.size)
    none => not paper.essential
  })
}

fn Model.adds_to(self, sent: Model, sheets: [Sheet]) -> Bool {
  @case.argument() != sent.case.argument()
    or @pages != sent.pages
    or @case.papers.any(paper => @mark(paper.id) != sent.mark(paper.id))
    or @case.papers.any(paper => not sheets.any(sheet => sheet.title.contains(paper.title())))
}

fn Model.expect_documents_and_citations(self, sheets: [Sheet]) {
  argument = reader.latest(sheets, "Argument")
  expect argument.contains(" Wording {@case.wording}. ")
  for paper in @case.papers {
    own = paper.own_sheets(sheets)
    gap = reader.titled(sheets, "GAP: {paper.title()} (form)")
    expect own.map(sheet => sheet.body) == (@pages.get(paper.id) else [])
    expect if own.is_empty() { gap.size == 1 } else { gap.size <= 1 }

    rest = argument.cut_text(" {paper.id} is at ").1
    expect (rest is none) == (paper.citation is :uncited)
    reference = (rest else continue).cut(';').0
    if own.is_empty() and paper.withdrawn {
      expect reference == "page {gap[0].number} [withdrawn]"
    } else if own.is_empty() {
      expect reference == "[missing: see the gap at page {gap[0].number}]"
    } else {
      cited = if paper.citation is :range(from, to) { own[from - 1..to] } else { own[..] }
      expect reference
        == reader.in_words(cited) + (@mark(paper.id).map(mark => " [{mark}]") else "")
    }
  }

  // Nothing is left of a document that was taken out before it was sent.
  expect sheets.count(sheet => sheet.title.starts_with("d"))
    == @pages.values().sum(pages => pages.size)
}

fn CaseFile.expect_order(self, sheets: [Sheet]) {
  starts =
    @papers.filter_map(paper => sheets.find_where(sheet => sheet.title.contains(paper.title())))
  expect starts.is_sorted()
}

// A late sheet's number is that of the sheet which it goes behind, with a suffix.
fn CaseFile.expect_late_places(self, sheets: [Sheet], sent: [Sheet]) {
  var previous = reader.titled(sheets, "Argument")
  for paper in @papers {
    found = paper.sheets_among(sheets)
    behind = if paper.replaces is some(id) and @find(id) is some(earlier) {
      earlier.own_sheets(sent)
    } else if not paper.sheets_among(sent).is_empty() {
      paper.sheets_among(sent)
    } else {
      copy previous
    }

    expect sent.has(found[0]) or found[0].order().0 == behind[behind.size - 1].order().0
    if paper.replaces is none { previous = found }
  }
}

// Builds the same appeal in plain/, where it never has a case number. The report can only differ by
// the number's line, and each sheet by its line of hyphens.
fn CaseFile.expect_same_without_number(self, report: Str, printed: Text?) {
  write_file("plain/case.json", CaseFile { ..self, number: none }.json())
  plain_report = run_command("build plain --deadline 10s").stdout
  number_line = @number.map(number => "Case {number}\n") else ""
  expect report == "Appeal\n{number_line}{plain_report.trim_prefix("Appeal\n")}"
  expect read_file("plain/draft/bundle.txt") == printed.map(text => without_numbers(text))
}

fn without_numbers(printed: Str) -> Text {
  printed.split('\n')
    .map(line => if line.starts_with("-- Case ") { "-".repeat(72) } else { "{line}" })
    .join("\n")
}

// Edits case/case.json, builds and perhaps sends, ten times over. A history that replaces and
// withdraws documents is twice as long, since more of its edits are refused.
fn follow(seed: Int, replaces_and_withdraws: Bool = false, edits_number: Bool = false) {
  var rng = random.new(seed), last_ready = CaseFile {}
  var sent: Model? = none, previous: Model? = none, sent_sheets = List<Sheet>()
  for _ in 0..if replaces_and_withdraws { 20 } else { 10 } {
    // Edits that stopped the last build are undone, or most histories would get no further.
    var case = copy last_ready
    while case.next_id <= 3 { case.add_paper(edit rng) }
    for _ in 0..=rng.below(3) { case.change(edit rng) }
    if replaces_and_withdraws and sent is not none {
      // Half the time these are the only edits.
      if rng.below(2) == 0 { case = copy last_ready }
      for _ in 0..=rng.below(2) { case.replace_or_withdraw(edit rng) }
    }

    if edits_number and rng.below(2) == 0 { case.number = random_number(edit rng) }

    write_file("case/case.json", case.json())
    drafted = read_file("case/draft/bundle.txt")
    result = run_command("build case --deadline 10s")
    printed = read_file("case/draft/bundle.txt")
    if case.papers.any(paper => case.has_mistake_in(paper)) {
      expect result.exit_code == 2 and printed == drafted
      continue
    }

    model = Model(case, sent, sent_sheets, previous)
    is_ready = model.is_ready(sent) and model.allows_replaces_and_withdrawn(sent, sent_sheets)
    has_draft = is_ready and not (sent is some(last) and not model.adds_to(last, sent_sheets))
    previous = model

    expect result.exit_code == if is_ready { 0 } else { 1 }
    expect (printed is not none) == has_draft
    if edits_number { case.expect_same_without_number(result.stdout, printed) }

    // If there's nothing new, what was sent has to be right still.
    sheets = if printed is some(text) { reader.sheets(text) } else { copy sent_sheets }
    if is_ready {
      reader.expect_numbering(sheets, sent_sheets)
      marks = model.expected_marks(sent, sheets)
      reader.expect_indexes(sheets, marks)
      reader.expect_filing_list(result.stdout, sheets, sent_sheets, marks)
      model.expect_documents_and_citations(sheets)
      if sent is none {
        case.expect_order(sheets)
      } else {
        case.expect_late_places(sheets, sent_sheets)
      }

      last_ready = case
    }

    if rng.below(2) == 0 {
      expect run_command("send case").exit_code == if has_draft { 0 } else { 1 }
      if has_draft and edits_number { expect run_command("send plain").exit_code == 0 }
      if has_draft { (sent, sent_sheets) = (model, sheets) }
    }
  }
}

// A slow test gets few generated inputs, so these seeds are listed, and all of them always run.
test "however the case file is edited, each verdict and bundle is the model's" with scenarios {
  seed = each(0..500)
  with_empty_disk(() => follow(seed))
}

test "new histories agree with the model, and `--for` tries more of them" (seed: u32)
    with scenarios {
  with_empty_disk(() => follow(seed))
}

test "histories that replace and withdraw documents agree with the model" with scenarios {
  seed = each(0..300)
  with_empty_disk(() => follow(seed, replaces_and_withdraws: true))
}

test "histories that edit the case number agree with the model, and it moves no line or page"
    with scenarios {
  seed = each(0..150)
  with_empty_disk(() => follow(seed, replaces_and_withdraws: seed % 2 == 0, edits_number: true))
}
