// These tests run the real main on a simulated machine.
import server/scenarios { CommandResult, read_file, run_command, write_file }
import ./history
import ./reader { Sheet }

const build_command = "build case --deadline 10s"

// A document with a page for each of its words.
fn document(id: Str, words: Str, essential: Bool = false, stand_in: Str = "") -> Text {
  text = words.words().map(word => "\"{word}\"").join(",")
  "\{\"id\":\"{id}\",\"title\":\"{id}\",\"kind\":\"form\",\"essential\":{essential},"
    + "\"text\":[{text}],\"stand_in\":\{{stand_in}}}"
}

fn case_file(paragraph: Str, documents: [Text]) -> Text {
  "\{\"title\":\"Appeal\",\"argument\":[\"{paragraph}\"],\"documents\":[{documents.join(",")}]}"
}

const hangs = `"ending":"hangs"`

fn with_case(source: Str, scene: fn()) {
  scenarios.run(main, autostart: false, files: [("case/case.json", source.bytes)], scene)
}

fn trouble(message: Str) -> CommandResult {
  CommandResult { exit_code: 2, stderr: "bundle: {message}\n" }
}

test "a mistake in the command or the case file is reported" with scenarios {
  with_case(case_file(`{gp}`, []), () => {
    expect run_command(build_command)
      == trouble("case.json: paragraph 1 of the argument cites gp, but no document has that id")
    expect run_command("build case --deadline 2020-01-01T00:00:00Z")
      == trouble("the deadline has already passed")
    expect run_command("build case --deadline soon")
      == trouble("--deadline has to be like 90s or 2027-03-01T16:00:00Z")
    expect run_command("build x --deadline 1s") == trouble(`"x/": no such file or folder`)
    expect run_command("{build_command} --converters 0").exit_code == 2
  })
}

// One document's part in a story of four builds.
data Story {
  pages: PageCount,
  cited_page: u8,
  essential: Bool,
  listed_from: Round,    // the first build at which it's in the case file
  converts_from: Round,  // the first build at which its converter works
}

type PageCount = Int where 1 <= it <= 30
type Round = Int where 0 <= it <= 3
type Stories = List<Story> where it.size <= 8
type PageHeight = Int where 1 <= it <= 9

fn Story.cited(self) -> Int { Int(@cited_page) % @pages + 1 }

// Page 2 of document 7 says "d7p2", and so does the argument where it cites that page.
fn story_case(stories: [Story], round: Int, height: Int) -> Text {
  var documents = List<Text>(), paragraph = "Facts:"
  for at, story in stories {
    if round < story.listed_from { continue }
    words = List.filled_by(story.pages, page => "d{at}p{page + 1}").join(" ")
    script = if round >= story.converts_from {
      ""
    } else if at % 2 == 0 {
      hangs
    } else {
      `"crashes":3`
    }

    documents.push(document("d{at}", words, story.essential, script))
    paragraph += " d{at}p{story.cited()} is at \{d{at}:{story.cited()}}, and d{at} is at \{d{at}}."
  }

  case_file(paragraph, documents).replace(`"argument"`, "\"lines_per_page\":{height},\"argument\"")
}

fn expect_references(sheets: [Sheet], filing_list: Str, id: Str, story: Story, is_present: Bool) {
  index = reader.latest(sheets, "Index")
  argument = reader.latest(sheets, "Argument")
  cited = "{id}p{story.cited()}"
  own = sheets.filter(sheet => sheet.body.starts_with("{id}p") and sheet.title == "{id} (form)")
  if is_present {
    expect own.map(sheet => sheet.body) == List.filled_by(story.pages, page => "{id}p{page + 1}")
    expect index.contains(" {reader.span(own)} {id} (form) ")
    noun = if story.pages == 1 { "page" } else { "pages" }
    number = own[story.cited() - 1].number
    expect argument.contains(
      " {cited} is at page {number}, and {id} is at {noun} {reader.span(own)}. "
    )
    expect not filing_list.contains(" {id}: ")
  } else {
    gaps = sheets.filter(sheet => sheet.title == "GAP: {id} (form)")
    expect own.is_empty() and gaps.size == 1
    expect index.contains(" {gaps[0].number} GAP: {id} (form) ")
    mark = "[missing: see the gap at page {gaps[0].number}]"
    expect argument.contains(" {cited} is at {mark}, and {id} is at {mark}. ")
    expect filing_list.words().list().join(" ").contains(" {gaps[0].number} {id}: ")
  }
}

fn follow_stories(stories: [Story], height: Int, sends: [Bool; 4]) {
  with_case("", () => {
    var sent = List<Sheet>()
    for round, will_send in sends {
      write_file("case/case.json", story_case(stories, round, height))
      result = run_command(build_command)
      is_ready = not stories.any(
        story => story.essential and story.listed_from <= round < story.converts_from
      )
      expect result.exit_code == if is_ready { 0 } else { 1 }

      printed = read_file("case/draft/bundle.txt")
      expect (printed is not none) == (is_ready and not result.stdout.contains("NOTHING NEW"))
      if will_send {
        expect (run_command("send case").exit_code == 0) == (printed is not none)
      }

      if not is_ready { continue }

      // If there's nothing new, what was sent has to be right still.
      sheets = if printed is some(text) { reader.sheets(text) } else { copy sent }
      reader.expect_numbering(sheets, sent)
      reader.expect_indexes(sheets)
      reader.expect_filing_list(result.stdout, sheets, sent)
      for at, story in stories {
        if round < story.listed_from { continue }
        expect_references(sheets, result.stdout, "d{at}", story, round >= story.converts_from)
      }

      if will_send { sent = sheets }
    }
  })
}

test "whenever documents arrive, a reader finds every cited page, and no sent page changes" (
  stories: Stories,
  height: PageHeight,
  sends: [Bool; 4],
) with scenarios {
  follow_stories(stories, height, sends)
}

// Generated stories seldom do this. The third document's pages also run past the suffix Z.
test "the same holds when one edition only fills a gap, and a later one fills a suffixed gap"
    with scenarios {
  stories = [(3, 0, 0), (2, 0, 1), (30, 2, 3), (9, 2, 2)].map(
    ((pages, listed_from, converts_from)) => {
      Story { pages, cited_page: 28, essential: false, listed_from, converts_from }
    }
  )
  follow_stories(stories, each(1, 4, 9), [true, each(true, false), true, true])
}

// A slow test gets few generated inputs, so these seeds are listed, and all of them always run.
test "however the case file is edited, each verdict and bundle is the model's" with scenarios {
  seed = each(0..500)
  with_case("", () => history.follow(seed))
}

test "the same holds for new seeds, of which `--for` tries more" (seed: u32) with scenarios {
  with_case("", () => history.follow(seed))
}

test "the same holds when documents are also replaced and withdrawn" with scenarios {
  seed = each(0..300)
  with_case("", () => history.follow(seed, retires_documents: true))
}

test "the same holds when the case number changes too, and it moves no line or page"
    with scenarios {
  seed = each(0..150)
  with_case("", () => history.follow(seed, retires_documents: seed % 2 == 0, edits_number: true))
}
