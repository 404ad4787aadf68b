// Documents that arrive at different times, over four builds, checked as a reader would.
import server/scenarios { read_file, run_command }
import ./case_files { CaseFile, Document, Script, converts, document, hangs }
import ./commands { build_command, with_empty_disk, write_case }
import ./reader { Sheet }

// One document's part in a story of four builds.
data Story {
  pages: PageCount,
  cited_page: u8,
  essential: Bool,
  listed_from: Round,    // the first build at which it's in the case file
  converts_from: Round,  // the first build at which its converter works
}

type PageCount = Int where 1 <= it <= 30
type Round = Int where 0 <= it <= 3
type Stories = List<Story> where it.size <= 8
type PageHeight = Int where 1 <= it <= 9

fn Story.cited(self) -> Int { Int(@cited_page) % @pages + 1 }

// Page 2 of document 7 says "d7p2", and so does the argument where it cites that page.
fn story_case(stories: [Story], round: Int, height: Int) -> CaseFile {
  var documents = List<Document>(), paragraph = "Facts:"
  for at, story in stories {
    if round < story.listed_from { continue }
    text = List.filled_by(story.pages, page => "d{at}p{page + 1}")
    script = if round >= story.converts_from {
      converts
    } else if at % 2 == 0 {
      hangs
    } else {
      Script { crashes: 3 }
    }

    documents.push(document("d{at}", text, story.essential, script))
    paragraph += " d{at}p{story.cited()} is at \{d{at}:{story.cited()}}, and d{at} is at \{d{at}}."
  }

  CaseFile { lines_per_page: height, argument: [paragraph], documents }
}

fn expect_references(sheets: [Sheet], filing_list: Str, id: Str, story: Story, is_present: Bool) {
  index = reader.latest(sheets, "Index")
  argument = reader.latest(sheets, "Argument")
  cited = "{id}p{story.cited()}"
  own = sheets.filter(sheet => sheet.body.starts_with("{id}p") and sheet.title == "{id} (form)")
  if is_present {
    expect own.map(sheet => sheet.body) == List.filled_by(story.pages, page => "{id}p{page + 1}")
    expect index.contains(" {reader.span(own)} {id} (form) ")
    noun = if story.pages == 1 { "page" } else { "pages" }
    number = own[story.cited() - 1].number
    expect argument.contains(
      " {cited} is at page {number}, and {id} is at {noun} {reader.span(own)}. "
    )
    expect not filing_list.contains(" {id}: ")
  } else {
    gaps = sheets.filter(sheet => sheet.title == "GAP: {id} (form)")
    expect own.is_empty() and gaps.size == 1
    expect index.contains(" {gaps[0].number} GAP: {id} (form) ")
    missing = "[missing: see the gap at page {gaps[0].number}]"
    expect argument.contains(" {cited} is at {missing}, and {id} is at {missing}. ")
    expect filing_list.words().list().join(" ").contains(" {gaps[0].number} {id}: ")
  }
}

fn follow_stories(stories: [Story], height: Int, sends: [Bool; 4]) {
  with_empty_disk(() => {
    var sent = List<Sheet>()
    for round, will_send in sends {
      write_case(story_case(stories, round, height))
      result = run_command(build_command)
      is_ready = not stories.any(
        story => story.essential and story.listed_from <= round < story.converts_from
      )
      expect result.exit_code == if is_ready { 0 } else { 1 }

      printed = read_file("case/draft/bundle.txt")
      expect (printed is not none) == (is_ready and not result.stdout.contains("NOTHING NEW"))
      if will_send {
        expect (run_command("send case").exit_code == 0) == (printed is not none)
      }

      if not is_ready { continue }

      // If there's nothing new, what was sent has to be right still.
      sheets = if printed is some(text) { reader.sheets(text) } else { copy sent }
      reader.expect_numbering(sheets, sent)
      reader.expect_indexes(sheets)
      reader.expect_filing_list(result.stdout, sheets, sent)
      for at, story in stories {
        if round < story.listed_from { continue }
        expect_references(sheets, result.stdout, "d{at}", story, round >= story.converts_from)
      }

      if will_send { sent = sheets }
    }
  })
}

test "whenever documents arrive, a reader finds every cited page, and no sent page changes" (
  stories: Stories,
  height: PageHeight,
  sends: [Bool; 4],
) with scenarios {
  follow_stories(stories, height, sends)
}

// Generated stories seldom do this. The third document's pages also run past the suffix Z.
test "cited pages are found when one edition only fills a gap, and a later one a suffixed gap"
    with scenarios {
  stories = [(3, 0, 0), (2, 0, 1), (30, 2, 3), (9, 2, 2)].map(
    ((pages, listed_from, converts_from)) => {
      Story { pages, cited_page: 28, essential: false, listed_from, converts_from }
    }
  )
  follow_stories(stories, each(1, 4, 9), [true, each(true, false), true, true])
}
