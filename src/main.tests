// These tests run the real main on a simulated machine.
import file_details
import io
import sim
import server/scenarios {
  CommandResult, check_concurrent, main_host, read_file, remove_file, run_command, start_command,
  wait, write_file,
}
import ./history
import ./reader { Sheet }

const build_command = "build case --deadline 10s"

// A document with a page for each of its words.
fn document(id: Str, words: Str, essential: Bool = false, stand_in: Str = "") -> Text {
  text = words.words().map(word => "\"{word}\"").join(",")
  "\{\"id\":\"{id}\",\"title\":\"{id}\",\"kind\":\"form\",\"essential\":{essential},"
    + "\"text\":[{text}],\"stand_in\":\{{stand_in}}}"
}

fn case_file(paragraph: Str, documents: [Text]) -> Text {
  "\{\"title\":\"Appeal\",\"argument\":[\"{paragraph}\"],\"documents\":[{documents.join(",")}]}"
}

// An appeal in which the GP's letter gets this script.
fn usual_case(gp_script: Str, is_gp_essential: Bool = false) -> Text {
  case_file(`See {gp:2} and {diary:2}.`, [
    document("decision", "one two", essential: true, stand_in: `"seconds":2`),
    document("gp", "dear doctor", is_gp_essential, gp_script),
    document("diary", "monday tuesday", stand_in: `"seconds":1`),
  ])
}

const hangs = `"ending":"hangs"`

fn with_case(source: Str, scene: fn()) {
  scenarios.run(main, autostart: false, files: [("case/case.json", source.bytes)], scene)
}

fn trouble(message: Str) -> CommandResult {
  CommandResult { exit_code: 2, stderr: "bundle: {message}\n" }
}

fn build_and_send() {
  expect run_command(build_command).exit_code == 0
  expect run_command("send case").exit_code == 0
}

fn text_of(path: Str) -> Text { read_file(path) else panic("there's no such file") }

test "a mistake in the command or the case file is reported" with scenarios {
  with_case(case_file(`{gp}`, []), () => {
    expect run_command(build_command)
      == trouble("case.json: paragraph 1 of the argument cites gp, but no document has that id")
    expect run_command("build case --deadline 2020-01-01T00:00:00Z")
      == trouble("the deadline has already passed")
    expect run_command("build case --deadline soon")
      == trouble("--deadline has to be like 90s or 2027-03-01T16:00:00Z")
    expect run_command("build x --deadline 1s") == trouble(`"x/": no such file or folder`)
    expect run_command("{build_command} --converters 0").exit_code == 2
  })
}

// The name of everything in a folder, at any depth.
fn all_names(folder: Str = "case") -> List<Text> {
  entries = main_host().run_function(() => {
    io.walk("./{folder}", _ => true) catch _ { panic("it can be listed") }
  })

  entries.map(entry => entry.name)
}

fn move(from: Path, to: Path) {
  main_host().run_function(() => io.rename_new(from, to) catch _ { panic("it can be moved") })
}

// Lists a two-page document for each of these ids.
fn list_documents(ids: Str) {
  write_file("case/case.json", case_file("None.", ids.words().map(id => document(id, "one two"))))
}

fn link(target: Path, at: Path) {
  main_host().run_function(() => {
    io.remove(at) catch _ { panic("it can be removed") }
    file_details.make_symlink(target, at) catch _ { panic("it can be linked") }
  })
}

// How the name that a run was given comes to mean Birch's folder, and where the two are afterwards.
table Switch | argument: Str | alder_after: Str | birch_after: Str {
  relink     | "current"     | "case"           | "birch"
  rename     | "case"        | "archived"       | "case"
}

fn Switch.make(self) {
  match self {
    :relink => link("birch", "current")
    :rename => {
      move("case", "archived")
      move("birch", "case")
    }
  }
}

// Alder's appeal is in case/, which `current` links to. Birch's has a draft that's ready to send.
fn with_two_clients(scene: fn()) {
  with_case(usual_case(""), () => {
    write_file("birch/case.json", usual_case("").replace("Appeal", "Birch").replace("one", "two"))
    expect run_command("build birch --deadline 10s").exit_code == 0
    link("case", "current")
    scene()
  })
}

test "a build finishes in the folder that it began in, when its name is given to another"
    with scenarios {
  switch = each(Switch.all)
  with_two_clients(() => {
    record = text_of("birch/draft/edition.json")
    building = start_command("build {switch.argument} --deadline 10s")
    wait(1s)
    switch.make()
    expect building.wait_for_exit(10s) == 0
    expect read_file(switch.birch_after + "/draft/edition.json") == record
    expect read_file(switch.alder_after + "/draft/filing-list.txt") == building.stdout()
  })
}

test "a build whose folder is gone says that it has moved" with scenarios {
  with_two_clients(() => {
    record = text_of("birch/draft/edition.json")
    building = start_command(build_command)
    wait(1s)

    // A move to another disk is a copy and then a removal.
    main_host().run_function(() => io.remove_tree("case") catch _ { panic("it can be removed") })
    if each(true, false) { move("birch", "case") }
    expect building.wait_for_exit(10s) == 2
    expect building.stderr().ends_with("bundle: the appeal's folder has moved\n")
    expect (read_file("case/draft/edition.json") else text_of("birch/draft/edition.json")) == record
  })
}

// Between them, these make every kind of change that a run can.
table Errand          | command: Str | options: Str {
  build_and_set_aside | "build"      | " --deadline 1h"
  send                | "send"       | ""
  finish_stopped_send | "send"       | ""
  restore_last_sent   | "send"       | ""
}

fn Errand.run(self, folder: Str) -> CommandResult { run_command("{@command} {folder}{@options}") }

fn Errand.prepare(self, folder: Str, client: Str) {
  write_file(folder + "/case.json", case_file(client, [document("a", client)]))
  expect run_command("build {folder} --deadline 1h").exit_code == 0
  match self {
    :build_and_set_aside => write_file(folder + "/draft/notes.txt", client)
    :send => {}
    :finish_stopped_send =>
      write_file(folder + "/last-sent.json", text_of(folder + "/draft/edition.json"))
    :restore_last_sent => {
      expect run_command("send {folder}").exit_code == 0
      remove_file(folder + "/last-sent.json")
    }
  }
}

fn contents(folder: Str) -> List<(Text, Text?)> {
  all_names(folder).map(name => (copy name, read_file(folder + "/" + name)))
}

test "whenever a run's folder loses its name, the run ends as usual, and the other is untouched"
    with scenarios {
  set_time_limit(120s)
  (errand, switch, operation) = (each(Errand.all), each(Switch.all), each(1..=200))
  with_case("", () => {
    for (folder, client) in [("case", "Alder"), ("undisturbed", "Alder"), ("birch", "Birch")] {
      errand.prepare(folder, client)
    }

    link("case", "current")
    (alder_before, birch_before) = (contents("case"), contents("birch"))
    usual = errand.run("undisturbed")
    (result, switched) = sim.pause_at_file_operation(
      operation,
      1m,
      () => errand.run(switch.argument),
      _ => switch.make(),
    )

    if operation == 200 { expect switched is none }  // So no operation was left out.
    if switched is none { return }
    if operation <= 2 {
      // The run hadn't opened its folder yet, so it began in Birch's.
      expect result.exit_code == 0 and contents(switch.alder_after) == alder_before
    } else {
      expect contents(switch.birch_after) == birch_before
      expect result == usual and contents(switch.alder_after) == contents("undisturbed")
    }
  })
}

test "case.json and a sent folder can be links to elsewhere in the case folder" with scenarios {
  with_case("", () => {
    list_documents("a z")
    build_and_send()
    list_documents("a c z")
    move("case/case.json", "case/second.json")
    write_file("case/old/notes.txt", "Posted on Monday.")
    move("case/sent-1", "case/old/posted")
    link("../second.json", "case/old/latest.json")
    link(each("second.json", "./old/latest.json", "/here/case/second.json"), "case/case.json")
    link("old/posted/", "case/sent-1")
    if each(true, false) { remove_file("case/last-sent.json") }
    expect run_command(build_command).stdout.ends_with("4A-4B  c (form)\n")
    expect run_command("send case").exit_code == 0
  })
}

test "two builds at once act as if one ran after the other" with scenarios {
  with_case(usual_case(`"seconds":5`), () => {
    check_concurrent(build_command, "build case --deadline 4s", busy: ["is busy"])
  })
}

// A paused build's deadline still draws near, so this one has time to spare.
table Concurrent | arguments: Str {
  build          | "build case --deadline 1m"
  send           | "send case"
}

test "building and sending at once act as if one ran after the other" (
  first: Concurrent,
  second: Concurrent,
) with scenarios {
  with_case(usual_case(`"seconds":5`), () => {
    expect run_command("build case --deadline 4s").stdout.contains("GAP: gp")
    check_concurrent(first.arguments, second.arguments, busy: ["is busy"])
  })
}

// One document's part in a story of four builds.
data Story {
  pages: PageCount,
  cited_page: u8,
  essential: Bool,
  listed_from: Round,    // the first build at which it's in the case file
  converts_from: Round,  // the first build at which its converter works
}

type PageCount = Int where 1 <= it <= 30
type Round = Int where 0 <= it <= 3
type Stories = List<Story> where it.size <= 8
type PageHeight = Int where 1 <= it <= 9

fn Story.cited(self) -> Int { Int(@cited_page) % @pages + 1 }

// Page 2 of document 7 says "d7p2", and so does the argument where it cites that page.
fn story_case(stories: [Story], round: Int, height: Int) -> Text {
  var documents = List<Text>(), paragraph = "Facts:"
  for at, story in stories {
    if round < story.listed_from { continue }
    words = List.filled_by(story.pages, page => "d{at}p{page + 1}").join(" ")
    script = if round >= story.converts_from {
      ""
    } else if at % 2 == 0 {
      hangs
    } else {
      `"crashes":3`
    }

    documents.push(document("d{at}", words, story.essential, script))
    paragraph += " d{at}p{story.cited()} is at \{d{at}:{story.cited()}}, and d{at} is at \{d{at}}."
  }

  case_file(paragraph, documents).replace(`"argument"`, "\"lines_per_page\":{height},\"argument\"")
}

fn expect_references(sheets: [Sheet], filing_list: Str, id: Str, story: Story, is_present: Bool) {
  index = reader.latest(sheets, "Index")
  argument = reader.latest(sheets, "Argument")
  cited = "{id}p{story.cited()}"
  own = sheets.filter(sheet => sheet.body.starts_with("{id}p") and sheet.title == "{id} (form)")
  if is_present {
    expect own.map(sheet => sheet.body) == List.filled_by(story.pages, page => "{id}p{page + 1}")
    expect index.contains(" {reader.span(own)} {id} (form) ")
    noun = if story.pages == 1 { "page" } else { "pages" }
    number = own[story.cited() - 1].number
    expect argument.contains(
      " {cited} is at page {number}, and {id} is at {noun} {reader.span(own)}. "
    )
    expect not filing_list.contains(" {id}: ")
  } else {
    gaps = sheets.filter(sheet => sheet.title == "GAP: {id} (form)")
    expect own.is_empty() and gaps.size == 1
    expect index.contains(" {gaps[0].number} GAP: {id} (form) ")
    mark = "[missing: see the gap at page {gaps[0].number}]"
    expect argument.contains(" {cited} is at {mark}, and {id} is at {mark}. ")
    expect filing_list.words().list().join(" ").contains(" {gaps[0].number} {id}: ")
  }
}

fn follow_stories(stories: [Story], height: Int, sends: [Bool; 4]) {
  with_case("", () => {
    var sent = List<Sheet>()
    for round, will_send in sends {
      write_file("case/case.json", story_case(stories, round, height))
      result = run_command(build_command)
      is_ready = not stories.any(
        story => story.essential and story.listed_from <= round < story.converts_from
      )
      expect result.exit_code == if is_ready { 0 } else { 1 }

      printed = read_file("case/draft/bundle.txt")
      expect (printed is not none) == (is_ready and not result.stdout.contains("NOTHING NEW"))
      if will_send {
        expect (run_command("send case").exit_code == 0) == (printed is not none)
      }

      if not is_ready { continue }

      // If there's nothing new, what was sent has to be right still.
      sheets = if printed is some(text) { reader.sheets(text) } else { copy sent }
      reader.expect_numbering(sheets, sent)
      reader.expect_indexes(sheets)
      reader.expect_filing_list(result.stdout, sheets, sent)
      for at, story in stories {
        if round < story.listed_from { continue }
        expect_references(sheets, result.stdout, "d{at}", story, round >= story.converts_from)
      }

      if will_send { sent = sheets }
    }
  })
}

test "whenever documents arrive, a reader finds every cited page, and no sent page changes" (
  stories: Stories,
  height: PageHeight,
  sends: [Bool; 4],
) with scenarios {
  follow_stories(stories, height, sends)
}

// Generated stories seldom do this. The third document's pages also run past the suffix Z.
test "the same holds when one edition only fills a gap, and a later one fills a suffixed gap"
    with scenarios {
  stories = [(3, 0, 0), (2, 0, 1), (30, 2, 3), (9, 2, 2)].map(
    ((pages, listed_from, converts_from)) => {
      Story { pages, cited_page: 28, essential: false, listed_from, converts_from }
    }
  )
  follow_stories(stories, each(1, 4, 9), [true, each(true, false), true, true])
}

// A slow test gets few generated inputs, so these seeds are listed, and all of them always run.
test "however the case file is edited, each verdict and bundle is the model's" with scenarios {
  seed = each(0..500)
  with_case("", () => history.follow(seed))
}

test "the same holds for new seeds, of which `--for` tries more" (seed: u32) with scenarios {
  with_case("", () => history.follow(seed))
}

test "the same holds when documents are also replaced and withdrawn" with scenarios {
  seed = each(0..300)
  with_case("", () => history.follow(seed, retires_documents: true))
}

test "the same holds when the case number changes too, and it moves no line or page"
    with scenarios {
  seed = each(0..150)
  with_case("", () => history.follow(seed, retires_documents: seed % 2 == 0, edits_number: true))
}
