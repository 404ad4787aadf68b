// These tests run the real main on a simulated machine.
import server/scenarios {
  CommandResult, check_all_or_nothing, check_concurrent, read_file, run_command, write_file,
}

const build_command = "build case --deadline 10s"

// A document with a page for each of its words.
fn document(id: Str, words: Str, essential: Bool = false, stand_in: Str = "") -> Text {
  text = words.words().map(word => "\"{word}\"").join(",")
  "\{\"id\":\"{id}\",\"title\":\"{id}\",\"kind\":\"form\",\"essential\":{essential},"
    + "\"text\":[{text}],\"stand_in\":\{{stand_in}}}"
}

fn case_file(paragraph: Str, documents: [Text]) -> Text {
  "\{\"title\":\"Appeal\",\"argument\":[\"{paragraph}\"],\"documents\":[{documents.join(",")}]}"
}

// An appeal in which the GP's letter gets this script.
fn usual_case(gp_script: Str, is_gp_essential: Bool = false) -> Text {
  case_file(`See {gp:2} and {diary:2}.`, [
    document("decision", "one two", essential: true, stand_in: `"seconds":2`),
    document("gp", "dear doctor", is_gp_essential, gp_script),
    document("diary", "monday tuesday", stand_in: `"seconds":1`),
  ])
}

const hangs = `"ending":"hangs"`

fn with_case(source: Str, scene: fn()) {
  scenarios.run(main, autostart: false, files: [("case/case.json", source.bytes)], scene)
}

fn trouble(message: Str) -> CommandResult {
  CommandResult { exit_code: 2, stderr: "bundle: {message}\n" }
}

test "an exhibit that hangs is a marked gap by the deadline" with scenarios {
  with_case(usual_case(hangs), () => {
    start = Clock.monotonic()
    result = run_command(build_command)
    expect 9s <= Clock.monotonic() - start <= 10s
    expect result == CommandResult {
      stdout: """
        Appeal
        READY: 7 pages, 1 gap. The numbers settled in 2 rounds.

        Filing list for edition 1
        1    Index
        2    Argument
        3-4  decision (form)
        5    GAP: gp (form)
        6-7  diary (form)

        Gaps
        5  gp: its conversion hadn't finished when time ran out. It's cited in
           paragraph 1.

        """,
      stderr: "diary: 2 pages\ndecision: 2 pages\ngp: its conversion hadn't finished when time ran out\n",
    }

    expect read_file("case/draft/filing-list.txt") == result.stdout
    expect read_file("case/draft/bundle.txt") is some(bundle)
      and bundle.contains("1. See [missing: see the gap at page 5] and page 7.\n")
      and bundle.ends_with("Page 7\n{"-".repeat(72)}\ntuesday\n")
  })
}

test "without an essential document there's an explanation, and no bundle" with scenarios {
  with_case(usual_case(""), () => {
    expect run_command(build_command).exit_code == 0
    write_file("case/case.json", usual_case(`"ending":"rejects"`, is_gp_essential: true))
    result = run_command(build_command)
    expect result.exit_code == 1
    expect result.stdout.ends_with("\n- gp is essential, but the converter rejected it.\n")
    expect read_file("case/draft/not-ready.txt") == result.stdout
    expect read_file("case/draft/bundle.txt") is none
    expect read_file("case/draft/filing-list.txt") is none
  })
}

test "the deadline can be a time of day, and the converters can be limited" with scenarios {
  with_case(usual_case(""), () => {
    expect run_command("build case --deadline {Clock.now() + 2900ms}").stdout.contains(" 0 gaps")
    expect run_command("build case --deadline 2900ms --converters 1").stdout.contains("GAP: diary")
  })
}

test "a mistake in the command or the case file is reported" with scenarios {
  with_case(case_file(`{gp}`, []), () => {
    expect run_command(build_command)
      == trouble("case.json: paragraph 1 of the argument cites gp, but no document has that id")
    expect run_command("build case --deadline 2020-01-01T00:00:00Z")
      == trouble("the deadline has already passed")
    expect run_command("build case --deadline soon")
      == trouble("--deadline has to be like 90s or 2027-03-01T16:00:00Z")
    expect run_command("build x --deadline 1s") == trouble(`"x/": no such file or folder`)
    expect run_command("{build_command} --converters 0").exit_code == 2
  })
}

test "whatever fails, the draft is the old one or the new one" with scenarios {
  with_case(usual_case(hangs), () => {
    expect run_command(build_command).exit_code == 0
    write_file("case/case.json", usual_case(""))
    check_all_or_nothing(build_command)
  })
}

test "two builds at once act as if one ran after the other" with scenarios {
  with_case(usual_case(`"seconds":5`), () => {
    check_concurrent(build_command, "build case --deadline 4s", busy: ["is busy"])
  })
}
