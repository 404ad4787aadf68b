// The deadline, the converters and the attempt limit.
import server/scenarios { CommandResult, read_file, run_command }
import ../appeal { Ending }
import ./case_files { Script, case_file, converts, document, hangs, rejects, slow, usual_case }
import ./commands { build_command, not_sent, report_on, with_case, with_empty_disk, write_case }

test "an exhibit that hangs is a marked gap by the deadline" with scenarios {
  with_case(usual_case(hangs), () => {
    start = Clock.monotonic()
    result = run_command(build_command)
    expect 9s <= Clock.monotonic() - start <= 10s
    expect result == CommandResult {
      stdout: """
        Appeal
        READY: 7 pages, 1 gap. The numbers settled in 2 rounds.

        Filing list for edition 1
        1    Index
        2    Argument
        3-4  decision (form)
        5    GAP: gp (form)
        6-7  diary (form)

        Gaps
        5  gp: its conversion hadn't finished when time ran out. It's cited in
           paragraph 1.

        """,
      stderr: "diary: 2 pages\ndecision: 2 pages\ngp: its conversion hadn't finished when time ran out\n",
    }

    expect read_file("case/draft/filing-list.txt") == result.stdout
    expect read_file("case/draft/bundle.txt") is some(bundle)
      and bundle.contains("1. See [missing: see the gap at page 5] and page 7.\n")
      and bundle.ends_with("Page 7\n{"-".repeat(72)}\ntuesday\n")
  })
}

test "without an essential document there's an explanation, and no bundle" with scenarios {
  with_case(usual_case(hangs), () => {
    expect run_command(build_command).exit_code == 0
    write_case(usual_case(rejects, is_gp_essential: true))
    result = run_command(build_command)
    expect result.exit_code == 1
    expect result.stdout.ends_with("\n- gp is essential, but the converter rejected it.\n")
    expect read_file("case/draft/nothing-to-file.txt") == result.stdout
    expect read_file("case/draft/bundle.txt") is none
    expect read_file("case/draft/filing-list.txt") is none
    expect run_command("send case") == not_sent("no draft is ready")
  })
}

test "the deadline can be a time of day, and the converters can be limited" with scenarios {
  with_case(usual_case(converts), () => {
    (option, gaps) = each(("", " 0 gaps"), (" --converters 1", "GAP: diary"))
    expect run_command("build case --deadline {Clock.now() + 2900ms}{option}").stdout.contains(gaps)
  })
}

test "with an attempt limit, a hung exhibit makes no gaps of those behind it" with scenarios {
  case = case_file(`See {form:2}.`, [
    document("gp", ["dear", "doctor"], stand_in: hangs),
    document("form", ["one", "two"], stand_in: Script { seconds: 0.5, crashes: 2 }),
    document("statement", ["one"]),
  ])
  with_empty_disk(() => {
    start = Clock.monotonic()
    expect report_on(case, options: "--deadline 60s --converters 1 --attempt-limit 1s") == """
      Appeal
      READY: 6 pages, 1 gap. The numbers settled in 2 rounds.

      Filing list for edition 1
      1    Index
      2    Argument
      3    GAP: gp (form)
      4-5  form (form)
      6    statement (form)

      Gaps
      3  gp: its conversion was stopped at the attempt limit.

      """
    expect Clock.monotonic() - start < 4s
    expect run_command("send case").stdout.starts_with("Edition 1 is fixed.")
  })
}

test "an essential document that's stopped at the attempt limit stops the bundle" with scenarios {
  with_empty_disk(() => {
    _ = report_on(case_file(`See {decision:2}.`, [
      document("decision", ["one", "two"], true, slow),
    ]))
    revised = case_file(`See {decision:2}.`, [document("decision", ["one", "revised"], true, slow)])
    expect report_on(revised, exit_code: 1, options: "--deadline 60s --attempt-limit 500ms") == """
      Appeal
      NOT READY: there is no bundle to file.

      - decision is essential, but its conversion was stopped at the attempt
        limit.

      """
  })
}

test "an attempt limit has to be a length of time above zero" with scenarios {
  with_case(usual_case(converts), () => {
    list = run_command(build_command).stdout
    write_case(case_file("None.", []))
    limit = each("0s", "-1s", "30", "soon", "2027-03-01T16:00:00Z")
    result = run_command("{build_command} --attempt-limit {limit}")
    expect result.exit_code == 2 and result.stdout == ""
    expect result.stderr.contains("--attempt-limit")
    expect read_file("case/draft/filing-list.txt") == list
  })
}

// How long each attempt takes, against a limit of 10 s.
table Pace   | seconds: Int {
  quick      | 1
  just_under | 9
  just_over  | 11
}

data Job { pace: Pace, crashes: CrashCount, ending: Ending, essential: Bool }
type CrashCount = Int where 0 <= it <= 3
type Jobs = List<Job> where it.size <= 6

// What's said of the document, and for how many seconds its attempts hold a converter.
fn Job.fate(self) -> (Text, Int) {
  stopped = "its conversion was stopped at the attempt limit"
  seconds = @pace.seconds
  if @crashes > 0 and seconds > 10 { return (stopped, 10) }
  if @crashes == 3 {
    return ("the converter crashed on every attempt", 3 * seconds)
  }

  if @ending is :hangs or seconds > 10 { return (stopped, @crashes * seconds + 10) }
  (
    if @ending is :rejects { "the converter rejected it" } else { "1 page" },
    (@crashes + 1) * seconds,
  )
}

test "with an attempt limit, no document's fate depends on the others, or on a long wait" (
  jobs: Jobs,
) with scenarios {
  converters = each(1, 2, 6)
  documents = List.filled_by(jobs.size, at => {
    job = jobs[at]
    script = Script {
      seconds: F64(job.pace.seconds),
      crashes: job.crashes,
      ending: job.ending.name,
    }

    document("d{at}", ["words"], job.essential, script)
  })

  with_case(case_file("None.", documents), () => {
    start = Clock.monotonic()
    result = run_command("build case --deadline 1h --converters {converters} --attempt-limit 10s")
    time = Clock.monotonic() - start
    is_ready = jobs.all(job => not job.essential or job.fate().0 == "1 page")
    expect result.exit_code == if is_ready { 0 } else { 1 }
    for at, job in jobs { expect result.stderr.contains("d{at}: {job.fate().0}\n") }

    // The rest of the time goes on pauses between attempts, and on saving.
    expect time <= Duration.from_seconds(jobs.sum(job => job.fate().1)) + 400ms * jobs.size + 1s
    expect run_command("send case").exit_code == if is_ready { 0 } else { 1 }
  })
}
