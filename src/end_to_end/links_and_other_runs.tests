// A run stays in the folder that it opened, follows the links inside it, and has it to itself.
import file_details
import io
import sim
import server/scenarios {
  CommandResult, check_concurrent, main_host, read_file, remove_file, run_command, start_command,
  wait, write_file,
}
import ./case_files { CaseFile, Script, case_file, converts, document, usual_case }
import ./commands {
  build_and_send, build_command, list_documents, with_case, with_empty_disk, write_case,
}
import ./disk { all_names, move, text_of }

fn link(target: Path, at: Path) {
  main_host().run_function(() => {
    io.remove(at) catch _ { panic("it can be removed") }
    file_details.make_symlink(target, at) catch _ { panic("it can be linked") }
  })
}

fn contents(folder: Str) -> List<(Text, Text?)> {
  all_names(folder).map(name => (copy name, read_file(folder + "/" + name)))
}

// How the name that a run was given comes to mean Birch's folder, and where the two are afterwards.
table Switch | argument: Str | alder_after: Str | birch_after: Str {
  relink     | "current"     | "case"           | "birch"
  rename     | "case"        | "archived"       | "case"
}

fn Switch.make(self) {
  match self {
    :relink => link("birch", "current")
    :rename => {
      move("case", "archived")
      move("birch", "case")
    }
  }
}

// Alder's appeal is in case/, which `current` links to. Birch's has a draft that's ready to send.
fn with_two_clients(scene: fn()) {
  with_case(usual_case(converts), () => {
    birch = CaseFile {
      ..usual_case(converts).with_text("decision", ["two", "two"]),
      title: "Birch",
    }

    write_case(birch, "birch")
    expect run_command("build birch --deadline 10s").exit_code == 0
    link("case", "current")
    scene()
  })
}

test "case.json and a sent folder can be links to elsewhere in the case folder" with scenarios {
  with_empty_disk(() => {
    list_documents("a z")
    build_and_send()
    list_documents("a c z")
    move("case/case.json", "case/second.json")
    write_file("case/old/notes.txt", "Posted on Monday.")
    move("case/sent-1", "case/old/posted")
    link("../second.json", "case/old/latest.json")
    link(each("second.json", "./old/latest.json", "/here/case/second.json"), "case/case.json")
    link("old/posted/", "case/sent-1")
    if each(true, false) { remove_file("case/last-sent.json") }
    expect run_command(build_command).stdout.ends_with("4A-4B  c (form)\n")
    expect run_command("send case").exit_code == 0
  })
}

test "a build finishes in the folder that it began in, when its name is given to another"
    with scenarios {
  switch = each(Switch.all)
  with_two_clients(() => {
    record = text_of("birch/draft/edition.json")
    building = start_command("build {switch.argument} --deadline 10s")
    wait(1s)
    switch.make()
    expect building.wait_for_exit(10s) == 0
    expect read_file(switch.birch_after + "/draft/edition.json") == record
    expect read_file(switch.alder_after + "/draft/filing-list.txt") == building.stdout()
  })
}

test "a build whose folder is gone says that it has moved" with scenarios {
  with_two_clients(() => {
    record = text_of("birch/draft/edition.json")
    building = start_command(build_command)
    wait(1s)

    // A move to another disk is a copy and then a removal.
    main_host().run_function(() => io.remove_tree("case") catch _ { panic("it can be removed") })
    if each(true, false) { move("birch", "case") }
    expect building.wait_for_exit(10s) == 2
    expect building.stderr().ends_with("bundle: the appeal's folder has moved\n")
    expect (read_file("case/draft/edition.json") else text_of("birch/draft/edition.json")) == record
  })
}

// Between them, these make every kind of change that a run can.
table Errand          | command: Str | options: Str {
  build_and_set_aside | "build"      | " --deadline 1h"
  send                | "send"       | ""
  finish_stopped_send | "send"       | ""
  restore_last_sent   | "send"       | ""
}

fn Errand.run(self, folder: Str) -> CommandResult { run_command("{@command} {folder}{@options}") }

fn Errand.prepare(self, folder: Str, client: Str) {
  write_case(case_file(client, [document("a", [client])]), folder)
  expect run_command("build {folder} --deadline 1h").exit_code == 0
  match self {
    :build_and_set_aside => write_file(folder + "/draft/notes.txt", client)
    :send => {}
    :finish_stopped_send =>
      write_file(folder + "/last-sent.json", text_of(folder + "/draft/edition.json"))
    :restore_last_sent => {
      expect run_command("send {folder}").exit_code == 0
      remove_file(folder + "/last-sent.json")
    }
  }
}

test "whenever a run's folder loses its name, the run ends as usual, and the other is untouched"
    with scenarios {
  set_time_limit(120s)
  (errand, switch, operation) = (each(Errand.all), each(Switch.all), each(1..=200))
  with_empty_disk(() => {
    for (folder, client) in [("case", "Alder"), ("undisturbed", "Alder"), ("birch", "Birch")] {
      errand.prepare(folder, client)
    }

    link("case", "current")
    (alder_before, birch_before) = (contents("case"), contents("birch"))
    usual = errand.run("undisturbed")
    (result, switched) = sim.pause_at_file_operation(
      operation,
      1m,
      () => errand.run(switch.argument),
      _ => switch.make(),
    )

    if operation == 200 { expect switched is none }  // So no operation was left out.
    if switched is none { return }
    if operation <= 2 {
      // The run hadn't opened its folder yet, so it began in Birch's.
      expect result.exit_code == 0 and contents(switch.alder_after) == alder_before
    } else {
      expect contents(switch.birch_after) == birch_before
      expect result == usual and contents(switch.alder_after) == contents("undisturbed")
    }
  })
}

test "two builds at once act as if one ran after the other" with scenarios {
  with_case(usual_case(Script { seconds: 5 }), () => {
    check_concurrent(build_command, "build case --deadline 4s", busy: ["is busy"])
  })
}

// A paused build's deadline still draws near, so this one has time to spare.
table Concurrent | arguments: Str {
  build          | "build case --deadline 1m"
  send           | "send case"
}

test "building and sending at once act as if one ran after the other" (
  first: Concurrent,
  second: Concurrent,
) with scenarios {
  with_case(usual_case(Script { seconds: 5 }), () => {
    expect run_command("build case --deadline 4s").stdout.contains("GAP: gp")
    check_concurrent(first.arguments, second.arguments, busy: ["is busy"])
  })
}
