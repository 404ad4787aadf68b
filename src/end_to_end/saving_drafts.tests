// A build replaces draft/ in one step, and loses nothing that a person saved there.
import server/scenarios { check_all_or_nothing, read_file, run_command, write_file }
import ./case_files { case_file, converts, document, hangs, usual_case }
import ./commands { build_command, trouble, with_case, write_case }
import ./disk { OwnFile, all_names }

fn all_texts() -> List<Text> { all_names().filter_map(name => read_file("case/" + name)) }

test "whatever fails, the draft is the old one or the new one" with scenarios {
  with_case(usual_case(hangs), () => {
    expect run_command(build_command).exit_code == 0
    write_case(usual_case(converts))
    check_all_or_nothing(build_command)
  })
}

test "when the draft can't be replaced, the message says so" with scenarios {
  with_case(case_file("None.", []), () => {
    write_file("case/draft", "My own words.")
    expect run_command(build_command)
      == trouble(`"draft": it's a file, and only a folder can be replaced`)
    expect read_file("case/draft") == "My own words."
  })
}

test "a caseworker's own file in draft/ is set aside, and the build says where" with scenarios {
  with_case(case_file("None.", []), () => {
    write_file("case/draft/submission.odt", "A week's work.")
    result = run_command(build_command)
    expect read_file("case/set-aside-1/submission.odt") == "A week's work."
    expect result.exit_code == 0
    expect result.stderr
      == "bundle: moved draft/submission.odt to set-aside-1/, since a build replaces draft/\n"
    expect run_command(build_command).stderr == ""
  })
}

test "a build that fails still says where it moved a file" with scenarios {
  with_case(case_file("None.", []), () => {
    write_file("case/draft/notes.txt", "My own words.")
    write_file("case/.partial-tree-of-draft", "This is in the way of the new draft.")
    result = run_command(build_command)
    expect result.exit_code == 2 and result.stderr.lines().size == 2
    expect result.stderr.starts_with("bundle: moved draft/notes.txt to set-aside-1/")
  })
}

test "whatever fails, a file that's being set aside isn't lost" with scenarios {
  with_case(usual_case(converts), () => {
    expect run_command(build_command).exit_code == 0
    write_file("case/draft/submission.odt", "A week's work.")
    _ = simulate(() => run_command(build_command))
    expect all_texts().has("A week's work.")
  })
}

table Place | folder: Str {
  top       | "case"
  draft     | "case/draft"
  below     | "case/draft/my letters"
  set_aside | "case/set-aside-1"
}

type Chore = save(Place, OwnFile) | build(is_ready: Bool) | send
type Chores = List<Chore> where it.size <= 12

test "no command loses a file that a person saved in the case folder" (chores: Chores)
    with scenarios {
  with_case(usual_case(converts), () => {
    var saved = List<Text>()
    for chore in chores {
      match chore {
        :save(place, file) => {
          path = place.folder + "/" + file.file_name
          if read_file(path) is not none { continue }
          words = "My own words, number {saved.size}."
          write_file(path, words)
          saved.push(words)
        }
        :build(is_ready) => {
          cited = if is_ready { `{gp:2}` } else { `{gp:3}` }
          write_case(case_file(cited, [document("gp", ["dear", "doctor"])]))
          expect run_command(build_command).exit_code == if is_ready { 0 } else { 1 }
        }
        :send => expect run_command("send case").exit_code != 2
      }

      expect Set.of(all_texts()).has_all(Set.of(saved))
    }
  })
}
