// What has been sent is still known when its folders are damaged, renamed, moved or copied.
import io
import server/scenarios { main_host, read_file, remove_file, run_command, write_file }
import ./case_files { converts, hangs, usual_case }
import ./commands {
  build_and_send, build_command, expect_trouble, list_documents, trouble, with_case,
  with_empty_disk, write_case,
}
import ./disk { move, text_of }
import ./reader

// Names that a person might choose, and names that mean something to the program.
const folder_names: List<Text> = [
  "posted", ".posted", "Envoyé le 3 mars", "sent-1 posted", "sent-to-counsel", "sent-0", "sent-01",
  "sent-3", "sent-20270301", "set-aside-1",
]

fn copy_draft(name: Str) {
  files = main_host().run_function(() => {
    io.list_names("case/draft") catch _ { panic("it can be listed") }
  })

  for file in files {
    write_file("case/" + name + "/" + file, text_of("case/draft/" + file))
  }
}

test "a sent record that's damaged or missing stops a build, and renumbers nothing" with scenarios {
  with_case(usual_case(converts), () => {
    build_and_send()
    if each(true, false) { remove_file("case/last-sent.json") }
    record = "case/sent-1/edition.json"
    match each(0..7) {
      0 => remove_file(record)
      1 => write_file(record, "\{")
      2 => write_file(record, text_of(record).replace(`"base":5`, `"base":4`))
      3 => write_file(record, text_of(record).replace(`{"argument":1}`, `{"argument":0}`))
      4 => write_file(record, text_of(record).replace(`"document":"gp"`, `"document":"diary"`))
      5 => write_file(record, text_of(record).replace(`"document":"gp"`, `"index":2`))
      else => write_file(record, text_of(record).replace(`"number":1`, `"number":2`))
    }

    result = run_command(build_command)
    expect result.exit_code == 2 and result.stderr.contains("sent-1")
    expect read_file("case/draft/bundle.txt") is none
  })
}

test "a sent page's words can't be changed in its record" with scenarios {
  with_case(usual_case(hangs), () => {
    build_and_send()
    write_case(usual_case(converts))
    expect run_command(build_command).exit_code == 0
    file = each("case/sent-1/edition.json", "case/last-sent.json")
    write_file(file, text_of(file).replace(`[["monday"]`, `[["sunday"]`))
    expect_trouble("sent-1/edition.json and last-sent.json differ")
  })
}

test "a renamed sent folder stops everything until it's put back" with scenarios {
  with_empty_disk(() => {
    list_documents("a z")
    build_and_send()
    move("case/sent-1", "case/sent-1 posted")
    list_documents("a c z")
    expect_trouble("edition 1 has been sent, but sent-1/edition.json is missing, so put it back")
    if each(true, false) {
      remove_file("case/last-sent.json")
      expect_trouble(`"sent-1 posted" has to be named sent-1 again`)
    }

    move("case/sent-1 posted", "case/sent-1")
    expect run_command(build_command).stdout.ends_with("4A-4B  c (form)\n")
  })
}

test "a sent folder is recognised under another name, even without last-sent.json" with scenarios {
  with_empty_disk(() => {
    list_documents("decision letter")
    expect run_command(build_command).stdout.ends_with("5-6  letter (form)\n")
    expect run_command("send case").exit_code == 0
    move("case/sent-1", "case/posted")
    remove_file("case/last-sent.json")
    list_documents("decision new letter")
    expect_trouble(`"posted" has to be named sent-1 again`)

    move("case/posted", "case/sent-1")
    expect run_command(build_command).stdout.ends_with("4A-4B  new (form)\n")
  })
}

type LastSentRecord = kept | deleted | put_back_from_edition_1

test "whatever the last sent folder is renamed to, its pages keep their numbers" with scenarios {
  name = each(folder_names + ["draft", ".partial-tree-of-draft"])
  (last, record) = each(
    (1, LastSentRecord.kept),
    (1, :deleted),
    (2, :kept),
    (2, :deleted),
    (2, :put_back_from_edition_1),
  )
  with_empty_disk(() => {
    for ids in ["a z", "a b z"].first_items(last) {
      list_documents(ids)
      build_and_send()
    }

    sent = reader.sheets(text_of("case/sent-{last}/bundle.txt"))
    move("case/sent-{last}", "case/{name}")
    match record {
      :kept => {}
      :deleted => remove_file("case/last-sent.json")
      :put_back_from_edition_1 =>
        write_file("case/last-sent.json", text_of("case/sent-1/edition.json"))
    }

    // With last-sent.json to go by, a folder named draft is taken for a send that was stopped.
    list_documents("c a b z")
    if not (name == "draft" and record is :kept) {
      for command in [build_command, "send case"] {
        result = run_command(command)
        expect result.exit_code == 2 and result.stdout == ""
        if record is :deleted {
          expect result.stderr.contains(name) and result.stderr.contains(" sent-{last} ")
        }
      }

      move("case/{name}", "case/sent-{last}")
      if record is :put_back_from_edition_1 { remove_file("case/last-sent.json") }
    }

    expect run_command(build_command).exit_code == 0
    reader.expect_numbering(reader.sheets(text_of("case/draft/bundle.txt")), sent)
  })
}

test "the numbers of an edition that was moved away aren't handed out again" with scenarios {
  with_empty_disk(() => {
    for ids in ["a z", "a c z"] {
      list_documents(ids)
      build_and_send()
    }

    move("case/sent-2", "elsewhere")
    list_documents("a d z")
    expect_trouble("edition 2 has been sent, but sent-2/edition.json is missing, so put it back")

    // Only the last edition is needed, since it has all the pages.
    move("elsewhere", "case/sent-2")
    move("case/sent-1", "elsewhere")
    list_documents("a d c z")
    expect run_command(build_command).stdout.ends_with("4C-4D  d (form)\n")

    write_file("case/last-sent.json", text_of("elsewhere/edition.json"))
    move("elsewhere", "case/sent-1")
    expect_trouble("there's a sent-2, but last-sent.json has edition 1")
  })
}

test "an earlier version's folders, which have no status, work as they did" with scenarios {
  with_empty_disk(() => {
    list_documents("a z")
    build_and_send()
    remove_file("case/sent-1/edition-status.txt")
    remove_file("case/last-sent.json")
    move("case/sent-1", "case/sent-1 posted")
    expect_trouble(`"sent-1 posted" has to be named sent-1 again`)

    // Its draft is known under any name once this version has sent it.
    move("case/sent-1 posted", "case/sent-1")
    list_documents("a c z")
    expect run_command(build_command).exit_code == 0
    remove_file("case/draft/edition-status.txt")
    expect run_command("send case").exit_code == 0
    remove_file("case/last-sent.json")
    move("case/sent-2", "case/posted")
    expect_trouble(`"posted" has to be named sent-2 again`)
  })
}

test "whatever a copy of an unsent draft is named, it stops nothing" with scenarios {
  (name, has_record) = (each(folder_names), each(true, false))
  with_empty_disk(() => {
    for at, ids in ["a z", "a b z"] {
      list_documents(ids)
      expect run_command(build_command).exit_code == 0
      copy_draft(name)
      if at > 0 and not has_record { remove_file("case/last-sent.json") }
      expect run_command(build_command).exit_code == 0
      expect run_command("send case").stdout.starts_with("Edition {at + 1} is fixed.")
    }
  })
}

test "a copy of a draft isn't taken for a sent folder that has been renamed" with scenarios {
  with_empty_disk(() => {
    list_documents("a")
    expect run_command(build_command).exit_code == 0
    copy_draft("first try")
    list_documents("a z")
    build_and_send()
    move("case/sent-1", "case/posted")
    move("case/first try", "case/sent-1")
    remove_file("case/last-sent.json")
    expect_trouble(`"posted" has to be named sent-1 again`)
  })
}

test "nothing is fixed while a copy of a draft has the name that it needs" with scenarios {
  with_empty_disk(() => {
    list_documents("a")
    expect run_command(build_command).exit_code == 0
    copy_draft("sent-2")
    build_and_send()
    list_documents("a z")
    expect run_command(build_command).exit_code == 0
    expect run_command("send case")
      == trouble("edition 2 needs the name sent-2, so rename what has it now")
    expect read_file("case/last-sent.json") == read_file("case/sent-1/edition.json")
  })
}

test "a folder with no last-sent.json gets one, and copies beside it do no harm" with scenarios {
  with_case(usual_case(converts), () => {
    build_and_send()
    record = text_of("case/sent-1/edition.json")
    write_file("case/sent-1 copy/edition.json", record)
    write_file("case/sent-2027-03-01.txt", "Posted today.")
    remove_file("case/last-sent.json")
    expect run_command(each(build_command, "send case")).exit_code == 0
    expect read_file("case/last-sent.json") == record
  })
}

test "the next run finishes a send that stopped before its rename" with scenarios {
  with_empty_disk(() => {
    list_documents("a z")
    expect run_command(build_command).exit_code == 0
    printed = text_of("case/draft/bundle.txt")
    write_file("case/last-sent.json", text_of("case/draft/edition.json"))

    list_documents("a c z")
    result = run_command(build_command)
    expect result.stderr.starts_with("bundle: an earlier send fixed edition 1, which is now in")
    expect result.stdout.ends_with("4A-4B  c (form)\n")
    expect read_file("case/sent-1/bundle.txt") == printed

    move("case/sent-1", "case/posted")
    remove_file("case/last-sent.json")
    expect_trouble(`"posted" has to be named sent-1 again`)
  })
}
