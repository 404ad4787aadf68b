// The command line. The other tests of the whole program are in end_to_end/, by subject.
import server/scenarios { run_command }
import ./end_to_end/case_files { case_file }
import ./end_to_end/commands { build_command, trouble, with_case }

test "a mistake in the command or the case file is reported" with scenarios {
  with_case(case_file(`{gp}`, []), () => {
    expect run_command(build_command)
      == trouble("case.json: paragraph 1 of the argument cites gp, but no document has that id")
    expect run_command("build case --deadline 2020-01-01T00:00:00Z")
      == trouble("the deadline has already passed")
    expect run_command("build case --deadline soon")
      == trouble("--deadline has to be like 90s or 2027-03-01T16:00:00Z")
    expect run_command("build x --deadline 1s") == trouble(`"x/": no such file or folder`)
    expect run_command("{build_command} --converters 0").exit_code == 2
  })
}
