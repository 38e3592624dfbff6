// These scenes try the command line and the exit codes. The others are in scenes/, by subject.
import server/scenarios { CommandResult, main_host, read_file, run_command, start_command }
import ./scenes/helpers { with_department }

test "a file that can't be read is named, and the exit code is 1" with scenarios {
  with_department(() => {
    main_host().edit_disk(disk => disk.denied = ["tree/en/a.txt"])
    result = run_command("tree")
    expect result.exit_code == 1 and result.stdout.contains("Couldn't read 1 name.\n")
    expect result.stderr == "habits: couldn't read en/a.txt: access is denied\n"
  })
}

test "a tree that can't be opened is exit code 2" with scenarios {
  with_department(() => {
    expect run_command("x")
      == CommandResult { exit_code: 2, stderr: "habits: \"x\": no such file or folder\n" }
    expect run_command("tree/logo.gif").exit_code == 2
    expect run_command("--help").stdout.contains("usage")
  })
}

test "a reader that goes away ends the tool with 141" with scenarios {
  with_department(() => {
    process = start_command("tree")
    process.close_output()
    expect process.wait_for_exit(1m) == 141
  })
}

test "a conversion that can't start writes nothing, and has no report" with scenarios {
  (arguments, message) = each(
    ("--convert out --editorconfig tree", "--convert can't be used with --editorconfig"),
    ("--to-utf8 tree", "--to-utf8 needs --convert"),
    ("--convert out missing", "\"missing\": no such file or folder"),
    ("--convert out/below tree", "\"out/below\": no such file or folder"),
    ("--convert tree/fr tree/en", "\"tree/fr\": it already exists"),
  )

  with_department(() => {
    result = run_command(arguments)
    expect result.exit_code == 2 and result.stdout == "" and result.stderr.contains(message)
    expect read_file("tree/fr/new.txt") == "été\n"
    main_host().edit_disk(disk => { expect not disk.is_folder("out") })
  })
}
