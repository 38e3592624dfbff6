// Scenes of a tree that changes while the program runs.
import io
import system
import server/scenarios { CommandResult, main_host, read_file, write_file }
import ./helpers {
  expect_files, in_latin1, memo, run_interrupted, sentence, two_sentences, with_empty_disk,
  write_each,
}

// Converts a tree with the ASCII files a/1 and y and with z/1 and z/2 in Latin-1, and runs `change`
// just before one of the file operations.
fn while_changing(change: concurrent fn() fails io.Error, check: fn(CommandResult)) {
  with_empty_disk(() => {
    write_each("t", ["a/1", "y"], "plain\n")
    write_each("t", ["z/1", "z/2"], in_latin1(sentence))
    check(run_interrupted("--convert out --to-utf8 t", limit: 200, change))
  })
}

fn has_copies_in(folder: Str) -> Bool {
  ["1", "2"].all(name => read_file("out/{folder}/{name}") == sentence)
}

test "a folder that's renamed at any moment is copied or named" with scenarios {
  while_changing(
    () => io.rename("t/z", "t/zz"),
    result => {
      names_it =
        ["read z: ", "read .: ", "no copy of z/"].any(words => result.stderr.contains(words))
      expect result.stdout.starts_with("Examined ")
      expect has_copies_in("z") or has_copies_in("zz") or (result.exit_code == 1 and names_it)
    },
  )
}

test "a file that's removed or renamed at any moment doesn't stop the rest" with scenarios {
  is_removed = each(true, false)
  while_changing(
    () => if is_removed { io.remove("t/y") } else { io.rename("t/y", "t/yy") },
    result => {
      expect result.stdout.starts_with("Examined ") and has_copies_in("z")
      expect (result.exit_code, result.stderr) is (0, "")
        | (1, "habits: couldn't read y: no such file or folder\n")
    },
  )
}

test "a file that's added at any moment leaves the survey complete" with scenarios {
  while_changing(
    () => io.save("t/a/new", "plain\n"),
    result => { expect result.exit_code == 0 and has_copies_in("z") },
  )
}

const busy_files = ["a/1", "m/deep/sub/1", "m/deep/sub/2", "y", "z/1"]

test "whatever moves wherever and whenever, each file is examined or accounted for" with scenarios {
  from = each("a", "a/1", "m/deep", "m/deep/sub", "m/deep/sub/1", "y", "z")
  to = each("0", "zz", "a/new", "m/deep/new", "z/new")
  if to.starts_with("{from}/") { return }
  with_empty_disk(() => {
    // These switch, so that the report names each one that's examined.
    write_each("t", busy_files, "un\ndeux\r\n")
    result = run_interrupted("t", limit: 120, () => {
      io.rename(system.any_path("t/{from}"), system.any_path("t/{to}"))
    })

    expect result.exit_code == Int(not result.stderr.is_empty())
    for path in busy_files {
      is_examined = result.stdout.contains("\n  {path}\n")
      rest = "{path}/".strip_prefix("{from}/") else {
        expect is_examined
        continue
      }

      expect is_examined
        or result.stdout.contains("\n  {"{to}/{rest}".trim_suffix("/")}\n")
        or result.stderr.contains("couldn't read {from}: ")
    }
  })
}

test "a file that's rewritten at any moment gets a true copy or none" with scenarios {
  // The new text is UTF-8, whose bytes Latin-1 would garble and not refuse.
  (old_text, new_text) = ("Le ministère a été créé.\n".repeat(3000), memo.repeat(1000))
  with_empty_disk(() => {
    write_each("t", ["a", "b"], two_sentences)
    write_file("t/long", in_latin1(old_text))
    result = run_interrupted("--convert out t", limit: 90, () => {
      main_host().edit_disk(disk => disk.write_file("t/long", new_text.replace("\n", "\r\n")))
    })

    if read_file("out/long") is some(text) {
      expect result.exit_code == 0 and result.stdout.ends_with("  long: utf-8, lf\n")
      expect text == old_text or text == new_text
    } else {
      expect result.exit_code == 1 and result.stderr.contains(" long: ")
      expect not result.stdout.contains("Converted copies")
      expect_files("out", [])
    }
  })
}
