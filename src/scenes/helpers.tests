// Helpers for the scenes, which are the tests that run the real main on a simulated machine.
import io
import sim
import server/scenarios { CommandResult, main_host, read_file_bytes, run_command, write_file }
import ../main
import ../samples { pasted, raw }

pub const sentence = "Le ministère a été créé à Montréal.\n"
pub const two_sentences = "{sentence}Première révision, déjà approuvée.\n"

pub const memo = """
  Le rapport a été publié.
  Il a été approuvé par le comité.
  Copie à la direction.
  Bureau de Québec

  """

// The .editorconfig of a tree in UTF-8 and LF, up to its exceptions.
pub const utf8_settings = "root = true\n\n[*]\ncharset = utf-8\nend_of_line = lf\n"

pub fn in_latin1(text: Str) -> List<u8> { pasted([(text, :latin1)]) }

// Returns the names 1.txt, 2.txt and so on.
pub fn numbered(count: Int) -> List<Text> { List.filled_by(count, at => "{at + 1}.txt") }

pub fn write_each(folder: Str, names: [Str], contents: [u8]) {
  for name in names { write_file("{folder}/{name}", contents) }
}

// Expects a folder to have just these files.
pub fn expect_files(folder: Str, expected: [(Str, [u8])]) {
  main_host().edit_disk(disk => {
    expect disk.is_folder(folder)
    expect disk.files.count((path, _) => path.starts_with("{folder}/")) == expected.size
  })

  for (path, bytes) in expected { expect read_file_bytes("{folder}/{path}") == copy bytes }
}

pub fn with_empty_disk(scene: fn()) { scenarios.run(main.main, autostart: false, scene) }

// Runs a scene in which the files a, b and c make the tree t Latin-1.
pub fn among_latin1(scene: fn()) {
  with_empty_disk(() => {
    write_each("t", ["a", "b", "c"], in_latin1(sentence))
    scene()
  })
}

// Runs a scene on a tree with two regions, two exceptions and a binary file.
pub fn with_department(scene: fn()) {
  with_empty_disk(() => {
    write_each("tree/en", ["a.txt", "b.txt", "c.txt", "d.txt", "e.txt"], "café\n\tmenu\n")
    write_each("tree/fr", ["a.txt", "b.txt", "c.txt", "d.txt"], in_latin1("été\r\n"))
    write_file("tree/fr/plain.txt", "plain\r\n")
    write_file("tree/fr/new.txt", "été\n")
    write_file("tree/fr/pasted.txt", raw("%E9t%E9\r\nx\r\ny\nété\nété\n"))
    write_file("tree/logo.gif", raw("GIF89a%00"))
    scene()
  })
}

// Runs a scene on the tree t, which has a region inside a region inside the top.
pub fn with_nested_regions(scene: fn()) {
  with_empty_disk(() => {
    write_each("t", numbered(4), "café\n\tmenu\n")
    write_each("t/win", numbered(5), "café\r\n    menu\r\n")
    write_each("t/win/unix", numbered(3), "café\n    menu\n")
    scene()
  })
}

// Runs a command, with `change` just before one of its file operations. The test is repeated for
// each of those, and expects there to be fewer than `limit`, so that none is left out.
pub fn run_interrupted(
  command: Str,
  limit: Int,
  change: concurrent fn() fails io.Error,
) -> CommandResult {
  operation = each(1..=limit)
  (result, changed) =
    sim.pause_at_file_operation(operation, 1m, () => run_command(command), _ => change())
  if operation == limit { expect changed is none }
  result
}
