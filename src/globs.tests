import system
import ./samples { raw }

// Returns the pattern for the first of these paths.
fn first_pattern(raw_paths: [Str]) -> Text? {
  paths = raw_paths.map(path => system.decode_file_name(raw(path)))
  for_tree(paths).get(paths[0])
}

test "special characters are escaped, and folders get patterns too" {
  expect first_pattern([`été [1]/{a,b}*?#;\.txt`]) == `/été \[1\]/\{a,b\}\*\?\#\;\\.txt`
  expect for_tree(["a/b/c"]).get("a/b") == "/a/b"
}

test "what can't be written becomes a wildcard" {
  expect first_pattern(["%C9tudes/a\nb", "other/a-b"]) == "/?tudes/a?b"
}

test "a wildcard excludes the name's siblings" {
  expect first_pattern(["r%E9sum%E9", "resume", "résumé", "r%E9sum-"]) == `/r[!eé]sum[!\-]`
}

test "names that differ only in unwritable bytes have no pattern" {
  expect first_pattern(["caf%E9", "caf%82"]) is none
  expect first_pattern(["caf%E9/a", "caf%82/b"]) is none
}
