import system
import ./samples { raw }

// Returns the pattern for the first of these paths.
fn first_pattern(raw_paths: [Str]) -> Text? {
  paths = raw_paths.map(path => system.decode_file_name(raw(path)))
  for_tree(paths).get(paths[0])
}

test "special characters are escaped, and folders get patterns too" {
  expect first_pattern([`été [1]/{a,b}*?#;\.txt`]) == `/été \[1\]/\{a,b\}\*\?\#\;\\.txt`
  expect for_tree(["a/b/c"]).get("a/b") == "/a/b"
}

test "what can't be written becomes a wildcard" {
  expect first_pattern(["%C9tudes/a\nb", "other/a-b"]) == "/?tudes/a?b"
}

test "a wildcard excludes the name's siblings" {
  expect first_pattern(["r%E9sum%E9", "resume", "résumé", "r%E9sum-"]) == `/r[!eé]sum[!\-]`
}

test "names that differ only in unwritable bytes have no pattern" {
  expect first_pattern(["caf%E9", "caf%82"]) is none
  expect first_pattern(["caf%E9/a", "caf%82/b"]) is none
}

// Matches as an editor does. A character that's special and isn't escaped is a mistake.
fn matches(pattern: [Char], path: [Char]) -> Bool {
  first = pattern.first() else return path.is_empty()
  character = path.first() else return false
  var size = 1, is_match = character != '/'
  match first {
    '?' => {}
    '\\' => (size, is_match) = (2, character == pattern[1])
    '[' => {
      expect pattern[1] == '!'
      size = 2
      while pattern[size] != ']' {
        expect pattern[size] != '-'
        if pattern[size] == '\\' { size += 1 }
        if pattern[size] == character { is_match = false }
        size += 1
      }

      size += 1
    }
    else => {
      expect first is not ('*' | ']' | '{' | '}' | '#' | ';')
      is_match = character == first
    }
  }

  is_match and matches(pattern[size..], path[1..])
}

table Letter | text: Str {
  plain      | "e"
  accent     | "é"
  latin1     | "%E9"
  dos        | "%82"
  line_break | "\n"
  bracket    | "]"
  hyphen     | "-"
  star       | "*"
  question   | "?"
  backslash  | `\`
}

type Name = List<Letter> where 1 <= it.size <= 2
type Names = List<Name> where 1 <= it.size <= 2

test "a pattern is one printable line, and matches its own path alone" (tree: List<Names>) {
  paths = tree.map(names => {
    system.decode_file_name(
      raw(names.map(name => name.map(letter => letter.text).join("")).join("/"))
    )
  })

  patterns = for_tree(paths)
  for path in paths {
    pattern = patterns.get(path) else {
      expect path.chars.any(character => character.is_unsafe_to_print())
      continue
    }

    expect not pattern.chars.any(character => character.is_unsafe_to_print())
    for other in paths {
      expect matches(pattern.char_list(), "/{other}".char_list()) == (other == path)
    }
  }
}

test "a name lacks a pattern only if its wildcards cover all that a sibling differs in" (
  letters: List<Name>,
) {
  names =
    letters.map(name => system.decode_file_name(raw(name.map(letter => letter.text).join(""))))
  patterns = for_tree(names)
  for name in names {
    own = name.char_list()
    has_twin = names.map(other => other.char_list()).any(other => {
      other != own and other.size == own.size and are_written_alike(own, other)
    })

    expect patterns.has(name) == not has_twin
  }
}

fn are_written_alike(one: [Char], other: [Char]) -> Bool {
  for at, character in one {
    if character != other[at]
        and not (character.is_unsafe_to_print() and other[at].is_unsafe_to_print()) {
      return false
    }
  }

  true
}
