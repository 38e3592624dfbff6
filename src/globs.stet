// Spells paths as EditorConfig patterns, each of which matches just one path in the tree.
//
// An .editorconfig is lines of UTF-8, so it can't hold a Latin-1 name or a line break. Each such
// character becomes a wildcard, narrowed until it matches none of the name's siblings.

// Returns a pattern such as /a/b for each of `paths` and each folder above one. It leaves out a
// name that no pattern can tell from a sibling, and all that's below it.
pub fn for_tree(paths: [Text]) -> Map<Text, Text> {
  var children = Map<Text, Set<Text>>()
  for path in paths {
    var folder = ""
    for name in path.split('/') {
      children.get_or_insert(folder, Set()).add(name)
      folder = inside(folder, name)
    }
  }

  var patterns = Map<Text, Text>()
  patterns[""] = ""
  for folder, names in children {
    prefix: Text = patterns.get(folder) else continue
    for name, pattern in for_siblings(names.keys()) {
      patterns[inside(folder, name)] = "{prefix}/{pattern}"
    }
  }

  patterns
}

fn inside(folder: Str, name: Str) -> Text {
  if folder.is_empty() { name } else { "{folder}/{name}" }
}

// A name's shape has this for each character that can't be written, since no name has one.
const hole = '/'

fn shape_of(name: Str) -> List<Char> {
  name.chars.map(character => if character.is_unsafe_to_print() { hole } else { character })
}

fn for_siblings(names: [Text]) -> Map<Text, Text> {
  var counts = Map<List<Char>, Int>()
  for name in names { counts.increment(shape_of(name)) }
  by_size = counts.keys().sorted().group_by(shape => shape.size)

  var patterns = Map<Text, Text>()
  for name in names {
    shape = shape_of(name)
    if not shape.has(hole) {
      patterns[name] = escaped(shape)
    } else if counts[shape] == 1 {
      patterns[name] = with_wildcards(shape, lookalikes(shape, by_size[shape.size], 0))
    }
  }

  patterns
}

// Returns the shapes that differ from this one only at its holes. Those in `sorted` are as long as
// it is, and are all the same before `at`.
fn lookalikes(shape: [Char], sorted: [List<Char>], at: Size) -> List<List<Char>> {
  if at == shape.size or sorted.is_empty() { return copy sorted }
  if shape[at] != hole {
    from = sorted.partition_point(other => other[at] < shape[at])
    to = sorted.partition_point(other => other[at] <= shape[at])
    return lookalikes(shape, sorted[from..to], at + 1)
  }

  var found = List<List<Char>>(), rest = sorted
  while rest.first() is some(first) {
    count = rest.partition_point(other => other[at] == first[at])
    found.append(lookalikes(shape, rest[..count], at + 1))
    rest = rest[count..]
  }

  found
}

fn with_wildcards(shape: [Char], others: [List<Char>]) -> Text {
  var excluded = List.filled(shape.size, List<Char>())
  for other in others {
    for at, character in other {
      if character != shape[at] {
        excluded[at].push_unique(character)
        break
      }
    }
  }

  var pattern = ""
  for at, character in shape {
    if character != hole {
      pattern.add(escaped([character]))
    } else if excluded[at].is_empty() {
      pattern.add("?")
    } else {
      pattern.add("[!{escaped(excluded[at]).replace("-", "\\-")}]")
    }
  }

  pattern
}

fn escaped(characters: [Char]) -> Text {
  var text = ""
  for character in characters {
    if character is '\\' | '*' | '?' | '[' | ']' | '{' | '}' | '#' | ';' { text.add("\\") }
    text.push_char(character)
  }

  text
}
