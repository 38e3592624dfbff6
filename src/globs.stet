// Spells paths as EditorConfig patterns, each of which matches just one path in the tree.
//
// An .editorconfig is lines of UTF-8, so it can't hold a Latin-1 name or a line break. Each such
// character becomes a wildcard, narrowed until it matches none of the name's siblings.

// Returns a pattern such as /a/b for each of `paths` and each folder above one. It leaves out a
// name that no pattern can tell from a sibling, and all that's below it.
pub fn for_tree(paths: [Text]) -> Map<Text, Text> {
  var children = Map<Text, Set<Text>>()
  for path in paths {
    var folder = ""
    for name in path.split('/') {
      children.get_or_insert(folder, Set()).add(name)
      folder = inside(folder, name)
    }
  }

  var patterns = Map<Text, Text>()
  patterns[""] = ""
  for folder, names in children {
    prefix: Text = patterns.get(folder) else continue
    for name, pattern in for_siblings(names.keys()) {
      patterns[inside(folder, name)] = "{prefix}/{pattern}"
    }
  }

  patterns
}

fn inside(folder: Str, name: Str) -> Text {
  if folder.is_empty() { name } else { "{folder}/{name}" }
}

// A name's length, and the positions of its wildcards.
data Shape { size: Size, holes: List<Size> }

fn for_siblings(names: [Text]) -> Map<Text, Text> {
  var patterns = Map<Text, Text>(), wild = Map<Shape, List<Text>>()
  for name in names {
    characters = name.char_list()
    var holes = List<Size>()
    for at, character in characters {
      if character.is_unsafe_to_print() { holes.push(at) }
    }

    if holes.is_empty() {
      patterns[name] = escaped(characters)
    } else {
      wild.get_or_insert(Shape { size: characters.size, holes }, []).push(name)
    }
  }

  if wild.is_empty() { return patterns }
  by_size = names.map(name => name.char_list()).group_by(name => name.size)
  for shape, members in wild {
    lookalikes = by_size[shape.size].group_by(name => blanked(name, shape))
    for name in members {
      characters = name.char_list()
      pattern = with_wildcards(characters, shape, lookalikes[blanked(characters, shape)])
      patterns[name] = pattern else continue
    }
  }

  patterns
}

fn blanked(name: [Char], shape: Shape) -> List<Char> {
  var characters = copy name
  for at in shape.holes { characters[at] = '/' }
  characters
}

// `lookalikes` are the names that differ from this one only at its holes.
fn with_wildcards(name: [Char], shape: Shape, lookalikes: [List<Char>]) -> Text? {
  var excluded = List.filled(name.size, List<Char>())
  for other in lookalikes {
    if other == name { continue }
    at = try shape.holes.first_where(hole => not other[hole].is_unsafe_to_print())
    excluded[at].push_unique(other[at])
  }

  var pattern = ""
  for at, character in name {
    if not shape.holes.has(at) {
      pattern.add(escaped([character]))
    } else if excluded[at].is_empty() {
      pattern.add("?")
    } else {
      pattern.add("[!{escaped(excluded[at]).replace("-", "\\-")}]")
    }
  }

  pattern
}

fn escaped(characters: [Char]) -> Text {
  var text = ""
  for character in characters {
    if character is '\\' | '*' | '?' | '[' | ']' | '{' | '}' | '#' | ';' { text.add("\\") }
    text.push_char(character)
  }

  text
}
