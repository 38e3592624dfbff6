// Puts paths and findings into words.
import system
import ./trails { Run }

// Writes control characters and bytes that aren't UTF-8 as \xNN. It doubles backslashes, so that no
// two paths look the same. The top of the tree is ".".
pub fn path(name: Str) -> Text {
  if name.is_empty() { return "." }
  var text = ""
  for character in name.chars {
    if character == '\\' {
      text.add("\\\\")
    } else if not character.is_unsafe_to_print() {
      text.push_char(character)
    } else {
      for byte in system.raw_name_bytes("{character}") { text.add("\\x{Int(byte).hex(2)}") }
    }
  }

  text
}

// The most runs to list for one axis of a file, unless all of them were asked for.
const usual_runs = 6

pub fn runs(list: [Run], lists_all: Bool) -> Text {
  shown = if lists_all { list } else { list.first_items(usual_runs) }
  text = shown.map(item => run(item)).join(", ")
  if shown.size == list.size { return text }
  "{text}, and {(list.size - shown.size).with_noun("more switch", "more switches")} (see --all)"
}

fn run(item: Run) -> Text {
  habit = item.fits.preferred()?.title else "a mixture"
  if item.first_line == item.last_line { return "{habit} in line {item.first_line}" }
  "{habit} in lines {item.first_line}-{item.last_line}"
}

expect path("été/a b") == "été/a b"
expect path(system.decode_file_name([0xe9, '\n', '\t', 0x1b, '\\'])) == `\xe9\x0a\x09\x1b\\`
