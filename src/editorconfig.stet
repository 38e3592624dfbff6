// Writes the survey as an .editorconfig for the top of the tree.
import ./census { Census, has_distinct_names }
import ./exceptions { Exception }
import ./file_types { FileType }
import ./globs
import ./habits { Habit }
import ./regions { Regions }
import ./sections { Scope, Section, Setting }
import ./wording

// `left_out` has the paths whose sections are only comments, as no pattern can single them out.
pub data Document { text: Text = "", left_out: List<Text> = [] }

const opening = "root = true\n"
const exceptions_title = "\n# Exceptions\n"

// Each section's heading and then its settings, all in order.
spec fn spelling(listed: [Section], patterns: Map<Text, Text>, lists_all: Bool) -> [u8] {
  listed.flat_map(section => {
    "\n[".bytes
      + heading(section.scope, patterns)
      + "]\n".bytes
      + section.settings.flat_map(setting => lines_for(setting, lists_all).bytes)
  })
}

spec fn heading(scope: Scope, patterns: Map<Text, Text>) -> [u8] {
  match scope {
    :everything => "*".bytes
    :folder(path) => (patterns.get(path) else "").bytes + "/**".bytes
    :file_type(FileType { folder, extension }) =>
      (patterns.get(folder) else "").bytes + "/*.".bytes + extension.bytes
    :file(path) => (patterns.get(path) else "").bytes
  }
}

spec fn has_pattern(scope: Scope, patterns: Map<Text, Text>) -> Bool {
  match scope {
    :everything => true
    :folder(path) | :file(path) => patterns.has(path)
    :file_type(file_type) => patterns.has(file_type.folder)
  }
}

// Whether a text has just these sections, apart from its opening and a title among them.
spec fn spells(text: Text, listed: [Section], patterns: Map<Text, Text>, lists_all: Bool) -> Bool {
  (every section in listed { has_pattern(section.scope, patterns) })
    and any cut in 0..=listed.size {
      text.bytes
        == opening.bytes
          + spelling(listed[..cut], patterns, lists_all)
          + (if cut < listed.size { exceptions_title.bytes } else { "".bytes })
          + spelling(listed[cut..], patterns, lists_all)
    }
}

pub fn write(census: Census, regions: Regions, found: [Exception], lists_all: Bool) -> Document {
  proved require exceptions.cover(found, census.files, regions)
    and exceptions.are_real(found, census.files, regions)

  // Unless it names a path that it left out, the text spells sections that suit every file.
  claim if result.left_out.is_empty() and has_distinct_names(census.files) {
    any sections.of_survey returned listed {
      sections.suit(listed, census.files)
        and spells(result.text, listed, patterns_for(census), lists_all)
    }
  }

  patterns = patterns_for(census)
  listed = sections.of_survey(census.files, regions, found, patterns)
  cut = listed.find_where(section => section.scope is :file(_) | :file_type(_)) else listed.size
  var document = Document { text: opening }
  document.add_sections(listed[..cut], patterns, lists_all)
  if cut < listed.size { document.text.add(exceptions_title) }
  document.add_sections(listed[cut..], patterns, lists_all)
  document
}

// A pattern mustn't match any other name, so this counts those that weren't examined too. The empty
// path is the top, which is unreadable if it kept changing. It isn't a name in any folder, and
// taking it for one would spoil the top's own pattern, which all the others begin with.
fn patterns_for(census: Census) -> Map<Text, Text> {
  globs.for_tree(
    census.files.flat_map(file => file.paths)
      + census.set_aside.map(item => item.path)
      + census.unreadable.map(item => item.path).filter(path => not path.is_empty())
  )
}

fn Document.add_sections(edit self, listed: [Section], patterns: Map<Text, Text>, lists_all: Bool) {
  claim if @left_out.is_empty() {
    (old @left_out).is_empty()
      and (every section in listed { has_pattern(section.scope, patterns) })
      and @text.bytes == (old @text).bytes + spelling(listed, patterns, lists_all)
  }

  for at, section in listed {
    invariant if @left_out.is_empty() {
      (old @left_out).is_empty()
        and (every done in listed[..at] { has_pattern(done.scope, patterns) })
        and @text.bytes == (old @text).bytes + spelling(listed[..at], patterns, lists_all)
    }

    var body = ""
    for setting in section.settings { body.add(lines_for(setting, lists_all)) }
    match section.scope {
      :everything => @add_section("", "*", body)
      :folder(path) => @add_section(path, patterns.get(path).map(pattern => "{pattern}/**"), body)
      :file_type(FileType { folder, extension }) =>
        @add_section(folder, patterns.get(folder).map(pattern => "{pattern}/*.{extension}"), body)
      :file(path) => @add_section(path, patterns.get(path), body)
    }
  }
}

fn Document.add_section(edit self, path: Str, pattern: Text?, body: Str) {
  if pattern is some(title) { return @text.add("\n[{title}]\n{body}") }
  @text.add("\n# No pattern can single out {wording.path(path)}, which needs:\n")
  for line in body.lines() { @text.add("#   {line}\n") }
  @left_out.push(path)
}

fn lines_for(setting: Setting, lists_all: Bool) -> Text {
  if setting.runs.is_empty() { return properties(setting.habit) }
  "# {setting.habit.axis.title}: {wording.runs(setting.runs, lists_all)}\n{properties(setting.habit)}"
}

// An indentation always sets both properties, so that no width is left over from an outer section.
fn properties(habit: Habit) -> Text {
  value = habit.if_shown()?.title else "unset"
  match habit.axis {
    :encoding => "charset = {value}\n"
    :line_ending => "end_of_line = {value}\n"
    :indentation => {
      (style, size) = match habit {
        :unindented => ("unset", "unset")
        :tabs => ("tab", "tab")
        :spaces => ("space", "unset")
        else => ("space", habit.title.trim_suffix(" spaces"))
      }

      "indent_style = {style}\nindent_size = {size}\n"
    }
  }
}
