// Writes the survey as an .editorconfig for the top of the tree.
import ./census { Census }
import ./exceptions { Exception }
import ./globs
import ./habits { Habit }
import ./regions { Regions }
import ./sections { Scope, Section, Setting, silence_on }
import ./wording

// `left_out` has the paths whose sections are only comments, as no pattern can single them out.
pub data Document { text: Text = "", left_out: List<Text> = [] }

pub fn write(census: Census, regions: Regions, found: [Exception], lists_all: Bool) -> Document {
  proved require exceptions.cover(found, census.files, regions)
    and exceptions.are_real(found, census.files, regions)

  patterns = globs.for_tree(
    census.files.flat_map(file => file.paths)
      + census.set_aside.map(item => item.path)
      + census.unreadable.map(item => item.path)
  )

  var document = Document { text: "root = true\n" }, is_past_regions = false
  for section in sections.of_survey(proof_only(census.files), regions, found) {
    if section.scope is :file(_) and not replace(edit is_past_regions, true) {
      document.text.add("\n# Exceptions\n")
    }

    body = section.settings.map(setting => lines_for(setting, lists_all)).join("")
    match section.scope {
      :everything => document.add_section("", "*", body)
      :folder(path) =>
        document.add_section(path, patterns.get(path).map(pattern => "{pattern}/**"), body)
      :file(path) => document.add_section(path, patterns.get(path), body)
    }
  }

  document
}

fn Document.add_section(edit self, path: Str, pattern: Text?, body: Str) {
  if pattern is some(heading) { return @text.add("\n[{heading}]\n{body}") }
  @text.add("\n# No pattern can single out {wording.path(path)}, which needs:\n")
  for line in body.lines() { @text.add("#   {line}\n") }
  @left_out.push(path)
}

fn lines_for(setting: Setting, lists_all: Bool) -> Text {
  if setting.runs.is_empty() { return properties(setting.habit) }
  "# {setting.habit.axis.title}: {wording.runs(setting.runs, lists_all)}\n{properties(setting.habit)}"
}

// An indentation always sets both properties, so that no width is left over from an outer section.
fn properties(habit: Habit) -> Text {
  value = if habit == silence_on(habit.axis) { "unset" } else { habit.title }
  match habit.axis {
    :encoding => "charset = {value}\n"
    :line_ending => "end_of_line = {value}\n"
    :indentation => {
      (style, size) = match habit {
        :unindented => ("unset", "unset")
        :tabs => ("tab", "tab")
        :spaces => ("space", "unset")
        else => ("space", habit.title.trim_suffix(" spaces"))
      }

      "indent_style = {style}\nindent_size = {size}\n"
    }
  }
}
