// Writes the survey as an .editorconfig for the top of the tree. A later section overrides an
// earlier one, so outer regions come first, then inner ones, and then single files.
import ./census { Census }
import ./exceptions { Exception }
import ./globs
import ./habits { Axis, Habit }
import ./regions { Regions }
import ./wording

// `left_out` has the paths whose sections are only comments, as no pattern can single them out.
pub data Document { text: Text = "", left_out: List<Text> = [] }

pub fn write(census: Census, regions: Regions, found: [Exception], lists_all: Bool) -> Document {
  patterns = globs.for_tree(
    census.files.flat_map(file => file.paths)
      + census.set_aside.map(item => item.path)
      + census.unreadable.map(item => item.path)
  )

  var document = Document { text: "root = true\n\n[*]\n" }
  for axis in Axis.all {
    habit = regions.top.on(axis)
    if habit != silence_on(axis) { document.text.add(properties(habit)) }
  }

  for folder, settings in regions.inner {
    outer = regions.settings_around(folder)
    changed = Axis.all.filter(axis => settings.on(axis) != outer.on(axis))
    body = changed.map(axis => properties(settings.on(axis))).join("")
    document.add_section(folder, patterns.get(folder).map(pattern => "{pattern}/**"), body)
  }

  if not found.is_empty() { document.text.add("\n# Exceptions\n") }
  for group in found.chunks_by(item => item.path[..]) {
    body = group.map(item => override(item, lists_all)).join("")
    document.add_section(group[0].path, patterns.get(group[0].path), body)
  }

  document
}

fn Document.add_section(edit self, path: Str, pattern: Text?, body: Str) {
  if pattern is some(heading) { return @text.add("\n[{heading}]\n{body}") }
  @text.add("\n# No pattern can single out {wording.path(path)}, which needs:\n")
  for line in body.lines() { @text.add("#   {line}\n") }
  @left_out.push(path)
}

// No setting describes a file that switches, so it gets none, and a comment says what it has.
fn override(item: Exception, lists_all: Bool) -> Text {
  match item.finding {
    :differs(habit) => properties(habit)
    :switches(runs) =>
      "# {item.axis.title}: {wording.runs(runs, lists_all)}\n{properties(silence_on(item.axis))}"
  }
}

table silence_on(axis: Axis) -> Habit {
  :encoding    => :ascii
  :line_ending => :unbroken
  :indentation => :unindented
}

// An indentation always sets both properties, so that no width is left over from an outer section.
fn properties(habit: Habit) -> Text {
  value = if habit == silence_on(habit.axis) { "unset" } else { habit.title }
  match habit.axis {
    :encoding => "charset = {value}\n"
    :line_ending => "end_of_line = {value}\n"
    :indentation => {
      (style, size) = match habit {
        :unindented => ("unset", "unset")
        :tabs => ("tab", "tab")
        :spaces => ("space", "unset")
        else => ("space", habit.title.trim_suffix(" spaces"))
      }

      "indent_style = {style}\nindent_size = {size}\n"
    }
  }
}
