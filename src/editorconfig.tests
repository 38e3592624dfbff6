import system
import ./census { TextFile, Unreadable }
import ./sample_trees { Group, Place, Survey, file, files_of, linked_files, survey_of }

pub fn document_of(survey: Survey) -> Document {
  write(survey.census, survey.regions, survey.found, lists_all: true)
}

fn document_for(files: [TextFile]) -> Document { document_of(survey_of(files)) }

test "a tree without evidence gets no properties" {
  expect document_for(files_of([(:a, :ascii, 2)])).text == "root = true\n\n[*]\n"
}

test "a region sets only what differs from the one around it" {
  files = files_of([(:top, :unix, 9), (:a, :windows, 6), (:a_b, :dos, 3)])
  expect document_for(files).text.ends_with("indent_size = 4\n\n[/a/b/**]\ncharset = cp850\n")
}

test "a file that no pattern can single out is left out, and named" {
  twins = [system.decode_file_name([0x82]), system.decode_file_name([0xe9])]
  document = document_for(
    files_of([(:top, :windows, 3)]) + [file([twins[0]], :dos), file([twins[1]], :windows)]
  )
  expect document.left_out == [twins[0]]
  expect document.text.ends_with("single out \\x82, which needs:\n#   charset = cp850\n")
}

test "each habit is written as an editor knows it" {
  charsets =
    "unset utf-8 latin1 windows-1252 iso-8859-15 cp850 cp863 macintosh utf-8-bom utf-16le utf-16be"
  indents = [("unset", "unset"), ("tab", "tab"), ("space", "unset")]
  expect Habit.all.map(properties)
    == charsets.words().map(name => "charset = {name}\n")
      + ["unset", "lf", "crlf", "cr"].map(name => "end_of_line = {name}\n")
      + indents.map(((style, size)) => "indent_style = {style}\nindent_size = {size}\n")
      + [2, 3, 4, 5, 6, 7, 8].map(width => "indent_style = space\nindent_size = {width}\n")
}

// Reads the settings as an editor would, for names that need no escapes.
fn resolve(text: Str, path: Str) -> Map<Text, Text> {
  var settings = Map<Text, Text>(), applies = false
  for line in text.lines() {
    if line.starts_with("[") {
      folder = line.trim_prefix("[/").strip_suffix("**]")
      applies = line == "[*]"
        or line == "[/{path}]"
        or (folder is some(prefix) and path.starts_with(prefix))
    } else if applies and line.cut_text(" = ") is (key, some(value)) {
      settings[key] = value
    }
  }

  settings
}

// What may be set for each sample, as charset, end_of_line and indent_size. Any value suits a `*`.
table allowed(sample: sample_trees.Sample) -> Str {
  :ascii   => "unset|utf-8|latin1|windows-1252|cp850 * *"
  :unix    => "utf-8 lf tab"
  :windows => "latin1|windows-1252 crlf 4"
  :curly   => "windows-1252 crlf 2"
  :dos     => "cp850 crlf *"
  :marked  => "utf-8-bom lf *"
  :wide    => "utf-16le lf *"
  :pasted  => "unset unset unset"
  :empty   => "* * *"
}

test "an editor that reads it gets settings that suit every name" (
  groups: List<Group>,
  place: Place,
) {
  samples = groups.flat_map(group => List.filled(group.count, group.sample))
  files = linked_files(groups, place)
  text = document_for(files).text
  for index, item in files {
    for path in item.paths {
      settings = resolve(text, path)
      choices = allowed(samples[index]).words().list()
      for at, key in ["charset", "end_of_line", "indent_size"] {
        expect choices[at] == "*" or choices[at].split('|').has(settings.get(key) else "unset")
      }
    }
  }
}

test "folders that are named as unreadable, even the top, leave the sections as they were" {
  files = files_of([(:top, :unix, 9), (:a, :windows, 3)])
    + ["x.bat", "y.bat", "z.bat"].map(name => file([name], :dos))
  var survey = survey_of(files)
  survey.census.unreadable = ["", "a"].map(path => Unreadable { path, reason: :changed })
  document = document_of(survey)
  expect document.text == document_for(files).text and document.text.contains("\n[/*.bat]\n")
}
