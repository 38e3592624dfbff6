// Writes the survey for people to read.
import unicode
import ./census { Census, Omission }
import ./copies { Conversion, FolderProblem, Refusal }
import ./exceptions { Exception }
import ./habits { Axis }
import ./regions { Regions, Settings }
import ./transcoder { Flaw }
import ./wording

// `lists_all` gives every switch, and names what's otherwise only counted.
pub fn text(census: Census, regions: Regions, found: [Exception], lists_all: Bool) -> Text {
  var text = summary(census)
  text.add(section("Regions", region_table(census, regions, found)))
  text.add(section("Files that differ from their region", differences(found)))
  (pasted, restless) = switches(found, lists_all)
  text.add(section("Files that switch habit partway, as if pasted together", pasted))
  text.add(section("Files whose indentation keeps changing", restless))
  if lists_all {
    linked = census.files.filter(file => file.paths.size > 1)
    text.add(section("Hard links", linked.map(file => file.paths.map(wording.path).join(" = "))))
    text.add(
      section(
        "Set aside",
        census.set_aside.map(item => "{wording.path(item.path)}: {item.reason.title}"),
      )
    )
  }

  text
}

// The last section, which follows `text`.
pub fn copies(conversion: Conversion) -> Text {
  section("Converted copies", conversion.written.map(((path, target)) => {
    "{wording.path(path)}: {target.encoding.title}, {target.line_ending.title}"
  }))
}

// The lines for standard error: the files, the folders that failed, and those that were kept
// private.
pub fn problems_of(conversion: Conversion) -> List<Text> {
  conversion.refused.map(((path, refusal)) => "no copy of {wording.path(path)}: {reason(refusal)}")
    + conversion.unfinished_folders
      .sorted_by(((_, problem)) => problem is :too_open)
      .map(((path, problem)) => folder_line(path, problem))
}

const lets_in_others =
  "it can't have the original's owner, group and ACL, and so would let in others"

fn folder_line(path: Str, problem: FolderProblem) -> Text {
  folder = "the copy of the folder {wording.path(path)}/"
  match problem {
    :failed(error) => "couldn't finish {folder}: {error}"
    :too_open => "couldn't open up {folder}: {lets_in_others}"
  }
}

fn reason(refusal: Refusal) -> Text {
  match refusal {
    :bad_line(line) => "line {line.number} {flaw_phrase(line.flaw)}"
    :doubtful_paste(paste) => "line {paste.first_line} begins a doubtful paste, "
      + "with no common French accent as {paste.encoding.title} reads it"
    :changed => "it changed after it was surveyed"
    :unreadable(error) => "it couldn't be read again: {error}"
    :unwritable(error) => "it couldn't be written: {error}"
    :too_open => lets_in_others
  }
}

fn flaw_phrase(flaw: Flaw) -> Text {
  match flaw {
    :mixture => "is a mixture of encodings"
    :undefined_byte(encoding) => "has a byte that {encoding.title} doesn't define"
    :missing_character(character, encoding) => {
      code = "U+{Int(character).hex(4).upper_ascii()}"
      shown = if character.is_unsafe_to_print() { code } else { "{character} ({code})" }
      "has {shown}, which {encoding.title} lacks"
    }
    :doubled_cr => "ends in CR CR LF, which could be one line break or two"
    :false_mark => "begins with text that would pass for a byte-order mark"
  }
}

fn section(title: Str, lines: [Text]) -> Text {
  if lines.is_empty() { return "" }
  "\n{title}\n" + lines.map(line => "  {line}\n").join("")
}

fn summary(census: Census) -> Text {
  var text = "Examined {census.files.size.with_noun("text file", "text files")}"
  name_count = census.files.sum(file => file.paths.size)
  if name_count > census.files.size { text.add(", under {name_count.with_commas()} names") }
  text.add(".\n")

  var counts = List<Text>()
  for reason in Omission.all {
    count = census.set_aside.count(item => item.reason == reason)
    if count > 0 { counts.push(count.with_noun(reason.title, reason.plural)) }
  }

  if not counts.is_empty() { text.add("Set aside {counts.join(", ")}.\n") }
  if not census.unreadable.is_empty() {
    text.add("Couldn't read {census.unreadable.size.with_noun("name", "names")}.\n")
  }

  text
}

// What the table says of one region.
data RegionRow { settings: Settings, file_count: Int = 0, undecided: List<Axis> = [] }

fn region_table(census: Census, regions: Regions, found: [Exception]) -> List<Text> {
  if census.files.is_empty() { return [] }
  var rows: List<List<Text>> = [["folder", "files"]]
  for axis in Axis.all { rows[0].push(axis.title) }
  for folder, row in region_rows(census, regions, found) { rows.push(row.cells(folder)) }
  unicode.format_table(rows, [:left, :right, :left, :left, :left]).lines().map(line => "{line}")
}

// Returns the rows by folder, with the top first.
fn region_rows(census: Census, regions: Regions, found: [Exception]) -> Map<Text, RegionRow> {
  var rows = Map<Text, RegionRow>()
  rows[""] = RegionRow { settings: regions.top }
  for folder, settings in regions.inner { rows[folder] = RegionRow { settings } }
  for file in census.files { rows[regions.around(file.paths[0])].file_count += 1 }

  // A file that switches has no vote, so its region may show no habit though the file has several.
  for item in found {
    if item.finding is :switches(_) and item.setting.if_shown() is none {
      rows[regions.around(item.path)].undecided.push_unique(item.axis)
    }
  }

  rows
}

fn RegionRow.cells(self, folder: Str) -> List<Text> {
  var cells: List<Text> = ["{wording.path(folder)}/", @file_count.with_commas()]
  for axis in Axis.all {
    cells.push(if @undecided.has(axis) { "undecided" } else { @settings.on(axis).title })
  }

  cells
}

fn differences(found: [Exception]) -> List<Text> {
  var lines = List<Text>()
  for group in found.chunks_by(item => item.path[..]) {
    phrases = group.filter_map(item => {
      :differs(habit) = item.finding else return none
      "{habit.title}, not {item.setting.title}"
    })

    if not phrases.is_empty() {
      lines.push("{wording.path(group[0].path)}: {phrases.join("; ")}")
    }
  }

  lines
}

// Indentation that changes more often than one inserted piece would explain is likelier a careless
// habit than a paste. Encodings and line endings don't change through carelessness.
fn suggests_pasting(item: Exception) -> Bool {
  item.finding is :switches(runs) and (item.axis is not :indentation or runs.size <= 3)
}

// Returns the lines for the files that seem to be pasted together, and for the others that switch.
fn switches(found: [Exception], lists_all: Bool) -> (List<Text>, List<Text>) {
  var pasted = List<Text>(), restless = List<Text>()
  for group in found.chunks_by(item => item.path[..]) {
    details = group.filter_map(item => {
      :switches(runs) = item.finding else return none
      "  {item.axis.title}: {wording.runs(runs, lists_all)}"
    })

    if details.is_empty() { continue }
    edit lines = if group.any(suggests_pasting) { pasted } else { restless }
    lines.push(wording.path(group[0].path))
    lines.append(details)
  }

  (pasted, restless)
}
