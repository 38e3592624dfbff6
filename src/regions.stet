// Divides a tree into regions. A region is a folder and all that's below it, less the regions
// there.
import ./census { TextFile }
import ./election { Seat, Vote }
import ./folders { Tree, is_below, parent_of }
import ./habits { Axis, Habit, HabitSet }
import ./profiles { Profile }

pub data Settings { encoding: Habit, line_ending: Habit, indentation: Habit }

pub fn Settings.on(self, axis: Axis) -> Habit {
  match axis {
    :encoding => @encoding
    :line_ending => @line_ending
    :indentation => @indentation
  }
}

// `inner` has the regions other than the top, by folder. Each comes after those that it's inside.
pub data Regions { top: Settings, inner: Map<Text, Settings> = Map() }

// Whether no region around a path is deeper than `folder`, which is one of them or else the top.
pub spec fn Regions.is_innermost(self, folder: Text, path: [u8]) -> Bool {
  (folder.is_empty() or (@inner.has(folder) and is_below(path, folder)))
    and every other, _ in @inner {
      if is_below(path, other) { other.size <= folder.size }
    }
}

// Returns the folder of the innermost region that a file or a folder is in.
pub fn Regions.around(self, path: Str) -> Text {
  claim @is_innermost(result, path)

  var folder = parent_of(path)
  while not folder.is_empty() and not @inner.has(folder) {
    invariant folder.is_empty() or is_below(path, folder)
    invariant every other, _ in @inner {
      if is_below(path, other) { other.size <= folder.size }
    }

    folder = parent_of(folder)
  }

  folder
}

pub fn Regions.settings_around(self, path: Str) -> Settings {
  claim any folder: Text {
    @is_innermost(folder, path) and result == if folder.is_empty() { @top } else { @inner[folder] }
  }

  folder = @around(path)
  if folder.is_empty() { @top } else { @inner[folder] }
}

// How many exceptions a folder's own setting has to spare.
pub type MinFiles = u32 where it >= 1

pub fn divide(files: [TextFile], min_files: MinFiles) -> Regions {
  var tree = Tree.new()
  homes = files.map(file => tree.number(parent_of(file.paths[0])))
  price = min_files - 1

  encodings = elect_encodings(tree, votes_on(:encoding, files, homes), price)
  endings = elect_in(tree, Axis.line_ending.habits(), votes_on(:line_ending, files, homes), price)
  indents = elect_in(tree, Axis.indentation.habits(), votes_on(:indentation, files, homes), price)
  settings = List.filled_by(tree.parents.size, at => Settings {
    encoding: encodings[at],
    line_ending: endings[at],
    indentation: indents[at],
  })

  var regions = Regions { top: settings[0] }
  for folder, at in tree.numbers {
    if settings[at] != settings[tree.parents[at]] { regions.inner[folder] = settings[at] }
  }

  regions
}

// Each file has one vote, in the folder of its first name.
fn votes_on(axis: Axis, files: [TextFile], homes: [Size]) -> List<Vote> {
  List.filled_by(files.size, at => Vote { folder: homes[at], fits: files[at].profile.fits(axis) })
}

const incompatible = Axis.encoding.habits().without(habits.ascii_compatible)

// There are two rounds, so that ASCII files can keep a folder from UTF-16 or a byte-order mark, and
// yet can't tip it between compatible encodings, even by way of its neighbors. The first round
// picks each folder's compatible encoding without them. The second sets that against the other
// encodings.
fn elect_encodings(tree: Tree, votes: [Vote], price: u32) -> List<Habit> {
  // Where a folder gets a compatible encoding, it's the one that the files other than ASCII choose.
  claim every at, habit in result {
    if habits.ascii_compatible.has(habit) {
      habit == elect_in(tree, habits.ascii_compatible, without_ascii(votes), price)[at]
    }
  }

  nominees = elect_in(tree, habits.ascii_compatible, without_ascii(votes), price)
  seats = List.filled_by(nominees.size, at => Seat {
    parent: tree.parents[at],
    candidates: incompatible.plus(nominees[at]),
  })

  election.elect(seats, votes, price)
}

fn without_ascii(votes: [Vote]) -> List<Vote> { votes.filter(vote => not vote.fits.has(:ascii)) }

pub proof fn ascii_files_are_left_out(
  before: [Vote],
  after: [Vote],
  folder: Size,
  profile: Profile,
) {
  require profile.encoding.runs.is_empty(), before.size + after.size < Size.max_items()

  claim without_ascii(before + [Vote { folder, fits: profile.fits(:encoding) }] + after)
    == without_ascii(before + after)
}

fn elect_in(tree: Tree, candidates: HabitSet, votes: [Vote], price: u32) -> List<Habit> {
  election.elect(tree.parents.map(parent => Seat { parent, candidates }), votes, price)
}
