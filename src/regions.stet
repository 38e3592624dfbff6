// Divides a tree into regions. A region is a folder and all that's below it, less the regions
// there.
part proofs/regions

import ./census { TextFile }
import ./election { Seat, Vote }
import ./folders { Tree, inherited, is_below, parent_of }
import ./habits { Axis, Habit, HabitSet }

pub data Settings { encoding: Habit, line_ending: Habit, indentation: Habit }

pub fn Settings.unset() -> Settings {
  Settings {
    encoding: Axis.encoding.no_habit(),
    line_ending: Axis.line_ending.no_habit(),
    indentation: Axis.indentation.no_habit(),
  }
}

pub fn Settings.on(self, axis: Axis) -> Habit {
  match axis {
    :encoding => @encoding
    :line_ending => @line_ending
    :indentation => @indentation
  }
}

pub spec fn Settings.is_valid(self) -> Bool {
  every axis: Axis { @on(axis).axis == axis }
}

// `inner` has the regions other than the top, by folder.
pub type Regions { pub readonly top: Settings, pub readonly inner: Map<Text, Settings> = Map() }
  claim @top.is_valid()
    and every folder, settings in @inner { not folder.is_empty() and settings.is_valid() }
  // Each comes after those that it's inside.
  claim has_outer_first(@inner)

pub spec fn has_outer_first(inner: Map<Text, Settings>) -> Bool {
  entries = inner.entry_list()
  every j in 0..entries.size {
    every i in 0..j { not is_below(entries[i].key, entries[j].key) }
  }
}

// Whether no region around a path is deeper than `folder`, which is one of them or else the top.
pub spec fn Regions.is_innermost(self, folder: Text, path: [u8]) -> Bool {
  (folder.is_empty() or (@inner.has(folder) and is_below(path, folder)))
    and every other, _ in @inner {
      if is_below(path, other) { other.size <= folder.size }
    }
}

// Returns the folder of the innermost region that a file or a folder is in.
pub fn Regions.around(self, path: Str) -> Text {
  claim @is_innermost(result, path)
  claim @settings_in(result) == @settings_in(parent_of(path))

  var folder = parent_of(path)
  while not folder.is_empty() and not @inner.has(folder) {
    invariant folder.is_empty() or is_below(path, folder)

    // No region around the path has been passed over.
    invariant every other, _ in @inner {
      if is_below(path, other) { other.size <= folder.size }
    }

    folder = parent_of(folder)
  }

  folder
}

pub fn Regions.settings_around(self, path: Str) -> Settings {
  claim any folder: Text {
    @is_innermost(folder, path) and result == if folder.is_empty() { @top } else { @inner[folder] }
  }

  claim result == @settings_in(parent_of(path))

  folder = @around(path)
  if folder.is_empty() { @top } else { @inner[folder] }
}

// How many exceptions a folder's own setting has to spare.
pub type MinFiles = u32 where it >= 1

pub fn divide(files: [TextFile], min_files: MinFiles) -> Regions {
  // Each file is one voter, however many names it has.
  claim identical(result, regions_for(files.map(voter_of), min_files - 1))

  // Wherever the encoding is a compatible one, it's the one that the files other than ASCII choose.
  claim every path: Text {
    is_as_nominated(
      result.settings_around(path).encoding,
      nominate(without_ascii(files.map(voter_of)), min_files - 1),
      parent_of(path),
    )
  }

  regions_for(files.map(voter_of), min_files - 1)
}

// Two trees that differ only in ASCII files never give a path two different compatible encodings.
pub proof fn ascii_files_never_vote(
  some_files: [TextFile],
  others: [TextFile],
  min_files: MinFiles,
  path: Text,
) {
  require identical(some_files.filter(shows_encoding), others.filter(shows_encoding))

  claim if divide(some_files, min_files) returns one {
    if divide(others, min_files) returns other {
      is_same_or_incompatible(
        one.settings_around(path).encoding,
        other.settings_around(path).encoding,
      )
    }
  }

  ascii_files_are_left_out(some_files)
  ascii_files_are_left_out(others)
}

spec fn is_same_or_incompatible(one: Habit, other: Habit) -> Bool {
  one == other or not habits.ascii_compatible.has(one) or not habits.ascii_compatible.has(other)
}

spec fn shows_encoding(file: TextFile) -> Bool { not file.profile.encoding.runs.is_empty() }

// Two trees that differ only in their files' further names get the same regions.
pub proof fn hard_links_never_vote(
  some_files: [TextFile],
  others: [TextFile],
  min_files: MinFiles,
) {
  require some_files.size == others.size
  require every at, file in some_files {
    file.paths[0] == others[at].paths[0] and identical(file.profile, others[at].profile)
  }

  claim if divide(some_files, min_files) returns one {
    if divide(others, min_files) returns other { identical(one, other) }
  }

  prove some_files.map(voter_of) == others.map(voter_of)
}

// All that an election knows of a file. It votes in the folder of its first name.
data Voter { folder: Text, encoding: HabitSet, line_ending: HabitSet, indentation: HabitSet }

fn voter_of(file: TextFile) -> Voter {
  Voter {
    folder: parent_of(file.paths[0]),
    encoding: file.profile.fits(:encoding),
    line_ending: file.profile.fits(:line_ending),
    indentation: file.profile.fits(:indentation),
  }
}

fn Voter.fits(self, axis: Axis) -> HabitSet {
  match axis {
    :encoding => @encoding
    :line_ending => @line_ending
    :indentation => @indentation
  }
}

fn without_ascii(voters: [Voter]) -> List<Voter> {
  voters.filter(voter => not voter.encoding.has(:ascii))
}

spec fn is_as_nominated(encoding: Habit, nominees: Map<Text, Habit>, folder: Str) -> Bool {
  if habits.ascii_compatible.has(encoding) { inherited(nominees, folder) == encoding }
}

const line_endings = Axis.line_ending.habits()
const indentations = Axis.indentation.habits()
const incompatible = Axis.encoding.habits().without(habits.ascii_compatible)

// The encodings take two rounds, so that ASCII files can keep a folder from UTF-16 or a byte-order
// mark, and yet can't tip it between compatible encodings, even by way of its neighbors. The first
// round picks each folder's compatible encoding without them. The second sets that against the
// other encodings.
fn regions_for(voters: [Voter], price: u32) -> Regions {
  claim every path: Text {
    is_as_nominated(
      result.settings_around(path).encoding,
      nominate(without_ascii(voters), price),
      parent_of(path),
    )
  }

  tree = tree_of(voters)
  nominees = nominate(without_ascii(voters), price)
  encodings =
    election.elect(encoding_seats(tree, nominees), votes_on(:encoding, voters, tree), price)
  endings = elect_in(tree, line_endings, votes_on(:line_ending, voters, tree), price)
  indents = elect_in(tree, indentations, votes_on(:indentation, voters, tree), price)
  settings = List.filled_by(tree.parents.size, at => Settings {
    encoding: encodings[at],
    line_ending: endings[at],
    indentation: indents[at],
  })

  regions = regions_of(tree, settings)
  prove every folder, _ in nominees { tree.numbers.has(folder) } by {
    prove every voter in voters {
      if is_below(voter.folder, folder) { tree.numbers.has(folder) }
    } by {
      folders.outer_folders_come_first(tree, voter.folder, folder)
    }
  }

  prove every path: Text {
    is_as_nominated(regions.settings_around(path).encoding, nominees, parent_of(path))
  } by {
    nominee_is_inherited(tree, nominees, settings, parent_of(path))
  }

  regions
}

fn tree_of(voters: [Voter]) -> Tree { Tree.of(voters.map(voter => voter.folder[..])) }

fn votes_on(axis: Axis, voters: [Voter], tree: Tree) -> List<Vote> {
  voters.map(voter => Vote { folder: tree.numbers[voter.folder], fits: voter.fits(axis) })
}

fn elect_in(tree: Tree, candidates: HabitSet, votes: [Vote], price: u32) -> List<Habit> {
  election.elect(tree.parents.map(parent => Seat { parent, candidates }), votes, price)
}

// Picks a compatible encoding for the top, and for each folder that has voters in or below it.
fn nominate(voters: [Voter], price: u32) -> Map<Text, Habit> {
  claim result.has("")
  claim every folder, nominee in result {
    habits.ascii_compatible.has(nominee)
      and (folder.is_empty()
        or any voter in voters { folder == voter.folder or is_below(voter.folder, folder) })
  }

  tree = tree_of(voters)
  winners = elect_in(tree, habits.ascii_compatible, votes_on(:encoding, voters, tree), price)
  var nominees = Map<Text, Habit>()
  for folder, at in tree.numbers { nominees[folder] = winners[at] }
  nominees
}

// A folder that has only ASCII files goes by its parent's nominee.
fn encoding_seats(tree: Tree, nominees: Map<Text, Habit>) -> List<Seat> {
  proved require nominees.has("") and every _, nominee in nominees { nominee.axis is :encoding }
  claim every seat in result { seat.candidates.is_on(:encoding) }
  claim result.size == tree.parents.size
  claim every folder, at in tree.numbers {
    inherited(nominees, folder) is some(nominee)
      and result[at].candidates == incompatible.plus(nominee)
  }

  var seats = List<Seat>()
  for at, entry in tree.numbers.entry_list() {
    invariant seats.size == at and every seat in seats { seat.candidates.is_on(:encoding) }
    invariant every folder, number in tree.numbers {
      if number < at {
        inherited(nominees, folder) is some(nominee)
          and seats[number].candidates == incompatible.plus(nominee)
      }
    }

    parent = tree.parents[at]
    candidates = if nominees.get(entry.key) is some(nominee) {
      incompatible.plus(nominee)
    } else {
      seats[parent].candidates
    }

    seats.push(Seat { parent, candidates })
  }

  seats
}

// Makes a region of each folder whose settings aren't its parent's.
fn regions_of(tree: Tree, settings: [Settings]) -> Regions {
  proved require settings.size == tree.parents.size and every own in settings { own.is_valid() }

  // That changes no path's settings.
  claim every path: Text {
    inherited(tree.numbers, parent_of(path)) is some(at)
      and at < settings.size
      and result.settings_around(path) == settings[at]
  }

  var inner = Map<Text, Settings>()
  for at, entry in tree.numbers.entry_list() {
    invariant has_outer_first(inner)
    invariant every folder, own in inner {
      not folder.is_empty()
        and tree.numbers.get(folder) is some(number)
        and number < at
        and own == settings[number]
    }

    invariant every folder, number in tree.numbers {
      number >= at or inner.has(folder) or settings[number] == settings[tree.parents[number]]
    }

    prove every folder, _ in inner { not is_below(folder, entry.key) } by {
      if is_below(folder, entry.key) { folders.outer_folders_come_first(tree, folder, entry.key) }
    }

    if settings[at] != settings[tree.parents[at]] { inner[entry.key] = settings[at] }
  }

  regions = Regions { top: settings[0], inner }
  prove marks_changes(regions, tree, settings)
  prove every path: Text {
    inherited(tree.numbers, parent_of(path)) is some(at)
      and at < settings.size
      and regions.settings_around(path) == settings[at]
  } by {
    settings_are_kept(regions, tree, settings, parent_of(path))
  }

  regions
}

spec fn Regions.settings_in(self, folder: Str) -> Settings {
  decreases folder.size

  if folder.is_empty() { return @top }
  @inner.get(folder) else @settings_in(parent_of(folder))
}
