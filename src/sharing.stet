// Gives the exceptions their sections, and lets those of one file type share one.
//
// A shared heading also matches the other files of its type, and overrides the sections before it.
// So it's only used where it leaves each of those files with settings that suit it.
part proofs/sharing

import ./exceptions { describes }
import ./file_types { FileType }
import ./habits { Axis, Habit }
import ./profiles { Profile }
import ./sections { Section, Setting, is_same_reading, resolve }

// One name of a text file, whether or not it's an exception.
pub data Name {
  path: Text,
  profile: read Profile,
  encoding: Habit,     // what the survey reads it in
  own: List<Setting>,  // what its own section would set
  has_pattern: Bool,   // If not, that section would be a comment.
}

// What the names that can share a section have in common.
data Group { file_type: FileType, habits: List<Habit> }

const min_members = 3

fn Name.group(self) -> Group? {
  claim if result is some(group) { group.holds(self) }

  if @own.is_empty() or @own.any(setting => not setting.runs.is_empty()) { return none }
  Group { file_type: try file_types.of(@path), habits: @own.map(setting => setting.habit) }
}

fn Name.sets(self, axis: Axis) -> Bool { @own.any(setting => setting.habit.axis == axis) }

// Fitting an encoding isn't enough, since a Mac's "d’état" fits UTF-8, and is "dՎtat" there.
fn Name.tolerates(self, habit: Habit) -> Bool {
  claim result == @is_unharmed_by(habit)

  @profile.fits(habit.axis).has(habit)
    and (habit.axis is not :encoding or @profile.is_plain() or read_alike(habit, @encoding))
}

// Whether two encodings give the same text for any file that fits both.
fn read_alike(one: Habit, other: Habit) -> Bool {
  one == other or (one is :latin1 | :windows_1252 and other is :latin1 | :windows_1252)
}

// Adds the sections in the order of the names. A shared one comes at its group's first name.
pub fn add_sections(edit listed: List<Section>, take names: List<Name>) {
  from names
  proved require agree(names)
  claim every name in old names {
    every axis: Axis { name.is_served(listed, old listed, axis) }
  }

  // There's at most a section for each exception.
  claim listed.size <= (old listed).size + (old names).count(name => not name.own.is_empty())

  by_type = group_by_type(names)
  var tried = Set<Group>(), placed = Set<Text>()
  for at, name in names {
    invariant are_on_track(names, listed, old listed, placed)
    invariant every done in names[..at] { done.own.is_empty() or placed.has(done.path) }
    invariant listed.size <= (old listed).size + names[..at].count(done => not done.own.is_empty())

    if name.own.is_empty() or placed.has(name.path) { continue }
    spec before = listed
    spec placed_before = placed
    if name.group() is some(group)
        and tried.add(group)
        and can_share(group, by_type[group.file_type], placed) {
      add_shared(edit listed, edit placed, group, by_type[group.file_type])
      proof sharing_keeps_all_on_track(
        names,
        by_type[group.file_type],
        group,
        before,
        listed,
        old listed,
        placed_before,
        placed,
      )
    } else {
      listed.push(Section { scope: :file(name.path), settings: copy name.own })
      placed.add(name.path)
    }
  }
}

fn group_by_type(names: [Name]) -> Map<FileType?, List<Name>> {
  claim every key, matched in result {
    if key is some(file_type) and file_type.is_valid() { are_matched(matched, file_type, names) }
  }

  names.group_by(name => file_types.matching(name.path))
}

// `matched` has all the names of the group's type, and `placed` the paths that have their section.
fn can_share(group: Group, matched: [Name], placed: Set<Text>) -> Bool {
  claim if result {
    every name in matched { group.spares(name, placed) }
  }

  members = matched.filter(name => name.group() == group)

  // To replace nothing but comments would make one more section.
  if members.size < min_members or not members.any(name => name.has_pattern) { return false }

  matched.all(name => {
    name.group() == group or group.habits.all(habit => {
      name.tolerates(habit) or (name.sets(habit.axis) and not placed.has(name.path))
    })
  })
}

fn add_shared(edit listed: List<Section>, edit placed: Set<Text>, group: Group, matched: [Name]) {
  claim group.is_added(old listed, listed)
  claim every path: Text {
    placed.has(path)
      == ((old placed).has(path)
        or any name in matched { name.path == path and name.group() == group })
  }

  settings = group.habits.map(habit => Setting { habit })
  listed.push(Section { scope: :file_type(group.file_type), settings })
  for name in matched {
    if name.group() == group { placed.add(name.path) }
  }
}
