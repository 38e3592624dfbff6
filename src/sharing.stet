// Gives the exceptions their sections, and lets those of one file type share one.
//
// A shared heading also matches the other files of its type, and overrides the sections before it.
// So it's only used where it leaves each of those files with settings that suit it.
import ./file_types { FileType }
import ./habits { Axis, Habit }
import ./profiles { Profile }
import ./sections { Section, Setting }

// One name of a text file, whether or not it's an exception.
pub data Name {
  path: Text,
  profile: read Profile,
  encoding: Habit,     // what the survey reads it in
  own: List<Setting>,  // what its own section would set
  has_pattern: Bool,   // If not, that section would be a comment.
}

// What the names that can share a section have in common.
data Group { file_type: FileType, habits: List<Habit> }

const min_members = 3

fn Name.group(self) -> Group? {
  if @own.is_empty() or @own.any(setting => not setting.runs.is_empty()) { return none }
  Group { file_type: try file_types.of(@path), habits: @own.map(setting => setting.habit) }
}

fn Name.sets(self, axis: Axis) -> Bool { @own.any(setting => setting.habit.axis == axis) }

// Fitting an encoding isn't enough, since a Mac's "d’état" fits UTF-8, and is "dՎtat" there.
fn Name.tolerates(self, habit: Habit) -> Bool {
  @profile.fits(habit.axis).has(habit)
    and (habit.axis is not :encoding or @profile.is_plain() or read_alike(habit, @encoding))
}

// Whether two encodings give the same text for any file that fits both.
fn read_alike(one: Habit, other: Habit) -> Bool {
  one == other or (one is :latin1 | :windows_1252 and other is :latin1 | :windows_1252)
}

// Adds the sections in the order of the names. A shared one comes at its group's first name.
pub fn add_sections(edit listed: List<Section>, take names: List<Name>) {
  from names

  by_type = names.group_by(name => file_types.matching(name.path))
  var tried = Set<Group>(), placed = Set<Text>()
  for name in names {
    if name.own.is_empty() or placed.has(name.path) { continue }
    if name.group() is some(group) and tried.add(group) {
      if try_sharing(edit listed, edit placed, group, by_type[group.file_type]) { continue }
    }

    listed.push(Section { scope: :file(name.path), settings: name.own })
    placed.add(name.path)
  }
}

// `matched` has all the names of the group's type, and `placed` the paths that have their section.
fn try_sharing(
  edit listed: List<Section>,
  edit placed: Set<Text>,
  group: Group,
  matched: [Name],
) -> Bool {
  members = matched.filter(name => name.group() == group)

  // To replace nothing but comments would make one more section.
  if members.size < min_members or not members.any(name => name.has_pattern) { return false }

  is_harmless = matched.all(name => {
    name.group() == group or group.habits.all(habit => {
      name.tolerates(habit) or (name.sets(habit.axis) and not placed.has(name.path))
    })
  })

  if not is_harmless { return false }
  settings = group.habits.map(habit => Setting { habit })
  listed.push(Section { scope: :file_type(group.file_type), settings })
  for member in members { placed.add(member.path) }
  true
}
