part of sharing

pub spec fn Name.is_unharmed_by(self, habit: Habit) -> Bool {
  describes(habit, @profile, habit.axis)
    and (habit.axis != :encoding
      or @profile.encoding.runs.is_empty()
      or is_same_reading(habit, @encoding))
}

// Whether a name gets what it would without sharing, which is its own setting or else what the
// `outer` sections give it, or gets a habit that does it no harm.
pub spec fn Name.is_served(self, listed: [Section], outer: [Section], axis: Axis) -> Bool {
  setting = resolve(listed, @path, axis)
  setting == (@own.last_where(own => own.habit.axis == axis) else resolve(outer, @path, axis))
    or (setting.runs.is_empty() and setting.habit.axis == axis and @is_unharmed_by(setting.habit))
}

// Whether a name's section is still to come, and will set this axis.
spec fn Name.awaits(self, placed: Set<Text>, axis: Axis) -> Bool {
  not placed.has(@path) and any own in @own { own.habit.axis == axis }
}

// Whether a path has the same settings however often it's given.
pub spec fn agree(names: [Name]) -> Bool {
  every name in names {
    every other in names {
      if name.path == other.path { name.own == other.own }
    }
  }
}

spec fn are_on_track(
  names: [Name],
  listed: [Section],
  outer: [Section],
  placed: Set<Text>,
) -> Bool {
  every name in names {
    every axis: Axis {
      name.awaits(placed, axis) or name.is_served(listed, outer, axis)
    }
  }
}

spec fn Group.settings(self) -> [Setting] { @habits.map(habit => Setting { habit }) }

// Whether the group's section can take the place of this name's.
spec fn Group.holds(self, name: Name) -> Bool {
  @file_type.is_valid() and @file_type.matches(name.path) and name.own == @settings()
}

spec fn Group.spares(self, name: Name, placed: Set<Text>) -> Bool {
  @holds(name) or every habit in @habits {
    name.is_unharmed_by(habit) or name.awaits(placed, habit.axis)
  }
}

spec fn Group.is_added(self, before: [Section], after: [Section]) -> Bool {
  after.size == before.size + 1
    and after[..before.size] == before
    and after[before.size].scope == :file_type(@file_type)
    and after[before.size].settings == @settings()
}

// Whether these are some of the names, and include all that a type matches.
spec fn are_matched(matched: [Name], file_type: FileType, names: [Name]) -> Bool {
  (every name in matched {
    any known in names { identical(known, name) }
  })
    and every name in names {
      if file_type.matches(name.path) {
        any known in matched { identical(known, name) }
      }
    }
}

proof fn sharing_keeps_all_on_track(
  names: [Name],
  matched: [Name],
  group: Group,
  before: [Section],
  after: [Section],
  outer: [Section],
  placed_before: Set<Text>,
  placed: Set<Text>,
) {
  require agree(names), are_matched(matched, group.file_type, names), group.is_added(before, after)
  require are_on_track(names, before, outer, placed_before)
  require every name in matched { group.spares(name, placed_before) }
  require every name in names {
    if placed.has(name.path) {
      placed_before.has(name.path)
        or any member in matched { member.path == name.path and group.holds(member) }
    }
  }

  claim are_on_track(names, after, outer, placed)

  prove every name in names {
    every axis: Axis {
      name.awaits(placed, axis) or name.is_served(after, outer, axis)
    }
  } by {
    sharing_keeps_one_on_track(name, axis, group, before, after, outer, placed_before, placed)
  }
}

proof fn sharing_keeps_one_on_track(
  name: Name,
  axis: Axis,
  group: Group,
  before: [Section],
  after: [Section],
  outer: [Section],
  placed_before: Set<Text>,
  placed: Set<Text>,
) {
  require group.is_added(before, after)
  require name.awaits(placed_before, axis) or name.is_served(before, outer, axis)
  require if group.file_type.matches(name.path) { group.spares(name, placed_before) }
  require if placed.has(name.path) { placed_before.has(name.path) or group.holds(name) }
  claim name.awaits(placed, axis) or name.is_served(after, outer, axis)
}
