// The habits that a text file can have, and sets of them.

pub table Axis | title: Str {
  encoding     | "encoding"
  line_ending  | "line endings"
  indentation  | "indentation"
}

// Each axis begins with its `no_habit`. Where the evidence fits several habits equally, the
// earliest is preferred.
pub table Habit | axis: Axis   | title: Str {
  ascii         | :encoding    | "ascii"
  utf8          | :encoding    | "utf-8"
  latin1        | :encoding    | "latin1"
  windows_1252  | :encoding    | "windows-1252"
  latin9        | :encoding    | "iso-8859-15"
  dos_850       | :encoding    | "cp850"
  dos_863       | :encoding    | "cp863"
  mac_roman     | :encoding    | "macintosh"
  utf8_bom      | :encoding    | "utf-8-bom"
  utf16_le      | :encoding    | "utf-16le"
  utf16_be      | :encoding    | "utf-16be"
  unbroken      | :line_ending | "no line breaks"
  lf            | :line_ending | "lf"
  crlf          | :line_ending | "crlf"
  cr            | :line_ending | "cr"
  unindented    | :indentation | "no indentation"
  tabs          | :indentation | "tabs"
  spaces        | :indentation | "spaces"
  spaces_2      | :indentation | "2 spaces"
  spaces_3      | :indentation | "3 spaces"
  spaces_4      | :indentation | "4 spaces"
  spaces_5      | :indentation | "5 spaces"
  spaces_6      | :indentation | "6 spaces"
  spaces_7      | :indentation | "7 spaces"
  spaces_8      | :indentation | "8 spaces"
}

// What stands for showing no habit on an axis. It's also what a file has when nothing is set.
pub fn Axis.no_habit(self) -> Habit {
  match self {
    :encoding => :ascii
    :line_ending => :unbroken
    :indentation => :unindented
  }
}

// Returns none in place of a `no_habit`.
pub fn Habit.if_shown(self) -> Habit? {
  if self == @axis.no_habit() { none } else { self }
}

// Evidence seldom singles out one habit, so it's kept as the set of all those that it fits.
pub data HabitSet { bits: u32 = 0 }

fn Habit.bit(self) -> u32 { u32(1) << Int(self) }

pub fn HabitSet.of(members: [Habit]) -> HabitSet {
  claim every habit: Habit { result.has(habit) == members.has(habit) }

  var set = HabitSet {}
  for habit in members { set.add(habit) }
  set
}

pub fn HabitSet.everything() -> HabitSet { HabitSet { bits: u32.max_value() } }

pub fn HabitSet.add(edit self, habit: Habit) {
  claim every other: Habit { @has(other) == ((old self).has(other) or other == habit) }

  @bits |= habit.bit()
}

pub fn HabitSet.has(self, habit: Habit) -> Bool { (@bits & habit.bit()) != 0 }

pub fn HabitSet.plus(self, habit: Habit) -> HabitSet {
  claim every other: Habit { result.has(other) == (@has(other) or other == habit) }

  HabitSet { bits: @bits | habit.bit() }
}

pub fn HabitSet.is_empty(self) -> Bool { @bits == 0 }

pub fn HabitSet.is_single(self) -> Bool { @bits.count_ones() == 1 }

pub fn HabitSet.intersection(self, other: HabitSet) -> HabitSet {
  claim every habit: Habit { result.has(habit) == (@has(habit) and other.has(habit)) }

  HabitSet { bits: @bits & other.bits }
}

pub fn HabitSet.union(self, other: HabitSet) -> HabitSet {
  claim every habit: Habit { result.has(habit) == (@has(habit) or other.has(habit)) }

  HabitSet { bits: @bits | other.bits }
}

pub fn HabitSet.without(self, other: HabitSet) -> HabitSet {
  claim every habit: Habit { result.has(habit) == (@has(habit) and not other.has(habit)) }

  HabitSet { bits: @bits & ~other.bits }
}

pub spec fn HabitSet.is_within(self, other: HabitSet) -> Bool {
  every habit: Habit {
    if @has(habit) { other.has(habit) }
  }
}

pub spec fn HabitSet.is_on(self, axis: Axis) -> Bool {
  every habit: Habit {
    if @has(habit) { habit.axis == axis }
  }
}

pub fn HabitSet.preferred(self) -> Habit? {
  for habit in Habit.all {
    if @has(habit) { return habit }
  }

  none
}

pub fn Axis.habits(self) -> HabitSet { HabitSet.of(Habit.all.filter(habit => habit.axis == self)) }

// The encodings in which a plain ASCII file keeps the same bytes.
pub const ascii_compatible =
  HabitSet.of([:ascii, :utf8, :latin1, :windows_1252, :latin9, :dos_850, :dos_863, :mac_roman])

test "a set holds just its members" (members: List<Habit>, habit: Habit) {
  expect HabitSet.of(members).has(habit) == members.has(habit)
  expect HabitSet.of(members).preferred() == members.min_by(member => Int(member))
}
