// The sections of an .editorconfig, before they're spelled out. A later section overrides an
// earlier one, so outer regions come first, then inner ones, and then the exceptions.
part proofs/sections

import ./census { TextFile }
import ./exceptions { Exception }
import ./file_types { FileType }
import ./folders { is_below }
import ./habits { Axis, Habit }
import ./profiles { Profile }
import ./regions { Regions, Settings }
import ./sharing { Name }
import ./trails { Run }

pub type Scope = everything | folder(Text) | file_type(FileType) | file(Text)

// No setting describes a file that switches, so it gets none, and `runs` says what it has.
pub data Setting { habit: Habit, runs: [Run] = [] }

pub data Section { scope: Scope, settings: List<Setting> }

spec fn Scope.matches(self, path: Text) -> Bool {
  match self {
    :everything => true
    :folder(folder) => is_below(path, folder)
    :file_type(file_type) => file_type.matches(path)
    :file(name) => path == name
  }
}

// What an editor ends up with: the last setting on this axis, of the sections that match the path.
pub spec fn resolve(sections: [Section], path: Text, axis: Axis) -> Setting {
  last = sections.last() else return Setting { habit: axis.no_habit() }
  if last.scope.matches(path)
      and last.settings.last_where(setting => setting.habit.axis == axis) is some(setting) {
    return setting
  }

  resolve(sections[..sections.size - 1], path, axis)
}

// Whether a setting is a habit that the file keeps to, or is unset and gives the file's switches.
spec fn Setting.suits(self, profile: Profile, axis: Axis) -> Bool {
  if @runs.is_empty() { return exceptions.describes(@habit, profile, axis) }
  @habit == axis.no_habit() and exceptions.is_true_of(:switches(@runs), profile, axis)
}

pub spec fn suit(sections: [Section], files: [TextFile]) -> Bool {
  every file in files {
    every path in file.paths {
      every axis: Axis { resolve(sections, path, axis).suits(file.profile, axis) }
    }
  }
}

// Whether two encodings give the same text for any file that fits both.
pub spec fn is_same_reading(one: Habit, other: Habit) -> Bool {
  one == other or (one, other) is (:latin1, :windows_1252) | (:windows_1252, :latin1)
}

// How many of these paths have an exception.
spec fn listed_count(paths: [Text], found: [Exception]) -> Int {
  paths.count(path => found.any(item => item.path == path))
}

// `patterns` has the paths that a heading can single out.
pub fn of_survey(
  files: [TextFile],
  regions: Regions,
  found: [Exception],
  patterns: Map<Text, Text>,
) -> List<Section> {
  proved require exceptions.cover(found, files, regions)
    and exceptions.are_real(found, files, regions)

  // An editor that reads these in order gets settings that suit every name of every file.
  claim if census.has_distinct_names(files) { suit(result, files) }

  // And it reads each file as the survey does: in its exception's encoding, or else its region's.
  claim every file in files {
    every path in file.paths {
      file.profile.encoding.runs.is_empty()
        or is_same_reading(
          resolve(result, path, :encoding).habit,
          intended(regions, found, path, :encoding).habit,
        )
    }
  }

  // There's at most a section for each region, and one for each name that has an exception.
  claim result.size <= 1 + regions.inner.size + files.sum(file => listed_count(file.paths, found))

  var sections = of_regions(regions)
  sharing.add_sections(edit sections, names_of(files, regions, found, patterns))
  prove if census.has_distinct_names(files) { suit(sections, files) } by {
    prove every file in files {
      every path in file.paths {
        every axis: Axis {
          intended(regions, found, path, axis).suits(file.profile, axis)
        }
      }
    } by {
      intended_suits(files, regions, found, file, path, axis)
    }
  }

  sections
}

fn names_of(
  files: [TextFile],
  regions: Regions,
  found: [Exception],
  patterns: Map<Text, Text>,
) -> List<Name> {
  proved require every item in found { setting_for(item).habit.axis == item.axis }
  claim sharing.agree(result)
  claim result.count(name => not name.own.is_empty())
    <= files.sum(file => listed_count(file.paths, found))
  claim every file in files {
    every path in file.paths { has_name(result, path, file.profile, regions, found) }
  }

  by_path = settings_by_path(found)
  var names = List<Name>()
  for index, file in files {
    invariant names.count(name => not name.own.is_empty())
      <= files[..index].sum(done => listed_count(done.paths, found))

    for at, path in file.paths {
      invariant names.count(name => not name.own.is_empty())
        <= files[..index].sum(done => listed_count(done.paths, found))
          + listed_count(file.paths[..at], found)
      invariant every name in names { name.own == (by_path.get(name.path) else []) }
      invariant every done in files[..index] {
        every other in done.paths { has_name(names, other, done.profile, regions, found) }
      }

      invariant every done in file.paths[..at] {
        has_name(names, done, file.profile, regions, found)
      }

      own: List<Setting> = by_path.get(path) else []
      encoding = own.last_where(setting => setting.habit.axis == :encoding)?.habit
        else regions.settings_around(path).encoding
      names.push(Name {
        path,
        profile: file.profile,
        encoding,
        own,
        has_pattern: patterns.has(path),
      })
    }
  }

  names
}

fn of_regions(regions: Regions) -> List<Section> {
  claim result.size == 1 + regions.inner.size
  claim every path: Text {
    every axis: Axis {
      resolve(result, path, axis) == Setting { habit: regions.settings_around(path).on(axis) }
    }
  }

  var sections: List<Section> = [
    Section { scope: :everything, settings: changes(Settings.unset(), regions.top) },
  ]
  for at, entry in regions.inner.entry_list() {
    invariant every path: Text {
      every axis: Axis {
        resolve(sections, path, axis) == Setting { habit: last_around(regions, at, path).on(axis) }
      }
    }

    outer = regions.settings_around(entry.key)
    prove every path: Text {
      if is_below(path, entry.key) { last_around(regions, at, path) == outer }
    } by {
      outer_is_last(regions, at, path)
    }

    sections.push(Section { scope: :folder(entry.key), settings: changes(outer, entry.value) })
  }

  prove every path: Text {
    last_around(regions, regions.inner.size, path) == regions.settings_around(path)
  } by {
    innermost_is_last(regions, path)
  }

  sections
}

// A section sets only what differs from the one around it.
fn changes(outer: Settings, own: Settings) -> List<Setting> {
  proved require own.is_valid()
  claim every axis: Axis {
    result.last_where(setting => setting.habit.axis == axis)
      == if own.on(axis) == outer.on(axis) { none } else { Setting { habit: own.on(axis) } }
  }

  Axis.all
    .filter(axis => own.on(axis) != outer.on(axis))
    .map(axis => Setting { habit: own.on(axis) })
}

fn setting_for(item: Exception) -> Setting {
  match item.finding {
    :differs(habit) => Setting { habit }
    :switches(runs) => Setting { habit: item.axis.no_habit(), runs }
  }
}

fn settings_by_path(found: [Exception]) -> Map<Text, List<Setting>> {
  proved require every item in found { setting_for(item).habit.axis == item.axis }
  claim every path: Text { are_own(result.get(path) else [], found, path) }

  var by_path = Map<Text, List<Setting>>()
  for at, item in found {
    invariant every path: Text { are_own(by_path.get(path) else [], found[..at], path) }

    by_path.get_or_insert(item.path, []).push(setting_for(item))
  }

  by_path
}
