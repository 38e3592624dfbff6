// Lists what the regions' settings leave undescribed. This looks only at the finished regions, so
// the description is exact however they were chosen.
import ./census { TextFile }
import ./habits { Axis, Habit }
import ./profiles { Profile }
import ./regions { Regions }
import ./trails { Run }

pub type Finding = differs(Habit) | switches(List<Run>)

// `setting` is what the file's region has on this axis.
pub data Exception { path: Text, axis: Axis, setting: Habit, finding: Finding }

// Whether a file keeps to one habit throughout. With no evidence it keeps to any, except that ASCII
// text isn't UTF-16 and has no mark.
spec fn describes(habit: Habit, profile: Profile, axis: Axis) -> Bool {
  runs = profile.trail(axis).runs
  if runs.size > 0 { return runs.size == 1 and runs[0].fits.has(habit) }
  axis != :encoding
    or profile.is_empty
    or (habit.axis == :encoding and habit is not (:utf8_bom | :utf16_le | :utf16_be))
}

// Whether a finding gives the file's one habit, or else all of its runs.
spec fn is_true_of(finding: Finding, profile: Profile, axis: Axis) -> Bool {
  match finding {
    :differs(habit) => describes(habit, profile, axis)
    :switches(runs) => runs == profile.trail(axis).runs
  }
}

spec fn is_covered(
  path: Text,
  profile: Profile,
  axis: Axis,
  regions: Regions,
  listed: [Exception],
) -> Bool {
  describes(regions.settings_around(path).on(axis), profile, axis) or any item in listed {
    item.path == path and item.axis == axis and is_true_of(item.finding, profile, axis)
  }
}

spec fn is_real(item: Exception, profile: Profile, regions: Regions) -> Bool {
  item.setting == regions.settings_around(item.path).on(item.axis)
    and not describes(item.setting, profile, item.axis)
    and is_true_of(item.finding, profile, item.axis)
}

fn finding_for(profile: Profile, axis: Axis, setting: Habit) -> Finding? {
  claim (result is none) == describes(setting, profile, axis)
  claim if result is some(finding) { is_true_of(finding, profile, axis) }

  fits = profile.fits(axis)
  if fits.has(setting) { return none }
  if fits.preferred() is some(habit) {
    :differs(habit)
  } else {
    :switches(profile.trail(axis).runs)
  }
}

// Every name of a file is compared with its own region. A name's exceptions are next to each other.
pub fn find(files: [TextFile], regions: Regions) -> List<Exception> {
  // Each name of each file is described on each axis, by its region or by an exception.
  claim every file in files {
    every path in file.paths {
      every axis: Axis { is_covered(path, file.profile, axis, regions, result) }
    }
  }

  // Every exception is real.
  claim every item in result {
    any file in files {
      file.paths.has(item.path) and is_real(item, file.profile, regions)
    }
  }

  var found = List<Exception>()
  for file in files {
    for path in file.paths {
      settings = regions.settings_around(path)
      for axis in Axis.all {
        setting = settings.on(axis)
        if finding_for(file.profile, axis, setting) is some(finding) {
          found.push(Exception { path, axis, setting, finding })
        }
      }
    }
  }

  found
}
