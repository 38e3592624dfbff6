// Lists what the regions' settings leave undescribed. This looks only at the finished regions, so
// the description is exact however they were chosen.
import ./census { TextFile }
import ./habits { Axis, Habit }
import ./profiles { Profile }
import ./regions { Regions }
import ./trails { Run }

pub type Finding = differs(Habit) | switches(List<Run>)

// `setting` is what the file's region has on this axis.
pub data Exception { path: Text, axis: Axis, setting: Habit, finding: Finding }

// Whether a file keeps to one habit throughout. With no evidence it keeps to any, except that ASCII
// text isn't UTF-16 and has no mark.
pub spec fn describes(habit: Habit, profile: Profile, axis: Axis) -> Bool {
  runs = profile.trail(axis).runs
  if runs.size > 0 { return runs.size == 1 and runs[0].fits.has(habit) }
  axis != :encoding
    or profile.is_empty
    or (habit.axis == :encoding and habit is not (:utf8_bom | :utf16_le | :utf16_be))
}

// Whether a finding gives the file's one habit, or else all of its runs. A file switches only if no
// habit describes it, so it has several runs, or one whose lines are mixtures.
pub spec fn is_true_of(finding: Finding, profile: Profile, axis: Axis) -> Bool {
  match finding {
    :differs(habit) => habit.axis == axis and describes(habit, profile, axis)
    :switches(runs) => runs == profile.trail(axis).runs
      and (runs.size > 1 or (runs.size == 1 and every habit: Habit { not runs[0].fits.has(habit) }))
  }
}

spec fn is_covered(
  path: Text,
  profile: Profile,
  axis: Axis,
  regions: Regions,
  listed: [Exception],
) -> Bool {
  describes(regions.settings_around(path).on(axis), profile, axis) or any item in listed {
    item.path == path and item.axis == axis and is_true_of(item.finding, profile, axis)
  }
}

spec fn is_real(item: Exception, profile: Profile, regions: Regions) -> Bool {
  item.setting == regions.settings_around(item.path).on(item.axis)
    and not describes(item.setting, profile, item.axis)
    and is_true_of(item.finding, profile, item.axis)
}

// Whether each name of each file is described on each axis, by its region or by an exception.
pub spec fn cover(listed: [Exception], files: [TextFile], regions: Regions) -> Bool {
  every file in files {
    every path in file.paths {
      every axis: Axis { is_covered(path, file.profile, axis, regions, listed) }
    }
  }
}

pub spec fn are_real(listed: [Exception], files: [TextFile], regions: Regions) -> Bool {
  every item in listed {
    any file in files {
      file.paths.has(item.path) and is_real(item, file.profile, regions)
    }
  }
}

pub fn finding_for(profile: Profile, axis: Axis, setting: Habit) -> Finding? {
  claim (result is none) == describes(setting, profile, axis)
  claim if result is some(finding) { is_true_of(finding, profile, axis) }

  fits = profile.fits(axis)
  if fits.has(setting) { return none }
  if fits.preferred() is some(habit) {
    :differs(habit)
  } else {
    :switches(profile.trail(axis).runs)
  }
}

spec fn has_no_repeat(listed: [Exception]) -> Bool {
  every j in 0..listed.size {
    every i in 0..j {
      listed[i].path != listed[j].path or listed[i].axis != listed[j].axis
    }
  }
}

fn find_for(path: Text, profile: Profile, regions: Regions) -> List<Exception> {
  claim every axis: Axis { is_covered(path, profile, axis, regions, result) }
  claim every item in result { item.path == path and is_real(item, profile, regions) }
  claim has_no_repeat(result)

  settings = regions.settings_around(path)
  var found = List<Exception>()
  for axis in Axis.all {
    setting = settings.on(axis)
    if finding_for(profile, axis, setting) is some(finding) {
      found.push(Exception { path, axis, setting, finding })
    }
  }

  found
}

// Every name of a file is compared with its own region. A name's exceptions are next to each other.
pub fn find(files: [TextFile], regions: Regions) -> List<Exception> {
  claim cover(result, files, regions)
  claim are_real(result, files, regions)

  // None is listed twice.
  claim if census.has_distinct_names(files) { has_no_repeat(result) }

  var found = List<Exception>()
  for index, file in files {
    // The files so far are described.
    invariant cover(found, files[..index], regions) and are_real(found, files, regions)

    // Only their names are listed, so a later name can't repeat an exception.
    invariant every item in found {
      any earlier in 0..index { files[earlier].paths.has(item.path) }
    }

    for at, path in file.paths {
      invariant cover(found, files[..index], regions) and are_real(found, files, regions)
      invariant every done in file.paths[..at] {
        every axis: Axis { is_covered(done, file.profile, axis, regions, found) }
      }

      invariant every item in found {
        file.paths[..at].has(item.path)
          or any earlier in 0..index { files[earlier].paths.has(item.path) }
      }

      invariant if census.has_distinct_names(files) { has_no_repeat(found) }

      found.append(find_for(path, file.profile, regions))
    }
  }

  found
}
