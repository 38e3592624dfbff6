// Decides which names get a corrected copy, how each is read, and what it's written in.
import ./census { TextFile, Version }
import ./decoder { Source }
import ./exceptions { describes }
import ./habits { Habit }
import ./profiles { Profile }
import ./regions { Regions, Settings }
import ./transcoder { Target }

pub data Correction {
  path: Text,
  version: Version?,
  region_encoding: Habit,
  source: Source,
  target: Target,
}

// Whether a file is in its target's encoding and line endings throughout. Unless it's plain ASCII,
// it isn't if the survey reads it in its region's encoding, and that's another one.
spec fn is_at_target(profile: Profile, region_encoding: Habit, target: Target) -> Bool {
  describes(target.encoding, profile, :encoding)
    and describes(target.line_ending, profile, :line_ending)
    and (profile.encoding.runs.is_empty()
      or region_encoding == target.encoding
      or not describes(region_encoding, profile, :encoding))
}

// Whether a file is read by its runs if it switches, or else in an encoding that describes it,
// which is its region's if that does.
spec fn is_as_surveyed(source: Source, profile: Profile, region_encoding: Habit) -> Bool {
  match source {
    :by_runs(trail) => trail.runs == profile.encoding.runs
      and every habit: Habit { not describes(habit, profile, :encoding) }
    :throughout(encoding) => describes(encoding, profile, :encoding)
      and (encoding == region_encoding or not describes(region_encoding, profile, :encoding))
  }
}

spec fn is_due(item: Correction, file: TextFile, regions: Regions, to_utf8: Bool) -> Bool {
  settings = regions.settings_around(item.path)
  file.paths.has(item.path)
    and item.version == file.version
    and item.region_encoding == settings.encoding
    and item.target == target_of(settings, to_utf8)
    and not is_at_target(file.profile, settings.encoding, item.target)
    and is_as_surveyed(item.source, file.profile, settings.encoding)
}

spec fn are_due(planned: [Correction], files: [TextFile], regions: Regions, to_utf8: Bool) -> Bool {
  every item in planned {
    any file in files { is_due(item, file, regions, to_utf8) }
  }
}

// Whether each of a file's names is at its target, or else has a correction.
spec fn cover(
  planned: [Correction],
  paths: [Text],
  profile: Profile,
  regions: Regions,
  to_utf8: Bool,
) -> Bool {
  every path in paths {
    settings = regions.settings_around(path)
    is_at_target(profile, settings.encoding, target_of(settings, to_utf8))
      or any item in planned { item.path == path }
  }
}

// Every name of a file is judged by its own region. They come in the order of the exceptions.
pub fn plan(files: [TextFile], regions: Regions, to_utf8: Bool) -> List<Correction> {
  claim are_due(result, files, regions, to_utf8)
  claim every file in files { cover(result, file.paths, file.profile, regions, to_utf8) }

  var planned = List<Correction>()
  for index, file in files {
    for at, path in file.paths {
      invariant are_due(planned, files, regions, to_utf8)
      invariant every done in files[..index] {
        cover(planned, done.paths, done.profile, regions, to_utf8)
      }

      invariant cover(planned, file.paths[..at], file.profile, regions, to_utf8)

      settings = regions.settings_around(path)
      target = target_of(settings, to_utf8)
      if needs_no_copy(file.profile, settings.encoding, target) { continue }
      source = source_of(file.profile, settings.encoding)
      planned.push(Correction {
        path,
        version: file.version,
        region_encoding: settings.encoding,
        source,
        target,
      })
    }
  }

  planned
}

fn target_of(settings: Settings, to_utf8: Bool) -> Target {
  claim result.encoding is not :ascii and if to_utf8 { result.encoding is :utf8 }

  Target {
    encoding: if to_utf8 { :utf8 } else { settings.encoding.if_shown() else :utf8 },
    line_ending: settings.line_ending.if_shown() else :lf,
  }
}

// A file that switches fits nothing. One that fits its region is read in the region's encoding, so
// it isn't enough that its bytes pass for the target's: a Mac's "d’état" is "dՎtat" in UTF-8.
fn needs_no_copy(profile: Profile, region_encoding: Habit, target: Target) -> Bool {
  claim result == is_at_target(profile, region_encoding, target)

  encodings = profile.fits(:encoding)
  is_read_otherwise =
    not profile.is_plain() and encodings.has(region_encoding) and region_encoding != target.encoding
  encodings.has(target.encoding)
    and not is_read_otherwise
    and profile.fits(:line_ending).has(target.line_ending)
}

// A file that fits its region is read in the region's encoding, and not in the first that it fits,
// since those can differ: Latin-1's "¤" is "€" in ISO 8859-15.
fn source_of(profile: Profile, region_encoding: Habit) -> Source {
  claim is_as_surveyed(result, profile, region_encoding)

  match exceptions.finding_for(profile, :encoding, region_encoding) {
    none => :throughout(region_encoding)
    some(:differs(own)) => :throughout(own)
    some(:switches(_)) => :by_runs(profile.encoding)
  }
}
