// Decides which names get a corrected copy, how each is read, and what it's written in.
import ./census { TextFile, Version }
import ./exceptions
import ./habits { Habit }
import ./profiles { Profile }
import ./regions { Regions, Settings }
import ./transcoder { Source, Target }

pub data Correction { path: Text, version: Version?, source: Source, target: Target }

// Every name of a file is judged by its own region. They come in the order of the exceptions.
pub fn plan(files: [TextFile], regions: Regions, to_utf8: Bool) -> List<Correction> {
  var planned = List<Correction>()
  for file in files {
    for path in file.paths {
      settings = regions.settings_around(path)
      target = target_of(settings, to_utf8)
      if fits(file.profile, target) { continue }
      source = source_of(file.profile, settings.encoding)
      planned.push(Correction { path, version: file.version, source, target })
    }
  }

  planned
}

fn target_of(settings: Settings, to_utf8: Bool) -> Target {
  Target {
    encoding: if to_utf8 or settings.encoding is :ascii { :utf8 } else { settings.encoding },
    line_ending: if settings.line_ending is :unbroken { :lf } else { settings.line_ending },
  }
}

// A file that switches fits nothing.
fn fits(profile: Profile, target: Target) -> Bool {
  profile.fits(:encoding).has(target.encoding)
    and profile.fits(:line_ending).has(target.line_ending)
}

// A file that fits its region is read in the region's encoding, and not in the first that it fits,
// since those can differ: Latin-1's "¤" is "€" in ISO 8859-15.
fn source_of(profile: Profile, setting: Habit) -> Source {
  match exceptions.finding_for(profile, :encoding, setting) {
    none => :throughout(setting)
    some(:differs(own)) => :throughout(own)
    some(:switches(_)) => :by_runs(profile.encoding)
  }
}
