// Trees of small files, for the tests of what's done with a census.
import ./census { Census, TextFile }
import ./exceptions { Exception }
import ./regions { MinFiles, Regions }
import ./samples { profile_of, raw }

pub table Sample | text: Str {
  ascii          | "plain"
  unix           | "été\n\tx\n"
  windows        | "%E9t%E9\r\n    x\r\n"
  curly          | "l%92%E9t%E9\r\n  x\r\n"
  dos            | "Qu%82bec\r\n"
  marked         | "%EF%BB%BFx\n"
  wide           | "%FF%FEx%00%0A%00"
  pasted         | "été\n\tx\n%E9t%E9\r\n    x\r\n"
  empty          | ""
}

pub table Place | prefix: Str {
  top           | ""
  a             | "a/"
  a_b           | "a/b/"
  a_b_c         | "a/b/c/"
  a_d           | "a/d/"
  ab            | "ab/"
}

// In `text`, %E9 stands for the byte 0xe9.
pub fn file_with(paths: [Str], text: Str) -> TextFile {
  TextFile { paths: paths.map(path => "{path}"), profile: profile_of(raw(text)) }
}

pub fn file(paths: [Str], sample: Sample) -> TextFile { file_with(paths, sample.text) }

// Returns `count` files of each sample in each place, named by their positions.
pub fn files_of(groups: [(Place, Sample, Int)]) -> List<TextFile> {
  var files = List<TextFile>()
  for (place, sample, count) in groups {
    for _ in 0..count { files.push(file(["{place.prefix}{files.size}"], sample)) }
  }

  files
}

pub type Count = Int where 1 <= it <= 5
pub data Group { place: Place, sample: Sample, count: Count }

pub fn generated_files(groups: [Group]) -> List<TextFile> {
  files_of(groups.map(group => (group.place, group.sample, Int(group.count))))
}

// The same, with a second name in `place` for every third file.
pub fn linked_files(groups: [Group], place: Place) -> List<TextFile> {
  var files = generated_files(groups)
  for index in 0..files.size by 3 { files[index].paths.push("{place.prefix}link{index}") }
  files
}

// What main has worked out by the time that it prints anything.
pub data Survey { census: Census, regions: Regions, found: List<Exception> }

pub fn survey_of(files: [TextFile], min_files: MinFiles = 3) -> Survey {
  survey_in(regions.divide(files, min_files), files)
}

// Judges files against regions that they had no say in.
pub fn survey_in(take divided: Regions, files: [TextFile]) -> Survey {
  Survey { census: Census { files }, found: exceptions.find(files, divided), regions: divided }
}
