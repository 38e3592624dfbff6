// Walks a tree and measures each file in it once. Nothing else in a survey touches the disk.
part walk

import cores
import file_details
import io
import system
import unix { FileInfo, Metadata }
import ./habits { Habit }
import ./meter { Contents, Meter, reads_naturally }
import ./profiles { Profile }

// Every path here is relative to the top of the tree, which is "". A file has one for each of its
// hard links, in the order of the walk.
pub type Paths = List<Text> where it.size > 0

// `version` is the one that was measured, and is none only for a file that wasn't on a disk.
pub data TextFile { paths: Paths, profile: Profile, version: Version? = none }

// Whether no name is given twice, for one file or for two.
pub spec fn share_no_name<T: Exact>(files: [T], paths_of: fn(T) -> [Text]) -> Bool {
  every i, file in files {
    every j, other in files {
      every at, path in paths_of(file) {
        every other_at, other_path in paths_of(other) {
          if path == other_path { i == j and at == other_at }
        }
      }
    }
  }
}

pub spec fn has_distinct_names(files: [TextFile]) -> Bool {
  share_no_name(files, file => file.paths)
}

pub table Omission | title: Str                      | plural: Str {
  binary           | "binary file"                   | "binary files"
  symbolic_link    | "symbolic link"                 | "symbolic links"
  special_file     | "pipe, socket or device"        | "pipes, sockets or devices"
  version_control  | "version control folder"        | "version control folders"
  mount            | "folder on another file system" | "folders on other file systems"
}

pub data SetAside { path: Text, reason: Omission }
pub data Unreadable { path: Text, reason: system.FsError }

pub data Census {
  files: List<TextFile> = [],
  folders: Map<Text, Version> = Map(),  // those that the walk entered or tried to, by path
  set_aside: List<SetAside> = [],
  unreadable: List<Unreadable> = [],
}

// What all the hard links to a file have in common.
pub data Identity { device: Int, inode: Int }

pub fn Identity.of(metadata: Metadata) -> Identity {
  Identity { device: metadata.device, inode: metadata.inode }
}

// What's different once a file has been written or replaced. An editor can put `modified` back, but
// not `changed`.
pub data Version {
  identity: Identity,
  size: Int,
  modified: system.FileTime,
  changed: system.FileTime,
}

pub fn Version.of(metadata: Metadata) -> Version {
  Version {
    identity: Identity.of(metadata),
    size: metadata.size,
    modified: metadata.modified,
    changed: metadata.changed,
  }
}

// One name of a regular file.
data HardLink { path: Text, identity: Identity }

// A regular file, with all of its names.
data Inode { identity: Identity, paths: Paths }

const piece_size = 1 << 16

// The names of one file, in the order of the walk.
spec fn paths_for(identity: Identity, names: [HardLink]) -> [Text] {
  names.filter(name => name.identity == identity).map(name => name.path)
}

spec fn has_distinct_paths(names: [HardLink]) -> Bool {
  every j in 0..names.size {
    every i in 0..j { names[i].path != names[j].path }
  }
}

// Whether a path is examined, set aside or named as unreadable.
spec fn Census.reports_on(self, path: Text) -> Bool {
  (any file in @files { file.paths.has(path) })
    or (any item in @set_aside { item.path == path })
    or (any item in @unreadable { item.path == path })
}

// The same, or else recorded as a folder.
spec fn Census.knows_of(self, path: Text) -> Bool { @reports_on(path) or @folders.has(path) }

// Whether it still has all that it had before.
spec fn Census.extends(self, before: Census) -> Bool {
  every path: Text {
    (if before.reports_on(path) { @reports_on(path) })
      and if before.folders.has(path) { @folders.has(path) }
  }
}

// Whether no name is lost, and each text file is there once, with all the names of its inode.
spec fn Census.accounts_for(self, names: [HardLink]) -> Bool {
  (every name in names { @reports_on(name.path) })
    and (every file in @files {
      any name in names { file.paths == paths_for(name.identity, names) }
    })
    and if has_distinct_paths(names) { has_distinct_names(@files) }
}

// Fails only if the top itself can't be read.
pub fn take_census(top_path: Path, stays_on_one_file_system: Bool) -> Census {
  claim never uses files except [files.read]
  claim if succeeds {
    any walk_twice_if_changed returned walk { result.accounts_for(walk.names) }
  }

  // Every name that was seen is examined, set aside or named as unreadable, or else is a folder.
  claim if succeeds {
    every listing_of returned listing {
      every item in listing { result.knows_of(item.path) }
    }
  }

  top = io.Folder.open_to_read(top_path)
  device = if stays_on_one_file_system { file_details.metadata_of(top).device } else { none }
  examine_all(top, walk_twice_if_changed(top, device))
}

fn examine_all(top: io.Folder, take walk: Walk) -> Census {
  claim result.accounts_for(old walk.names)
  claim every path: Text {
    if (old walk).knows_of(path) { result.knows_of(path) }
  }

  Walk { names, folders, set_aside, unreadable } = take walk
  var census = Census { folders, set_aside, unreadable }
  files = join_links(names)
  census.record_all(files, cores.map(files, file => examine(top, file)))
  prove census.accounts_for(names)

  // Files may have failed because their folder was renamed since the walk.
  if not census.unreadable.is_empty() {
    gone = changed_folders(census.folders, top).filter(item => item.reason is :missing)
    add_unreadable(edit census.unreadable, gone)
  }

  census.sort()
  census
}

fn Census.sort(edit self) {
  claim @files == old @files and @extends(old self)

  @set_aside.sort_by(item => item.path[..])
  @unreadable.sort_by(item => item.path[..])
}

// Returns each file once, with all of its names.
fn join_links(names: [HardLink]) -> List<Inode> {
  claim every i in 0..result.size {
    every j in 0..i { result[i].identity != result[j].identity }
  }

  claim every name in names {
    any file in result { file.identity == name.identity and file.paths.has(name.path) }
  }

  // A file has just the names of its own inode, each as often as the walk met it.
  claim every file in result { file.paths == paths_for(file.identity, names) }
  claim every file in result {
    any name in names { name.identity == file.identity }
  }

  claim if has_distinct_paths(names) { share_no_name(result, file => file.paths) }

  var files = List<Inode>(), positions = Map<Identity, Size>()
  for at, name in names {
    invariant every identity, position in positions {
      position < files.size and files[position].identity == identity
    }

    invariant every position, file in files { positions.get(file.identity) == position }
    invariant every earlier in names[..at] { positions.has(earlier.identity) }
    invariant every file in files { file.paths == paths_for(file.identity, names[..at]) }
    invariant every file in files {
      every path in file.paths {
        any i in 0..at { names[i].path == path }
      }
    }

    invariant if has_distinct_paths(names) { share_no_name(files, file => file.paths) }

    if positions.get(name.identity) is some(position) {
      files[position].paths.push(name.path)
    } else {
      positions[name.identity] = files.size
      files.push(Inode { identity: name.identity, paths: [name.path] })
    }
  }

  files
}

type Outcome = measured(Contents, Version) | failed(system.FsError)

fn examine(top: io.Folder, file: Inode) -> Outcome {
  // If one hard link has gone, another may still lead to the file.
  for path in file.paths {
    (contents, version) = measure(top, path, file.identity) catch e {
      if e.reason is :missing { continue }
      return :failed(e.reason)
    }

    return :measured(contents, version)
  }

  :failed(:missing)
}

// Fails with `changed` if the file was replaced after the walk or is written while it's read, since
// the result would describe neither version.
fn measure(top: io.Folder, path: Str, identity: Identity) -> (Contents, Version) {
  file = top.open(path)
  version = Version.of(file_details.metadata_of(file))
  if version.identity != identity { fail file.error(:changed) }
  (file.fail_if_changed(() => read_through(file)), version)
}

fn read_through(file: io.File) -> Contents {
  claim never uses files except [files.read]

  // A file that one encoding reads naturally throughout has no switch of encoding.
  claim every habit: Habit {
    every contents: List<u8> {
      if io.holds(file.name, contents)
          and reads_naturally(habit, contents)
          and succeeds
          and result is :text(profile) {
        not profile.encoding.is_mixed()
      }
    }
  }

  var meter = Meter.new(), at = 0, piece = List.filled(piece_size, u8(0))
  loop {
    invariant piece.size == piece_size and at >= 0
    invariant every habit: Habit {
      every contents: List<u8> {
        if io.holds(file.name, contents) and reads_naturally(habit, contents) {
          at <= contents.size and meter.stays_natural(habit, contents[at..])
        }
      }
    }

    size = file.read_at(at, edit piece)
    prove every contents: List<u8> {
      if io.holds(file.name, contents) and at <= contents.size {
        at + size <= contents.size and contents[at..] == piece[..size] + contents[at + size..]
      }
    }

    meter.feed(piece[..size])
    at += size
    if size < piece_size or meter.is_binary { return meter.finish() }
  }
}

// Whether a file is in the list where its outcome belongs, under all of its names.
spec fn Census.has_record(self, paths: [Text], outcome: Outcome) -> Bool {
  match outcome {
    :measured(:text(profile), _) => any file in @files {
      file.paths == paths and identical(file.profile, profile)
    }
    :measured(:binary, _) => every path in paths {
      @set_aside.has(SetAside { path, reason: :binary })
    }
    :failed(reason) => every path in paths { @unreadable.has(Unreadable { path, reason }) }
  }
}

fn Census.record_all(edit self, files: [Inode], take outcomes: List<Outcome>) {
  proved require @files.is_empty() and outcomes.size == files.size
  claim every at, file in files { @has_record(file.paths, (old outcomes)[at]) }

  // Only a text file gets a vote, and it gets one however many names it has.
  claim every text in @files {
    any at, file in files {
      file.paths == text.paths and (old outcomes)[at] is :measured(:text(_), _)
    }
  }

  claim if share_no_name(files, file => file.paths) { has_distinct_names(@files) }
  claim @extends(old self)

  for index, outcome in take outcomes {
    invariant every at in 0..index { @has_record(files[at].paths, (old outcomes)[at]) }
    invariant every text in @files {
      any at in 0..index {
        files[at].paths == text.paths and (old outcomes)[at] is :measured(:text(_), _)
      }
    }

    @record(files[index].paths, outcome)
  }
}

fn Census.record(edit self, paths: Paths, take outcome: Outcome) {
  claim match old outcome {
    :measured(:text(profile), version) =>
      @files == old @files + [TextFile { paths, profile, version }]
    else => @files == old @files
  }

  claim @has_record(paths, old outcome)
  claim (old @files).is_prefix_of(@files)
  claim (old @set_aside).is_prefix_of(@set_aside) and (old @unreadable).is_prefix_of(@unreadable)

  match take outcome {
    :measured(:text(profile), version) => @files.push(TextFile { paths, profile, version })
    :measured(:binary, _) => for path in paths {
      @set_aside.push(SetAside { path, reason: :binary })
    }
    :failed(reason) => for path in paths { @unreadable.push(Unreadable { path, reason }) }
  }
}
