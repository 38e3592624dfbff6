part of census

// Finds the names in a tree that may be in use. `file_trees.walk_in` won't do, since it passes over
// a folder that has gone without a word.

// What a walk finds, before any file is read. `names` has the regular files, in the walk's order,
// and the other fields are as in a Census.
data Walk {
  names: List<HardLink> = [],
  folders: Map<Text, Version> = Map(),
  set_aside: List<SetAside> = [],
  unreadable: List<Unreadable> = [],
}

// A name that a folder's listing gave, before anything else is known of it.
data Child { name: Text, path: Text }

// A child that's a regular file or a folder, and is waiting for its turn in the walk.
data Unvisited { path: Text, metadata: Metadata }

const version_control_folders: List<Text> = [".git", ".hg", ".svn", ".bzr"]

spec fn Walk.knows_of(self, path: Text) -> Bool {
  (any name in @names { name.path == path })
    or @folders.has(path)
    or (any item in @set_aside { item.path == path })
    or (any item in @unreadable { item.path == path })
}

// A name can move from a folder that hasn't been listed to one that has, and so escape a walk. So
// if any folder has changed, the tree is walked again, and if that happens again, the folder is
// named. Fails only if the top itself can't be listed.
fn walk_twice_if_changed(top: io.Folder, only_device: Int?) -> Walk {
  claim if succeeds {
    every listing_of returned listing {
      every item in listing { result.knows_of(item.path) }
    }
  }

  first = walk_once(top, only_device)
  if changed_folders(first.folders, top).is_empty() { return first }

  var second = walk_once(top, only_device)
  add_unreadable(edit second.unreadable, changed_folders(second.folders, top))
  found = Set.of(second.paths())
  lost = first.paths().filter(path => not found.has(path))
  add_unreadable(edit second.unreadable, lost.map(path => Unreadable { path, reason: :missing }))
  second
}

fn Walk.paths(self) -> List<Text> {
  claim every path: Text { result.has(path) == @knows_of(path) }

  @names.map(name => name.path)
    + @folders.keys()
    + @set_aside.map(item => item.path)
    + @unreadable.map(item => item.path)
}

// Goes through each folder in the order of its names' bytes, and enters a subfolder where it comes.
fn walk_once(top: io.Folder, only_device: Int?) -> Walk {
  claim if succeeds {
    every listing_of returned listing {
      every item in listing { result.knows_of(item.path) }
    }
  }

  var walk = Walk {}
  var waiting = walk.enter_folder(top, "", only_device)
  while waiting.pop() is some(entry) {
    invariant every listing_of returned listing {
      every item in listing {
        walk.knows_of(item.path) or any other in waiting { other.path == item.path }
      }
    }

    if entry.metadata.kind is :file {
      walk.names.push(HardLink { path: entry.path, identity: Identity.of(entry.metadata) })
      continue
    }

    walk.folders[entry.path] = Version.of(entry.metadata)
    waiting.append(walk.enter_folder(top.subfolder(entry.path), entry.path, only_device) catch e {
      walk.unreadable.push(Unreadable { path: entry.path, reason: e.reason })
      continue
    })
  }

  walk
}

// Records a folder, and those of its children that are set aside or unreadable. Returns the others,
// in reverse order.
fn Walk.enter_folder(
  edit self,
  folder: io.Folder,
  folder_path: Str,
  only_device: Int?,
) -> List<Unvisited> {
  claim every path: Text {
    if (old self).knows_of(path) { @knows_of(path) }
  }

  claim every listing_of returned listing {
    succeeds and every item in listing {
      @knows_of(item.path) or any entry in result { entry.path == item.path }
    }
  }

  // This is the version that's listed. Opening an automount point makes it another folder.
  @folders[folder_path] = Version.of(file_details.metadata_of(folder))
  var entries = List<Unvisited>()
  listing = listing_of(folder, folder_path)
  for at, Child { name, path } in reverse listing {
    invariant every item in listing[at..] {
      @knows_of(item.path) or any entry in entries { entry.path == item.path }
    }

    metadata = metadata_below(folder, name) catch e {
      @unreadable.push(Unreadable { path, reason: e.reason })
      continue
    }

    is_elsewhere = only_device is some(device) and metadata.device != device
    if omission(name, metadata.kind, is_elsewhere) is some(reason) {
      @set_aside.push(SetAside { path, reason })
    } else {
      entries.push(Unvisited { path, metadata })
    }
  }

  entries
}

// `Folder.list_names` would put a Latin-1 name in another place.
fn listing_of(folder: io.Folder, path: Str) -> List<Child> {
  entries = match FileInfo.read_folder(folder.handle) {
    :ok(entries) => entries
    :failed(reason) => fail folder.error("", reason)
  }

  entries.sorted_by(entry => entry.name[..]).map(entry => {
    name = system.decode_file_name(entry.name)
    Child { name, path: if path.is_empty() { name } else { "{path}/{name}" } }
  })
}

fn metadata_below(folder: io.Folder, path: Str) -> Metadata {
  if path.is_empty() { return file_details.metadata_of(folder) }
  file_details.metadata_in(folder, path) else fail folder.error(path, :missing)
}

fn omission(name: Str, kind: system.FileKind, is_elsewhere: Bool) -> Omission? {
  match kind {
    :file => none
    :folder if version_control_folders.any(folder => folder == name) => :version_control
    :folder => if is_elsewhere { :mount } else { none }
    :link => :symbolic_link
    :pipe | :socket | :char_device | :block_device | :unknown => :special_file
  }
}

// The folders that aren't as they were listed. One that has gone, or been replaced, is `missing`.
fn changed_folders(folders: Map<Text, Version>, top: io.Folder) -> List<Unreadable> {
  folders.filter_map((path, listed) => {
    now = Version.of(metadata_below(top, path) catch e {
      return Unreadable { path, reason: e.reason }
    })

    if now == listed { return none }
    Unreadable { path, reason: if now.identity == listed.identity { :changed } else { :missing } }
  })
}

// Leaves out the names that are there already.
fn add_unreadable(edit unreadable: List<Unreadable>, items: [Unreadable]) {
  claim (old unreadable).is_prefix_of(unreadable)
  claim every item in items {
    any other in unreadable { other.path == item.path }
  }

  var named = Set.of(unreadable.map(item => item.path))
  for item in items {
    invariant every path in named {
      any other in unreadable { other.path == path }
    }

    if named.has(item.path) { continue }
    named.add(item.path)
    unreadable.push(item)
  }
}
