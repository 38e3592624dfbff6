// The folders of a tree, by their paths from the top, which is "".

// Whether a path is anywhere inside a folder other than the top.
pub spec fn is_below(path: [u8], folder: [u8]) -> Bool {
  0 < folder.size < path.size and path[folder.size] == '/' and path[..folder.size] == folder
}

// Returns the folder that a path is in.
pub fn parent_of(path: Str) -> Str {
  claim result.is_empty() or is_below(path, result)
  claim every at in result.size + 1..path.size { path[at] != '/' }

  (before, name) = path.cut_last('/')
  if name is none { "" } else { before }
}

// What a folder has in `values`, or else what the nearest one above it has.
pub spec fn inherited<V: Copy>(values: Map<Text, V>, folder: Str) -> V? {
  decreases folder.size

  if values.has(folder) or folder.is_empty() { return values.get(folder) }
  inherited(values, parent_of(folder))
}

// Some folders and all those above them, numbered as an election needs.
pub type Tree {
  pub readonly numbers: Map<Text, Size> = Map.of_pairs([("", 0)]),
  pub readonly parents: List<Size> = [0],
}
  claim @numbers.get("") == 0 and @parents.size == @numbers.size and @parents.first() == 0
  claim every at, entry in @numbers.entry_list() { entry.value == at }
  claim every folder, at in @numbers {
    folder.is_empty()
      or (at < @parents.size
        and @numbers.get(parent_of(folder)) == @parents[at]
        and @parents[at] < at)
  }

// Numbers the folders in the order given, and each after those above it.
pub fn Tree.of(folders: [Str]) -> Tree {
  claim every folder in folders { result.numbers.has(folder) }
  claim every known, _ in result.numbers {
    known.is_empty() or any folder in folders { known == folder or is_below(folder, known) }
  }

  var tree = Tree {}
  for folder in folders { tree.add(folder) }
  tree
}

// Adds a folder and those above it, if they're new.
fn Tree.add(edit self, folder: Str) {
  claim @numbers.has(folder)
  claim every known, at in old @numbers { @numbers.get(known) == at }
  claim every known, _ in @numbers {
    (old @numbers).has(known) or known == folder or is_below(folder, known)
  }

  var missing = List<Text>(), known = folder
  while not @numbers.has(known) {
    invariant known.is_empty() or known == folder or is_below(folder, known)
    invariant if missing.is_empty() {
      known == folder
    } else {
      missing[0] == folder and known == parent_of(missing[missing.size - 1])
    }

    invariant every at in 1..missing.size { missing[at] == parent_of(missing[at - 1]) }
    invariant every path in missing {
      not @numbers.has(path)
        and (path == folder or is_below(folder, path))
        and known.size < path.size
    }

    invariant every j in 0..missing.size {
      every i in 0..j { missing[j].size < missing[i].size }
    }

    missing.push(known)
    known = parent_of(known)
  }

  var number = @numbers[known]
  for at, path in reverse missing {
    invariant every i in 0..at { not @numbers.has(missing[i]) }
    invariant if at == missing.size {
      @numbers.get(known) == number
    } else {
      @numbers.get(missing[at]) == number
    }

    invariant every other, n in old @numbers { @numbers.get(other) == n }
    invariant every other, _ in @numbers { (old @numbers).has(other) or missing.has(other) }

    @parents.push(number)
    number = @parents.size - 1
    @numbers[path] = number
  }
}

pub proof fn outer_folders_come_first(tree: Tree, folder: Text, outer: Text) {
  require tree.numbers.has(folder), is_below(folder, outer)
  decreases folder.size
  claim tree.numbers.has(outer) and tree.numbers[outer] < tree.numbers[folder]

  if parent_of(folder) != outer { outer_folders_come_first(tree, parent_of(folder), outer) }
}
