part of regions

proof fn ascii_files_are_left_out(files: [TextFile]) {
  claim without_ascii(files.map(voter_of))
    == without_ascii(files.filter(shows_encoding).map(voter_of))
}

proof fn nominee_is_inherited(
  tree: Tree,
  nominees: Map<Text, Habit>,
  settings: [Settings],
  folder: Str,
) {
  require every known, _ in nominees { tree.numbers.has(known) }
  require settings.size == tree.parents.size
  require every known, at in tree.numbers {
    is_as_nominated(settings[at].encoding, nominees, known)
  }

  decreases folder.size
  claim inherited(tree.numbers, folder) is some(at)
    and at < settings.size
    and is_as_nominated(settings[at].encoding, nominees, folder)

  if not tree.numbers.has(folder) {
    nominee_is_inherited(tree, nominees, settings, parent_of(folder))
  }
}

spec fn marks_changes(regions: Regions, tree: Tree, settings: [Settings]) -> Bool {
  settings.size == tree.parents.size
    and regions.top == settings[0]
    and (every folder, own in regions.inner {
      not folder.is_empty() and tree.numbers.get(folder) is some(at) and own == settings[at]
    })
    and every folder, at in tree.numbers {
      regions.inner.has(folder) or settings[at] == settings[tree.parents[at]]
    }
}

proof fn settings_are_kept(regions: Regions, tree: Tree, settings: [Settings], folder: Str) {
  require marks_changes(regions, tree, settings)
  decreases folder.size
  claim inherited(tree.numbers, folder) is some(at)
    and at < settings.size
    and regions.settings_in(folder) == settings[at]

  if not folder.is_empty() {
    settings_are_kept(regions, tree, settings, parent_of(folder))
  }
}
