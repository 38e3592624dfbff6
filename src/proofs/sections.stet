part of sections

// The settings of the last region around a path, among the first `count`.
spec fn last_around(regions: Regions, count: Int, path: Text) -> Settings {
  decreases max(count, 0)

  if count <= 0 { return regions.top }
  if regions.inner.entry_list().get(count - 1) is some(entry) and is_below(path, entry.key) {
    return entry.value
  }

  last_around(regions, count - 1, path)
}

proof fn innermost_is_last(regions: Regions, path: Text) {
  claim last_around(regions, regions.inner.size, path) == regions.settings_around(path)

  spec entries = regions.inner.entry_list()
  spec folder = regions.around(path)
  if entries.find_where(entry => entry.key == folder) is some(at) {
    prove every i in at + 1..entries.size { not is_below(path, entries[i].key) }
    none_between(regions, at + 1, entries.size, path)
  } else {
    none_between(regions, 0, entries.size, path)
  }
}

proof fn none_between(regions: Regions, from: Int, to: Int, path: Text) {
  require 0 <= from <= to <= regions.inner.size
  require every at in from..to { not is_below(path, regions.inner.entry_list()[at].key) }
  claim last_around(regions, to, path) == last_around(regions, from, path)
}

// Until a region's section comes, the paths in it have the settings around its folder.
proof fn outer_is_last(regions: Regions, at: Int, path: Text) {
  require 0 <= at < regions.inner.size, is_below(path, regions.inner.entry_list()[at].key)
  claim last_around(regions, at, path)
    == regions.settings_around(regions.inner.entry_list()[at].key)

  spec entries = regions.inner.entry_list()
  spec folder = entries[at].key
  innermost_is_last(regions, folder)
  none_between(regions, at, entries.size, folder)
  prove every i in 0..at {
    is_below(path, entries[i].key) == is_below(folder, entries[i].key)
  }

  prove every count in 0..=at {
    last_around(regions, count, path) == last_around(regions, count, folder)
  }
}

// A name's exception on an axis, or else its region's setting.
spec fn intended(regions: Regions, found: [Exception], path: Text, axis: Axis) -> Setting {
  if found.last_where(item => item.path == path and item.axis == axis) is some(item) {
    return setting_for(item)
  }

  Setting { habit: regions.settings_around(path).on(axis) }
}

// Whether these settings are those of a path's exceptions.
spec fn are_own(settings: [Setting], found: [Exception], path: Text) -> Bool {
  every axis: Axis {
    settings.last_where(setting => setting.habit.axis == axis)
      == found
        .last_where(item => item.path == path and item.axis == axis)
        .map(item => setting_for(item))
  }
}

spec fn has_name(
  names: [Name],
  path: Text,
  profile: Profile,
  regions: Regions,
  found: [Exception],
) -> Bool {
  any name in names {
    name.path == path
      and identical(name.profile, profile)
      and name.encoding == intended(regions, found, path, :encoding).habit
      and are_own(name.own, found, path)
  }
}

proof fn intended_suits(
  files: [TextFile],
  regions: Regions,
  found: [Exception],
  file: TextFile,
  path: Text,
  axis: Axis,
) {
  require census.has_distinct_names(files),
    exceptions.cover(found, files, regions),
    exceptions.are_real(found, files, regions)
  require any other in files { identical(other, file) }
  require file.paths.has(path)
  claim intended(regions, found, path, axis).suits(file.profile, axis)
}
