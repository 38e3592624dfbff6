// The files of one extension directly in one folder, which a heading such as /tools/*.bat matches.
import ./folders { parent_of }

pub data FileType { folder: Text, extension: Text }

pub spec fn FileType.matches(self, path: Text) -> Bool {
  parent_of(path) == @folder and path.bytes.ends_with(".".bytes + @extension.bytes)
}

pub spec fn FileType.is_valid(self) -> Bool {
  @extension.size > 0 and every byte in @extension.bytes { byte.is_letter() or byte.is_digit() }
}

// Returns the type that matches a path. A name such as .bat has one, though it has no extension.
pub fn matching(path: Text) -> FileType? {
  claim if result is some(file_type) { file_type.is_valid() and file_type.matches(path) }
  claim every file_type: FileType {
    if file_type.is_valid() and file_type.matches(path) { result == file_type }
  }

  (_, some(extension)) = path.cut_last('.') else return none
  if extension.is_empty() or not extension.bytes.all(byte => byte.is_letter() or byte.is_digit()) {
    return none
  }

  FileType { folder: parent_of(path), extension }
}

// Returns a path's own type, or none if its name has no extension.
pub fn of(path: Text) -> FileType? {
  (stem, _) = path.cut_last('.')
  if stem.is_empty() or stem.ends_with("/") { none } else { matching(path) }
}

test "an extension is ASCII letters or digits after the last dot" {
  expect of("tools/old/run.bat") == FileType { folder: "tools/old", extension: "bat" }
  expect of("d.old.M4") == FileType { folder: "", extension: "M4" }
  expect of("a/..7") == FileType { folder: "a", extension: "7" }
  expect of(each("bat", "a.", "a.bat~", "a.c++", "a.é", "a.b c", "a.d/b", ".bat", "a/.bat")) is none
}

test "a name that's only a dot and an extension is matched all the same" {
  expect matching(".bat") == of("a.bat") and matching("a/.bat") == of("a/b.bat")
}
