part of copies

// Writes each copy as a draft, so that a refused or unfinished one never has its name.

// Tries to write a copy, and returns none if it did.
fn Destination.refusal_of(self, item: Correction) -> Refusal? {
  draft = "unfinished-{codec.hex(Random.bytes(16))}"
  @write(item, draft) catch e {
    @out.remove(draft, durable: false) catch stuck { return :unwritable(stuck.reason) }
    return match e {
      Refusal(refusal) => refusal
      io.Error(failure) => :unwritable(failure.reason)
      FsError(reason) => :unwritable(reason)
    }
  }

  none
}

// Writes a copy under the name `draft`, and gives it its own name only once it's whole.
fn Destination.write(self, item: Correction, draft: Str) {
  // Only a draft that has all of the text, and is on the disk, gets a copy's name.
  claim before io.Folder.rename_new(_, from, to, _, _) {
    from == draft and to == item.path and transcode returned none and io.File.sync returned _
  }

  claim before io.Folder.rename_new(_, _, _, _, _) { doubtful_paste returned none }
  claim if succeeds { io.Folder.rename_new returned _ }

  // None of the text is written until the draft is known to let in nobody else.
  claim before transcode(_, _, _) { give_permissions returned true }

  original = @tree.open(item.path) catch e { fail Refusal.unreadable(e.reason) }
  permissions = permissions_of(original.handle) catch reason { fail Refusal.unreadable(reason) }
  check_unchanged(original, item)
  var output = Output { file: @out.create_new(draft, replacing: none, mode: private_file) }
  if not give_permissions(output.file.handle, permissions) { fail Refusal.too_open }
  refusal = earlier_of(doubtful_paste(original, item), transcode(original, item, edit output))

  // If the file has changed meanwhile, that may be all that's wrong with the line.
  check_unchanged(original, item)
  if refusal is some(reason) { fail reason }

  output.file.sync()
  folder = parent_of(item.path)
  if not folder.is_empty() {
    @out.make_folders(folder, mode: private_folder, durable: false)
  }

  @out.rename_new(draft, item.path, durable: false)
}

fn check_unchanged(original: io.File, item: Correction) {
  metadata = file_details.metadata_of(original) catch e { fail Refusal.unreadable(e.reason) }
  if item.version != Version.of(metadata) { fail Refusal.changed }
}

// Of two reasons to refuse a text, the one on the earlier line is named. A tie goes to the paste.
fn earlier_of(paste: DoubtfulPaste?, bad_line: BadLine?) -> Refusal? {
  match (paste, bad_line) {
    (some(run), some(line)) if line.number < run.first_line => :bad_line(line)
    (some(run), _) => :doubtful_paste(run)
    (none, some(line)) => :bad_line(line)
    (none, none) => none
  }
}
