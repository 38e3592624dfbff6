part of copies

// Gives a copy its original's owner, group, mode and ACL. `file_details.copy_permissions` won't do:
// it leaves out a folder's default ACL, doesn't ask whether an owner who isn't kept would gain, and
// gives up on any ACL whose group can't be kept.

const access_acl = "system.posix_acl_access"
const default_acl = "system.posix_acl_default"

// Of the mode's special bits, this has only a folder's sticky bit, which keeps people out.
fn permissions_of(file: OpenFile) -> Permissions {
  metadata = file_details.metadata_of(file) catch e { fail e.reason }
  kept = if metadata.kind is :folder { 0o777 | access.sticky_bit } else { 0o777 }
  Permissions {
    user: metadata.user,
    group: metadata.group,
    mode: metadata.mode & kept,
    acl: acl_of(file, access_acl),
  }
}

fn acl_of(file: OpenFile, name: Str) -> List<u8> {
  match FileInfo.get_attribute(file, name) {
    :ok(acl) => acl
    :failed(:missing | :unsupported) => access.no_acl
    :failed(reason) => fail reason
  }
}

// Gives a private file or folder all that it can of `original`. Returns false if that would let in
// anyone else, and then may have got partway.
fn give_permissions(file: OpenFile, original: Permissions) -> Bool {
  // It's what the disk says afterwards that counts, since some disks ignore what they're told.
  claim if succeeds and result {
    last permissions_of returned given
      and last Process.user returned me
      and given.are_within(original, me)
  }

  me = Process.user()
  before = permissions_of(file)
  var planned = copy original
  if not (before.group == original.group or set_owner(file, group: original.group)) {
    planned.group = before.group
  }

  // Setting an ACL sets the mode too, so it's the first step that lets anyone in.
  if not planned.are_within(original, me) { return false }
  if not (before.acl == original.acl or set_acl(file, access_acl, original.acl)) {
    planned.acl = before.acl
    if not planned.are_within(original, me) { return false }
  }

  set_mode(file, original.mode)

  // This comes last, as we may have no say over a file that we've given away.
  if before.user != original.user { _ = set_owner(file, user: original.user) }
  permissions_of(file).are_within(original, me)
}

// Gives a private folder its original's permissions, or else fails and leaves it private.
fn open_up(folder: io.Folder, original: io.Folder, surveyed: Identity) {
  if Identity.of(file_details.metadata_of(original)) != surveyed { fail FsError.changed }
  give_default_acl(folder.handle, original.handle)
  is_given = give_permissions(folder.handle, permissions_of(original.handle)) catch reason {
    set_mode(folder.handle, private_folder)
    fail reason
  }

  if not is_given {
    set_mode(folder.handle, private_folder)
    fail FolderProblem.too_open
  }
}

// Gives a folder the ACL that new files in it will start with, if the disk allows.
fn give_default_acl(folder: OpenFile, original: OpenFile) {
  acl = acl_of(original, default_acl)
  if acl_of(folder, default_acl) != acl { _ = set_acl(folder, default_acl, acl) }
}

// Whether a change is one that this user or this disk can't make. An id that means nothing here, as
// in a container, is invalid.
fn is_ruled_out(reason: FsError) -> Bool { reason is :denied | :unsupported | :invalid }

// These two return false if the change is ruled out.
fn set_owner(file: OpenFile, user: Int? = none, group: Int? = none) -> Bool {
  file_details.set_metadata(file, user: user, group: group) catch e {
    if is_ruled_out(e.reason) { return false }
    fail e.reason
  }

  true
}

fn set_acl(file: OpenFile, name: Str, acl: [u8]) -> Bool {
  :failed(reason) = FileControl.set_attribute(file, name, acl) else return true
  if is_ruled_out(reason) { return false }
  fail reason
}

fn set_mode(file: OpenFile, mode: Int) {
  file_details.set_metadata(file, mode: mode) catch e { fail e.reason }
}
