const me = 1

fn theirs(mode: Int) -> Permissions { Permissions { user: 2, group: 20, mode } }

fn with_acl(mode: Int, entries: [(u8, u8, u32)]) -> Permissions {
  var acl = copy no_acl
  for (tag, rights, id) in entries {
    acl.extend([tag, 0, rights, 0])
    acl.put_le32(id)
  }

  Permissions { ..theirs(mode), acl }
}

test "another group will do only if the group has the same rights as everyone" {
  mode = 0o700 | each(0..0o100)
  expect Permissions { ..theirs(mode), group: 10 }.are_within(theirs(mode), me)
    == (((mode >> 3) & 7) == (mode & 7))
}

test "I may be the owner, unless the original's owner would gain by it" {
  (mode, is_safe) = each((0o600, true), (0o664, true), (0o464, false), (0o044, false))
  expect Permissions { ..theirs(mode), user: me }.are_within(theirs(mode), me) == is_safe
}

test "an ACL can't be dropped if it shuts out the group or a user" {
  grant = with_acl(0o660, [(named_user, 6, 1234), (own_group, 0, 0)])
  ban = with_acl(0o644, [(named_user, 0, 1234), (own_group, 4, 0)])
  idle = with_acl(0o644, [(named_user, 4, 1234), (own_group, 4, 0)])
  expect not theirs(0o660).are_within(grant, me) and not theirs(0o644).are_within(ban, me)
  expect theirs(0o644).are_within(idle, me)
  expect Permissions { ..grant, user: me, group: 10 }.are_within(grant, me)
}

test "a folder has to stay sticky" { expect not theirs(0o777).are_within(theirs(0o1777), me) }

test "permissions are within themselves" (mode: u8, entries: List<(u8, u8, u32)>) {
  permissions =
    with_acl(Int(mode) * 2 + 1, entries.map(((tag, rights, id)) => (tag % 9, rights, id % 3)))
  expect permissions.are_within(permissions, me)
}
