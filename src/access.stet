// Works out whom a file's owner, group, mode and ACL let in, as Linux does.

// `acl` is as Linux stores it: a header, and then a tag, rights and an id for each entry.
pub data Permissions { user: Int, group: Int, mode: Int, acl: List<u8> = no_acl }

// A header with no entries. Setting it removes an ACL.
pub const no_acl: List<u8> = [2, 0, 0, 0]

pub const sticky_bit = 0o1000

data Rights { reads: Bool, writes: Bool, runs: Bool }

// Looks at the lowest three bits.
fn Rights.from_bits(bits: Int) -> Rights {
  Rights { reads: (bits & 4) != 0, writes: (bits & 2) != 0, runs: (bits & 1) != 0 }
}

fn covers(rights: Rights, wanted: Rights) -> Bool {
  (rights.reads or not wanted.reads)
    and (rights.writes or not wanted.writes)
    and (rights.runs or not wanted.runs)
}

data Grant { group: Int, rights: Rights }

// The rights that take effect. A group may have two grants, as the file's own and by its name.
data Access { users: Map<Int, Rights>, groups: List<Grant>, others: Rights }

const entry_size = 8
const named_user = 0x02
const own_group = 0x04
const named_group = 0x08

fn Permissions.access(self) -> Access {
  (owner, others) = (Rights.from_bits(@mode >> 6), Rights.from_bits(@mode))
  var found = Access { users: Map.of_pairs([(@user, owner)]), groups: [], others }

  // With an ACL, the group's bits of the mode are its mask. Linux ignores it if they're all off.
  mask = (@mode >> 3) & 7
  if @acl == no_acl or mask == 0 {
    found.groups.push(Grant { group: @group, rights: Rights.from_bits(mask) })
    return found
  }

  for entry in @acl[no_acl.size..].chunks(entry_size) {
    id = Int(entry.le32(4) else panic("Linux gives whole entries"))
    rights = Rights.from_bits(Int(entry[2]) & mask)
    match entry[0] {
      access.named_user => _ = found.users.get_or_insert(id, rights)
      access.own_group => found.groups.push(Grant { group: @group, rights })
      access.named_group => found.groups.push(Grant { group: id, rights })
      else => {}  // The mode has the rest.
    }
  }

  found
}

// Whether a user who's in some groups is granted a request.
spec fn Access.allows(self, user: Int, groups: [Int], wanted: Rights) -> Bool {
  if @users.get(user) is some(rights) { return covers(rights, wanted) }
  if every grant in @groups { not groups.has(grant.group) } { return covers(@others, wanted) }
  any grant in @groups { groups.has(grant.group) and covers(grant.rights, wanted) }
}

// Whether these let nobody but `me` do anything that the original's don't.
pub fn Permissions.are_within(self, original: Permissions, me: Int) -> Bool {
  claim every user: Int {
    every groups: List<Int> {
      every wanted: Rights {
        if result and user != me and @access().allows(user, groups, wanted) {
          original.access().allows(user, groups, wanted)
        }
      }
    }
  }

  // Without its sticky bit, whoever may write in a folder could replace the files of others.
  (original.mode & ~@mode & sticky_bit) == 0 and @access().is_within(original.access(), me)
}

// Nothing says who is in which group, so anyone may be in any. An entry can shut out as well as let
// in, so each of the original's counts too, if it's gone.
fn Access.is_within(self, original: Access, me: Int) -> Bool {
  claim every user: Int {
    every groups: List<Int> {
      every wanted: Rights {
        if result and user != me and @allows(user, groups, wanted) {
          original.allows(user, groups, wanted)
        }
      }
    }
  }

  covers(original.others, @others)
    and @users.all((user, rights) => {
      user == me
        or if original.users.get(user) is some(had) {
          covers(had, rights)
        } else {
          original.gives_everyone(rights)
        }
    })
    and original.users.all((user, had) => user == me or @users.has(user) or @gives_at_most(had))
    and @groups.all(
      grant => original.gives_group(grant.group, grant.rights)
        or original.gives_everyone(grant.rights)
    )
    and original.groups.all(
      had => @groups.any(grant => grant.group == had.group)
        or original.gives_group(had.group, @others)
    )
}

fn Access.gives_group(self, group: Int, wanted: Rights) -> Bool {
  @groups.any(grant => grant.group == group and covers(grant.rights, wanted))
}

// These two are about the users who have no entry of their own.
fn Access.gives_everyone(self, wanted: Rights) -> Bool {
  covers(@others, wanted) and @groups.all(grant => @gives_group(grant.group, wanted))
}

fn Access.gives_at_most(self, limit: Rights) -> Bool {
  covers(limit, @others) and @groups.all(grant => covers(limit, grant.rights))
}
