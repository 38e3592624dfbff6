#!/usr/bin/env python3
"""Checks the owners, groups and ACLs of copies on the real disk, which the simulated one doesn't obey."""
import ctypes
import errno
import itertools
import os
import random
import re
import stat
import struct
import sys

from helpers import habits, write

ACCESS, DEFAULT = "system.posix_acl_access", "system.posix_acl_default"
OWNER, USER, OWN_GROUP, GROUP, MASK, OTHERS = 1, 2, 4, 8, 16, 32
SECRET = b"secret\r\n"


def acl(*entries):
    """Each entry is a tag, its rights and, for a named user or group, an id."""
    return struct.pack("<I", 2) + b"".join(struct.pack("<HHi", *(*e, -1)[:3]) for e in entries)


def permissions(path):
    details = os.stat(path)
    acls = {name: os.getxattr(path, name) for name in os.listxattr(path) if name in (ACCESS, DEFAULT)}
    return details.st_uid, details.st_gid, oct(details.st_mode & 0o7777), acls


def convert(out, tree, **options):
    """Converts a tree that has been made LF, so that each file with CR LF is due a copy."""
    return habits("--min-files", "999", "--convert", out, tree, **options)


def make_lf(tree, count):
    for number in range(count):
        write(f"{tree}/lf{number}", b"plain\n")


def check_one_grant_and_one_group():
    make_lf("t", 3)
    write("t/x", SECRET)
    os.setxattr("t/x", ACCESS, acl((OWNER, 6), (USER, 6, 1234), (OWN_GROUP, 0), (MASK, 6), (OTHERS, 0)))
    write("t/y", SECRET)
    os.chown("t/y", -1, GROUPS[-1])
    os.chmod("t/y", 0o640)
    result = convert("out", "t")
    assert (result.returncode, result.stderr) == (0, ""), result
    for name in "xy":
        assert permissions(f"out/{name}") == permissions(f"t/{name}"), permissions(f"out/{name}")


def random_acl(rng):
    named = [[(tag, rng.randrange(8), id) for id in sorted(set(ids)) if rng.random() < 0.3]
             for tag, ids in [(USER, USERS), (GROUP, GROUPS)]]
    return acl((OWNER, 7), *named[0], (OWN_GROUP, rng.randrange(8)), *named[1], (MASK, 7), (OTHERS, 0))


def scramble(rng, path):
    is_folder = os.path.isdir(path)
    for name in [ACCESS, DEFAULT][:1 + is_folder]:
        if rng.random() < 0.5:
            os.setxattr(path, name, random_acl(rng))
    if IS_ROOT:
        os.chown(path, rng.choice(USERS), -1)
    os.chown(path, -1, rng.choice(GROUPS))
    mode = rng.choice([0o600, 0o640, 0o644, 0o604, 0o755, 0o777, rng.randrange(0o1000)])
    sticky = stat.S_ISVTX if is_folder and rng.random() < 0.3 else 0
    os.chmod(path, mode | sticky | (0 if IS_ROOT else 0o700))


def grants(details, user, groups, wanted):
    """Judges a request as Linux does, which ignores an ACL whose mask is empty."""
    owner, group, mode, acls = details
    mode = int(mode, 8)
    mask = mode >> 3 & 7
    entries = [(OWN_GROUP, 7, -1)]
    if ACCESS in acls and mask:
        entries = list(struct.iter_unpack("<HHi", acls[ACCESS][4:]))
    own = [rights & mask for tag, rights, id in entries if tag == USER and id == user]
    shared = [rights & mask for tag, rights, id in entries
              if tag == OWN_GROUP and group in groups or tag == GROUP and id in groups]
    return any(wanted & ~rights == 0 for rights in ([mode >> 6] if user == owner else own or shared or [mode]))


def lets_in_others(copy, original):
    memberships = [groups for size in range(3) for groups in itertools.combinations(GROUPS, size)]
    return any(grants(copy, *request) and not grants(original, *request)
               for request in itertools.product([*USERS[1:], 4999], memberships, range(1, 8)))


def give_up_chown():
    """Leaves root, like any other user, unable to give a file away."""
    assert ctypes.CDLL(None).prctl(24, 0, 0, 0, 0) == 0  # PR_CAPBSET_DROP, CAP_CHOWN


def check_random_tree(seed, may_chown):
    rng = random.Random(seed)
    tree, holder = f"tree{seed}", f"holder{seed}"
    folders, files = ["a", "a/b", "c", "."], ["1", "2", "a/1", "a/2", "a/b/1", "a/b/2", "c/1"]
    make_lf(tree, len(files) + 1)
    for path in files:
        write(f"{tree}/{path}", SECRET)
    for path in files + folders:
        scramble(rng, f"{tree}/{path}")

    # OUT is made where new files inherit a group and an ACL.
    os.mkdir(holder)
    inherited = rng.choice(GROUPS)
    os.chown(holder, -1, inherited)
    os.chmod(holder, 0o2755)
    if rng.random() < 0.5:
        os.setxattr(holder, DEFAULT, random_acl(rng))
    result = convert(f"{holder}/out", tree, preexec_fn=None if may_chown else give_up_chown)

    named, copied = set(), []
    for path in files + folders:
        original, copy = permissions(f"{tree}/{path}"), f"{holder}/out/{path}"
        group = original[1] if may_chown or original[1] in [os.getegid(), *os.getgroups()] else inherited
        best = (original[0] if may_chown else os.geteuid(), group, *original[2:])
        if path in folders[:-1] and not any(file.startswith(path) for file in copied):
            assert not os.path.exists(copy), (seed, path)
        elif not lets_in_others(best, original):
            assert permissions(copy) == best, (seed, path, permissions(copy), best)
            copied.append(path)
        elif path in files:
            assert not os.path.exists(copy), (seed, path)
            named.add(path)
        else:
            assert os.stat(copy).st_uid == os.geteuid() and os.stat(copy).st_mode & 0o777 == 0o700, seed
            named.add(path)

    assert not any(name.startswith("unfinished") for name in os.listdir(f"{holder}/out")), seed
    assert set(re.findall(r"copy of (?:the folder )?(\S+?)/?:", result.stderr)) == named, (seed, result)
    assert result.returncode == (1 if named else 0), (seed, result)


# Root may give a file to anyone.
IS_ROOT = os.geteuid() == 0
USERS = [os.geteuid(), 4001, 4002]
GROUPS = [os.getegid()] + ([4001, 4002] if IS_ROOT else os.getgroups())

try:
    write("probe/file", SECRET)
    os.setxattr("probe/file", ACCESS, acl((OWNER, 6), (USER, 6, 1234), (OWN_GROUP, 0), (MASK, 6), (OTHERS, 0)))
except OSError as error:
    if error.errno not in (errno.EOPNOTSUPP, errno.EINVAL):
        raise
    with open(os.environ["SKIP_FILE"], "w") as reason:
        reason.write("this disk has no ACLs")
    sys.exit()

for tree_seed in range(300):
    check_random_tree(tree_seed, may_chown=tree_seed < 100 or not IS_ROOT)
check_one_grant_and_one_group()
