#!/usr/bin/env python3
"""Checks the owners, groups and ACLs of copies on the real disk, which the simulated one doesn't obey."""
import errno
import os
import struct
import subprocess
import sys

ACCESS, DEFAULT = "system.posix_acl_access", "system.posix_acl_default"
OWNER, USER, OWN_GROUP, GROUP, MASK, OTHERS = 1, 2, 4, 8, 16, 32


def acl(*entries):
    """Each entry is a tag, its rights and, for a named user or group, an id."""
    return struct.pack("<I", 2) + b"".join(struct.pack("<HHi", *(*e, -1)[:3]) for e in entries)


def permissions(path):
    details = os.stat(path)
    acls = {name: os.getxattr(path, name) for name in os.listxattr(path) if name in (ACCESS, DEFAULT)}
    return details.st_uid, details.st_gid, oct(details.st_mode & 0o7777), acls


def write(path, contents=b"secret\r\n"):
    os.makedirs(os.path.dirname(path), exist_ok=True)
    with open(path, "wb") as file:
        file.write(contents)


def convert(out, tree, **options):
    """Converts a tree that has been made LF, so that each file with CR LF is due a copy."""
    command = [os.environ["PROGRAM"], "--min-files", "999", "--convert", out, tree]
    return subprocess.run(command, capture_output=True, text=True, **options)


def make_lf(tree, count):
    for number in range(count):
        write(f"{tree}/lf{number}", b"plain\n")


def check_ticket():
    make_lf("t", 3)
    write("t/x")
    os.setxattr("t/x", ACCESS, acl((OWNER, 6), (USER, 6, 1234), (OWN_GROUP, 0), (MASK, 6), (OTHERS, 0)))
    write("t/y")
    os.chown("t/y", -1, GROUPS[-1])
    os.chmod("t/y", 0o640)
    result = convert("out", "t")
    assert (result.returncode, result.stderr) == (0, ""), result
    for name in "xy":
        assert permissions(f"out/{name}") == permissions(f"t/{name}"), permissions(f"out/{name}")


# Root may give a file to anyone.
IS_ROOT = os.geteuid() == 0
GROUPS = [os.getegid()] + ([4001, 4002] if IS_ROOT else os.getgroups())

try:
    write("probe/file")
    os.setxattr("probe/file", ACCESS, acl((OWNER, 6), (USER, 6, 1234), (OWN_GROUP, 0), (MASK, 6), (OTHERS, 0)))
except OSError as error:
    if error.errno not in (errno.EOPNOTSUPP, errno.EINVAL):
        raise
    with open(os.environ["SKIP_FILE"], "w") as reason:
        reason.write("this disk has no ACLs")
    sys.exit()

check_ticket()
