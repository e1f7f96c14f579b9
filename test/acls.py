#!/usr/bin/env python3
"""Moves a folder that has ACLs, which the simulated disk doesn't support."""
import errno
import os
import struct

from program import run, skip, write_files

# The kernel's form of user::rwx, user:77:r-x, group::r-x, mask::r-x and other::---.
NOBODY = 2**32 - 1
ENTRIES = [(1, 7, NOBODY), (2, 5, 77), (4, 5, NOBODY), (16, 5, NOBODY), (32, 0, NOBODY)]
ACL = struct.pack("<I", 2) + b"".join(struct.pack("<HHI", *entry) for entry in ENTRIES)
PLACES = [("", "access"), ("", "default"), ("/a.pdf", "access"), ("/b.html", "access")]

write_files("site", {"old/a.pdf": b"", "old/b.html": b""})
try:
    for name, kind in PLACES:
        os.setxattr(f"site/old{name}", f"system.posix_acl_{kind}", ACL)
except OSError as error:
    if error.errno != errno.ENOTSUP:
        raise
    skip("this disk has no ACLs")

assert run("move", "site", "old", "new").exit_code == 0
for name, kind in PLACES:
    assert os.getxattr(f"site/new{name}", f"system.posix_acl_{kind}") == ACL, (name, kind)

assert run("move", "site", "new", "newer", "--forward").exit_code == 0
for folder in ["new", "newer"]:
    assert os.getxattr(f"site/{folder}/b.html", "system.posix_acl_access") == ACL, folder
