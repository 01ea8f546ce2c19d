#!/usr/bin/env python3
"""Checks on a real disk that sharing the folder above --out shares $PROGRAM's tables, run after run."""
import errno
import os
import struct
import sys
from pathlib import Path

from helpers import condense

EXAMPLE = Path(__file__).resolve().parent.parent / "example"
PLANNER = 4242
NO_ID = 0xFFFFFFFF
OWNER, USER, GROUP, MASK, OTHERS = 1, 2, 4, 16, 32


def skip(reason):
    Path(os.environ["SKIP_FILE"]).write_text(reason)
    sys.exit(0)


def check_runs(above, rights_to):
    """`rights_to` gives the planner's rights to a path, as one digit of a mode."""
    out = Path(above, "feed")
    for _ in range(2):
        condense(out, EXAMPLE / "sailings.csv", EXAMPLE / "landings.csv")
        assert rights_to(out) == 5, f"the planner can't open {out}"
        assert [rights_to(table) for table in out.iterdir()] == [4] * 8, f"it can't read {out}"


def rights_by_group(path):
    return path.stat().st_mode >> 3 & 7 if path.stat().st_gid == group else 0


def rights_by_list(path):
    entries = struct.iter_unpack("<HHI", os.getxattr(path, "system.posix_acl_access")[4:])
    rights = {(tag, who): bits for tag, bits, who in entries}
    return rights[USER, PLANNER] & rights[MASK, NO_ID]


os.umask(0o027)
groups = {PLANNER} if os.geteuid() == 0 else set(os.getgroups()) - {os.getegid()}
if not groups:
    skip("this user has no second group")
group = min(groups)
os.mkdir("by_group")
os.chown("by_group", -1, group)
os.chmod("by_group", 0o2750)
check_runs("by_group", rights_by_group)

# This is what setfacl -m u:planner:rx,d:u:planner:rx does.
access_list = struct.pack("<I", 2) + b"".join(struct.pack("<HHI", *entry) for entry in [
    (OWNER, 7, NO_ID), (USER, 5, PLANNER), (GROUP, 5, NO_ID), (MASK, 5, NO_ID), (OTHERS, 0, NO_ID)])
os.mkdir("by_list")
try:
    for kind in ("access", "default"):
        os.setxattr("by_list", f"system.posix_acl_{kind}", access_list)
except OSError as error:
    if error.errno != errno.ENOTSUP:
        raise
    skip("this disk has no access lists")
check_runs("by_list", rights_by_list)
