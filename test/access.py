#!/usr/bin/env python3
"""Replaces folders that have access lists. The simulated disk doesn't give those a meaning."""
import errno
import os
import pathlib
import struct
import subprocess
import sys
import tempfile

ACCESS, DEFAULT = "system.posix_acl_access", "system.posix_acl_default"
OWNER, USER, OWN_GROUP, GROUP, MASK, OTHER = 1, 2, 4, 8, 16, 32
NO_ID = 0xFFFFFFFF


def access_list(group, mask, other, users={}, groups={}):
    """Linux's form of a list. Each right is a digit of a mode."""
    entries = [(OWNER, 7, NO_ID), (OWN_GROUP, group, NO_ID), (MASK, mask, NO_ID)]
    entries += [(OTHER, other, NO_ID)]
    entries += [(USER, rights, user) for user, rights in users.items()]
    entries += [(GROUP, rights, named) for named, rights in groups.items()]
    entries.sort(key=lambda entry: (entry[0], entry[2]))
    return struct.pack("<I", 2) + b"".join(struct.pack("<HHI", *entry) for entry in entries)


def list_of(path, kind):
    return os.getxattr(path, kind) if kind in os.listxattr(path) else None


def permissions(path):
    return path.stat().st_mode, path.stat().st_gid, list_of(path, ACCESS), list_of(path, DEFAULT)


def run(plan, *options, umask=0o022):
    command = [os.environ["PROGRAM"], "m", plan, *options]
    return subprocess.run(command, capture_output=True, text=True, umask=umask)


def new_plan(passed_on=None, name="plan"):
    """A plan in a folder of its own, which passes on the given list."""
    plan = pathlib.Path(tempfile.mkdtemp(dir=".")) / name
    if passed_on:
        os.setxattr(plan.parent, DEFAULT, passed_on)
    assert run(plan).returncode == 0
    return plan


def check_carried_over(plan):
    before = permissions(plan)
    for options in [], ["--keep", plan]:
        result = run(plan, *options)
        assert (result.returncode, result.stderr) == (0, ""), result
        assert (plan / "last-job.txt").exists() == bool(options)
        assert permissions(plan) == before, (permissions(plan), before)


lets_one_in = access_list(group=0, mask=5, other=0, users={1234: 5})
shuts_one_out = access_list(group=5, mask=5, other=5, users={1234: 0})

pathlib.Path("m").write_text("axis os: linux, macos\naxis db: pg, mysql\n")
try:
    os.setxattr(tempfile.mkdtemp(dir="."), ACCESS, lets_one_in)
except (AttributeError, OSError) as error:
    if isinstance(error, OSError) and error.errno != errno.EOPNOTSUPP:
        raise
    pathlib.Path(os.environ["SKIP_FILE"]).write_text("this disk has no POSIX access lists")
    sys.exit()

for own_list in lets_one_in, shuts_one_out:
    plan = new_plan()
    os.setxattr(plan, ACCESS, own_list)
    check_carried_over(plan)

check_carried_over(new_plan(passed_on=lets_one_in))

# The parent's list came later, so this folder shuts out the user whom a new one would let in.
plan = new_plan()
plan.chmod(0o750)
os.setxattr(plan.parent, DEFAULT, lets_one_in)
check_carried_over(plan)
