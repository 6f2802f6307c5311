#!/usr/bin/env python3
"""Replaces folders that have access lists. The simulated disk doesn't give those a meaning."""
import contextlib
import ctypes
import errno
import glob
import itertools
import os
import pathlib
import random
import struct
import subprocess
import sys
import tempfile

ACCESS, DEFAULT = "system.posix_acl_access", "system.posix_acl_default"
OWNER, USER, OWN_GROUP, GROUP, MASK, OTHER = 1, 2, 4, 8, 16, 32
NO_ID = 0xFFFFFFFF
PR_SET_SECUREBITS, SECBIT_NOROOT = 28, 1


def access_list(group, mask, other, users={}, groups={}, owner=7):
    """Linux's form of a list. Each right is a digit of a mode."""
    entries = [(OWNER, owner, NO_ID), (OWN_GROUP, group, NO_ID), (MASK, mask, NO_ID)]
    entries += [(OTHER, other, NO_ID)]
    entries += [(USER, rights, user) for user, rights in users.items()]
    entries += [(GROUP, rights, named) for named, rights in groups.items()]
    entries.sort(key=lambda entry: (entry[0], entry[2]))
    return struct.pack("<I", 2) + b"".join(struct.pack("<HHI", *entry) for entry in entries)


def list_of(path, kind):
    return os.getxattr(path, kind) if kind in os.listxattr(path) else None


def permissions(path):
    return path.stat().st_mode, path.stat().st_gid, list_of(path, ACCESS), list_of(path, DEFAULT)


def obey_modes():
    """The next program that this process runs is bound by modes and lists, even if it's root's."""
    if os.geteuid() == 0:
        assert ctypes.CDLL(None).prctl(PR_SET_SECUREBITS, ctypes.c_ulong(SECBIT_NOROOT)) == 0


def run(plan, *options, umask=0o022, ordinary=False):
    command = [os.environ["PROGRAM"], "m", plan, *options]
    start = obey_modes if ordinary else None
    return subprocess.run(command, capture_output=True, text=True, umask=umask, preexec_fn=start)


def new_plan(passed_on=None, name="plan"):
    """A plan in a folder of its own, which passes on the given list."""
    plan = pathlib.Path(tempfile.mkdtemp(dir=".")) / name
    if passed_on:
        os.setxattr(plan.parent, DEFAULT, passed_on)
    assert run(plan).returncode == 0
    return plan


def check_carried_over(plan, ordinary=False):
    before = permissions(plan)
    for options in [], ["--keep", plan]:
        result = run(plan, *options, ordinary=ordinary)
        assert (result.returncode, result.stderr) == (0, ""), result
        assert (plan / "last-job.txt").exists() == bool(options)
        assert permissions(plan) == before, (permissions(plan), before)


lets_one_in = access_list(group=0, mask=5, other=0, users={1234: 5})
shuts_one_out = access_list(group=5, mask=5, other=5, users={1234: 0})

pathlib.Path("m").write_text("axis os: linux, macos\naxis db: pg, mysql\n")
try:
    os.setxattr(tempfile.mkdtemp(dir="."), ACCESS, lets_one_in)
except (AttributeError, OSError) as error:
    if isinstance(error, OSError) and error.errno != errno.EOPNOTSUPP:
        raise
    pathlib.Path(os.environ["SKIP_FILE"]).write_text("this disk has no POSIX access lists")
    sys.exit()

for own_list in lets_one_in, shuts_one_out:
    plan = new_plan()
    os.setxattr(plan, ACCESS, own_list)
    check_carried_over(plan)

check_carried_over(new_plan(passed_on=lets_one_in))

# The parent's list came later, so this folder shuts out the user whom a new one would let in.
plan = new_plan()
plan.chmod(0o750)
os.setxattr(plan.parent, DEFAULT, lets_one_in)
check_carried_over(plan)
assert not any(list_of(path, ACCESS) for path in plan.rglob("*"))

# A killed run's leftovers are cleared away, unless they've been opened up. Then the new folder is
# built somewhere else, and they mustn't be mistaken for it.
plan = new_plan()
os.setxattr(plan, ACCESS, lets_one_in)
before = permissions(plan)
leftovers = plan.parent / ".partial-tree-of-plan"
leftovers.mkdir(0o700)
check_carried_over(plan)
for inside in "", "tree":
    (leftovers / inside).mkdir(parents=True, exist_ok=True)
    leftovers.chmod(0o755)
    result = run(plan)
    assert result.returncode == 0 or (result.returncode == 3 and "access list" in result.stderr)
    assert permissions(plan) == before

# A plan that's frozen is refused, and is replaced once it's writable again.
for chmod in ["chmod"], ["chmod", "-R"]:
    plan = new_plan()
    os.setxattr(plan, ACCESS, lets_one_in)
    subprocess.run([*chmod, "a-w", plan], check=True)
    assert run(plan, ordinary=True).returncode == 3
    assert os.listdir(plan.parent) == ["plan"], os.listdir(plan.parent)
    subprocess.run([*chmod, "u+w", plan], check=True)
    check_carried_over(plan, ordinary=True)

# Root isn't bound by a mode, and carries it over.
if os.geteuid() == 0:
    plan.chmod(0o550)
    check_carried_over(plan)


def rights(path, user, groups):
    """What Linux lets someone other than the owner do: each mix of read, write and search."""
    mode, own_group, own_list, _ = permissions(path)
    mask, other = mode >> 3 & 7, mode & 7
    if own_list and mask:
        entries = list(struct.iter_unpack("<HHI", own_list[4:]))
        as_user = [bits for tag, bits, named in entries if (tag, named) == (USER, user)]
        as_member = [
            bits
            for tag, bits, named in entries
            if (tag == OWN_GROUP and own_group in groups) or (tag == GROUP and named in groups)
        ]
        grants = [bits & mask for bits in as_user or as_member] or [other]
    else:
        grants = [mask if own_group in groups else other]
    return {wanted for wanted in range(8) for bits in grants if wanted & bits == wanted}


# Only root can give a folder to a group that it isn't in.
other_group = 4321 if os.geteuid() == 0 else max(os.getgroups(), default=os.getegid())
all_groups = [os.getegid(), other_group, 5678]
people = [
    (user, groups)
    for user in (1234, 1235, 1236)
    for count in range(4)
    for groups in itertools.combinations(all_groups, count)
]


def check_nobody_is_let_in(seed):
    rng = random.Random(seed)

    def any_rights():
        return rng.choice([0, 1, 2, 5, 5, 7])

    def any_list():
        users = {user: any_rights() for user in rng.sample([1234, 1235], rng.randrange(3))}
        groups = {group: any_rights() for group in rng.sample(all_groups, rng.randrange(2))}
        return access_list(any_rights(), any_rights(), any_rights(), users, groups)

    plan = new_plan(rng.choice([None, any_list()]), rng.choice(["plan"] * 5 + ["p" * 255]))
    edits = [
        lambda: os.setxattr(plan, ACCESS, any_list()),
        lambda: os.setxattr(plan, DEFAULT, any_list()),
        lambda: os.setxattr(plan.parent, DEFAULT, any_list()),
        lambda: list_of(plan, ACCESS) and os.removexattr(plan, ACCESS),
        lambda: plan.chmod(0o700 | any_rights() << 3 | any_rights()),
        lambda: os.chown(plan, -1, other_group),
    ]
    for edit in rng.choices(edits, k=rng.randrange(4)):
        edit()

    before, inode = permissions(plan), plan.stat().st_ino
    allowed = [rights(plan, *person) for person in people]
    result = run(plan, *rng.choice([[], ["--keep", plan]]), umask=rng.choice([0, 0o022, 0o077]))
    assert list(plan.parent.iterdir()) == [plan], seed
    for person, old_rights in zip(people, allowed):
        assert rights(plan, *person) <= old_rights, (seed, person)

    if result.returncode == 0:
        assert plan.stat().st_ino != inode, seed
        return

    assert result.returncode == 3 and (permissions(plan), plan.stat().st_ino) == (before, inode)
    if "access is denied" in result.stderr:
        assert plan.stat().st_gid != os.getegid(), (seed, result)
        assert ("access list" in result.stderr) == any(before[2:]), (seed, result)
    else:
        assert "access list" in result.stderr and len(plan.name) == 255, (seed, result)
        assert any(before[2:]) or list_of(plan.parent, DEFAULT), (seed, result)


for seed in range(400):
    check_nobody_is_let_in(seed)


@contextlib.contextmanager
def limited_by_mode(folder, owner):
    mode = folder.stat().st_mode
    folder.chmod(mode & ~0o700 | owner << 6)
    limited = permissions(folder)
    yield
    assert permissions(folder) == limited
    folder.chmod(mode)


@contextlib.contextmanager
def limited_by_default_list(folder, owner):
    old_list = list_of(folder, DEFAULT)
    os.setxattr(folder, DEFAULT, access_list(0, 5, 0, users={1234: 5}, owner=owner))
    limited = permissions(folder)
    yield
    assert permissions(folder) == limited
    os.setxattr(folder, DEFAULT, old_list) if old_list else os.removexattr(folder, DEFAULT)


# Each way to deny the owner a right that a run needs: how, where, and the rights that are left.
obstacles = [
    (limit, place, owner)
    for limit, place, choices in [
        (limited_by_mode, "plan", range(7)),
        # The library lets root replace a plan whose jobs are read-only, privileged or not.
        (limited_by_mode, "plan/jobs", [n for n in range(7) if n != 5 or os.geteuid() != 0]),
        (limited_by_mode, ".", [5]),
        (limited_by_default_list, "plan", range(7)),
        (limited_by_default_list, ".", range(7)),
    ]
    for owner in choices
]


def plan_with(lists):
    plan = new_plan(passed_on=lets_one_in if lists == "inherited" else None)
    if lists in (ACCESS, DEFAULT):
        os.setxattr(plan, lists, lets_one_in)
    return plan


def all_in(folder):
    return {
        path: (permissions(path), path.stat().st_ino, path.is_file() and path.read_bytes())
        for path in folder.rglob("*")
    }


def check_refusal_leaves_no_trace(lists, obstacle, start):
    limit, place, owner = obstacle
    case = lists, obstacle, start
    plan = plan_with(lists)
    if start == "empty" and place != "plan/jobs":
        subprocess.run(["rm", "-r", *plan.iterdir()], check=True)

    before = all_in(plan.parent)
    with limit(plan.parent / place, owner):
        result = run(plan, *(["--keep", plan] if start == "kept" else []), ordinary=True)

    is_unreadable = limit is limited_by_mode and owner != 5
    assert result.returncode == (2 if start == "kept" and is_unreadable else 3), (case, result)
    assert all_in(plan.parent) == before, (case, os.listdir(plan.parent))
    if start == "empty":
        assert run(plan, ordinary=True).returncode == 0, case
    check_carried_over(plan, ordinary=True)
    assert os.listdir(plan.parent) == ["plan"], case


kinds_of_list = [None, ACCESS, DEFAULT, "inherited"]
for case in itertools.product(kinds_of_list, obstacles, ["empty", "replaced", "kept"]):
    check_refusal_leaves_no_trace(*case)


def freeze_during_a_run():
    """Returns False if the run was too quick to catch."""
    plan = plan_with(ACCESS)
    before, inode = all_in(plan.parent), plan.stat().st_ino
    command = [os.environ["PROGRAM"], "m", plan, "--machines", "10000"]
    child = subprocess.Popen(
        command, stdout=subprocess.DEVNULL, stderr=subprocess.DEVNULL, preexec_fn=obey_modes
    )
    while plan.stat().st_ino == inode and not glob.glob(f"{plan.parent}/.*/.*/groups"):
        assert child.poll() in (None, 0)

    with limited_by_mode(plan, 5):
        is_in_time = plan.stat().st_ino == inode
        child.wait()

    if is_in_time:
        assert child.returncode == 3 and all_in(plan.parent) == before, os.listdir(plan.parent)
    return is_in_time


assert any(freeze_during_a_run() for _ in range(5))

# These folders are the user's own, with the user's own group, so that isn't what's wrong.
for limit, place, owner in obstacles:
    if owner == 5:
        plan = plan_with(ACCESS)
        with limit(plan.parent / place, owner):
            result = run(plan, ordinary=True)
        assert result.stderr == f"lean-matrix: {plan}: access is denied\n", (place, result)


def owner_and_group(path):
    return path.stat().st_uid, path.stat().st_gid


def check_advice(lists, obstacle, plan_ids, parent_group, is_group_passed_on):
    case = lists, obstacle, plan_ids, parent_group, is_group_passed_on
    plan = plan_with(lists)
    plan.chmod(0o750)  # The group matters, since it has rights of its own.
    os.chown(plan, *plan_ids)
    os.chown(plan.parent, -1, parent_group)
    plan.parent.chmod(0o2700 if is_group_passed_on else 0o700)
    is_unlike_new = plan_ids != owner_and_group(pathlib.Path(tempfile.mkdtemp(dir=plan.parent)))

    before = all_in(plan.parent)
    if obstacle:
        limit, place, owner = obstacle
        with limit(plan.parent / place, owner):
            deserves_advice = is_unlike_new and any(permissions(plan)[2:])
            result = run(plan, ordinary=True)
    else:
        deserves_advice = is_unlike_new and lists is not None
        result = run(plan)  # Only root can read another user's plan here.

    assert result.returncode == (3 if obstacle or is_unlike_new else 0), (case, result)
    assert result.returncode == 0 or all_in(plan.parent) == before, case
    if "owner and group" in result.stderr:
        assert deserves_advice, (case, result)
    else:
        # Where something else is wrong too, the message may give that cause instead.
        assert obstacle or not deserves_advice, (case, result)


users = {os.geteuid(), 1234} if os.geteuid() == 0 else {os.geteuid()}
groups = {os.getegid(), other_group}
for case in itertools.product(
    kinds_of_list,
    [None] + [(limit, place, owner) for limit, place, owner in obstacles if owner in (3, 5)],
    itertools.product(users, groups),
    groups,
    [False, True],
):
    check_advice(*case)
