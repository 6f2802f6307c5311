#!/usr/bin/env python3
"""Replaces folders that have access lists. The simulated disk doesn't give those a meaning.

The helpers come first, and then the tests, which `main` lists. Each test makes its own plans.
"""
import contextlib
import ctypes
import errno
import glob
import itertools
import os
import pathlib
import random
import stat
import subprocess
import tempfile
from typing import Callable, NamedTuple

from posix_lists import ACCESS, DEFAULT, access_list, list_of, mode_of, permissions, rights_of
from posix_lists import ALL_RIGHTS, NO_RIGHTS, READ_ONLY, SEARCH, UNREADABLE, WRITE

SAVED, CANNOT_KEEP, NOT_SAVED = 0, 2, 3  # exit codes
PR_SET_SECUREBITS, SECBIT_NOROOT = 28, 1
IS_ROOT = os.geteuid() == 0

GUEST, OTHER_GUEST, STRANGER = 1234, 1235, 1236  # users, of whom no list names the last
# Only root can give a folder to a group that it isn't in.
OTHER_GROUP = 4321 if IS_ROOT else max(os.getgroups(), default=os.getegid())
ALL_GROUPS = [os.getegid(), OTHER_GROUP, 5678]
PEOPLE = [
    (user, groups)
    for user in (GUEST, OTHER_GUEST, STRANGER)
    for count in range(len(ALL_GROUPS) + 1)
    for groups in itertools.combinations(ALL_GROUPS, count)
]

ONLY_GUEST = dict(group=NO_RIGHTS, mask=READ_ONLY, other=NO_RIGHTS, users={GUEST: READ_ONLY})
LETS_ONE_IN = access_list(**ONLY_GUEST)
SHUTS_ONE_OUT = access_list(READ_ONLY, READ_ONLY, READ_ONLY, users={GUEST: NO_RIGHTS})
KINDS_OF_LIST = [None, ACCESS, DEFAULT, "inherited"]
LONG_NAME = "p" * 255  # too long to be part of the hidden folder's name


# --- Making plans and looking at them ---


def obey_modes():
    """The next program that this process runs is bound by modes and lists, even if it's root's."""
    if IS_ROOT:
        assert ctypes.CDLL(None).prctl(PR_SET_SECUREBITS, ctypes.c_ulong(SECBIT_NOROOT)) == 0


def run(plan, *options, umask=0o022, ordinary=False):
    command = [os.environ["PROGRAM"], "m", plan, *options]
    start = obey_modes if ordinary else None
    return subprocess.run(command, capture_output=True, text=True, umask=umask, preexec_fn=start)


def new_plan(passed_on=None, name="plan"):
    """A plan in a folder of its own, which passes on the given list."""
    plan = pathlib.Path(tempfile.mkdtemp(dir=".")) / name
    if passed_on:
        os.setxattr(plan.parent, DEFAULT, passed_on)
    assert run(plan).returncode == SAVED
    return plan


def plan_with(kind_of_list, entries=LETS_ONE_IN):
    plan = new_plan(passed_on=entries if kind_of_list == "inherited" else None)
    if kind_of_list in (ACCESS, DEFAULT):
        os.setxattr(plan, kind_of_list, entries)
    return plan


def random_plan(rng):
    """A plan with any lists, mode and group, in which its owner has every right."""

    def any_rights():
        return rng.choice([NO_RIGHTS, SEARCH, WRITE, READ_ONLY, READ_ONLY, ALL_RIGHTS])

    def any_list():
        users = {user: any_rights() for user in rng.sample([GUEST, OTHER_GUEST], rng.randrange(3))}
        groups = {group: any_rights() for group in rng.sample(ALL_GROUPS, rng.randrange(2))}
        return access_list(any_rights(), any_rights(), any_rights(), users, groups)

    plan = new_plan(rng.choice([None, any_list()]), rng.choice(["plan"] * 5 + [LONG_NAME]))
    edits = [
        lambda: os.setxattr(plan, ACCESS, any_list()),
        lambda: os.setxattr(plan, DEFAULT, any_list()),
        lambda: os.setxattr(plan.parent, DEFAULT, any_list()),
        lambda: list_of(plan, ACCESS) and os.removexattr(plan, ACCESS),
        lambda: plan.chmod(mode_of(ALL_RIGHTS, any_rights(), any_rights())),
        lambda: os.chown(plan, -1, OTHER_GROUP),
    ]
    for edit in rng.choices(edits, k=rng.randrange(4)):
        edit()
    return plan


def all_in(folder):
    return {
        path: (permissions(path), path.stat().st_ino, path.is_file() and path.read_bytes())
        for path in folder.rglob("*")
    }


def owner_and_group(path):
    return path.stat().st_uid, path.stat().st_gid


def disk_has_lists():
    try:
        os.setxattr(tempfile.mkdtemp(dir="."), ACCESS, LETS_ONE_IN)
    except (AttributeError, OSError) as error:
        if isinstance(error, OSError) and error.errno != errno.EOPNOTSUPP:
            raise
        return False
    return True


# --- Denying the owner a right ---


@contextlib.contextmanager
def limited_by_mode(folder, owner_rights):
    mode = folder.stat().st_mode
    folder.chmod(mode & ~mode_of(ALL_RIGHTS) | mode_of(owner_rights))
    limited = permissions(folder)
    yield
    assert permissions(folder) == limited
    folder.chmod(mode)


@contextlib.contextmanager
def limited_by_default_list(folder, owner_rights):
    old_list = list_of(folder, DEFAULT)
    os.setxattr(folder, DEFAULT, access_list(**ONLY_GUEST, owner=owner_rights))
    limited = permissions(folder)
    yield
    assert permissions(folder) == limited
    os.setxattr(folder, DEFAULT, old_list) if old_list else os.removexattr(folder, DEFAULT)


class Obstacle(NamedTuple):
    """A way to deny the owner a right that a run needs."""

    limit: Callable
    place: str  # a folder, from the plan's parent
    rights_left: int

    def in_the_way_of(self, plan):
        return self.limit(plan.parent / self.place, self.rights_left)


TOO_FEW_RIGHTS = range(ALL_RIGHTS)
# The library lets root replace a plan whose jobs are read-only, privileged or not.
TOO_FEW_FOR_JOBS = [rights for rights in TOO_FEW_RIGHTS if rights != READ_ONLY or not IS_ROOT]
OBSTACLES = [
    Obstacle(limit, place, rights_left)
    for limit, place, choices in [
        (limited_by_mode, "plan", TOO_FEW_RIGHTS),
        (limited_by_mode, "plan/jobs", TOO_FEW_FOR_JOBS),
        (limited_by_mode, ".", [READ_ONLY]),
        (limited_by_default_list, "plan", TOO_FEW_RIGHTS),
        (limited_by_default_list, ".", TOO_FEW_RIGHTS),
    ]
    for rights_left in choices
]


def obstacles_leaving(*rights):
    return [obstacle for obstacle in OBSTACLES if obstacle.rights_left in rights]


# --- Checking one case ---


def check_carried_over(plan, ordinary=False):
    before = permissions(plan)
    for options in [], ["--keep", plan]:
        result = run(plan, *options, ordinary=ordinary)
        assert (result.returncode, result.stderr) == (SAVED, ""), result
        assert (plan / "last-job.txt").exists() == bool(options)
        assert permissions(plan) == before, (permissions(plan), before)


def check_nobody_is_let_in(seed):
    rng = random.Random(seed)
    plan = random_plan(rng)
    before, inode = permissions(plan), plan.stat().st_ino
    allowed = [rights_of(plan, *person) for person in PEOPLE]
    result = run(plan, *rng.choice([[], ["--keep", plan]]), umask=rng.choice([0, 0o022, 0o077]))
    assert list(plan.parent.iterdir()) == [plan], seed
    for person, old_rights in zip(PEOPLE, allowed):
        assert rights_of(plan, *person) <= old_rights, (seed, person)

    if result.returncode == SAVED:
        assert plan.stat().st_ino != inode, seed
        return

    assert result.returncode == NOT_SAVED, (seed, result)
    assert (permissions(plan), plan.stat().st_ino) == (before, inode), seed
    if "access is denied" in result.stderr:
        assert plan.stat().st_gid != os.getegid(), (seed, result)
        assert ("access list" in result.stderr) == before.has_lists(), (seed, result)
    else:
        assert "access list" in result.stderr and plan.name == LONG_NAME, (seed, result)
        assert before.has_lists() or list_of(plan.parent, DEFAULT), (seed, result)


def check_refusal_leaves_no_trace(kind_of_list, obstacle, start):
    case = kind_of_list, obstacle, start
    plan = plan_with(kind_of_list)
    if start == "empty" and obstacle.place != "plan/jobs":
        subprocess.run(["rm", "-r", *plan.iterdir()], check=True)

    before = all_in(plan.parent)
    with obstacle.in_the_way_of(plan):
        result = run(plan, *(["--keep", plan] if start == "kept" else []), ordinary=True)

    is_unreadable = obstacle.limit is limited_by_mode and obstacle.rights_left != READ_ONLY
    expected = CANNOT_KEEP if start == "kept" and is_unreadable else NOT_SAVED
    assert result.returncode == expected, (case, result)
    assert all_in(plan.parent) == before, (case, os.listdir(plan.parent))
    if start == "empty":
        assert run(plan, ordinary=True).returncode == SAVED, case
    check_carried_over(plan, ordinary=True)
    assert os.listdir(plan.parent) == ["plan"], case


def check_freezing_during_a_run():
    """Returns False if the run was too quick to catch."""
    plan = plan_with(ACCESS)
    before, inode = all_in(plan.parent), plan.stat().st_ino
    command = [os.environ["PROGRAM"], "m", plan, "--machines", "10000"]
    child = subprocess.Popen(
        command, stdout=subprocess.DEVNULL, stderr=subprocess.DEVNULL, preexec_fn=obey_modes
    )
    while plan.stat().st_ino == inode and not glob.glob(f"{plan.parent}/.*/.*/groups"):
        assert child.poll() in (None, SAVED)

    with limited_by_mode(plan, READ_ONLY):
        is_in_time = plan.stat().st_ino == inode
        child.wait()

    if is_in_time:
        assert child.returncode == NOT_SAVED
        assert all_in(plan.parent) == before, os.listdir(plan.parent)
    return is_in_time


def check_advice(kind_of_list, obstacle, plan_ids, parent_group, is_group_passed_on):
    case = kind_of_list, obstacle, plan_ids, parent_group, is_group_passed_on
    plan = plan_with(kind_of_list)
    plan.chmod(mode_of(ALL_RIGHTS, READ_ONLY))  # The group matters, since it has rights of its own.
    os.chown(plan, *plan_ids)
    os.chown(plan.parent, -1, parent_group)
    plan.parent.chmod(mode_of(ALL_RIGHTS) | (stat.S_ISGID if is_group_passed_on else 0))
    is_unlike_new = plan_ids != owner_and_group(pathlib.Path(tempfile.mkdtemp(dir=plan.parent)))

    before = all_in(plan.parent)
    if obstacle:
        with obstacle.in_the_way_of(plan):
            deserves_advice = is_unlike_new and permissions(plan).has_lists()
            result = run(plan, ordinary=True)
    else:
        deserves_advice = is_unlike_new and kind_of_list is not None
        result = run(plan)  # Only root can read another user's plan here.

    assert result.returncode == (NOT_SAVED if obstacle or is_unlike_new else SAVED), (case, result)
    assert result.returncode == SAVED or all_in(plan.parent) == before, case
    if "owner and group" in result.stderr:
        assert deserves_advice, (case, result)
    else:
        # Where something else is wrong too, the message may give that cause instead.
        assert obstacle or not deserves_advice, (case, result)


# --- The tests ---


def test_a_list_is_carried_over():
    check_carried_over(plan_with(ACCESS, LETS_ONE_IN))
    check_carried_over(plan_with(ACCESS, SHUTS_ONE_OUT))
    check_carried_over(plan_with("inherited"))


def test_a_parents_later_list_isnt_picked_up():
    """The folder shuts out the user whom a new one would let in."""
    plan = new_plan()
    plan.chmod(mode_of(ALL_RIGHTS, READ_ONLY))
    os.setxattr(plan.parent, DEFAULT, LETS_ONE_IN)
    check_carried_over(plan)
    assert not any(list_of(path, ACCESS) for path in plan.rglob("*"))


def test_a_killed_runs_leftovers_arent_taken_for_the_new_folder():
    """They're cleared away, unless they've been opened up. Then it's built somewhere else."""
    plan = plan_with(ACCESS)
    before = permissions(plan)
    leftovers = plan.parent / ".partial-tree-of-plan"
    leftovers.mkdir(mode_of(ALL_RIGHTS))
    check_carried_over(plan)
    for inside in "", "tree":
        (leftovers / inside).mkdir(parents=True, exist_ok=True)
        leftovers.chmod(mode_of(ALL_RIGHTS, READ_ONLY, READ_ONLY))
        result = run(plan)
        if result.returncode != SAVED:
            assert result.returncode == NOT_SAVED and "access list" in result.stderr, result
        assert permissions(plan) == before


def test_a_frozen_plan_is_refused_until_its_writable_again():
    for chmod in ["chmod"], ["chmod", "-R"]:
        plan = plan_with(ACCESS)
        subprocess.run([*chmod, "a-w", plan], check=True)
        assert run(plan, ordinary=True).returncode == NOT_SAVED
        assert os.listdir(plan.parent) == ["plan"], os.listdir(plan.parent)
        subprocess.run([*chmod, "u+w", plan], check=True)
        check_carried_over(plan, ordinary=True)


def test_root_replaces_a_read_only_plan_and_carries_its_mode_over():
    if IS_ROOT:
        plan = plan_with(ACCESS)
        plan.chmod(mode_of(READ_ONLY, READ_ONLY))
        check_carried_over(plan)


def test_replacing_lets_nobody_new_in():
    for seed in range(400):
        check_nobody_is_let_in(seed)


def test_a_refusal_leaves_no_trace():
    for case in itertools.product(KINDS_OF_LIST, OBSTACLES, ["empty", "replaced", "kept"]):
        check_refusal_leaves_no_trace(*case)


def test_freezing_during_a_run_leaves_no_trace():
    assert any(check_freezing_during_a_run() for _ in range(5))


def test_the_users_own_owner_and_group_arent_blamed():
    for obstacle in obstacles_leaving(READ_ONLY):
        plan = plan_with(ACCESS)
        with obstacle.in_the_way_of(plan):
            result = run(plan, ordinary=True)
        assert result.stderr == f"lean-matrix: {plan}: access is denied\n", (obstacle, result)


def test_advice_is_given_only_for_a_wrong_owner_or_group():
    users = {os.geteuid(), GUEST} if IS_ROOT else {os.geteuid()}
    groups = {os.getegid(), OTHER_GROUP}
    obstacles = [None] + obstacles_leaving(UNREADABLE, READ_ONLY)
    plan_ids = itertools.product(users, groups)
    for case in itertools.product(KINDS_OF_LIST, obstacles, plan_ids, groups, [False, True]):
        check_advice(*case)


def main():
    if not disk_has_lists():
        pathlib.Path(os.environ["SKIP_FILE"]).write_text("this disk has no POSIX access lists")
        return

    pathlib.Path("m").write_text("axis os: linux, macos\naxis db: pg, mysql\n")
    test_a_list_is_carried_over()
    test_a_parents_later_list_isnt_picked_up()
    test_a_killed_runs_leftovers_arent_taken_for_the_new_folder()
    test_a_frozen_plan_is_refused_until_its_writable_again()
    test_root_replaces_a_read_only_plan_and_carries_its_mode_over()
    test_replacing_lets_nobody_new_in()
    test_a_refusal_leaves_no_trace()
    test_freezing_during_a_run_leaves_no_trace()
    test_the_users_own_owner_and_group_arent_blamed()
    test_advice_is_given_only_for_a_wrong_owner_or_group()


main()
