#!/usr/bin/env python3
"""Runs the built program on large matrices, and checks the rules against the files it writes."""
import csv
import itertools
import json
import os
import pathlib
import random
import re
import subprocess
from collections import defaultdict


def read_jobs():
    return {path.stem: json.loads(path.read_text()) for path in pathlib.Path("plan").glob("jobs/*")}


def check(widths, forbidden_count, machines, options=()):
    rng = random.Random(1)
    axes = [[f"a{axis}=v{value}" for value in range(width)] for axis, width in enumerate(widths)]
    required = [axis[0] for axis in axes]
    seconds = {choice: rng.randrange(600) for axis in axes for choice in axis}
    pairs = {pair for two in itertools.combinations(axes, 2) for pair in itertools.product(*two)}
    spared = set(itertools.combinations(required, 2))
    forbidden = rng.sample(sorted(pairs - spared), forbidden_count)

    lines = [f"axis a{n}: " + ", ".join(f"v{v}" for v in range(w)) for n, w in enumerate(widths)]
    lines += [f"forbid {first} {second}" for first, second in forbidden]
    lines += [f"time {choice} {length}s" for choice, length in seconds.items()]
    lines += ["require " + " ".join(required)]
    pathlib.Path("matrix").write_text("\n".join(lines))
    command = [os.environ["PROGRAM"], "matrix", "plan", "--machines", str(machines)]
    subprocess.run([*command, *options], check=True, stdout=subprocess.DEVNULL)

    plan = pathlib.Path("plan")
    files = read_jobs()
    jobs = {name: [f"{a}={v}" for a, v in file["choices"].items()] for name, file in files.items()}
    holders = defaultdict(set)
    for name, job in jobs.items():
        assert len(job) == len(axes) and all(choice in axis for choice, axis in zip(job, axes))
        assert files[name]["seconds"] == sum(seconds[choice] for choice in job)
        for pair in itertools.combinations(job, 2):
            holders[pair].add(name)

    # So few pairs are forbidden that all the others can be placed.
    assert holders.keys() == pairs - set(forbidden)
    with open(plan / "coverage.csv") as table:
        rows = list(csv.DictReader(table))
    assert len(rows) == len(holders)
    assert {(row["first"], row["second"]): set(row["jobs"].split()) for row in rows} == holders

    assert [job for name, job in jobs.items() if files[name]["required"]] == [required]
    needed = {name for names in holders.values() if len(names) == 1 for name in names}
    assert all(name in needed or file["required"] for name, file in files.items())

    groups = [(plan / f"groups/group-{n + 1}.txt").read_text().split() for n in range(machines)]
    assert sorted(itertools.chain(*groups)) == sorted(jobs)
    loads = [sum(files[name]["seconds"] for name in group) for group in groups]
    assert max(loads) - min(loads) <= max(file["seconds"] for file in files.values())


def check_kept(widths, forbidden_count, machines):
    before = read_jobs()
    check(widths, forbidden_count, machines, ["--keep", "plan"])
    after = read_jobs()
    assert before.keys() & after.keys()
    for name in before.keys() & after.keys():
        old, new = before[name]["choices"], after[name]["choices"]
        assert all(old[axis] == new[axis] for axis in old.keys() & new.keys())

    check(widths, forbidden_count, machines, ["--keep", "plan"])
    assert read_jobs() == after


def check_renamed(machines):
    """Gives every axis of the last matrix a new name."""
    expected = read_jobs()
    axes = list(next(iter(expected.values()))["choices"])
    for job in expected.values():
        job["choices"] = {f"new-{axis}": value for axis, value in job["choices"].items()}

    matrix = pathlib.Path("matrix")
    matrix.write_text(re.sub(r"\ba\d+", r"new-\g<0>", matrix.read_text()))
    command = [os.environ["PROGRAM"], "matrix", "plan", "-m", str(machines), "--keep", "plan"]
    command += [f"--rename={axis}=new-{axis}" for axis in axes]
    for _ in range(2):
        subprocess.run(command, check=True, stdout=subprocess.DEVNULL)
        assert read_jobs() == expected


check([10] * 50, forbidden_count=1000, machines=16)
check_kept([11] + [10] * 50, forbidden_count=50, machines=12)
check_renamed(machines=12)
check([2] * 200, forbidden_count=0, machines=3)
check_renamed(machines=3)
check([60, 50, 4], forbidden_count=20, machines=10_000)
check_kept([61, 50, 3], forbidden_count=20, machines=7)
