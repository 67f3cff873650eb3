#!/usr/bin/env python3
"""A class plays every case at once. Each student reasons from the printed tables alone."""
import os
import sys
from concurrent.futures import ThreadPoolExecutor

sys.dont_write_bytecode = True
from student import SUSPECTS, Game, rows_of, state_of


def amount(row):
    return int(row.split()[-2].replace(",", ""))


# How a student reads a suspect's row in each answer.
SHOWS = {
    "pipes": lambda row: "report.pipe for writing" in row,
    "locks": lambda row: "ledger" in row,
    "files": lambda row: "(deleted)" in row,
    "state": lambda row: "stopped" in row,
    "cpu": lambda row: amount(row) >= 10,
    "memory": lambda row: amount(row) >= 10,
    "reads": lambda row: amount(row) >= 4,
    "writes": lambda row: amount(row) >= 4,
    "children": lambda row: "zombie" in row,
}

# What each complaint says about its culprit.
COMPLAINTS = {
    "report": {"pipes": True, "writes": False, "cpu": False},
    "payroll": {"locks": True, "state": True},
    "memory": {"memory": True, "reads": False},
    "battery": {"cpu": True, "reads": False, "writes": False},
    "disk": {"files": True, "writes": True},
    "defunct": {"children": True, "state": False},
}


def descriptors(pid):
    """Returns each one's target and whether it's writable, as ls -l shows them."""
    links = [f"/proc/{pid}/fd/{number}" for number in os.listdir(f"/proc/{pid}/fd")]
    return [(os.readlink(link), os.lstat(link).st_mode & 0o200) for link in links]


# The same signs by another route. The game doesn't read these links.
REALLY_SHOWS = {
    "pipes": lambda pid: any(to.endswith("/report.pipe") and w for to, w in descriptors(pid)),
    "files": lambda pid: any(to.endswith(" (deleted)") for to, _ in descriptors(pid)),
    "state": lambda pid: state_of(pid) == "T",
}


def solve(case, seed):
    facts = COMPLAINTS[case]
    game = Game("--case", case, "--seed", seed, "--turns", len(facts)).begin()
    standing = set(SUSPECTS)
    for question, expected in facts.items():
        assert len(standing) > 1, (case, seed, "solved early")
        for name, row in rows_of(game.say(question)).items():
            shows = SHOWS[question](row)
            if question in REALLY_SHOWS:
                assert shows == REALLY_SHOWS[question](game.pids[name]), (case, seed, name, row)
            if shows != expected:
                standing.discard(name)

    assert "no turns left" in game.say("memory")
    [culprit] = standing
    debrief = game.say(f"accuse {culprit} {' '.join(str(n + 1) for n in range(len(facts)))}")
    assert "FULL CREDIT: 100 of 100 points" in debrief, (case, seed, debrief)
    game.expect_end(0)


seeds = range(int(sys.argv[1]) if len(sys.argv) > 1 else 2)
with ThreadPoolExecutor(30) as students:
    for game in [students.submit(solve, case, seed) for seed in seeds for case in COMPLAINTS]:
        game.result()
