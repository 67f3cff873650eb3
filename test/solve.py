#!/usr/bin/env python3
"""A class plays every case at once. Each student reasons from the printed tables alone."""
import os
import sys
from concurrent.futures import ThreadPoolExecutor

sys.dont_write_bytecode = True
from student import COMPLAINTS, SHOWS, SUSPECTS, Game, rows_of, state_of


def descriptors(pid):
    """Returns each one's target and whether it's writable, as ls -l shows them."""
    links = [f"/proc/{pid}/fd/{number}" for number in os.listdir(f"/proc/{pid}/fd")]
    return [(os.readlink(link), os.lstat(link).st_mode & 0o200) for link in links]


# The same signs by another route. The game doesn't read these links.
REALLY_SHOWS = {
    "pipes": lambda pid: any(to.endswith("/report.pipe") and w for to, w in descriptors(pid)),
    "files": lambda pid: any(to.endswith(" (deleted)") for to, _ in descriptors(pid)),
    "state": lambda pid: state_of(pid) == "T",
}


def solve(case, seed):
    facts = COMPLAINTS[case]
    game = Game("--case", case, "--seed", seed, "--turns", len(facts)).begin()
    standing = set(SUSPECTS)
    for question, expected in facts.items():
        assert len(standing) > 1, (case, seed, "solved early")
        for name, row in rows_of(game.say(question)).items():
            shows = SHOWS[question](row)
            if question in REALLY_SHOWS:
                assert shows == REALLY_SHOWS[question](game.pids[name]), (case, seed, name, row)
            if shows != expected:
                standing.discard(name)

    assert "no turns left" in game.say("memory")
    [culprit] = standing
    debrief = game.say(f"accuse {culprit} {' '.join(str(n + 1) for n in range(len(facts)))}")
    assert "FULL CREDIT: 100 of 100 points" in debrief, (case, seed, debrief)
    game.expect_end(0)


seeds = range(int(sys.argv[1]) if len(sys.argv) > 1 else 2)
with ThreadPoolExecutor(30) as students:
    for game in [students.submit(solve, case, seed) for seed in seeds for case in COMPLAINTS]:
        game.result()
