#!/usr/bin/env python3
"""A student who takes three minutes still gets fair answers, and the helpers stay small.

That's long enough for a leak to start over twice, and a deleted file several times.
Set PROGRAM to the built game's full path, and run this in an empty folder.
"""
import os
import sys
import time
from concurrent.futures import ThreadPoolExecutor

sys.dont_write_bytecode = True
sys.path.insert(0, os.path.join(os.path.dirname(__file__), "..", "test"))
from student import Game, cpu_seconds, memory_kib

SECONDS = 180


def largest_file(pid):
    return max(os.stat(f"/proc/{pid}/fd/{fd}").st_size for fd in os.listdir(f"/proc/{pid}/fd"))


def think(case, seed, question):
    game = Game("--case", case, "--seed", seed, "--turns", 1000).begin()
    limits_kib = {pid: memory_kib(pid) + 4096 for pid in game.pids.values()}
    started = time.monotonic()
    while time.monotonic() - started < SECONDS:
        asked = time.monotonic()
        assert "Observation" in game.say(question), game.process.stderr.read()

        # A watch or two may be unlucky. Any more, and the case was on its way to being void.
        waited = time.monotonic() - asked
        assert waited < 4.5, (case, seed, waited)

        for pid, limit_kib in limits_kib.items():
            assert memory_kib(pid) <= limit_kib < 30 * 1024
            assert largest_file(pid) <= 1 << 20

    assert all(cpu_seconds(pid) < 0.2 * SECONDS for pid in game.pids.values())
    game.say("quit")
    game.expect_end(0)


GAMES = [
    ("report", 1, "writes"),
    ("payroll", 1, "locks"),
    ("memory", 1, "memory"),
    ("memory", 9, "memory"),  # Two innocents here both grow and use the CPU.
    ("memory", 10, "memory"),  # And here the culprit does.
    ("battery", 1, "cpu"),
    ("disk", 1, "files"),
    ("defunct", 1, "children"),
]
with ThreadPoolExecutor(len(GAMES)) as students:
    list(students.map(think, *zip(*GAMES)))
