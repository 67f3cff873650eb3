#!/usr/bin/env python3
"""A student who takes three minutes still gets fair answers, and the helpers stay small.

That's long enough for a leak to start over twice, and a deleted file several times.
Set PROGRAM to the built game's full path, and run this in an empty folder.
"""
import os
import sys
import time
from concurrent.futures import ThreadPoolExecutor

sys.dont_write_bytecode = True
sys.path.insert(0, os.path.join(os.path.dirname(__file__), "..", "test"))
from student import Game, cpu_seconds, memory_kib

SECONDS = 180


def largest_file(pid):
    return max(os.stat(f"/proc/{pid}/fd/{fd}").st_size for fd in os.listdir(f"/proc/{pid}/fd"))


def think(case, question):
    game = Game("--case", case, "--seed", 1, "--turns", 1000).begin()
    limits_kib = {pid: memory_kib(pid) + 4096 for pid in game.pids.values()}
    started = time.monotonic()
    while time.monotonic() - started < SECONDS:
        assert "Observation" in game.say(question), game.process.stderr.read()
        for pid, limit_kib in limits_kib.items():
            assert memory_kib(pid) <= limit_kib < 30 * 1024
            assert largest_file(pid) <= 1 << 20

    assert all(cpu_seconds(pid) < 0.2 * SECONDS for pid in game.pids.values())
    game.say("quit")
    game.expect_end(0)


CASES = {
    "report": "writes",
    "payroll": "locks",
    "memory": "memory",
    "battery": "cpu",
    "disk": "files",
    "defunct": "children",
}
with ThreadPoolExecutor(len(CASES)) as students:
    list(students.map(think, CASES.keys(), CASES.values()))
