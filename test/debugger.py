#!/usr/bin/env python3
"""A student who has left a debugger on a helper still gets the verdict."""
import ctypes
import os
import sys
import time

sys.dont_write_bytecode = True
from student import Game, descendants, state_of

PTRACE_SEIZE = 0x4206
PTRACE_O_TRACEEXIT = 0x40
libc = ctypes.CDLL(None, use_errno=True)


def attach(pid, options=0):
    """Like gdb at its prompt, this never waits for the process, so its parent can't collect it."""
    if libc.ptrace(*map(ctypes.c_long, [PTRACE_SEIZE, pid, 0, options])) != 0:
        with open(os.environ["SKIP_FILE"], "w") as skip:
            skip.write(f"can't trace a process: {os.strerror(ctypes.get_errno())}\n")
        sys.exit(0)


def solved_game():
    game = Game("--case", "report", "--seed", 3).begin()
    for question in ["pipes", "cpu", "writes"]:
        assert "Observation" in game.say(question)
    return game


def expect_only_zombies(game, held):
    left = {pid: state_of(pid) for pid in game.helpers if state_of(pid)}
    assert left == {pid: "Z" for pid in held}, left
    assert os.listdir(game.temp) == []


def a_traced_helper_does_not_hold_up_the_end():
    game = solved_game()
    culprit = game.pids["exporter"]
    attach(culprit)
    accused = time.monotonic()
    debrief = game.say("accuse exporter 1 2 3")
    assert "FULL CREDIT: 100 of 100 points" in debrief, game.process.stderr.read()
    assert "All the helpers have been stopped." in debrief, game.process.stderr.read()
    assert game.process.wait() == 0 and time.monotonic() - accused < 10
    expect_only_zombies(game, [culprit])


def a_traced_descendant_does_not_hold_up_the_end():
    game = Game("--case", "defunct", "--seed", 1).begin()
    children = [pid for each in game.pids.values() for pid in descendants(each)]
    [worker] = [pid for pid in children if state_of(pid) != "Z"]
    attach(worker)
    gave_up = time.monotonic()
    assert "All the helpers have been stopped." in game.say("quit"), game.process.stderr.read()
    assert game.process.wait() == 0 and time.monotonic() - gave_up < 10
    expect_only_zombies(game, [worker])


def a_helper_that_cannot_die_fails_the_game_after_the_verdict():
    """This tracer, like a suspended strace, holds it on its way out. The others still stop."""
    game = solved_game()
    held = game.pids["archiver"]
    attach(held, PTRACE_O_TRACEEXIT)
    debrief = game.say("accuse exporter 1 2 3")
    assert "FULL CREDIT: 100 of 100 points" in debrief, debrief
    assert "have been stopped" not in debrief, debrief
    ending = (game.process.wait(), game.process.stderr.read())
    assert ending == (1, b"detective: a helper was killed, but hasn't gone yet\n"), ending
    assert [pid for pid in game.helpers if state_of(pid) not in (None, "Z")] == [held]


a_traced_helper_does_not_hold_up_the_end()
a_traced_descendant_does_not_hold_up_the_end()
a_helper_that_cannot_die_fails_the_game_after_the_verdict()
