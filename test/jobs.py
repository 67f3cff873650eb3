#!/usr/bin/env python3
"""A game that takes a shell's place inherits its jobs, and leaves them alone."""
import ctypes
import gzip
import os
import signal
import subprocess
import sys
from pathlib import Path

sys.dont_write_bytecode = True
from student import CLOSED_OUTPUT, Game, death_of, descendants, eventually, reset_signals, state_of

reset_signals()
GAME = '"$PROGRAM" --case payroll --seed 4'
CLOSING_LINE = b"To play this case again, use --case payroll --seed 4\n"


def quit_from(script):
    run = subprocess.run(["bash", "-c", script], input=b"quit\n", stdout=subprocess.DEVNULL)
    assert run.returncode == 0, run


def a_background_job_finishes():
    quit_from(f"(sleep 5; echo saved > work.txt) & exec {GAME}")
    assert eventually(lambda: os.path.exists("work.txt"))


def a_transcript_is_whole():
    quit_from(f"exec {GAME} > >(gzip > game.gz; touch zipped)")
    assert eventually(lambda: os.path.exists("zipped"))
    transcript = gzip.decompress(Path("game.gz").read_bytes())
    assert transcript.startswith(b"Starting") and transcript.endswith(CLOSING_LINE), transcript


# Each job's process ID goes in a file. It exits with 7 once its gate, which is a pipe, is closed.
LAUNCHER = """
during=$1 ending=$2 after=$3; shift 3
job() { (read -u "$1"; exit 7) &> /dev/null & echo $! >> jobs; }
leave() { (job $after); }

: > jobs
job $after
job $during
set -m; job $after; set +m
setsid bash -c "read -u $after; exit 7" &> /dev/null & echo $! >> jobs
(read -u $during; job $after; leave; exit 7) &> /dev/null & echo $! > early
(read -u $ending; for _ in {1..30}; do leave; done; exit 7) &> /dev/null & echo $! > late
exec "$@"
"""


def listed(name):
    return list(map(int, Path(name).read_text().split()))


def exit_code(pid):
    """Fails if the game has collected this process."""
    return os.waitstatus_to_exitcode(os.waitpid(pid, 0)[1])


def every_kind_of_job_outlasts(end_case):
    gates, (during, ending, after) = zip(*[os.pipe() for _ in range(3)])
    launcher = ["bash", "-c", LAUNCHER, "launcher", *map(str, gates)]
    game = Game("--case", "defunct", "--seed", 1, launcher=launcher, pass_fds=gates).begin()
    game.helpers = [pid for each in game.pids.values() for pid in [each, *descendants(each)]]

    os.close(during)
    assert eventually(lambda: state_of(*listed("early")) == "Z")
    os.close(ending)
    end_case(game)

    assert exit_code(*listed("early")) == exit_code(*listed("late")) == 7
    os.close(after)
    assert [exit_code(pid) for pid in listed("jobs")] == [7] * 36


def typing(line):
    def end_case(game):
        game.type(line)
        game.expect_end(0)

    return end_case


def sending(sent):
    def end_case(game):
        game.process.send_signal(sent)
        game.expect_end(-sent)

    return end_case


def closing_the_input(game):
    game.process.stdin.close()
    game.expect_end(0)


def closing_the_output(game):
    game.process.stdout.close()
    game.type("help")
    game.expect_end(1, CLOSED_OUTPUT)


def tampering(game):
    """The helper that dies has descendants, and those are the game's to collect."""
    assert descendants(game.pids["digest"])
    game.kill_helper("digest")
    game.type("state")
    game.expect_end(1, death_of("digest"))


a_background_job_finishes()
a_transcript_is_whole()

# This script now inherits the jobs, and so learns how each one ended. It collects no helper.
PR_SET_CHILD_SUBREAPER = 36
assert ctypes.CDLL(None).prctl(*map(ctypes.c_ulong, [PR_SET_CHILD_SUBREAPER, 1, 0, 0, 0])) == 0
for end_case in [
    *map(typing, ["quit", "accuse backup guess"]),
    *map(sending, [signal.SIGINT, signal.SIGTERM, signal.SIGHUP, signal.SIGQUIT]),
    closing_the_input,
    closing_the_output,
    tampering,
]:
    every_kind_of_job_outlasts(end_case)
