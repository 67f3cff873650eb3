#!/usr/bin/env python3
"""A game that takes a shell's place inherits its jobs, and leaves them alone."""
import gzip
import os
import subprocess
import sys
from pathlib import Path

sys.dont_write_bytecode = True
from student import eventually

GAME = '"$PROGRAM" --case payroll --seed 4'
CLOSING_LINE = b"To play this case again, use --case payroll --seed 4\n"


def quit_from(script):
    run = subprocess.run(["bash", "-c", script], input=b"quit\n", stdout=subprocess.DEVNULL)
    assert run.returncode == 0, run


def a_background_job_finishes():
    quit_from(f"(sleep 5; echo saved > work.txt) & exec {GAME}")
    assert eventually(lambda: os.path.exists("work.txt"))


def a_transcript_is_whole():
    quit_from(f"exec {GAME} > >(gzip > game.gz; touch zipped)")
    assert eventually(lambda: os.path.exists("zipped"))
    transcript = gzip.decompress(Path("game.gz").read_bytes())
    assert transcript.startswith(b"Starting") and transcript.endswith(CLOSING_LINE), transcript


a_background_job_finishes()
a_transcript_is_whole()
