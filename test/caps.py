#!/usr/bin/env python3
"""The greediest real helper keeps to its caps. src/helper.tests covers a long game, on a fake clock."""
import json
import os
import subprocess
import sys
import time

sys.dont_write_bytecode = True
from student import cpu_seconds, eventually, memory_kib

MIB = 1 << 20
ROLE = {"signs": ["cpu", "files", "writes"], "quirks": ["hoards_memory"]}


def deleted_file(pid):
    links = [f"/proc/{pid}/fd/{number}" for number in os.listdir(f"/proc/{pid}/fd")]
    [link] = [link for link in links if os.readlink(link).endswith(f"trace-{pid}.log (deleted)")]
    return link


def expect_restart(file, size):
    """Skips ahead to when the file has this size. It has to start over without passing its cap."""

    def has_started_over():
        now = os.stat(file).st_size
        assert now <= MIB, now
        return now < size

    os.truncate(file, size)
    assert eventually(has_started_over)


helper = subprocess.Popen(
    [os.environ["PROGRAM"], "--helper"], stdin=subprocess.PIPE, stdout=subprocess.PIPE, bufsize=0
)
try:
    helper.stdin.write(json.dumps({"suspect": ROLE}).encode() + b"\n")
    assert helper.stdout.readline() == b"ready\n"
    started, cpu_at_start = time.monotonic(), cpu_seconds(helper.pid)

    expect_restart(deleted_file(helper.pid), MIB - 16 * 1024)
    expect_restart(deleted_file(helper.pid), MIB - 1)
    time.sleep(5)

    share = (cpu_seconds(helper.pid) - cpu_at_start) / (time.monotonic() - started)
    assert 0 < share < 1 / 6, share
    assert 24 * 1024 <= memory_kib(helper.pid) <= 25 * 1024, memory_kib(helper.pid)
finally:
    helper.kill()
    helper.wait()
