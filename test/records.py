#!/usr/bin/env python3
"""Real games leave the right records however they end, and those earn the points that were shown."""
import fcntl
import multiprocessing
import os
import pty
import re
import resource
import signal
import sys
import tempfile
import termios
import time
from datetime import datetime
from functools import partial
from pathlib import Path

sys.dont_write_bytecode = True
from student import (
    CLOSED_OUTPUT, COMPLAINTS, Game, death_of, descendants, eventually, marks, reset_signals,
    run_marks,
)

reset_signals()
os.environ["TZ"] = "EST5"
PAYROLL = ["--case", "payroll", "--seed", 4]
DIED = death_of("digest")

# A development build's runtime says this of a failed write, and others don't. It's usually before
# the game's own words, but on a busy machine it can come after them.
RUNTIME_NOTE = "Disk.write_at failed: too_large (said once an hour)\n"


class Recorded(Game):
    """Ann's game, recorded in a folder of its own unless it's given one."""

    def __init__(self, options=PAYROLL, lab=None, **how):
        self.lab = lab or Path(tempfile.mkdtemp(dir="."))
        super().__init__(*options, "--student", "ann", "--record", self.lab, **how)

    def file(self):
        [file] = self.lab.iterdir()
        return file

    def after_heading(self):
        return self.file().read_text().split("\nchosen seed\n")[1]

    def tamper(self):
        self.kill_helper("digest")
        self.type("locks")

    def read_errors(self):
        errors = super().read_errors()
        return errors.replace(RUNTIME_NOTE, "", 1) if "can't write the record" in errors else errors

    def expect_handout(self, exit_code, errors):
        """Returns the record that follows these errors. The file itself has to earn 0."""
        assert self.process.wait(60) == exit_code
        request = f"Give this to your teacher, to save in place of {self.file()}:\n"
        said, is_asked, handout = self.read_errors().partition(request)
        assert (said, is_asked) == (errors, request), said
        assert marks(self.lab) == ["ann,,0,,,,,0,1,0"]
        self.expect_end(exit_code)
        return handout

    def limit_record(self, size):
        resource.prlimit(self.process.pid, resource.RLIMIT_FSIZE, (size, size))
        return f"detective: can't write the record: \"{self.file()}\": it's too large\n"


def seconds(moment):
    return datetime.strptime(moment, "%Y-%m-%dT%H:%M:%S%z").timestamp()


def each_line_is_there_before_its_page():
    started = int(time.time())
    game = Recorded(umask=0o026).begin()
    form = r"student ann\nopened (\S+Z)\ncase payroll\nturns 4\nchosen seed\n"
    opened = re.fullmatch(form, game.file().read_text())[1]
    assert started <= seconds(opened) <= time.time()
    assert re.fullmatch(r"ann-\d{16}\.case", game.file().name)
    assert game.file().stat().st_mode & 0o777 == 0o640

    game.say("locks")
    assert game.after_heading() == "ask locks\n"
    for line in ["notes", "lokcs", "accuse archiver 2", "state"]:
        game.say(line)
    assert game.after_heading() == "ask locks\nask state\n"

    assert game.say("Accuse ARCHIVER 02,1 2").endswith("again, use --case payroll --seed 4\n")
    game.expect_end(0)
    assert game.after_heading() == "ask locks\nask state\naccuse archiver 2 1 2\nseed 4\n"
    assert marks(game.lab) == ["ann,,100,,,,,100,1,0"]


def each_complaint_earns_the_points_that_were_shown():
    """The seeds are the game's own, and the student leaves one telltale uncited."""
    games = {case: Recorded(["--case", case]) for case in COMPLAINTS}
    for case, game in games.items():
        game.begin().say("children")
        culprit = game.find_culprit(case)
        [shown] = re.findall(r"(\d+) of 100 points", game.say(f"accuse {culprit} 1 3"))
        game.expect_end(0)
        cells = ",".join(shown if each == case else "" for each in COMPLAINTS)
        assert marks(game.lab) == [f"ann,{cells},{shown},1,0"], game.file().read_text()


def the_teacher_hears_of_a_real_advantage(seed, turns):
    """The game is killed at its complaint, so all that tells of it has to be on record by then."""
    game = Recorded(["--case", "payroll", *seed, *turns]).begin()
    game.process.kill()
    game.process.wait()
    exit_code, table, errors = run_marks(game.lab)
    remarks = ["a chosen seed"] * bool(seed) + ["5 turns, not 4"] * (5 in turns)
    assert errors == "".join(f"detective: ann's payroll had {each}\n" for each in remarks), errors
    assert exit_code == 0 and table.endswith("\nann,,0,,,,,0,1,0\n"), (exit_code, table)


def games_start_together_under_one_name():
    lab = tempfile.mkdtemp(dir=".")
    games = [Game(*PAYROLL, "--student", "ann", "--record", lab) for _ in range(8)]
    for game in games:
        game.begin().type("accuse archiver guess")
    for game in games:
        game.expect_end(0)
    assert marks(lab) == ["ann,,25,,,,,25,8,0"]


def giving_up_ends_with_the_seed():
    for typed in [b"quit\n", b""]:
        game = Recorded().begin()
        game.process.stdin.write(typed)
        game.process.stdin.close()
        game.expect_end(0)
        assert game.after_heading() == "quit\nseed 4\n"


def expect_void(ending, since):
    voided = re.fullmatch(r"void (\S+Z)\n", ending)[1]
    assert since < seconds(voided) <= time.time(), (since, ending)


def tampering_ends_with_void():
    game = Recorded().begin()
    tampered = time.time()
    game.tamper()
    game.expect_end(1, DIED)
    expect_void(game.after_heading(), tampered)


def voiding_an_attempt_does_not_promote_one_that_was_open_beside_it():
    first = Recorded().begin()
    second = Recorded(lab=first.lab).begin()
    second.say("locks")
    second.say("state")
    assert "FULL CREDIT" in second.say("accuse archiver 1 2")
    assert marks(first.lab) == ["ann,,0,,,,,0,2,0"]

    first.tamper()
    first.expect_end(1, DIED)
    assert marks(first.lab) == ["ann,,,,,,,0,2,1"]

    assert "25 of 100" in Recorded(lab=first.lab).begin().say("accuse archiver guess")
    assert marks(first.lab) == ["ann,,25,,,,,25,3,1"]


def only_an_attempt_that_opens_after_the_void_counts(tenths):
    """The first attempt ends as soon as it can, wherever in a second the other one opened."""
    first = Recorded().begin()
    time.sleep((tenths / 10 - time.time()) % 1)
    second = Recorded(lab=first.lab).begin()
    first.tamper()
    first.expect_end(1, DIED)
    third = Recorded(lab=first.lab)
    second.say("quit")
    third.begin().say("accuse archiver guess")
    assert marks(first.lab) == ["ann,,25,,,,,25,3,1"], tenths


def a_signal_adds_no_ending():
    for sent in [signal.SIGINT, signal.SIGHUP, signal.SIGTERM]:
        for is_asking in [False, True]:
            game = Recorded().begin()
            if is_asking:
                game.type("locks")
                assert game.process.stdout.read(1) == b"\n"
            game.process.send_signal(sent)

            # Ctrl-C also ends whatever feeds a pipeline, and that mustn't pass for giving up.
            game.process.stdin.close()
            game.expect_end(-sent)
            assert game.after_heading() == "", (sent, is_asking, game.after_heading())


def a_closed_terminal_adds_no_ending():
    window, terminal = pty.openpty()
    game = Recorded(
        stdin=terminal,
        start_new_session=True,
        preexec_fn=lambda: fcntl.ioctl(0, termios.TIOCSCTTY, 0),
    ).begin()
    os.close(terminal)
    os.close(window)
    game.expect_end(-signal.SIGHUP)
    assert game.after_heading() == ""


def a_closed_pipe_or_a_kill_adds_no_ending():
    game = Recorded().begin()
    game.process.stdout.close()
    game.type("quit")
    game.expect_end(1, CLOSED_OUTPUT)
    assert game.after_heading() == ""

    game = Recorded().begin()
    game.process.kill()
    game.process.wait()
    assert game.after_heading() == "" and marks(game.lab) == ["ann,,0,,,,,0,1,0"]


def a_case_that_never_opens_leaves_no_file():
    game = Recorded(["--turns", 1])
    assert game.process.wait() == 2 and os.listdir(game.lab) == []

    game = Recorded()
    assert eventually(lambda: descendants(game.process.pid))
    game.process.send_signal(signal.SIGINT)
    assert game.process.wait() == -signal.SIGINT and os.listdir(game.lab) == []


def is_the_payroll(pid):
    return Path(f"/proc/{pid}/cmdline").read_bytes().startswith(b"payroll")


def a_record_that_cannot_be_begun_stops_the_game():
    # The limit comes once the last helper has started, so that none inherits it.
    game = Recorded()
    assert eventually(lambda: any(map(is_the_payroll, descendants(game.process.pid))))
    resource.prlimit(game.process.pid, resource.RLIMIT_FSIZE, (20, 20))
    assert game.read_page() == "Starting the suspects, and checking the evidence...\n\n"
    assert game.process.wait() == 1 and b"can't write the record" in game.process.stderr.read()
    assert os.listdir(game.lab) == []


def a_mark_that_could_not_be_written_is_handed_over():
    game = Recorded().begin()
    game.say("locks")
    game.say("state")
    so_far = game.file().read_text()
    message = game.limit_record(len(so_far))
    assert "FULL CREDIT: 100 of 100" in game.say("accuse archiver 1 2")
    handout = game.expect_handout(1, message)
    assert handout == f"{so_far}accuse archiver 1 2\nseed 4\n"

    game.file().write_text(handout)
    assert marks(game.lab) == ["ann,,100,,,,,100,1,0"]


# Each step, the room that's left for its write, and how the record then ends and what it earns.
FAILED_STEPS = [
    ("state", [0, 6], None, None),
    ("tamper", [0, 4, 25], None, None),
    ("quit", [0, 5], "quit\nseed 4\n", 0),
    ("accuse archiver guess", [28], "accuse archiver guess\nseed 4\n", 25),
]


def any_failed_write_is_handed_over(asked, step, room, ending, points):
    game = Recorded().begin()
    for question in asked:
        game.say(question)
    so_far = game.file().read_text()
    message = game.limit_record(len(so_far) + room)
    began = time.time()
    if step == "tamper":
        game.tamper()
    else:
        game.type(step)
    page = game.read_page()
    handout = game.expect_handout(1, message + (DIED if step == "tamper" else ""))

    game.file().write_text(handout)
    if ending:
        assert handout == so_far + ending and "A solution" in page and "use --case" not in page
        assert points == 0 or f"PARTIAL CREDIT: {points} of 100" in page, page
        assert marks(game.lab) == [f"ann,,{points},,,,,{points},1,0"]
    else:
        assert page == "\n" and handout.startswith(so_far), (page, handout)
        expect_void(handout.removeprefix(so_far), began)
        Recorded(lab=game.lab).begin().say("accuse archiver guess")
        assert marks(game.lab) == ["ann,,25,,,,,25,2,1"]


def more_trouble_does_not_lose_the_handout(is_signal):
    """The output has room for a newline, so the game is held up at the debrief."""
    game = Recorded().begin()
    room = fcntl.fcntl(game.process.stdout, fcntl.F_SETPIPE_SZ, 1)
    Path(f"/proc/{game.process.pid}/fd/1").write_bytes(b"." * (room - 1))
    so_far = game.file().read_text()
    message = game.limit_record(len(so_far) + 1)
    game.type("accuse archiver guess")
    assert eventually(lambda: game.after_heading() == "a")

    if is_signal:
        game.process.send_signal(signal.SIGINT)
        handout = game.expect_handout(-signal.SIGINT, message)
    else:
        game.process.stdout.close()
        handout = game.expect_handout(1, message + CLOSED_OUTPUT)
    assert handout == f"{so_far}accuse archiver guess\nseed 4\n"


with multiprocessing.get_context("fork").Pool(8) as pool:
    checks = [
        each_line_is_there_before_its_page,
        each_complaint_earns_the_points_that_were_shown,
        games_start_together_under_one_name,
        giving_up_ends_with_the_seed,
        tampering_ends_with_void,
        voiding_an_attempt_does_not_promote_one_that_was_open_beside_it,
        a_closed_pipe_or_a_kill_adds_no_ending,
        a_case_that_never_opens_leaves_no_file,
        a_record_that_cannot_be_begun_stops_the_game,
        a_mark_that_could_not_be_written_is_handed_over,
        a_signal_adds_no_ending,
        a_closed_terminal_adds_no_ending,
    ]
    checks += [partial(only_an_attempt_that_opens_after_the_void_counts, at) for at in [0, 3, 6]]
    checks += [
        partial(any_failed_write_is_handed_over, asked, step, room, ending, points)
        for asked in [[], ["locks"]]
        for step, rooms, ending, points in FAILED_STEPS
        for room in rooms
    ]
    checks += [partial(more_trouble_does_not_lose_the_handout, each) for each in [False, True]]
    checks += [
        partial(the_teacher_hears_of_a_real_advantage, seed, turns)
        for seed in [[], ["--seed", 0]]
        for turns in [[], ["--turns", 4], ["--turns", 5]]
    ]
    for outcome in [pool.apply_async(check) for check in checks]:
        outcome.get()
