"""Drives the built game for the scripts beside this one, and looks at its helpers from outside."""
import os
import re
import resource
import signal
import subprocess
import tempfile
import time

SUSPECTS = ["archiver", "backup", "courier", "digest", "exporter", "fetcher"]
CLOSED_OUTPUT = "detective: \"standard output\": it's closed\n"


def death_of(name):
    return f"detective: the {name} has died, so the case is void\n"


def reset_signals():
    """Call this first in a script that signals the game."""
    # The game would inherit these as ignored if the script were run in the background, or by nohup.
    for inherited in [signal.SIGINT, signal.SIGHUP, signal.SIGQUIT]:
        signal.signal(inherited, signal.SIG_DFL)

    # SIGQUIT would otherwise leave a core file.
    resource.setrlimit(resource.RLIMIT_CORE, (0, 0))


def run_marks(lab, **settings):
    """Returns the exit code, the table and the errors."""
    command = [os.environ["PROGRAM"], "--marks", lab]
    run = subprocess.run(command, capture_output=True, timeout=50, env={**os.environ, **settings})
    return run.returncode, run.stdout.decode(), run.stderr.decode()


def marks(lab):
    """Returns the students' rows. No record may be bad."""
    exit_code, table, errors = run_marks(lab)
    assert exit_code == 0, errors
    return table.splitlines()[1:]


def state_of(pid):
    """Returns the letter that ps shows, or None if there's no such process."""
    try:
        with open(f"/proc/{pid}/stat") as stat:
            return stat.read().rsplit(")", 1)[1].split()[0]
    except (FileNotFoundError, ProcessLookupError):
        return None


def memory_kib(pid):
    with open(f"/proc/{pid}/status") as status:
        return next(int(line.split()[1]) for line in status if line.startswith("RssAnon:"))


def cpu_seconds(pid):
    with open(f"/proc/{pid}/stat") as stat:
        return sum(map(int, stat.read().rsplit(")", 1)[1].split()[11:13])) / 100


def descendants(pid):
    found = []
    for thread in os.listdir(f"/proc/{pid}/task"):
        with open(f"/proc/{pid}/task/{thread}/children") as children:
            for child in map(int, children.read().split()):
                found += [child] + descendants(child)
    return found


def eventually(condition, seconds=20):
    deadline = time.monotonic() + seconds
    while not condition():
        if time.monotonic() > deadline:
            return False
        time.sleep(0.02)
    return True


def rows_of(page):
    """Maps each suspect to the rest of its row in a table."""
    return dict(re.findall(rf"^  ({'|'.join(SUSPECTS)}) +(.*)$", page, re.M))


def amount(row):
    return int(row.split()[-2].replace(",", ""))


# How a student reads a suspect's row in each answer.
SHOWS = {
    "pipes": lambda row: "report.pipe for writing" in row,
    "locks": lambda row: "ledger" in row,
    "files": lambda row: "(deleted)" in row,
    "state": lambda row: "stopped" in row,
    "cpu": lambda row: amount(row) >= 10,
    "memory": lambda row: amount(row) >= 10,
    "reads": lambda row: amount(row) >= 4,
    "writes": lambda row: amount(row) >= 4,
    "children": lambda row: "zombie" in row,
}

# What each complaint says about its culprit.
COMPLAINTS = {
    "report": {"pipes": True, "writes": False, "cpu": False},
    "payroll": {"locks": True, "state": True},
    "memory": {"memory": True, "reads": False},
    "battery": {"cpu": True, "reads": False, "writes": False},
    "disk": {"files": True, "writes": True},
    "defunct": {"children": True, "state": False},
}


class Game:
    def __init__(self, *arguments, launcher=(), **how):
        self.temp = os.path.abspath(tempfile.mkdtemp(dir="."))
        self.process = subprocess.Popen(
            [*launcher, os.environ["PROGRAM"], *map(str, arguments)],
            stderr=subprocess.PIPE,
            bufsize=0,
            env={**os.environ, "TMPDIR": self.temp},
            **{"stdin": subprocess.PIPE, "stdout": subprocess.PIPE, **how},
        )

    def read_page(self):
        """Reads up to the next prompt, or to the end."""
        page = b""
        while not page.endswith(b"left] > ") and (more := self.process.stdout.read(65536)):
            page += more
        return page.decode()

    def begin(self):
        self.briefing = self.read_page()
        assert self.briefing.endswith("left] > "), self.process.stderr.read()
        self.pids = {name: int(row.split()[0]) for name, row in rows_of(self.briefing).items()}
        self.helpers = descendants(self.process.pid)
        assert set(self.pids.values()) <= set(self.helpers) and list(self.pids) == SUSPECTS
        return self

    def type(self, line):
        self.process.stdin.write(f"{line}\n".encode())

    def say(self, line):
        self.type(line)
        return self.read_page()

    def who_shows(self, question):
        """Asks a question, and returns the suspects whose rows show its sign."""
        rows = rows_of(self.say(question))
        return {name for name in SUSPECTS if SHOWS[question](rows[name])}

    def find_culprit(self, case):
        """Asks about each of the complaint's facts, and reasons from the tables alone."""
        standing = set(SUSPECTS)
        for question, culprit_shows in COMPLAINTS[case].items():
            assert len(standing) > 1, (self.process.args, "solved early")
            showing = self.who_shows(question)
            standing = standing & showing if culprit_shows else standing - showing
        [culprit] = standing
        return culprit

    def kill_helper(self, name):
        os.kill(self.pids[name], signal.SIGKILL)
        assert eventually(lambda: state_of(self.pids[name]) == "Z")

    def read_errors(self):
        return self.process.stderr.read().decode()

    def expect_end(self, exit_code, errors=""):
        """The game has to end this way, and leave no process and no file behind."""
        ending = (self.process.wait(60), self.read_errors())
        assert ending == (exit_code, errors), ending
        assert [pid for pid in self.helpers if state_of(pid)] == []
        assert os.listdir(self.temp) == []
