# Reviews

## 2027-01-08, at 5e18b2a
No bug found.

### What I tried
- **Play.** 298 real, recorded games, with random seeds, `--turns`, `--without`, questions and citations. I scored each from its printed tables. The debrief, `--marks` and a replay by the closing line all agreed, and no left-out question was offered, answered or charged.
- **Time and load.** Each complaint for 12 minutes, with 714 questions in all. None was voided, and the helpers stayed small. Classes of 30 on two cores and 60 on four played at once.
- **Endings.** 400 interrupts, hangups, kills and suspensions, as the helpers started, the record was made or the case ended. In a real terminal, Ctrl-Z with `fg`, `bg`, `kill` or a closed window, Ctrl-S, and Ctrl-C in a blocked pipeline. No helper was left, and no record was bad.
- **Surroundings.** Odd and linked paths for $TMPDIR, `--record` and `--marks`, closed and extra descriptors, an ignored SIGCHLD, the largest seed and allowance, and the game piped into itself. Every complaint also plays without root's capabilities, recorded in a folder that it can't list.
- **Marks.** A record cut at every byte, 20,000 damaged ones, odd dates, copies and huge files. For 1,000 seeds of each complaint, I accused each suspect on the known solution, and the points added up to 100 a case.

I couldn't try a second account, an older kernel, a network file system, or huge pages set to `always`.

### Gaps for the owner to decide
The program follows README.md and NOTES.md in each of these, but a user could be hurt.

1. **A student can choose their own seed and turns, and the marks don't show it.** `--student ann --record lab --case payroll --seed 4 --turns 9`, with all nine questions asked and cited, gives `ann,,100,,,,,100,1,0`. Any practice game gives away a seed and its solution, so it's no protection that the teacher leaves out `--seed`. The record doesn't say whether the seed was chosen, or whether `--without` was given. Should the teacher be able to tell?
2. **A student can pick the better of two tries.** Ann opened two `payroll` games, and earned 100 in the second, which left her mark at 0. She then killed a helper of the first and asked it a question. Her mark became 100, and the only trace was one void. Should an attempt count if it opened before the earlier one was void?
3. **A failed write costs the student the mark.** With the record unable to grow after `locks` and `state`, `accuse archiver 1 2` showed 100 points, and said that it couldn't write the record. The mark was 0, and a replay didn't mend it. A full disk would do that to everyone who's playing. Should that attempt count?
4. **One stray Ctrl-D is a final 0.** At the prompt of a recorded game it's taken for `quit`, with no question asked. README.md's warning for a marked lab names only `quit`, Ctrl-C and a closed terminal.
5. **`--without` refuses some cases,** such as `--case report --without pipes`. This is the open question in NOTES.md. I'd keep the refusal, since SPEC.md promises a solution.

### Too slight to call bugs
- With 30 `battery` games on one core, four didn't open. They said that the evidence didn't show up, and not that the machine was busy.
- A signal in the few milliseconds when the record is being made can leave an attempt that counts, though its complaint was never shown. Or it can print the runtime's "A file failed to close as it was dropped", and leave no record.
- One game of 37 that I suspended for 23 seconds as its helpers started then ended with "detective: the peer timed out". It left no helper and no record.

## 2027-01-08, at 216d91d, a second review
One bug found.

### Bug: ending a case kills processes that the game didn't start
**Input.** A job of the user's own is running when the game is started.

    echo quit | bash -c '(sleep 5; echo saved > work.txt) & cd .; tmp/main --case payroll --seed 4'

**The right answer.** The job carries on and writes work.txt, as it does with `sleep 2` in place of the game. SPEC.md has the game stop its helpers, and no owner would want it to kill a student's other work.

**What it did.** The job was killed, and work.txt was never written. The game said only "All the helpers have been stopped.", gave its closing line and exited with 0. That was with bash 5.2. I saw the same loss in these ways:

- A launcher script starts a job in the background, and ends with `exec tmp/main`. Ctrl-C or a hangup kills that job too. A refusal or `--marks` leaves it alone.
- At a terminal, `nohup sleep 12 &` and then `exec tmp/main --case payroll --seed 4`. The job died at `quit`, though it outlives `exec head -1`.
- A student keeps a transcript with `tmp/main --case payroll --seed 4 > >(tee game.log)`. `tee` is killed after the debrief, so there's no closing line to give the seed. The game says `detective: "standard output": it's closed`, and exits with 1, where NOTES.md says 0. That happened in all of 30 recorded games at a terminal. With `> >(gzip > game.gz)`, the whole transcript is lost, and game.gz is empty. A plain `| tee game.log` works.

### What else I tried
- **Launching.** Limits on memory, stack, files and file size, idle scheduling, blocked and ignored signals, an empty environment, another time zone, a $TMPDIR on tmpfs or in the lab's folder, input that doesn't block, a full output, and the program deleted as it started. Each played properly, or said why it couldn't.
- **Changes during a game.** The helpers' files removed, replaced, emptied or joined by a link, their pipe read from outside, victims and workers killed, and suspects paused, resumed and reniced. The record replaced or deleted, and its folder moved. Each game earned its 100, was void, or said that it couldn't write the record. None left a helper or a private folder.
- **Text.** 20 odd students' names, such as `a..b` and `con.x`, and records with newlines, escapes or bad UTF-8 in their files' names. 27 odd commands, with a line of 1 MB, citations past 64 bits and 200,000 citations among them.
- **A long silence.** Each complaint left alone for 20 minutes, and then solved from its tables for 100. No suspect had used more than a seventh of a core, or held more than 25 MiB of its own.

I too couldn't try a second account, an older kernel, a network file system, or huge pages set to `always`.

### Gaps for the owner to decide
I have none to add to the five above. Gap 3 has another way in: moving the lab's folder to another file system during a game ends that game at its next answer, and it counts as 0.

### Too slight to call bugs
- `ask locks state` is told that it isn't a question, though NOTES.md says that a line with several questions is told to ask one at a time, as `locks state` is. It's free either way.
- The helpers have their names in `ps -ef`, but `ps -o comm` calls them all `exe`.
- If the program can be run but not read (mode 111, without root's capabilities), no case opens. It says that access to /proc/PID/smaps_rollup is denied.
