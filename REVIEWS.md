# Reviews

## 2027-01-08, at 5e18b2a
No bug found.

### What I tried
- **Play.** 298 real, recorded games, with random seeds, `--turns`, `--without`, questions and citations. I scored each from its printed tables. The debrief, `--marks` and a replay by the closing line all agreed, and no left-out question was offered, answered or charged.
- **Time and load.** Each complaint for 12 minutes, with 714 questions in all. None was voided, and the helpers stayed small. Classes of 30 on two cores and 60 on four played at once.
- **Endings.** 400 interrupts, hangups, kills and suspensions, as the helpers started, the record was made or the case ended. In a real terminal, Ctrl-Z with `fg`, `bg`, `kill` or a closed window, Ctrl-S, and Ctrl-C in a blocked pipeline. No helper was left, and no record was bad.
- **Surroundings.** Odd and linked paths for $TMPDIR, `--record` and `--marks`, closed and extra descriptors, an ignored SIGCHLD, the largest seed and allowance, and the game piped into itself. Every complaint also plays without root's capabilities, recorded in a folder that it can't list.
- **Marks.** A record cut at every byte, 20,000 damaged ones, odd dates, copies and huge files. For 1,000 seeds of each complaint, I accused each suspect on the known solution, and the points added up to 100 a case.

I couldn't try a second account, an older kernel, a network file system, or huge pages set to `always`.

### Gaps for the owner to decide
The program follows README.md and NOTES.md in each of these, but a user could be hurt.

1. **A student can choose their own seed and turns, and the marks don't show it.** `--student ann --record lab --case payroll --seed 4 --turns 9`, with all nine questions asked and cited, gives `ann,,100,,,,,100,1,0`. Any practice game gives away a seed and its solution, so it's no protection that the teacher leaves out `--seed`. The record doesn't say whether the seed was chosen, or whether `--without` was given. Should the teacher be able to tell?
2. **A student can pick the better of two tries.** Ann opened two `payroll` games, and earned 100 in the second, which left her mark at 0. She then killed a helper of the first and asked it a question. Her mark became 100, and the only trace was one void. Should an attempt count if it opened before the earlier one was void?
3. **A failed write costs the student the mark.** With the record unable to grow after `locks` and `state`, `accuse archiver 1 2` showed 100 points, and said that it couldn't write the record. The mark was 0, and a replay didn't mend it. A full disk would do that to everyone who's playing. Should that attempt count?
4. **One stray Ctrl-D is a final 0.** At the prompt of a recorded game it's taken for `quit`, with no question asked. README.md's warning for a marked lab names only `quit`, Ctrl-C and a closed terminal.
5. **`--without` refuses some cases,** such as `--case report --without pipes`. This is the open question in NOTES.md. I'd keep the refusal, since SPEC.md promises a solution.

### Too slight to call bugs
- With 30 `battery` games on one core, four didn't open. They said that the evidence didn't show up, and not that the machine was busy.
- A signal in the few milliseconds when the record is being made can leave an attempt that counts, though its complaint was never shown. Or it can print the runtime's "A file failed to close as it was dropped", and leave no record.
- One game of 37 that I suspended for 23 seconds as its helpers started then ended with "detective: the peer timed out". It left no helper and no record.
