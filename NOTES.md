# Notes

## Open questions about the spec
None.

## Rules that must always hold
1. I'm never given a case whose telltale evidence wasn't seen in the running processes first.
2. Every case that I'm given can be solved for full credit in the turns that I have.
3. Each answer costs me exactly one turn, nothing else costs one, and I get no answers beyond my allowance.
4. No observation ever rules out the real culprit.
5. I get full credit exactly when I name the culprit and the observations that I cite rule out everyone else.
6. When the case ends, however it ends, none of its helpers is left running.
7. The helpers do my machine no harm, however long I think.
8. If I choose no case, I'm refused for too few turns only when no case fits them.
9. The closing line's options give me the same case again, with the same turns.
10. An untouched, finished record earns exactly the points that I was shown.
11. Once I've seen a recorded case's complaint, my attempt is on record, however the game ends.
12. Until my case ends, its record gives away neither the seed nor the culprit.
13. A question that I've left out is never offered or answered, and never costs a turn.
14. The game never stops or waits for a process that it didn't start. My own jobs carry on, and so does whatever they start or leave behind.
15. A try that opened while an earlier one could still count never counts in its place.
16. Old records earn what they always did.

## Other rules
- Each complaint states two or three facts about the culprit, such as "it holds the pipe" and "it isn't sending". An observation rules out a suspect whose answer contradicts one of them, directly or because a stopped process does no work. Any other question rules out nobody.
- The right name earns 25 points, and each other suspect that the cited observations rule out earns 15 more, up to 100. The wrong name earns 0. Citing a useless observation costs nothing.
- Tampering voids a case. If a question finds that a helper has died, or its answer can rule someone out and is no longer the verified one, the case ends unscored.
- A debugger on a helper counts as tampering. strace or gdb on a stopped suspect changes its state from T to t, so asking `state` then voids the case, if that answer matters to it.
- A helper's death after the last answer doesn't void the case, even the culprit's. Only a question looks at the helpers, so the accusation is graded as usual.
- A shared seed is for practice. Whoever has it can type `quit` and read the solution.
- Seeds whose usual complaint doesn't fit the turns, or needs a left-out question, are spread evenly over the complaints that remain.
- A refusal for too few turns prints nothing on standard output. It says "this case needs at least N turns" of a named case, and otherwise "every case needs at least 2 turns", whatever the seed.
- A question with any more words after it is told to ask one at a time, whether or not `ask` comes first.
- Asking a question again takes a fresh look, and costs another turn.
- A question watches the processes for one second. If what it sees doesn't match the verified evidence, it watches again, up to eight times in all, for the same one turn.
- A crowded machine can stretch that second to two. A watch that takes longer, as after Ctrl-Z, is thrown away and begun again. After eight of those in a row, the case ends unscored.
- An accusation is final, so one that cites nothing has to be typed as `accuse NAME guess`. You can still read your notes and accuse when you have no turns left.
- Quitting, or the end of the input, earns no credit and shows the solution. Ctrl-C shows nothing.
- The seed is shown only after the case, so that it can't be used to look up the answer first. A void case doesn't show it.
- The closing line names the complaint that was really dealt, and its seed. Then comes `--turns` whenever that was given, even if it equals the default, and last any `--without`, with each question once, in the order of `help`. It leaves out `--student` and `--record`.
- An innocent that's sending, or holds a lock, keeps that up until the case ends, so that the evidence holds still. The complaints say that it would finish in time.
- A helper uses at most about a seventh of a core and 25 MiB of memory. A leak starts over at 2 MiB, and a deleted file at 1 MiB. There's no time limit on a case.
- The debrief is printed just before the helpers are stopped. A helper that a debugger holds is killed like the rest, and stays a zombie until the debugger lets go.
- A helper's descendants are the processes in its process group. If the game took a shell's place, that shell's jobs and their orphans are the game's children too, so one that exits during the case stays a zombie until the game has gone.
- The helpers' files are in a private folder under $TMPDIR or /tmp. It's removed at the end, unless the game is killed outright.
- The exit code is 0 for a case that was played to its end, whatever the score, 1 for one that couldn't open, was void, couldn't write its record or had a helper still alive 20 seconds after the kill, and 2 for a wrong option, too few `--turns` or a `--without` that leaves no case to deal.

### Left-out questions
- `--without` takes questions in lower case, joined by commas with no spaces. An empty list, an empty item or any other word is a wrong option. If it's given more than once, all of its lists count.
- It also leaves out each complaint whose known solution needs a left-out question, whatever the seed, even a seed that could be solved another way.
- Asking a left-out question says that it isn't part of this lab, even with no turns left. That's free, looks at no helper and isn't recorded. A line with several questions is still told to ask one at a time.
- Too few turns are refused first, in the same words with or without it. Otherwise, if the named case or every case that fits the turns needs a left-out question, the refusal names `--without`. It starts no helper, and prints nothing on standard output.
- A record doesn't say what was left out, so marking doesn't check that a student gave `--without`.

### Records
- `--student` and `--record` go together. One alone, a bad name, or a folder that's missing or can't be written is a wrong option. The folder is tried by making an empty `.probe` file there and removing it at once.
- Each case that opens gets a new file, and no other case does. Its name is the student's and the microsecond when it opened, so attempts within one second sort in the order that they opened.
- When `--seed` is given, `chosen seed` follows `turns`. Anywhere else, that line makes a record bad.
- The first four lines and any `chosen seed` are on the disk before the complaint is shown, each `ask` before its answer, and the ending before the debrief.
- An accusation is recorded in lower case with single spaces, and its citations in the order typed, repeats included.
- A void's time is the next whole second, so that a try that opened earlier in the same second is skipped. The game waits for that second before it ends, so a replay is never skipped.
- A record ends with `void` and its time whenever a question can't get a sound look at the helpers. A signal or a closed pipe adds no ending, so that attempt counts, and earns 0.
- If a write fails, the game says so and stops, without the complaint or the answer that was to follow. A case that was played to its end still gets its debrief, but no closing line.
- If that's after the complaint was shown, the whole record is handed over on standard error, after every other error, even if a signal comes next. It leaves out a question whose answer wasn't shown, and an unfinished case is void from when the write failed. The file earns what it holds, usually 0, until it's replaced. A write that a signal cut short isn't a failed one.

### Marks
- A record holds no score. It's graded again from its case, seed, questions and accusation, so what a seed deals mustn't change.
- A student's attempts at a complaint are taken by `opened`, and then by the bytes of the file's name. The first counts unless it's void. If it is, those that opened before its `void` time are skipped, and the rest are taken likewise. A skipped attempt affects no other, even if it's void, but is still in `attempts` and `voids`.
- An old record's bare `void` skips nothing. Nor does a `void` time that's before its own `opened`, as when the clock was set back, and that record is still good.
- A game that's still being played is unfinished, and earns 0 for now.
- A record has to be spelled as the game writes it. Capitals, extra spaces, blank lines, CR LF, leading zeros and other forms of the time make it bad. A last line without its newline is ignored, whatever it holds.
- An impossible game is bad even if it's void or unfinished. A symbolic link is bad, wherever it leads.
- `--marks` remarks on each attempt that counts, even one that earns 0, if it had a chosen seed or more turns than its complaint's default. The remarks come after the names of any bad records, in the table's order, with the seed first. An old record doesn't say whether its seed was chosen, so it's only remarked on for its turns.
- `--marks` exits with 1 if any record is bad, and with 2 if it's given another option or can't list its folder.
