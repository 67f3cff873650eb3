# Notes

## Rules that must always hold
1. I'm never given a case whose telltale evidence wasn't seen in the running processes first.
2. Every case that I'm given can be solved for full credit in the turns that I have.
3. Each answer costs me exactly one turn, nothing else costs one, and I get no answers beyond my allowance.
4. No observation ever rules out the real culprit.
5. I get full credit exactly when I name the culprit and the observations that I cite rule out everyone else.
6. When the case ends, however it ends, none of its helpers is left running.
7. The helpers do my machine no harm, however long I think.
8. If I choose no case, I'm refused for too few turns only when no case fits them.
9. The closing line's options give me the same case again, with the same turns.
10. An untouched, finished record earns exactly the points that I was shown, however old it is. It holds no score and is graded again, so what a seed deals mustn't change.
11. Once I've seen a recorded case's complaint, my attempt is on record, however the game ends.
12. Until my case ends, its record gives away neither the seed nor the culprit.
13. A question that I've left out is never offered or answered, and never costs a turn.
14. The game never stops or waits for a process that it didn't start. My own jobs carry on, and so does whatever they start or leave behind.
15. An attempt that opened while an earlier one could still count never counts in its place.

## Other rules

### Options
- `--without` takes questions in lower case and in any order, joined by commas with no spaces. An empty list, an empty item or any other word is a wrong option. If it's given more than once, all of its lists count.
- A complaint whose known solution needs a left-out question isn't dealt, even with a seed that could be solved another way. Seeds that lose their usual complaint, to that or to `--turns`, are spread evenly over those that remain.
- Too few turns are refused first, as "this case needs at least N turns" of a named case, and otherwise "every case needs at least 2 turns". A refusal for left-out questions names `--without`. Neither prints anything on standard output.
- `--student` and `--record` go together. One alone, a bad name, or a folder that's missing or can't be written is a wrong option. The folder is checked by making an empty `.probe` file there and removing it at once.
- `--marks` with any other option, or with a folder that can't be listed, is a wrong option.
- The exit code is 0 for a case that was played to its end, whatever the score. It's 1 for one that couldn't open, was void, couldn't write its record or had a helper still alive 20 seconds after the kill. It's 2 for a wrong option or a refusal.

### Questions
- Each complaint states two or three facts about the culprit. An observation rules out a suspect whose answer contradicts one of them, directly or because a stopped process does no work. Any other rules out nobody, and citing it costs nothing.
- A question with any more words after it is told to ask one at a time, even if `ask` comes first or the question is left out.
- A left-out question gets its usual reply even with no turns left. It looks at no helper, and isn't recorded.
- Every question, even a repeated one, watches the helpers afresh for one second. A crowded machine can stretch that to two. A longer watch, as after Ctrl-Z, is begun again, and eight of those in a row void the case.
- If an answer that can rule someone out isn't the verified one, the question watches again for the same turn, and eight such watches void the case. A debugger can cause that, by changing a stopped suspect's state from T to t.
- A question that finds a dead helper, or can't read its /proc files, voids the case at once. Only a question looks, so a death after the last answer voids nothing, even the culprit's.

### Endings
- An accusation is final, so one that cites nothing has to be typed as `accuse NAME guess`. You can still read your notes and accuse when you have no turns left.
- Quitting, or the end of the input, shows the solution. Ctrl-C shows nothing.
- The seed is shown only in the closing line, which a void case doesn't get. That line names the complaint that was really dealt, and its seed. Then comes `--turns` whenever that was given, and last any `--without`, with each question once, in the order of `help`. It leaves out `--student` and `--record`.
- A case that's played to its end gets its debrief just before the helpers are stopped, even if recording its ending or stopping them fails.

### Helpers
- An innocent that's sending, or holds a lock, keeps that up until the case ends, so that the evidence holds still. The complaints say that it would finish in time.
- A helper uses at most about a seventh of a core and 25 MiB of memory. A leak and a deleted file start over when they reach their caps. There's no time limit on a case.
- The helpers' files are in a private folder under $TMPDIR or /tmp. It's removed at the end, unless the game is killed outright.
- A helper that a debugger holds is killed like the rest, and stays a zombie until the debugger lets go.
- A helper's descendants are the processes in its process group. If the game took a shell's place, it inherits that shell's jobs and whatever they leave behind, so one that exits during the case stays a zombie until the game has gone.

### Records
- Only a case that opens gets a file. Its name is the student's and the microsecond when it opened.
- The heading is `student`, `opened`, `case` and `turns`, and then `chosen seed` if `--seed` was given. An `ask` follows for each answer. The ending and the seed are on the disk before the debrief.
- An accusation is recorded in lower case with single spaces, and its citations in the order typed, repeats included.
- A void case's record ends with `void` and the next whole second, so that an attempt that opened earlier in the same second is skipped. The game waits for that second before it ends, so a replay is never skipped.
- A signal or a closed pipe adds no ending. Such a record is unfinished, like that of a game that's still being played, so it counts and earns 0.
- A failed write stops the game without the complaint, the answer or the closing line that was to follow. There's a handout only if the complaint had been shown, and none for a write that a signal cut short.
- The handout comes after every other error, even if a signal comes next. It leaves out a question whose answer wasn't shown, and an unfinished case is void from when the write failed.

### Marks
- A student's attempts at a complaint are taken by `opened`, and then by the bytes of the file's name. A skipped attempt affects no other, even if it's void, but is still in `attempts` and `voids`.
- An old record's bare `void` is good, and skips nothing. So is a `void` time that's before its own `opened`, as when the clock was set back.
- A record has to be spelled and ordered as the game writes it. Capitals, extra spaces, blank lines, CR LF, leading zeros and other forms of the time make it bad. A last line without its newline is ignored, whatever it holds.
- An impossible game is bad even if it's void or unfinished. A symbolic link is bad, wherever it leads.
- The remarks on seeds and turns are made even of an attempt that earns 0. They come after the names of any bad records, in the table's order, with the seed first. An old record doesn't say whether its seed was chosen, and no record says what `--without` left out, so marking can't tell.
