# Reviews

## 2027-01-06, after "Carry on where I left off" (4374f17)

**I found no bug.**

What I tried, on the built program unless it says otherwise:
- The ticket's six cases, in a terminal. All came out as written.
- 48,000 random moves, clicks, reads and written clues, in 120 games of both series, 80 to 120 columns wide. After each, a separate model agreed with the screen on the bit, the reward, the scraps' letters and underlines, the notebook, and whether the reader could carry on. It could in 4,806 of the 5,230 drops that came just after a letter.
- Moving, clicking, `?` and `a` while the reader runs. Each stops it, and nothing more is charged.
- A long paste with control characters and wide letters, and bytes that aren't UTF-8, on the clue's line. A click, a paste, a function key and a window of 1 by 1 while asked who did it.
- 30,000 deals of each series, through a caller that I didn't commit. None crashed, and every scrap, read from its start, fits its line.
- `read` on a code of 50 million bits, a million spaces, a folder, closed input, and `--from` at and past the end. `punch` piped through itself, and on empty and bad text. `clues`, numbers out of range, and `check` in both series.

### For the owner to decide
NOTES.md or the ticket allows each of these, but a player could lose by them. Each begins at the desk of a new game, at 80 by 24.

1. **Not every letter can be carried on from, though the ticket says that any will do.** Case 101: press ↓, Enter, ↓ and ↑. The reader is on bit 2, just after the space that it read, but it starts in doubt, and the status line doesn't say why. The same goes across a tear (case 7: Enter 17 times, ↓, ↑) and after a code whose end is damaged. The ticket's rule would let a certain letter lie: in case 7, on the fourth scrap, bit 133 reads a space and then `l`, where `H` was written. Should the exceptions stay?
2. **"In step. Carry on from here." also shows when the next letter is damaged.** Case 7: press ↑, Enter 12 times, → and ←. The status line says to carry on, and Enter then charges $3 for a doubtful `h`. The ticket says that the next letter is certain, but this one was written as `R`. The smudge is in plain view. Should the status line warn of it?
3. **A glance at a shorter scrap loses your place.** Case 366: press ↓ and Enter 57 times, which reads `WORE NO MINK` as far as bit 303. Press ↑ and ↓. The reader is on bit 297, in doubt, so reading on pays for the `K` again. Moving back to 303 first is free. It's what the ticket complains of, but the ticket also keeps the keys as they were. Of cases 1 to 400, only in this one can a glance at the next scrap do that inside a whole clue. Should ↑ and ↓ remember the bit?
4. **A line that's cut can hide certain letters.** Case 101: on the first scrap, drop on bit 300 and read `e16+`. Then, from the scrap's start, drop on each `11` in turn and read one space. After 18 of those the line is cut, and with more the certain `16+` is beyond the `…` whenever the reader is at the start. It still counts, and shows again when the reader comes near. Does that meet "stays on its scrap's line"?

### A gap in the checks
Nothing checks that a move or a click stops a running reader. It does today. In a copy where neither stopped it, the 140 tests passed. In a copy where each *started* it, so that moving cost money, the 172 claims were still proved, though one test failed.

## 2027-01-06, a second look at the same code (47f16bb)

**I found one small bug.**

### `q` ends the game at "Who did it?", where it should take the question back
- **Input:** `ticker play --case 7`, at 80 by 24. Press Enter twice to reach the desk, and 20 times more, which puts `WORE PINK.` in the notebook. Press `a`, and then `q`.
- **The right answer:** the desk again, with that notebook and $940. NOTES.md says that "any key but a suspect's number takes the question back and does nothing else", though it names `q` as an exception in the briefing. README.md says "Any other key takes the question back", among what's proved. The question's help line doesn't offer `q`.
- **What it did:** it exited at once with code 0, and the notes and the notebook were lost. `q` is just below `1` and `2`, so a slip can do it.

The test "q quits from every screen" expects this, and is older than the rule in NOTES.md. If the owner wants `q` to quit there, then those two sentences are wrong instead. Ctrl-C and Ctrl-Z do follow the rule, and only take the question back.

### What else I tried
All of it was on the built program, and I found no other bug.
- 268 keys and other events, which include all of ASCII with and without Esc before it, at the question, on the clue's line and at the verdict.
- 800 whole games of both series, one after another by `n`, across 999999, 2147483647 and 4294967295. Each read everything, wrote proved, unproved and repeated clues, and accused rightly or wrongly. A separate model that saw only the screen agreed on the notebook, the offer, the pay, the alibi and the verdict's clues. Each new case began with a clear desk.
- SIGHUP, SIGINT, SIGQUIT and SIGTERM while reading, typing and accusing. Each put the terminal back, and closing the terminal ends the game.
- Ctrl-Z and `fg`, and SIGSTOP, with the reader running. The time away costs nothing. Resizing and crossing off don't change its pace.
- Shrinking the window on five screens, pressing keys, and enlarging it. Each came back as it was. Windows of up to 5000 by 2000, with clicks in them.
- The old mouse encoding, the wheel, a drag, the right button, the keypad's Enter, three forms of Home, and a paste at the desk. Doubt is still underlined under four other values of TERM, `LANG=C` and `NO_COLOR`.
- 10,000 letters read in one case.
- The commands with a full disk or closed output. `read` on 1.2 GB, on UTF-16 and on a byte-order mark that arrives in two pieces, and `--steps` on five million symbols.

One quibble, which costs nothing: a key that has no use at the desk, such as `z`, clears the answer to a written clue. NOTES.md keeps it until a key "that the desk takes".
