# Notes

## Open questions
None.

## What must always hold
1. Clean tape read from the start gives back exactly what was written.
2. Wherever I drop the reader, once it has passed an undamaged 011 it stays in step until the next damage.
3. A letter that the game tells me to trust is the one that was written there.
4. Every case I'm dealt can be solved: the clues that survive fit the culprit, and nobody else. In an ordinary case the whole clues do that. A cold case can be solved by reading and piecing, and never by whole clues alone.
5. I win if I name the culprit, and only then.
6. My guess is spent only by a suspect's number that I press when I can see that I'm asked who did it. Any other key then takes the question back, and does nothing else.
7. No tape, however damaged, crashes the reader or makes it hang.
8. Wherever I see a character that the reader printed, it's underlined if it's doubtful, and only then.
9. The right name earns at least $100. Above that floor, I get the whole reward just when my notebook fits the culprit alone.
10. Any case that I'm dealt, I can ask for again by its series and number, and each number deals the case that it always has.
11. Every clue in my notebook, pieced or whole, was written on a scrap and fits the culprit.
12. Whether a clue that I write is accepted depends only on the certain letters that I've read. A refusal never tells me whether it was true.
13. Moving the reader reads nothing and costs nothing. Every move, by a key or a click, stops it, and only Space starts it running.
14. A certain letter that I've read stays on its scrap's row until the case is over.
15. If I leave a scrap that has more to read, and come back by ↑ and ↓ alone, I'm on the bit that I left.

## Other rules
These are the rules that neither SPEC.md nor README.md gives.

### The tape and the reader
- A code of more than nine bits is no letter, and reads as `#`. Bits at the end that don't finish a code read as nothing.
- The first letter of a drop that doesn't carry on is doubtful, even if it's right. So is the one after a smudge or a tear that touches a code's last three bits.
- `#` counts as a letter to carry on from. A letter that another reading has replaced on the scrap's row doesn't.
- "In step. Carry on from here." may show just before a damaged letter, which is still doubtful.
- ↑ and ↓ aim for the bit where the last other move, click that dropped the reader, or letter read left it, even if it didn't budge. Nothing else changes the aim, which is bit 0 in a new case. On a scrap that's too short, the reader sits on the last bit, and any other move starts from there.
- Reading is never refused, and reading a letter again costs again.

### Clues
- A whole clue runs from its verb to its full stop. It may be read in several drops, and the word THIEF needn't be read.
- Two clues may be enough for an ordinary case, if pieced ones are among them.
- The run of letters that proves a clue may take several drops. The notebook lists pieced clues after the whole ones, and one loses its `*` when I read it whole.
- A refusal costs again each time, even for the same clue. Text that's no clue costs nothing and leaves the clue's line open, even if it's empty.
- Submitting any of the 24 clues closes the line. The answer shows until the next key or click that the desk takes.
- The clue's line takes 30 characters, typed or pasted, and drops any more. Capitals, extra spaces and one final full stop don't matter.

### The verdict
- Crossing suspects off makes no difference to the pay. The rank goes by what was earned.
- The verdict lists the whole clues, and then, marked `*`, the others that reading everything would prove. An alibi is a pieced clue only if no whole one clears the suspect.

### The screen and the keys
- The briefing has two pages, and any key but `q` turns the page.
- Headings are bold, with no underline.
- A doubtful letter is small wherever it's shown, the status line included.
- Under the close-up a space is an empty bracket, so the bracket takes its underline. The status line prints no `#`, only that the code is too long, so it underlines nothing then.
- A scrap's row that has grown too long for the window shows the part around the reader, or its start if the reader is on another scrap. `…` marks an end that's cut.
- A key that arrives together with Esc closes the clue's line or takes the question back, and is lost.
- While the window is under 80 by 24, a running reader stops until it's enlarged, and no key counts but those that quit.
- While the clue's line or the question is open, `q` doesn't quit even if the window is too small. Ctrl-C does, unless I can see the question.

### The commands
- `punch` refuses small letters and doesn't change them to capitals, since the tape has to give back exactly what was written.
- The bytes that `read` skips aren't bits for `--from`. It refuses a bad byte, or a `--from` past the end, with exit code 1. The byte that it names is counted from 0 at the start of the input, any byte-order mark included.
- `check` deals cases from number 1 on, in either series, and rounds `--scraps` up to whole cases.
