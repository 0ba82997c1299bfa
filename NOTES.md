# Notes

## Open questions
None.

## What must always hold
1. Clean tape read from the start gives back exactly what was written.
2. Wherever I drop the reader, once it has passed an undamaged 011 it stays in step until the next damage.
3. A letter that the game tells me to trust is the one that was written there.
4. Every case I'm dealt can be solved: the clues that survive fit the culprit, and nobody else. In an ordinary case the whole clues do that. A cold case can be solved by reading and piecing, and never by whole clues alone.
5. I win if I name the culprit, and only then.
6. My guess is spent only by a number that I press when I can see that I'm asked who did it.
7. No tape, however damaged, crashes the reader or makes it hang.
8. Wherever I see a character that the reader printed, it's underlined if it's doubtful, and only then.
9. The right name earns at least $100. Above that floor, I get the whole reward just when my notebook fits the culprit alone.
10. Any case that I'm dealt, I can ask for again by its series and number, and each number deals the case that it always has.
11. Every clue in my notebook, pieced or whole, was written on a scrap and fits the culprit.
12. Whether a clue that I write is accepted depends only on the certain letters that I've read. A refusal never tells me whether it was true.
13. Moving the reader reads nothing and costs nothing.
14. A certain letter that I've read stays on its scrap's line until the case is over.
15. When I can see that I'm asked who did it, any key but a suspect's number takes the question back and does nothing else.
16. If I leave a scrap that has more to read, and come back by ↑ and ↓ alone, I'm on the bit that I left.
17. Only Space starts the reader running, and every move, by a key or a click, stops it.

## Other rules
- Damage is visible. A smudge is a stain over some bits, any of which may have flipped, and a tear is a seam where an unknown number of bits are gone.
- An ordinary case takes at least three whole clues, though two may be enough with pieced ones. In a cold case the whole clues leave at least three suspects, and no two of the clues that can be proved are enough.
- Every clue was true when it was written. A smudge on a clue's key word may leave it alone or turn it into another of the same kind, so the word says nothing either way.
- A letter is certain only if the reader has passed a clean 011 in this drop, or has carried on. So the first letter of any other drop is doubtful, even if it's right, and so is the one after a smudge or a tear that touches a code's last three bits.
- The reader carries on, in step at once, when it's put just after a letter that's still on the scrap's line, certain or doubtful, and the tape shows that a code begins there. That takes a clean 011 and then only whole, clean spaces, with no tear just before the reader. So it starts in doubt across a tear, after a code whose end is damaged, and after a doubtful space that's out of step or has no such 011 behind it. There the status line has its usual words about 011. `#` counts as a letter to carry on from.
- ↑ and ↓ aim for the bit where the last other move, click that dropped the reader, or letter read left it, even if it didn't budge. Nothing else changes the aim, which is bit 0 in a new case. On a scrap that's too short, the reader sits on the last bit, and any other move starts from there.
- A damaged letter is doubtful even if the reader has just carried on, and "In step. Carry on from here." may show just before one.
- A doubtful letter is small wherever it's shown, the status line included.
- Under the close-up a space is an empty bracket, so the bracket takes its underline. The status line prints no `#`, only that the code is too long, so it underlines nothing then.
- Headings are bold, with no underline.
- A clue goes in the notebook by itself when all of it, from its verb to its full stop, has been read in certain letters. That may take several drops, and the word THIEF needn't be among them.
- A clue is proved when an unbroken run of certain letters that I've read on one scrap holds a piece of its sentence that none of the other 23 has. The run may take several drops. If I write a proved clue, it goes in after the whole ones, marked `*` until I read it whole.
- Any other of the 24 is refused, and takes $30 off the reward each time. A clue that I have already costs nothing. Those answers close the line, and show until the next key or click that the desk takes. Other text, even an empty line, costs nothing and leaves the line open.
- A key that has no use at the desk changes nothing on the screen.
- The line takes 30 characters, typed or pasted, and drops any more. Capitals, extra spaces and one final full stop don't matter. A key that arrives together with Esc closes the line, and is lost.
- While the line or the question is open, `q` doesn't quit, even if the window is too small. Ctrl-C does, unless I can see the question.
- The verdict lists the whole clues, and then, marked `*`, the others that reading everything would prove. An alibi is a pieced clue only if no whole one clears the suspect.
- A scrap's line that has grown too long for the window shows the part around the reader, or its start if the reader is on another scrap. `…` marks an end that's cut, and the letters beyond it are still on the line.
- Reading is never refused. Reading a letter again costs again, and the reward never falls below $100.
- When the game asks who did it, a key that arrives together with Esc takes the question back, and is lost.
- The briefing has two pages, and any key but `q` turns the page.
- A lucky guess wins, but pays less. The right name earns the desk's reward divided by the number of suspects who fit every clue in the notebook, rounded down, and never less than $100. An empty notebook fits all eight, and crossing suspects off makes no difference. The rank goes by what was earned.
- While the window is under 80 by 24 the game waits: a running reader stops until it's enlarged, and no key counts but those that quit.
- A code of more than nine bits is no letter, and reads as `#`. Bits at the end that don't finish a code read as nothing.
- `n` deals the next number in the same series. After 4294967295, which is the last that `--case` takes, it deals case 0.
- `punch` refuses small letters and doesn't change them to capitals, since the tape has to give back exactly what was written.
- `read` skips ASCII's white space (space, tab, line feed, vertical tab, form feed and carriage return), and one UTF-8 byte-order mark at the very start. Skipped bytes aren't bits for `--from`. It refuses any other character, even white space outside ASCII, or a `--from` past the end, with exit code 1. The byte that it names is counted from 0 at the start of the input, the mark included.
- `check` deals cases from number 1 on, in either series, and rounds `--scraps` up to whole cases.
