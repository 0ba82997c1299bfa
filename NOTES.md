# Notes

## Open questions
- The spec doesn't say whether the player can see the damage. Here they can: a smudge is a stain over some bits, any of which may have flipped, and a tear is a seam where an unknown number of bits are gone. Without that, nobody could tell a true clue from a believable wrong one.

## What must always hold
1. Clean tape read from the start gives back exactly what was written.
2. Wherever I drop the reader, once it has passed an undamaged 011 it stays in step until the next damage.
3. A letter that the game tells me to trust is the one that was written there.
4. Every case I'm dealt can be solved: the clues that survive fit the culprit, and nobody else.
5. I win if I name the culprit, and only then.
6. No tape, however damaged, crashes the reader or makes it hang.
