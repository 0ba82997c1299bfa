# Torn Ticker Tape Mystery

A detective game for the terminal. Eight suspects, four scraps of torn and smudged ticker tape, and one guess. The tape is in Fibonacci code, where every letter ends in `11`. Drop the reader on any bit: it may print nonsense, but once it has passed an undamaged `011` it's in step until the next damage.

                                            ▼ bit 204
    ▒▒▒▒▒▒▒▒▒▒▒▒▒▒▒▒▒▒▒▒▒▄▄▄▄▄▄▄▄▄▄▄▄▄▄▄▄▄▄▄▄▄▄▄▄▄▄▄▄▄▄▄▄▄▄▄▄▄▄▄
    100000110001110011011010101111001100001100011011101011111000
    ▒▒▒▒▒▒▒▒▒▒▒▒▒▒▒▒▒▒▒▒▒▀▀▀▀▀▀▀▀▀▀▀▀▀▀▀▀▀▀▀▀▀▀▀▀▀▀▀▀▀▀▀▀▀▀▀▀▀▀▀
    ╰──w───╯╰─i─╯╰─n─╯╰e╯╰──.──╯╰╯╰T─╯╰─H──╯
     000011 = 8 → H                           In step.

     » |▆▁▁▁▁▁▁▁▁▃▅▆▁▁▁▁▁▁|▆▅dRANK NO wine. TH▅▅▆▃▅▅▆▅▅▅▅▃▃▃▅▃▃▁▁▒▒▁|

Capitals are certain, and small letters may be lies: that `wine` was written as `MEAD`. The game underlines all that's doubtful, including digits, marks and spaces, and a clue goes in your notebook by itself only if its full stop is certain too. Each letter that you read takes $3 off the reward, so choose where to drop. In unread tape, words stand tall and stock prices lie flat.

You can carry on where you left off. Put the reader on the bit just after any letter on a scrap's line, by keys or by a click, and it's in step at once: "In step. Carry on from here." Certain letters never lie, so it still starts in doubt where the tape doesn't show that a code begins: across a tear, after a code whose end is damaged, or after a space that doesn't follow in step from a clean `011`.

Evidence pays. The right name earns the reward divided by the number of suspects who fit every clue in your notebook, and never less than $100. So a lucky guess with nothing read wins $125.

A damaged clue can be pieced together. Press `w` and type it. It's *proved* if an unbroken run of certain letters that you've read on one scrap holds a piece of its sentence that none of the other 23 has. So `O H` proves `KEPT NO HEN.`, but ` HEN.` proves nothing. A proved clue goes in your notebook free, marked `*`. Any other is refused, true or not, and takes $30 off the reward.

Whole clues solve an ordinary case. In a *cold* case they leave at least three suspects, and you have to piece others together.

## Playing

    stet build -o out/ticker
    out/ticker                  # a random case, in a terminal of at least 80 by 24
    out/ticker play --case 7    # the same number always deals the same case
    out/ticker play --cold      # a cold case. These have their own numbers, which --case takes
    out/ticker clues            # the 24 sentences
    out/ticker clues 'o ca'     # those that contain a piece

| Key | What it does |
|-|-|
| ← → | Move the reader one bit. `[` and `]` move it twenty, and Home to the scrap's start |
| ↑ ↓ | Change scrap, keeping your bit even past a scrap that's too short for it. A click drops the reader anywhere |
| Space, Enter | Run or stop the reader; read one symbol. Any move stops it too |
| w | Write a clue in. Enter submits it, and Esc closes the line for nothing |
| 1 to 8 | Cross a suspect off, or put them back |
| a, then 1 to 8 | Accuse. Any other key, even `q`, takes the question back. The verdict shows what the tape really said, and `n` deals the next case of the series |
| ?, q | Help; quit |

## The tape machine by itself

    $ out/ticker punch 'A HAT'
    10111100001110110011
    $ out/ticker punch 'THE BUTLER' | out/ticker read --from 3
    LE BUTLER
    $ out/ticker check

`punch` takes capitals, digits, spaces and ``.,'?!:;-+/$%&()="``. Put `--` before a text that begins with `-`. `read` skips ASCII white space (space, tab, line feed, vertical tab, form feed and carriage return), and one UTF-8 byte-order mark at the very start. `read --steps` shows each symbol on its own line. `check` deals 10,000 scraps, drops the reader on every bit of each and compares it with what was written. That's 94 million symbols, and takes about a second. `check --cold` does the same for cold cases, in about three.

## What's proved, and what isn't

Your *notes* are the letters that you've read, as they stand on the scraps' lines. Your *notebook* is the list of clues.

Proved, of the writer and the reader that the program runs:
- **Clean tape reads back.** The writer accepts just the texts in the alphabet, and reading its tape from the start gives the text back.
- **The reader follows the code.** From any bit of any tape, each symbol runs through the next two ones, and reads as the letter that its Fibonacci numbers add up to. It never crashes or hangs.
- **It falls into step.** Wherever it's dropped, it gives every letter between an undamaged `011` and the next damage, and calls it certain.
- **A certain letter is true.** It's the one that was written on those bits. That goes for your notes too, however many drops they took.
- **You can carry on.** Just after a letter in your notes, the reader is in step at once if that letter is certain or ends in a clean `011`, unless a tear comes next. The same goes after any other letter in your notes, if a written letter really ends there and there's no damage since a `011`. The next letter is then certain unless it's damaged. Every other drop starts in doubt.
- **Moving is free.** During a case, no click, and no key but Space and Enter, itself reads a letter or changes your notes or the reward. A running reader does charge for each letter, but no click or key other than Space starts it, and every move, by a key or a click, stops it. That a stopped reader reads nothing as time passes is only tested.
- **A glance keeps your place.** If you leave a scrap that has more to read, and come back by ↑ and ↓ alone, you're on the bit that you left.
- **Certain letters stay.** Each one that you read goes in your notes, and nothing takes it out before the case is over. If a scrap's line outgrows the window, some may be out of sight beyond a `…`.
- **The notebook never lies.** Each clue in it, whole or pieced, was written on a scrap and fits the culprit. One that goes in by itself survived whole: it follows a clean `011`, with no damage from there to its full stop.
- **A written clue is judged by your certain letters alone.** If you don't have it already, it's accepted just when they prove it. Two players with the same certain letters have proved the same clues, whatever else is on their tape. A refusal takes $30 off the reward, down to $100, and the other answers cost nothing.
- **Reading is enough for an ordinary case.** Whatever you've done already, if you read each scrap from its first bit to its end, the whole clues fit the culprit and nobody else. Everyone else has an alibi among them.
- **A cold case takes piecing, and that's enough.** Until you've written a clue in, your notebook fits at least three suspects. If you read everything and write each clue that's proved, that costs no fee, and it fits the culprit alone. Everyone else has an alibi that can be proved.
- **Only the culprit's number wins.** The first accusation decides the case. A win earns $100 to $1,000, and anything else earns nothing.
- **Evidence pays.** A win earns the desk's reward divided by the number of suspects who fit your notebook, rounded down, and at least $100. While the reward is above that, you get all of it just when your notebook fits the culprit alone. What reading takes off the desk's reward is only tested.
- **Only an answer spends your guess.** Nothing accuses anyone but their number, when you're asked who did it. Any other key that reaches the question takes it back, and does nothing else. That every key does reach it is only tested. While you're typing a clue, no key or click but Enter changes the game. `q` never quits at either time.
- **Every game has a number from 0 to 4294967295.** `n` deals the next of its series, and 0 after the last. That `--case` takes those numbers is only tested.
- **`read` skips nothing else.** Its parser accepts just zeros, ones and ASCII white space, after at most one byte-order mark, and keeps every bit. Otherwise it names the first bad byte.

Checked on every deal:
- In an ordinary case, the whole clues fit the culprit and nobody else, and no two of them are enough.
- In a cold case, the same goes for the clues that can be proved, and the whole ones leave at least three suspects.
- In both, every clue that can be proved was written on a scrap, and fits the culprit.

A draft that fails is thrown away, and the proofs about the notebook rest on that. It's proved that no case skips these checks, and that they go by just the letters that survived. That the dealer always finds a case in the end, without crashing, is only tested.

Only tested:
- **What's drawn.** The proofs stop at the game's state, and at the one function that makes a letter a capital. Tests read the screen as a player would: they solve cases from the line-up and the notebook, check each alibi, and compare the status line and the stains with the tape. They also check that just the doubtful characters are underlined, that what you're offered is what you're paid, and which clues are marked `*`.
- **How a clue is worded.** The proofs take a clue's sentence as given. A test holds all 24 against what they mean. Which clue a typed line stands for is only tested too.
- **The dealer's other habits.** The clues that didn't survive were true too, a smudged word says nothing either way, no draft is thrown away for proving a false clue, and a number of either series deals the case that it always has.
- **The keys and the commands,** apart from what's said above. That includes which bit a key or a click puts the reader on, that a key with no use at the desk changes nothing, and that the game waits while the window is too small. Of each case that `check` takes up, it's proved that it tests the solution and the reader on each scrap, and never reports success after a fault. How many cases it takes up, and what those checks compare, are only tested.
- **Speed.** A script runs `check` on 10,000 scraps of each series, and `read` on a million lines.
