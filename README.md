# Torn Ticker Tape Mystery

This is a detective game for the terminal. An informer has wired clues about a thief over the stock ticker, and four torn, smudged scraps of the tape are all that's left. You have eight suspects and one guess.

The game is also a way to watch a code recover from damage. The tape is in Fibonacci code, where every letter ends in `11`, and you can drop a reader on any bit of it. The reader may print nonsense at first, but once it has passed an undamaged `011` it's in step until the next damage.

## A first game

You need Stet, and a terminal of at least 80 columns by 24 rows. Build the game in this folder, and deal case 7:

    stet build -o out/ticker
    out/ticker play --case 7

**1. Go to the desk.** Press Enter twice, to turn the two pages of the briefing.

**2. Read a clue.** Press Enter 20 more times. Each press reads one letter of the first scrap, and the desk ends up like this:

     TORN TICKER TAPE MYSTERY   Case 7                20 letters read   Reward $940
     Somebody took a prize racing pigeon from the Cotton Exchange.
                                            ▼ bit 95
    ▄▄▄▄▄▄▄▄▄▄▄▄▄▄▄▄▄▄▄▄▄▄▄▄▄>▄▄▄▄▄▄▄▄▄▄▄▄▄▄▄▄▄▄▄▄▄▄▄▄▄▄▄▄▄▄▄▄▄▄▄▄▄▄▄▄▄▄▄▄▄▄▄▄▄▄▄▄▄▄
    0001110011000101101010111<111100001110110000011111001110001111001011101100010110
    ▀▀▀▀▀▀▀▀▀▀▀▀▀▀▀▀▀▀▀▀▀▀▀▀▀>▀▀▀▀▀▀▀▀▀▀▀▀▀▀▀▀▀▀▀▀▀▀▀▀▀▀▀▀▀▀▀▀▀▀▀▀▀▀▀▀▀▀▀▀▀▀▀▀▀▀▀▀▀▀
    ╰─I─╯╰─N─╯╰──K──╯╰──.──╯╰─╯╰╯╰──l──╯╰A─╯
     1011 = 1+3 = 4 → A                       In step.

     » | hIEF WORE PINK. | lA▃▅▅▆▅▃▆▃▅▅▆▁▒▒▒▁▁▁▁▃▃▁▁▁▁▁▁▁▆▃▅▁▁▁▁▁▁▁▁|
       |▆▁▁▁▁▁▁▁▁▃▅▆▁▁▁▁▁▁|▆▅▃▅▆▅▃▅▅▒▒▒▒▃▆▅▅▅▆▃▅▅▆▅▅▅▅▃▃▃▅▃▃▁▁▒▒▁|
       |▅▆▁▃▒|▁▁▁▆▅▅▅▃▃▅▅▆▅▆▃▅▅▃▃▃▅▆▁▁▁▁▁▁▆▅▅▅▃▃▅▅▃▆▅▆▅▃▃▃▆▃▁▁▁▁▁▁▁▁|
       |▅▅▅▆▃▃▆▆▒▒▒▃▆▅▅▅▆▃▃▆▅▅▆▅▅▃▃▃▁▁▁▁▁▁▃▃▁▁▁▃▆|▅▆▁▁▁▁▒▒▒|

       Suspect           HAD     DRANK   KEPT    WORE       Notebook  w write clue
     1 Col. Bristow      CAGE    RUM     HEN     PINK       WORE PINK.
     2 Lady Dunmore      CAGE    RUM     CAT     MINK
     3 Mme. Fontaine     CAKE    WINE    HEN     PINK
     4 Judge Greaves     CAPE    MEAD    HEN     SILK
     5 Prof. Ito         CAPE    MEAD    CAT     MINK
     6 Capt. Jessop      CAKE    MEAD    CAT     MINK
     7 Count Kovacs      CAPE    WINE    RAT     PINK
     8 Chef Ortega       CAPE    RUM     CAT     PINK
     ←→[]↑↓ move  Space read  Enter step  1-8 cross off  a accuse  ? help  q quit

At the top is a close-up of the bits under the reader. Below it, each scrap has a row, which shows the letters that you've read. `WORE PINK.` has gone in your notebook, and only suspects 1, 3, 7 and 8 wore pink.

**3. Read the third scrap.** Press ↓ twice, then Home, then Space. The reader runs for about 15 seconds, and stops at the scrap's end. One of its clues is `DRANK NO RUM.`, which leaves suspects 3 and 7.

**4. Read the fourth scrap.** Press ↓, Home and Space, and wait for the end again. It reads `KEPT A hen.` under a smudge, which is a lie, and then `KEPT NO HEN.`, which is certain. That leaves Count Kovacs.

**5. Accuse him.** Press `a`, and then `7`. He goes quietly, and you earn $586. Press `n` for the next case, or `q` to quit.

## How to play

    out/ticker                  # a random case
    out/ticker play --case 7    # the same number always deals the same case
    out/ticker play --cold      # a cold case. These have their own numbers, which --case takes

| Key | What it does |
|-|-|
| ← → | These move the reader one bit. `[` and `]` move it twenty, and Home takes it to the scrap's start. |
| ↑ ↓ | These change scrap, and keep your bit even past a scrap that's too short for it. |
| A click | It drops the reader on the tape that you click. |
| Space, Enter | Space runs or stops the reader, and Enter reads one letter. Any move stops the reader too. |
| w | This opens the clue's line, where you write a clue in. Enter submits it, and Esc closes the line for nothing. |
| 1 to 8 | A number crosses a suspect off, or puts them back. |
| a, then 1 to 8 | This accuses a suspect. Any other key, even `q`, takes the question back. The verdict shows what the tape really said, and `n` then deals the next case of the series. |
| ?, q | `?` shows the briefing again, and `q` quits. |

### Reading the tape
You can see all the damage. A smudge (`▒`) is a stain over some bits, any of which may have flipped. A tear (`|`) is a seam where an unknown number of bits are gone. In tape that you haven't read, words stand tall and stock prices lie flat.

Capitals are certain, and small letters may be lies. A letter is certain only if it's undamaged and the reader is in step, because it has passed a clean `011` in this drop or has carried on. The game underlines all that's doubtful, including digits, marks and spaces. A clue goes in your notebook by itself once you've read it whole in certain letters, so its full stop has to be certain too.

Every clue was true when it was written. But a smudge on its key word may leave the word alone or turn it into another of the same kind, so a smudged word says nothing either way.

### Getting paid
The reward starts at $1,000, and never falls below $100. Each letter that you read takes $3 off, so choose where to drop the reader.

The right name earns the reward divided by the number of suspects who fit every clue in your notebook, and never less than $100. An empty notebook fits all eight, so a lucky guess with nothing read wins $125.

### Carrying on
You can carry on where you left off. Put the reader on the bit just after any letter on a scrap's row, certain or doubtful, and it's in step at once. The status line then says "In step. Carry on from here."

Certain letters never lie, so that works only where the tape shows that a code begins. It takes a clean `011` and then only whole, clean spaces, with no tear just before the reader. So the reader still starts in doubt across a tear, after a code whose end is damaged, or after a space that doesn't follow in step from a clean `011`.

### Piecing a clue together
If you can tell what a damaged clue said, press `w` and type it. A clue is one of 24 sentences. It's *proved* if an unbroken run of certain letters that you've read on one scrap holds a piece of its sentence that none of the other 23 has. So `O H` proves `KEPT NO HEN.`, but ` HEN.` proves nothing.

    out/ticker clues            # the 24 sentences
    out/ticker clues 'o ca'     # those that contain a piece

A proved clue goes in your notebook free, marked `*`, and one that you have already costs nothing. Any other is refused, true or not, and takes $30 off the reward.

Whole clues solve an ordinary case. In a *cold* case they leave at least three suspects, and you have to piece others together.

## The tape machine by itself

`punch` writes a text as bits, and `read` reads bits back, from any bit that you choose:

    $ out/ticker punch 'A HAT'
    10111100001110110011
    $ out/ticker punch 'THE BUTLER' | out/ticker read --from 3
    LE BUTLER

`punch` takes capitals, digits, spaces and ``.,'?!:;-+/$%&()="``. Put `--` before a text that begins with `-`.

`read` skips ASCII white space (space, tab, line feed, vertical tab, form feed and carriage return), and one UTF-8 byte-order mark at the very start. `read --steps` shows each symbol on its own line.

`out/ticker check` deals 10,000 scraps, drops the reader on every bit of each and compares it with what was written. That's 94 million symbols, and takes about two seconds. `check --cold` does the same for cold cases, in about three.

## What's proved, and what isn't

The proofs are about the code that the program runs. What matters most is that clean tape reads back, that the reader falls into step and is never certain of a wrong letter, and that every case can be solved. Those points are in bold below. `stet prove` checks the proofs, and `stet test --scripts` runs the tests.

Your *notes* are the letters that you've read, as they stand on the scraps' rows. Your *notebook* is the list of clues.

### Proved of the tape and the reader
- **Clean tape reads back.** The writer accepts just the texts in the alphabet, and reading its tape from the start gives the text back.
- **The reader falls into step.** Wherever it's dropped, it gives every letter between an undamaged `011` and the next damage, and calls it certain.
- **A certain letter is true.** It's the one that was written on those bits. That goes for your notes too, however many drops they took.
- The reader follows the code. From any bit of any tape, each symbol runs through the next two ones, and reads as the letter that its Fibonacci numbers add up to. It never crashes or hangs.
- You can carry on. Just after a letter in your notes, the reader is in step at once if that letter is certain or ends in a clean `011`, unless a tear comes next. The same goes after any other letter in your notes, if a written letter really ends there and there's no damage since a `011`. The next letter is then certain unless it's damaged. Every other drop starts in doubt.
- The `read` command skips only what's listed above. Its parser accepts just zeros, ones and ASCII white space, after at most one byte-order mark, and keeps every bit. Otherwise it names the first bad byte.

### Proved of the clues
- **Reading is enough for an ordinary case.** Whatever you've done already, if you read each scrap from its first bit to its end, the whole clues fit the culprit and nobody else. Everyone else has an alibi among them.
- **A cold case takes piecing, and that's enough.** Until you've written a clue in, your notebook fits at least three suspects. If you read everything and write each clue that's proved, that costs no fee, and it fits the culprit alone. Everyone else has an alibi that can be proved.
- The notebook never lies. Each clue in it, whole or pieced, was written on a scrap and fits the culprit. One that goes in by itself survived whole: it follows a clean `011`, with no damage from there to its full stop.
- A written clue is judged by your certain letters alone. If you don't have it already, it's accepted just when they prove it. Two players with the same certain letters have proved the same clues, whatever else is on their tape. A refusal takes $30 off the reward, down to $100, and the other answers cost nothing.

### Proved of moving about
- Moving is free. During a case, no click, and no key but Space and Enter, itself reads a letter or changes your notes or the reward. A running reader does charge for each letter, but no click or key other than Space starts it, and every move, by a key or a click, stops it. That a stopped reader reads nothing as time passes is only tested.
- A glance keeps your place. If you leave a scrap that has more to read, and come back by ↑ and ↓ alone, you're on the bit that you left.
- Certain letters stay. Each one that you read goes in your notes, and nothing takes it out before the case is over. If a scrap's row outgrows the window, some may be out of sight beyond a `…`.

### Proved of the verdict and the next case
- Only an answer spends your guess. Nothing accuses anyone but their number, when you're asked who did it. Any other key that reaches the question takes it back, and does nothing else. That every key does reach it is only tested. While you're typing a clue, no key or click but Enter changes the game. `q` never quits at either time.
- Only the culprit's number wins. The first accusation decides the case. A win earns $100 to $1,000, and anything else earns nothing.
- Evidence pays. A win earns the desk's reward divided by the number of suspects who fit your notebook, rounded down, and at least $100. While the reward is above that, you get all of it just when your notebook fits the culprit alone. What reading takes off the desk's reward is only tested.
- Every game has a number from 0 to 4294967295. `n` deals the next of its series, and 0 after the last. That `--case` takes those numbers is only tested.

### Checked on every deal
- In an ordinary case, the whole clues fit the culprit and nobody else, and no two of them are enough.
- In a cold case, the same goes for the clues that can be proved, and the whole ones leave at least three suspects.
- In both, every clue that can be proved was written on a scrap, and fits the culprit.

A draft that fails is thrown away, and the proofs about the notebook rest on that. It's proved that no case skips these checks, and that they go by just the letters that survived. That the dealer always finds a case in the end, without crashing, is only tested.

### Only tested
- What's drawn is only tested. The proofs stop at the game's state, and at the one function that makes a letter a capital. Tests read the screen as a player would: they solve cases from the line-up and the notebook, check each alibi, and compare the status line and the stains with the tape. They also check that just the doubtful characters are underlined, that what you're offered is what you're paid, and which clues are marked `*`.
- So is the wording of the clues. The proofs take a clue's sentence as given. A test holds all 24 against what they mean. Which clue a typed line stands for is only tested too.
- The dealer's other habits are only tested. Tests check that the clues that didn't survive were true too, that a smudged word says nothing either way, that no draft is thrown away for proving a false clue, and that a number of either series deals the case that it always has.
- The keys and the commands are only tested, apart from what's said above. That includes which bit a key or a click puts the reader on, that a key with no use at the desk changes nothing, and that the game waits while the window is too small. Of each case that `check` takes up, it's proved that it tests the solution and the reader on each scrap, and never reports success after a fault. How many cases it takes up, and what those checks compare, are only tested.
- For speed, a script runs `check` on 10,000 scraps of each series, and `read` on a million lines.
