# Torn Ticker Tape Mystery

A detective game for the terminal. Eight suspects, four scraps of torn and smudged ticker tape, and one guess. The tape is in Fibonacci code, where every letter ends in `11`. Drop the reader on any bit: it may print nonsense, but once it has passed an undamaged `011` it's in step until the next damage.

                                            ▼ bit 204
    ▒▒▒▒▒▒▒▒▒▒▒▒▒▒▒▒▒▒▒▒▒▄▄▄▄▄▄▄▄▄▄▄▄▄▄▄▄▄▄▄▄▄▄▄▄▄▄▄▄▄▄▄▄▄▄▄▄▄▄▄
    100000110001110011011010101111001100001100011011101011111000
    ▒▒▒▒▒▒▒▒▒▒▒▒▒▒▒▒▒▒▒▒▒▀▀▀▀▀▀▀▀▀▀▀▀▀▀▀▀▀▀▀▀▀▀▀▀▀▀▀▀▀▀▀▀▀▀▀▀▀▀▀
    ╰──w───╯╰─i─╯╰─n─╯╰e╯╰──.──╯╰╯╰T─╯╰─H──╯
     000011 = 8 → H                           In step.

     » |▆▁▁▁▁▁▁▁▁▃▅▆▁▁▁▁▁▁|▆▅dRANK NO wine. TH▅▅▆▃▅▅▆▅▅▅▅▃▃▃▅▃▃▁▁▒▒▁|

Capitals are certain, and small letters may be lies: that `wine` was written as `MEAD`. Each letter that you read takes $3 off the reward, so choose where to drop. In unread tape, words stand tall and stock prices lie flat.

## Playing

    stet build -o out/ticker
    out/ticker                  # a random case, in a terminal of at least 80 by 24
    out/ticker play --case 7    # the same number always deals the same case

| Key | What it does |
|-|-|
| ← → | Move the reader one bit. `[` and `]` move it twenty, and Home to the scrap's start |
| ↑ ↓ | Change scrap. A click drops the reader anywhere |
| Space, Enter | Run or stop the reader; read one symbol |
| 1 to 8 | Cross a suspect off, or put them back |
| a, then 1 to 8 | Accuse. Afterwards you see what the tape really said, and `n` deals the next case |
| ?, q | Help; quit |

## The tape machine by itself

    $ out/ticker punch 'A HAT'
    10111100001110110011
    $ out/ticker punch 'THE BUTLER' | out/ticker read --from 3
    LE BUTLER
    $ out/ticker check

`punch` takes capitals, digits, spaces and ``.,'?!:;-+/$%&()="``. `read --steps` shows each symbol on its own line. `check` deals 10,000 scraps, drops the reader on every bit of each and compares it with what was written. That's 94 million symbols, and takes about a second.

## What's proved, and what isn't

Proved:
- A plain reader, which takes one bit at a time, cuts clean tape into just the codes that were written. After any bits at all and then `011`, it does so again, up to the next damage.
- The real reader, which takes 64 bits at a time, never crashes or hangs, on any tape and from any bit.
- The first accusation decides the case, and wins just when it names the culprit. A win earns $100 to $1,000, and anything else earns nothing.

Checked on every deal:
- The clues that the reader finds fit the culprit and nobody else. A draft that fails is thrown away, and it's proved that no case skips this check. That the dealer always finds a case in the end is only tested.

Only tested:
- That the real reader and writer agree with the plain reader, and that each letter's code reads back as that letter.
- That a letter shown as certain is what was written there, and that every letter between an undamaged `011` and the next damage is shown as certain.
- Finding clues in those letters, and what their words mean.
- The screens, the keys and the commands.
