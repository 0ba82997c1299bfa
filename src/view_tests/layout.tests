// Whole screens, and what has to fit on them.
import ../helpers { read_everything }
import ../view { App, Player }
import ./keys { down, enter, left_by, read_letters, right_by }
import ./screen { header_row, lines_of, text_on }

// Reads a clue, goes back over some of it with a reader that's in doubt, and crosses two people
// off.
fn Player.investigate(edit self) -> Text {
  @press(down + right_by(100) + read_letters(24) + left_by(63) + read_letters(3) + "23")
}

test "a game opens on the briefing, and ? brings it back" {
  var player = Player.of(App.new(1929))
  expect player.screen().contains("October 1929") and player.screen().contains("╰─r──╯╰A─╯╰T─╯")
  expect player.press(enter).contains("Cold cases")
  expect player.press(enter).contains("0 letters read")
  expect player.press("?").contains("October 1929")
}

test "the whole briefing" {
  var player = Player.new()
  expect lines_of(player.press("?")) == [
    " TORN TICKER TAPE MYSTERY   New York, October 1929",
    "",
    " Somebody took the closing bell from the Hotel Meridian.",
    " An informer wired what he saw over the stock ticker, in among the prices.",
    " The thief got to the tape first, and four scraps are all that's left.",
    " Every letter's code ends in 11. Drop the reader anywhere, and it may print",
    " nonsense, but once it has passed a clean 011 it's in step until it meets",
    " a smudge or a tear. Here it was dropped inside the first letter:",
    " ▄▄▄▄▄▄▄▄▄▄▄▄▄▄▄▄▄▄▄▄▄▄▄▄▄▄▄▄▄▄▄▄▄▄▄▄▄▄▄▄▄▄▄▄▄▄▒▒▄▄▄▄▄▄▄▄▄▄▄▄▄▄▄▄▄▄",
    " 010110000110111100010110110010011001111101111010011101100110101011",
    " ▀▀▀▀▀▀▀▀▀▀▀▀▀▀▀▀▀▀▀▀▀▀▀▀▀▀▀▀▀▀▀▀▀▀▀▀▀▀▀▀▀▀▀▀▀▀▒▒▀▀▀▀▀▀▀▀▀▀▀▀▀▀▀▀▀▀",
    "  ╰a─╯╰─H──╯╰E╯╰╯╰──K──╯╰E╯╰──P──╯╰T─╯╰╯╰A─╯╰╯╰─r──╯╰A─╯╰T─╯╰──.──╯",
    "",
    " THIEF  Capitals are certain. A clue goes in your notebook when all of it is",
    "        certain, so its full stop has to be certain too.",
    " thief  Anything underlined is doubtful, even a space. That rat was a cat.",
    " ▒▒▒▒▒  A smudge, where bits may have flipped. # is a code that's no letter.",
    "   |    A tear, where bits are gone.",
    " ▆▅▆▁▁  Tape that you haven't read. Words stand tall, and prices lie flat.",
    " Every letter that you read takes $3 off the reward, and you get one guess.",
    " The right name earns the reward divided by the number of suspects who fit",
    " every clue in your notebook, and never less than $100.",
    " ← → move the reader a bit, [ ] further, and ↑ ↓ to another scrap. Or click.",
    " Enter next page  q quit",
  ]
  expect lines_of(player.press(enter)) == [
    " TORN TICKER TAPE MYSTERY   New York, October 1929",
    "",
    " Piecing a clue together",
    " Only whole clues go in your notebook by themselves. If you can tell what a",
    " damaged one said, press w at the desk, type it and press Enter.",
    "",
    " A clue is one of 24 sentences, such as KEPT A HEN or DRANK NO RUM, and the",
    " command `ticker clues` lists them. It's proved when an unbroken run of",
    " certain letters that you've read holds a piece of it that no other has.",
    ` So "O H" proves KEPT NO HEN, but " HEN." proves nothing. The run may take`,
    " several drops. Doubtful and unread letters never count.",
    "",
    " A proved clue goes in free, marked *, and counts toward your pay.",
    " Any other is refused, true or not, and takes $30 off the reward.",
    " A clue that you have already, or text that's no clue, costs nothing.",
    "",
    " Cold cases",
    " `ticker play --cold` deals from a second series, with its own numbers. There",
    " the whole clues leave at least three suspects, and you have to piece others",
    " together to find the culprit. Pay and ranks are the same.",
    "",
    " To carry on, put the reader just after a letter that you've read, and it's",
    " in step at once, if clean tape shows that the next one begins there.",
    " Enter go to the desk  q quit",
  ]
}

test "the whole desk, partway through a case" {
  var player = Player.new()
  expect lines_of(player.investigate()) == [
    " TORN TICKER TAPE MYSTERY   Case 1929             27 letters read   Reward $919",
    " Somebody took the closing bell from the Hotel Meridian.",
    "                                        ▼ bit 154",
    "▄▄▄▄▄▄▄▄▄▄▄▄▄▄▄▄▄▄▄▄▄▄▄▄▄▄▄▄▄▄▄▄▄▄▄▄▄▄▄▄▄▄▄▄▄▄▄▄▄▄▄▄▄▄▄▄▄▄▄▄▄▄▄▄▄▄▄▄▄▄▄▄▄▄▄▄▄▄▄▄",
    "01011110011000011000110111010111100010110110010011001111100111000111100101110110",
    "▀▀▀▀▀▀▀▀▀▀▀▀▀▀▀▀▀▀▀▀▀▀▀▀▀▀▀▀▀▀▀▀▀▀▀▀▀▀▀▀▀▀▀▀▀▀▀▀▀▀▀▀▀▀▀▀▀▀▀▀▀▀▀▀▀▀▀▀▀▀▀▀▀▀▀▀▀▀▀▀",
    "─.──╯╰╯╰T─╯╰─H──╯╰─I─╯╰E╯    ╰╯╰╯╰──k──╯╰E╯╰──P──╯╰T─╯╰╯╰─N─╯╰─O──╯╰╯╰─C──╯╰A─╯╰",
    " 0001011 = 5+13 = 18 → k                  Doubtful, but 011 puts it in step.",
    "",
    "   |▆▁▁▒▒▒▁▁▁▆|▁▁▁▁▁▁▁▆▅▅▆▅▃▆▃▆▆▅▆▃▆▅▅▆▅▃▅▆▅▃▅▅▃▃▅▆▃▃▃▃▁▁▁▁▁▁▁▁|",
    " » |▁▆▁▅|▁▁▆▅▆▅▃▒▒▒▅▅▒aat. THIEF KEPT NO CAT. ▃▆▁▁▁▁▁▁▁▅▅▆▁▁▁▁▁▁▁▁|",
    "   |▅▆▅▃▅▆▅▃▅▅▃▆▆▃▃▃▆▁▁|▁▁▅▅▆▁▁▁▁▁▒▒▃▆▅▆▅▃▃▅▅▅▅▆▃▅▃▃▃▅▅▆▁▁▁▁▁▁▁|",
    "   |▆▅▁▁▁▁▁▁▁▅|▅▆▅▅▆▃▆▅▆▃▆▃▆▅▅▅▅▆▃▆▅▒▒▒▒▒▆▃▃▁▁▁▁▒▒▒▁▃▃▁▁▁▁▁|",
    "",
    "   Suspect           HAD     DRANK   KEPT    WORE       Notebook  w write clue",
    " 1 Miss Abara        CAGE    RUM     RAT     SILK       KEPT NO CAT.",
    " 2 Mr. Eastlake   x  CAGE    MEAD    CAT     SILK",
    " 3 Mme. Fontaine  x  CAGE    MEAD    CAT     MINK",
    " 4 Count Kovacs      CAGE    WINE    HEN     MINK",
    " 5 Sister Lucia      CAGE    MEAD    RAT     PINK",
    " 6 Nurse Novak       CAKE    WINE    RAT     MINK",
    " 7 Chef Ortega       CAPE    RUM     HEN     MINK",
    " 8 Rev. Pym          CAGE    MEAD    HEN     PINK",
    " ←→[]↑↓ move  Space read  Enter step  1-8 cross off  a accuse  ? help  q quit",
  ]
}

test "the whole verdict, after a wrong guess" {
  var player = Player.new()
  _ = player.investigate()
  expect lines_of(player.press("a2")) == [
    " CASE 1929 BUNGLED",
    "",
    " Mr. Eastlake walks free, because the thief KEPT A RAT.",
    " It was Miss Abara, who is halfway to Havana.",
    "",
    " You read 27 letters and earned $0. Rank: Back on Traffic Duty.",
    "",
    " What each scrap said, and what was left of it",
    "  PA 409+7 UP 353-9 THIEF KEPT A RAT. THIEF DRANK NO WINE. WU 340-1",
    " | a 4#+7 |  353-9 THIEF KEPT A RAT. THIEF DRANK NO WINE. WU 340-▁|",
    "",
    "  NY 252-7 THIEF KEPT NO HEN. THIEF KEPT NO CAT. X 187-2 RCA 276-6",
    " |4 2i|7 THIEF Keees nO cat. THIEF KEPT NO CAT. X 187-2 RCA 276-▁|",
    "",
    "  THIEF DRANK NO MEAD. GE 293+9 RCA 381-1 THIEF WORE NO PINK. RCA 170-7",
    " | iEF DRANK NO MEAD. GE #|9 RCA 381#x THIEF WORE NO PINK. RCA 170-▁|",
    "",
    "  BO 405-3 THIEF HAD A CAGE. THIEF HAD NO CAPE. UP 203-4 Z 73-9",
    " |aO 405-3|hIEF HAD A CAGE. THIEF HAD NO cake. UP 20#e4 Z 73-▁|",
    "",
    " Survived:  KEPT A RAT.      DRANK NO WINE.   KEPT NO CAT.     DRANK NO MEAD.",
    "            WORE NO PINK.    HAD A CAGE.",
    "",
    " n next case  q quit",
  ]
}

test "the whole crime fits on the briefing and on the desk" (number: u16) {
  var player = Player.of(App.new(number))
  crime = player.game().dealt.crime
  expect player.screen().contains(crime) and player.press(enter + enter).contains(crime)
}

test "a long tally doesn't run into a long title" {
  var player = Player.new(4_294_967_295, :cold)
  while player.game().letters_read < 1000 { read_everything(edit player.game()) }

  expect text_on(player.screen(), header_row).words().list().join(" ")
    == "Cold case 4294967295 {player.game().letters_read.with_commas()} letters read Reward $100"
}
