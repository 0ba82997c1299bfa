// What a terminal sends for each key. A key that prints a character is written as that character.
import extra/tui { Key }
import ./screen { bits_row, scrap_row }

pub const up = "\x1b[A"
pub const down = "\x1b[B"
pub const right = "\x1b[C"
pub const left = "\x1b[D"
pub const shift_right = "\x1b[1;2C"
pub const shift_left = "\x1b[1;2D"
pub const home = "\x1b[H"
pub const page_up = "\x1b[5~"
pub const page_down = "\x1b[6~"
pub const enter = "\r"
pub const space = " "
pub const tab = "\t"
pub const esc = "\x1b"
pub const backspace = "\x7f"
pub const ctrl_c = "\x03"
pub const ctrl_h = "\x08"

// Columns and rows count from 0 here, as a frame's do.
pub fn click_at(column: Int, row: Int) -> Text { "\x1b[<0;{column + 1};{row + 1}M" }

pub fn pasted(text: Str) -> Text { "\x1b[200~{text}\x1b[201~" }

// These move the reader twenty bits at a time, and then the rest of the way bit by bit.
pub fn right_by(bits: Size) -> Text { "]".repeat(bits / 20) + right.repeat(bits % 20) }
pub fn left_by(bits: Size) -> Text { "[".repeat(bits / 20) + left.repeat(bits % 20) }

pub fn read_letters(count: Size) -> Text { enter.repeat(count) }

// In case 101, this reads HAD NO CAKE whole, and KEPT A HEN with a torn full stop.
pub const read_second_scrap_of_101: Text = down + read_letters(58)

// Every way to move the reader.
pub const moves: List<Text> = [
  right,
  left,
  "[",
  "]",
  page_up,
  page_down,
  shift_right,
  shift_left,
  home,
  up,
  down,
  click_at(6, scrap_row(2)),
  click_at(37, bits_row),
]

// Each key of a keyboard, by itself and with Shift, Alt or Ctrl.
pub fn keystrokes() -> List<tui.Event> {
  var keys: List<Key> = [
    :enter,
    :tab,
    :backspace,
    :escape,
    :up,
    :down,
    :left,
    :right,
    :home,
    :end,
    :page_up,
    :page_down,
    :insert,
    :delete,
    :function(1),
    :char('é'),
  ]
  for byte in u8(' ')..=u8('~') { keys.push(:char(Char(byte))) }

  [tui.Mods.plain, :shift, :alt, :ctrl].flat_map(mods => keys.map(key => tui.Event.key(key, mods)))
}
